import test_tabs { BrowserTab, css }
import ./driving { click_corners, cut_bag, is_near, open_with, saved, stroke }
import ./rules/fixtures { with_one_laid }
import ./rules/leather { Mark }

with test_tabs

// Hide 1 has panels at (200, 200) and (500, 200), which are part of a complete bag.
fn open_hides() -> BrowserTab {
  tab = open_with(with_one_laid())
  tab.click("Hides")
  tab
}

fn marks(tab: BrowserTab) -> List<Mark> { saved(tab).hides[1].marks }

fn spans(mark: Mark, left: Int, top: Int, right: Int, bottom: Int) -> Bool {
  bounds = mark.area.bounds
  is_near(bounds.left, left)
    and is_near(bounds.top, top)
    and is_near(bounds.right, right)
    and is_near(bounds.bottom, bottom)
}

test "a bite that's marked under a piece breaks its bag, until the mark is removed" {
  tab = open_hides()
  tab.click("Blemish")
  stroke(tab, [(520, 210)])
  expect marks(tab).map(it => it.kind) == [:blemish] and spans(marks(tab)[0], 514, 204, 526, 216)
  tab.click("Layout")
  expect tab.texts(css(".bag small")) == ["Missing Panel ×1"]

  tab.click("Hides")
  tab.click("Select")
  stroke(tab, [(525, 215)])
  tab.press("delete")
  tab.click("Layout")
  expect tab.texts(css(".bag small")) == ["Complete, from H-01, H-02"]
}

test "a zone is drawn with one drag, or by clicking its corners" {
  tab = open_hides()
  tab.click("Grade C")
  stroke(tab, [(1000, 100), (1400, 100), (1400, 500), (1000, 500)])
  tab.click(css(".tools button", text: "Grade B"))
  for corner in [(300, 600), (900, 600), (1900, 950), (900, 900), (305, 605)] {
    stroke(tab, [corner])
    if corner.0 == 1900 { tab.press("backspace") }
  }

  [lassoed, clicked] = marks(tab) else panic("expected two marks")
  expect lassoed.kind == :zone(:c) and spans(lassoed, 1000, 100, 1400, 500)
  expect clicked.kind == :zone(:b) and spans(clicked, 300, 600, 900, 900)
  expect tab.texts(css(".grade-letter")) == ["A", "C", "B"]
  expect tab.count(css(".grade-b .zone")) == 1 and tab.count(css(".grade-c .zone")) == 1
}

test "a half-drawn zone doesn't survive Escape, another tool or another hide" {
  tab = open_hides()
  tab.click("Grade B")
  click_corners(tab, [(300, 600), (900, 600), (900, 900)])
  expect tab.is_visible("Close the zone")
  match each(0, 1, 2) {
    0 => tab.press("escape")
    1 => tab.click("Hole")
    else => tab.click("Hide H-02")
  }

  expect not tab.is_visible("Close the zone")
  expect saved(tab).hides.all((_, hide) => hide.marks.is_empty())
}

test "a mark beside the hide is turned down" {
  tab = open_hides()
  tab.click("Hole")
  stroke(tab, [(1000, 1060)])
  expect tab.is_visible("That doesn't take in any of the hide, so nothing was marked.")
  expect marks(tab).is_empty()
}

test "a stretchy patch is given its direction" {
  tab = open_hides()
  tab.click("Stretchy")
  stroke(tab, [(1700, 300), (1900, 300), (1900, 700), (1700, 700)])
  expect marks(tab).map(it => it.kind) == [:stretchy(0)]
  tab.type("This patch gives at", "45")
  tab.press("tab")
  expect marks(tab).map(it => it.kind) == [:stretchy(45)]
  expect tab.attribute(css("#waves-0"), "patternTransform") == "rotate(45)"
}

test "a hide's details are saved for that hide alone" {
  tab = open_hides()
  tab.click("Olive")
  tab.type("Unmarked leather", "b")
  tab.type("Source", " Natore lot 9 ")
  tab.click("Hide H-02")
  hides = saved(tab).hides
  expect (hides[1].shade, hides[1].grade, hides[1].source) == (:olive, :b, "Natore lot 9")
  expect tab.value("Source") == "Jessore lot 2" and hides[2].shade == :black
}

test "a hide that's been cut from keeps its record, and is put away and not removed" {
  tab = open_hides()
  cut_bag(tab, "Sleeve 1")
  tab.click("Hides")
  expect tab.is_disabled("Source") and tab.is_disabled("Olive")
  tab.click("Put away")
  expect tab.texts(css(".racked b")) == ["H-02"]
  tab.click("1 hide put away")
  tab.click("Bring back H-01")
  expect tab.texts(css(".racked b")) == ["H-01", "H-02"]
}

test "a hole in a piece's margin refuses it, where a blemish doesn't" {
  tab = open_hides()
  tool = each("Hole", "Blemish")
  tab.click(tool)
  stroke(tab, [(611, 200)])
  tab.click("Layout")
  stroke(tab, [(500, 200)])
  expect tab.texts(css(".inspector h2")) == ["Panel"]
  expect tab.texts(css(".checks .failed")).join("")
    == if tool == "Hole" { "Crosses a hole" } else { "" }
}

test "the arrow above the table shows the way that the hide gives" {
  tab = open_hides()
  tab.type("The hide gives at", "30")
  tab.press("tab")
  expect saved(tab).hides[1].stretch == 30
  expect (tab.attribute(css(".compass svg"), "style") else "").contains("rotate: 30deg")
}
