// A form or a question that's left open in one tab, while work goes on in another.
import test_tabs { BrowserTab, css, open_tab }
import ./driving { open_with, saved }
import ./rules/fixtures { small_workshop }

with test_tabs

fn two_tabs() -> (BrowserTab, BrowserTab) {
  tabs = (open_with(small_workshop()), open_tab("/"))
  for tab in [tabs.0, tabs.1] { tab.click("Order") }
  tabs
}

const panel_length = css("[aria-label='Piece 1'] [name=length]")

fn lengthen_the_panel(tab: BrowserTab) {
  tab.click("Edit Sleeve")
  tab.type(panel_length, "290")
  tab.click("Save style")
}

test "a form that was left open doesn't put back a pattern's old size" {
  (stale, busy) = two_tabs()
  stale.click("Edit Sleeve")
  lengthen_the_panel(busy)
  stale.type("Style name", "Laptop sleeve")
  stale.click("Save style")
  expect saved(stale).styles[0].parts[0].length == 290
}

test "nothing that was begun before another tab's work is carried out over it" {
  (opening, answer): (List<Text>, Text) = each(
    (["Edit Sleeve"], "Save style"),
    (["Start the next order"], "Start it"),
    (["Remove Sleeve"], css("dialog button", text: "Remove")),
    (["Workshop", "Start an empty workshop"], "Replace"),
    (["Workshop", "Bring back the sample"], "Replace"),
  )
  (stale, busy) = two_tabs()
  for target in opening { stale.click(target) }
  for target in ["Start the next order", "Start it"] { busy.click(target) }
  lengthen_the_panel(busy)
  latest = saved(busy)
  stale.click(answer)
  expect saved(stale) == latest
  expect stale.has_text(css("body"), "has changed")
}

// It's a first visit, and `button`'s question is answered after another tab has changed the order.
fn cut_after_the_customer_changes(button: Str) -> BrowserTab {
  (stale, busy) = (open_tab("/"), open_tab("/"))
  stale.click(button)
  busy.click("Order")
  busy.type("Customer", "Dhanmondi Bags")
  busy.press("enter")
  stale.click("Record as cut")
  stale
}

test "a bag's Cut goes ahead after another tab's change, if the bag is still the same" {
  tab = cut_after_the_customer_changes("Cut Padma tote 1")
  expect tab.is_visible("Recorded as B-0002.")
  expect saved(tab).records[1..].map(it => it.customer) == ["Dhanmondi Bags"]
}

test "Cut this hide cuts nothing after any change in another tab" {
  tab = cut_after_the_customer_changes("Cut this hide")
  expect tab.is_visible("The workshop has changed meanwhile, so nothing was done.")
  expect saved(tab).records.size == 1
}
