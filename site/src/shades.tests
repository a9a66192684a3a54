// Ordering a style in one shade.
import json
import test_tabs { BrowserTab, css, open_tab }
import ./driving { click_all, cut_hide, open_backup, open_laid_out, saved }
import ./rules/fixtures { one_hide_cut, one_hide_cut_csv }
import ./rules/workshop { Workshop }

with test_tabs

// The heading of each of a style's bags on the Layout screen, and whether it's complete.
fn bags_of(tab: BrowserTab, style: Str) -> List<Text> {
  tab.click("Layout")
  tab.texts(css("[aria-label='{style}'] .bag > div:has(.slots)"))
    .map(row => Text(row.cut_text(", from").0))
}

test "with no shade chosen, the sample is laid and grouped just as it was" {
  set_time_limit(120s)
  tab = open_laid_out()
  expect tab.is_visible("Laid 43 pieces. Every bag is complete.")
  expect bags_of(tab, "Padma tote") == [
    "Bag 1 · Cognac Complete",
    "Bag 2 · Cognac Complete",
    "Bag 3 · Cognac Complete",
    "Bag 4 · Honey Complete",
  ]

  cut_hide(tab, "H-01")
  expect saved(tab) == json.decode<Workshop>(one_hide_cut)
}

test "a backup from before shades opens with the same CSV" {
  set_time_limit(120s)
  tab = open_tab("/")
  open_backup(tab, one_hide_cut)
  click_all(tab, ["Replace", "Records", "Download CSV"])
  expect tab.downloads()[0].text() == "\u{feff}{one_hide_cut_csv}"
}
