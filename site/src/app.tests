import test_tabs { css, open_tab }

with test_tabs

test "a first visit shows the sample's hides, and each can be put on the table" {
  tab = open_tab("/")
  expect tab.texts(css(".racked span"))
    == ["H-01 Cognac", "H-02 Cognac", "H-03 Honey", "H-04 Olive"]
  expect tab.count(css("#table .flaw")) == 5
  tab.click("Hide H-04")
  expect tab.count(css("#table .flaw")) == 1
  expect tab.attribute(css("#table .skin"), "fill") == "#6c6a3c"
}
