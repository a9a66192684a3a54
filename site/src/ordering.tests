import test_tabs { BrowserTab, css, open_tab, role }
import ./driving { cut_bag, lay_out_the_rest, open_and_cut_a_sleeve, open_with, saved, tally }
import ./rules/fixtures { with_one_laid }

with test_tabs

// One of the two sleeves is laid out.
fn open_order() -> BrowserTab {
  tab = open_with(with_one_laid())
  tab.click("Order")
  tab
}

fn field(piece: Int, name: Str) -> Text { css("[aria-label='Piece {piece}'] [name={name}]") }

test "the totals follow the quantity, and leave out what's been cut" {
  tab = open_order()
  tab.type("Bags of Sleeve", "10")
  tab.press("enter")

  // A sleeve is three pieces of 220 by 120 mm, which is 0.8525 square feet.
  expect tab.texts(css(".stats dd")) == ["10", "10", "8.5 sq ft"]
  expect tab.is_visible("3 pieces, 0.9 sq ft")
  cut_bag(tab, "Sleeve 1")
  tab.click("Order")
  expect tab.texts(css(".stats dd")) == ["10", "9", "7.7 sq ft"]
}

test "a quantity that makes no sense isn't saved" {
  tab = open_order()
  tab.type("Bags of Sleeve", each("-1", "100", "2.5", ""))
  tab.press("tab")
  expect saved(tab).ordered(3) == 2
}

test "a new style is typed in, ordered and laid out" {
  tab = open_order()
  tab.click("New style")
  tab.type("Style name", "Belt bag")
  tab.type(field(1, "name"), "Front")
  tab.type(field(1, "count"), "2")
  tab.click("Add a piece")
  tab.click("Add a piece")
  for (name, text) in [
    ("name", "Belt"), ("length", "900"), ("width", "25"), ("margin", "0"), ("stretch", "firm"),
  ] {
    tab.type(field(3, name), text)
  }

  tab.click(field(3, "visible"))
  tab.click("Remove piece 2")
  tab.click("Save style")
  expect tab.texts(css("[aria-label='Belt bag'] .parts small")) == [
    "200 × 150 mm · 10 mm margin",
    "900 × 25 mm · raw edge · firm along its length · inside, any shade",
  ]

  tab.type("Bags of Belt bag", "1")
  lay_out_the_rest(tab)
  expect tab.is_visible("Laid 6 pieces. Every bag is complete.")
}

test "a half-filled form says what it needs, and Cancel saves nothing" {
  tab = open_order()
  tab.click("New style")
  tab.click("Save style")
  expect tab.texts(role(:alert)) == ["Give the style a name."]
  tab.type("Style name", "Wallet")
  expect tab.texts(role(:alert)) == ["Give each piece a name."]
  tab.type(field(1, "name"), "Back")
  tab.type(field(1, "width"), "")
  expect tab.texts(role(:alert)) == ["Fill in all the numbers for Back."]
  tab.type(field(1, "width"), "5")
  tab.click("Save style")
  tab.click("Remove piece 1")
  expect tab.texts(role(:alert)) == ["A bag needs at least one piece."]
  tab.click("Cancel")
  expect saved(tab).styles.size == 1
}

test "a new style can't take another's name, or both would have a Sleeve 1 on the sheet" {
  tab = open_order()
  tab.click("New style")
  tab.type("Style name", "Sleeve")
  tab.type(field(1, "name"), "Panel")
  tab.click("Save style")
  expect saved(tab).styles.size == 1
  expect tab.texts(role(:alert)) == ["Another style is called Sleeve."]
}

test "no two styles get names that read alike, whether one is new or renamed" {
  tab = open_tab("/")
  tab.click("Order")
  tab.click(each("New style", "Edit Teesta pouch"))
  tab.type("Style name", each("Padma tote", " PADMA Tote ", "Padma  tote"))
  tab.type(field(1, "name"), "Front")
  tab.click("Save style")
  expect tab.texts(role(:alert)) == ["Another style is called Padma tote."]
  tab.type("Style name", "Padma tote 2")
  tab.click("Save style")
  expect saved(tab).styles.count(style => style.name.starts_with("Padma")) == 2
}

test "a pattern that grows is inspected again where it lies" {
  tab = open_order()
  tab.click("Edit Sleeve")
  tab.type(field(1, "length"), "290")
  tab.click("Save style")
  tab.click("Layout")
  expect tab.texts(css(".strays.refused button")) == ["Panel on H-01", "Panel on H-01"]
}

test "the next order starts empty, after a warning about this one" {
  tab = open_order()
  tab.click("Start the next order")
  expect tab.has_text(role(:dialog), "This one still has 2 bags to cut.")
  tab.click("Start it")
  expect tab.is_visible("Order 2")
    and tab.value("Customer") == ""
    and tab.value("Bags of Sleeve") == "0"
  expect saved(tab).pieces.is_empty()
}

test "removing a style takes its pieces off the hides" {
  tab = open_order()
  tab.click("Remove Sleeve")
  tab.click(css("dialog button", text: "Remove"))
  expect tab.count(css(".style-sheet")) == 0 and saved(tab).pieces.is_empty()
}

test "the last order's bags don't count toward the next" {
  tab = open_and_cut_a_sleeve()
  tab.click("Order")
  tab.click("Start the next order")
  tab.click("Start it")
  tab.type("Bags of Sleeve", "1")
  tab.click("Layout")
  expect tally(tab) == "0 cut · 0 complete · 1 to go"
}

test "a new style doesn't inherit the bags of one that was removed" {
  tab = open_and_cut_a_sleeve()
  tab.click("Order")
  tab.click("Remove Sleeve")
  tab.click(css("dialog button", text: "Remove"))

  // The third new style would be given the sleeve's id, if the records were overlooked.
  for name in ["One", "Two", "Three"] {
    tab.click("New style")
    tab.type("Style name", name)
    tab.type(field(1, "name"), "Front")
    tab.click("Save style")
    tab.type("Bags of {name}", "1")
    tab.press("enter")
  }

  expect tab.texts(css(".stats dd"))[..2] == ["3", "3"]
}

test "a piece keeps its own pattern, though two tabs gave two patterns one id" {
  first = open_order()
  second = open_tab("/")
  second.click("Order")

  // The lining's id is given to a new piece while the first tab's form still has the lining.
  first.click("Edit Sleeve")
  second.click("Edit Sleeve")
  second.click("Remove piece 2")
  second.click("Save style")
  second.click("New style")
  second.type("Style name", "Wallet")
  second.type(field(1, "name"), "Back")
  second.type(field(1, "length"), "600")
  second.click("Save style")
  first.click("Save style")
  first.click("Save over it")
  expect saved(first).styles.map(style => style.parts.map(part => part.id)) == [[1, 2], [2]]

  first.type("Bags of Wallet", "1")
  lay_out_the_rest(first)
  expect tally(first) == "0 cut · 3 complete · 0 to go"

  first.click("Order")
  first.click("Edit Sleeve")
  first.type(field(2, "name"), "Inner")
  first.click("Save style")
  names = saved(first).pieces.values().map(piece => piece.part.name)
  expect names.sorted() == ["Back", "Inner", "Inner", "Panel", "Panel", "Panel", "Panel"]
}
