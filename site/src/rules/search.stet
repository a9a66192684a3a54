// Which pieces a search of the records finds.
import text_search
import unicode
import ./ledger { Entry, shown_columns }

// A row's cells or what was typed, as a search compares them: with no capitals, accents, commas or
// extra spaces.
pub type SearchText { text: Text }

pub fn SearchText.of(written: Str) -> SearchText {
  SearchText {
    text: unicode.words(without_commas(text_search.fold(unicode.nfc(written)))).join(" "),
  }
}

// It has a line for each cell that the table shows, so no search can run from one into the next.
pub fn SearchText.of_row(row: Entry) -> SearchText {
  SearchText { text: shown_columns.map(column => SearchText.of(row.cell(column)).text).join("\n") }
}

// Whether it has all of `wanted` in a piece that neither begins nor ends inside a number.
pub fn SearchText.has(self, wanted: SearchText) -> Bool {
  var rest: Str = @text
  while rest.bytes.find_bytes(wanted.text) is some(offset) {
    at = @text.size - rest.size + offset
    if not @splits_a_number(at) and not @splits_a_number(at + wanted.text.size) { return true }
    rest = @text.slice(at, @text.size) else panic("a match begins at a character")
    _ = rest.next_char()
  }

  false
}

// A number may have a decimal point.
fn SearchText.splits_a_number(self, at: Int) -> Bool {
  (some(before), some(after)) =
    (@text.slice(0, at), @text.slice(at, @text.size)) else panic("a match is of whole characters")
  (ends_in_a_digit(before) and leading_digits(after.trim_prefix(".")) > 0)
    or (ends_in_a_digit(before.trim_suffix(".")) and leading_digits(after) > 0)
}

// A comma parts two words as a space does, unless it's inside a number such as 1,200.
fn without_commas(text: Str) -> Text {
  var kept = "", rest = text
  while rest.cut(',') is (before, some(after)) {
    kept.add(before)
    if not (ends_in_a_digit(before) and has_thousands(after)) { kept.push(' ') }
    rest = after
  }

  kept + rest
}

// Whether what follows a comma is more of the same number, as in 1,200 or the lakh 1,20,000.
fn has_thousands(after: Str) -> Bool {
  var rest = after
  while rest.cut(',') is (pair, some(more)) and pair.char_count() == 2 == leading_digits(pair) {
    rest = more
  }

  leading_digits(rest) == 3
}

fn leading_digits(text: Str) -> Int {
  unicode.split_prefix_where(text, unicode.is_digit).0.char_count()
}

fn ends_in_a_digit(text: Str) -> Bool {
  var rest = text
  rest.next_back() is some(last) and unicode.is_digit(last)
}
