fn finds(cell: Str, typed: Str) -> Bool { SearchText.of(cell).has(SearchText.of(typed)) }

test finds {
  "Savar tannery, lot 38", "VAR  tannery,lo" => true
  "Savar,lot\u{a0}38", " savar lot 38, "     => true
  "Savar tannery, lot 38", "savar lot 38"    => false
  "Savar tannery, lot 38", "lot 3"           => false
  "Savar tannery, lot 38", "8"               => false
  "lot 411 and lot 41", "lot 41"             => true
  "11 1 1", "1 1"                            => true
  "lot 7A", "lot 7"                          => true
  "B-0007", "7"                              => false
  "B-0007", "b-"                             => true
  "2027-01-08", "01-08"                      => true
  "lot 7.5", "lot 7"                         => false
  "lot 7.5", "5"                             => false
  "lot 7.5", "7."                            => false
  "lot no.7. Goat", "7"                      => true
  "lot 1,200", "lot 1"                       => false
  "lot 1,200", "lot 1200"                    => true
  "lot 120000", "lot 1,20,000"               => true
  "lots 11,12,13", "12"                      => true
  "lot 7,8", "lot 78"                        => false
  "lot 41, 200 sq ft", "lot 41"              => true
  "লট ১২", "লট 12"                           => true
  "লট ১২", "লাট"                             => false
  "ਲਾਟ ੧੨੩", "ਲਾਟ ੧੨"                        => false
  "কুষ্টি\u{9df}া", "কুষ্টি\u{9af}\u{9bc}া"      => true
  "Café", "cafe"                             => true
  "", ""                                     => true
  "", "a"                                    => false
}

// A cell is made of these, with a space between each two.
table Word | spelling: Str {
  lot      | "Lot"
  slot     | "slot,"
  one      | "1"
  eleven   | "11"
  twelve   | "১২"
}

fn spelled(words: [Word]) -> Text { words.map(word => word.spelling).join(" ") }

test "a search from one number to another finds just the cells that have that run of words" (
  cell: [Word; 7],
  first: Word,
  middle: Word?,
  last: Word,
) {
  if first is :lot | :slot or last is :lot | :slot { return }
  typed: List<Word> = if middle is some(it) { [first, it, last] } else { [first, last] }
  expect finds(spelled(cell), spelled(typed))
    == List
      .filled_by(cell.size - typed.size + 1, at => cell[at..at + typed.size] == typed)
      .has(true)
}

test "any text is found in itself" (text: Str) { expect finds(text, text) }
