import unicode

table Letter | glyph: Str {
  plain      | "a"
  accented   | "e\u{301}"
  kanji      | "雨"
  astronaut  | "\u{1f469}\u{200d}\u{1f680}"
}

test "every line fits and is full, and no letter is lost or cut in two" (
  spellings: List<List<Letter>>,
  room: u8,
) {
  width = Int(room) % 12 + 1
  words = spellings.map(letters => letters.map(letter => letter.glyph).join(""))
  lines = wrap(words.join(" "), line => unicode.grapheme_count(line) <= width)
  lengths = lines.map(line => unicode.grapheme_count(line))
  expect lengths.all(length => 1 <= length <= width)
  for index in 1..lines.size { expect lengths[index - 1] + 1 + lengths[index] > width }

  printed = lines.flat_map(line => line.words().list())
  expect printed.join("") == words.join("")
  expect printed.sum(piece => unicode.grapheme_count(piece))
    == spellings.sum(letters => letters.size)

  // Only a word that's too long for any line is broken.
  for word in words {
    if 1 <= unicode.grapheme_count(word) <= width { expect printed.has(word) }
  }
}
