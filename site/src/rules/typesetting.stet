// Breaks a caption into lines.

// `fits` says whether a line is narrow enough.
pub fn wrap(text: Str, fits: fn(Str) -> Bool) -> List<Text> {
  var lines = List<Text>()
  for word in text.words() {
    if lines.last() is some(line) and fits("{line} {word}") {
      lines[lines.size - 1].add(" {word}")
    } else {
      lines.push(word)
    }
  }

  lines
}
