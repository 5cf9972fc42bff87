// Breaks a caption into lines.
import unicode

// `fits` says whether a line is narrow enough.
pub fn wrap(text: Str, fits: fn(Str) -> Bool) -> List<Text> {
  var lines = List<Text>()
  for word in text.words() {
    if lines.last() is some(line) and fits("{line} {word}") {
      lines[lines.size - 1].add(" {word}")
    } else {
      lines.append(pieces_of(word, fits))
    }
  }

  lines
}

// Some languages have no spaces, so one word may take several lines.
fn pieces_of(word: Str, fits: fn(Str) -> Bool) -> List<Text> {
  var pieces = List<Text>()
  for letter in unicode.graphemes(word) {
    if pieces.last() is some(piece) and fits("{piece}{letter}") {
      pieces[pieces.size - 1].add(letter)
    } else {
      pieces.push(letter)
    }
  }

  pieces
}
