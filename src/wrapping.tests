import ./samples { monospaced, shown }

fn wrapped(text: Str, columns: u8, long_words: LongWords) -> Text? {
  shown(try wrap(monospaced(text), Int(columns) * 500, long_words))
}

test "lines break at spaces, and may be exactly full" {
  expect wrapped("Md Abdul Karim", 14, :refuse) == "Md Abdul Karim"
  expect wrapped("Md Abdul Karim", 8, :refuse) == "Md Abdul|Karim"
  expect wrapped("Md Abdul Karim", 7, :refuse) == "Md|Abdul|Karim"
  expect wrapped("", 0, :refuse) == ""
}

test "only a word that's wider than a line is split, and only if that's allowed" {
  expect wrapped("Md Abdul Karim", 4, :refuse) is none
  expect wrapped("Md Abdul Ali", 4, :split) == "Md|Abdu|l|Ali"
  expect wrapped("লক্ষ্মীপুর", 2, :split) == "লক্ষ্মী|পুর"
  expect wrapped("A", 0, :split) is none
}

type Letters = u8 where 1 <= it <= 9

test "matches a word-by-word model" (lengths: List<Letters>, columns: Letters) {
  words = lengths.map(length => "x".repeat(length))
  var lines = List<Text>()
  for word in words {
    if edit lines.last() is some(last) and last.size + 1 + word.size <= columns {
      last.add(" {word}")
    } else {
      for piece in word.bytes.chunks(columns) { lines.push(piece.utf8_lossy()) }
    }
  }

  expect wrapped(words.join(" "), columns, :split) == lines.join("|")
  expect wrapped(words.join(" "), columns, :refuse)
    == if lengths.all(length => length <= columns) { some(lines.join("|")) } else { none }
}
