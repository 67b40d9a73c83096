import ./samples { monospaced, shown }

fn wrapped(text: Str, columns: u8, long_words: LongWords, breaks: Breaks = :at_spaces) -> Text? {
  shown(try wrap(monospaced(text), Int(columns) * 500, breaks, long_words))
}

test "lines break at spaces, and may be exactly full" {
  expect wrapped("Md Abdul Karim", 14, :refuse) == "Md Abdul Karim"
  expect wrapped("Md Abdul Karim", 8, :refuse) == "Md Abdul|Karim"
  expect wrapped("Md Abdul Karim", 7, :refuse) == "Md|Abdul|Karim"
  expect wrapped("", 0, :refuse) == ""
}

test "only a word that's wider than a line is split, and only if that's allowed" {
  expect wrapped("Md Abdul Karim", 4, :refuse) is none
  expect wrapped("Md Abdul Ali", 4, :split) == "Md|Abdu|l|Ali"
  expect wrapped("লক্ষ্মীপুর", 2, :split) == "লক্ষ্মী|পুর"
  expect wrapped("A", 0, :split) is none
}

test "a comma ends a word only if that's asked for, and never leaves its word or its cluster" {
  expect wrapped("Kasba,Savar", 8, :refuse) is none
  expect wrapped("Kasba,Savar", 6, :refuse, :at_spaces_and_commas) == "Kasba,|Savar"
  expect wrapped("Kasba, Savar", 6, :refuse, :at_spaces_and_commas) == "Kasba,|Savar"
  expect wrapped("Kasba,Savar", 5, :refuse, :at_spaces_and_commas) is none
  expect wrapped("Md,Brahmanbaria", 8, :split, :at_spaces_and_commas) == "Md,|Brahmanb|aria"
  expect wrapped("Kasba,\u{9be}Savar", 6, :refuse, :at_spaces_and_commas) is none
}

type Letters = u8 where 1 <= it <= 9

test "matches a word-by-word model" (lengths: List<Letters>, columns: Letters) {
  words = lengths.map(length => "x".repeat(length))
  var lines = List<Text>()
  for word in words {
    if edit lines.last() is some(last) and last.size + 1 + word.size <= columns {
      last.add(" {word}")
    } else {
      for piece in word.bytes.chunks(columns) { lines.push(piece.utf8_lossy()) }
    }
  }

  expect wrapped(words.join(" "), columns, :split) == lines.join("|")
  expect wrapped(words.join(" "), columns, :refuse)
    == if lengths.all(length => length <= columns) { some(lines.join("|")) } else { none }
}

table Ending | comma: Str | space: Str {
  spaced     | ""         | " "
  joined     | ","        | ""
  both       | ","        | " "
}

test "matches a word-by-word model where commas end words" (
  words: List<(Letters, Ending)>,
  columns: Letters,
) {
  var text = "", lines = List<Text>(), gap = "", is_split = false
  for (length, ending) in words {
    word = "x".repeat(length) + ending.comma
    if edit lines.last() is some(last) and last.size + gap.size + word.size <= columns {
      last.add("{gap}{word}")
    } else {
      for piece in word.bytes.chunks(columns) { lines.push(piece.utf8_lossy()) }
    }

    text.add("{gap}{word}")
    gap = ending.space
    is_split = is_split or word.size > columns
  }

  expect wrapped(text, columns, :split, :at_spaces_and_commas) == lines.join("|")
  expect wrapped(text, columns, :refuse, :at_spaces_and_commas)
    == if is_split { none } else { some(lines.join("|")) }
}
