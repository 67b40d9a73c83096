test "a pile may be as a spreadsheet saves it" {
  expect parse("\u{feff}first,last,page\r\n0111, 151 ,10\r\n,,\r\n\"110\",110,clean\r\n") == [
    Row { line: 2, blanks: Range { first: 111, last: 151 }, page: 10 },
    Row { line: 4, blanks: Range { first: 110, last: 110 }, page: none },
  ]
  expect parse("first,last,page").is_empty()
}

test "a pile needs its header" {
  expect parse(each("", "111,151,10\n", "last,first,page\n", "first,last\n")) fails Problem {
    message: "the pile: its header has to be first,last,page",
  }
}

test "a malformed row is refused" {
  row = each(
    "1,2,3,4",
    ",2,3",
    "-1,2,3",
    "1,1000000000000000,clean",
    "1,2,-3",
    "1,2,3.0",
    "1,2,Clean",
    "1,2,99999999999999999999",
    "1,2,\"3",
  )
  expect parse("first,last,page\n{row}\n") fails Problem { .. }
}
