test "ids ignore case, stray spaces and the script of their digits" {
  expect canonical_id(" b-০১২ ") == "B-012"
}

test "dates are read day first or year first" {
  text = each("29/02/2024", "29-2-2024", "29.02.2024", "2024-02-29", "২৯/০২/২০২৪")
  expect read_date(text) == time.Date.of(2024, 2, 29)
}

test "a date has to exist, and to have its century" {
  expect read_date(each("29/02/2023", "12/31/2024", "1/1/24", "1/1", "//", "+1/1/2024")) is none
}
