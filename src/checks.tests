test "ids ignore case, stray spaces and the script of their digits" {
  expect canonical_id(" b-০১২ ") == "B-012"
}

test "dates are read day first or year first" {
  text = each("29/02/2024", "29-2-2024", "29.02.2024", "2024-02-29", "২৯/০২/২০২৪")
  expect read_date(text) == time.Date.of(2024, 2, 29)
}

test "a date has to exist, and to have its century" {
  expect read_date(each("29/02/2023", "12/31/2024", "1/1/24", "1/1", "//", "+1/1/2024")) is none
}

test "just the days of the calendar are accepted" {
  (year, is_leap) = each((1900, false), (2000, true), (2024, true), (2026, false), (9999, false))
  lengths = [0, 31, if is_leap { 29 } else { 28 }, 31, 30, 31, 30, 31, 31, 30, 31, 30, 31, 0]
  for month, length in lengths {
    for day in 0..=32 {
      expect (read_date("{day}/{month}/{year}") is not none) == (1 <= day <= length)
      expect (read_date("{year}-{month}-{day}") is not none) == (1 <= day <= length)
    }
  }
}
