import ./overlay
import ./proof_sheet
import ./samples { drawn_lines, printed_lines, sample_certificate }

test "there's no sheet if everything fits" {
  expect draw(sample_certificate("1,Ali,,1/2/2026,Savar"), "blank 7").is_empty()
}

test "an entry goes on the sheet whole and unabbreviated, under its label" {
  address = "Station Road and Hospital Road and College Road"
  pages = draw(sample_certificate("B1,Mohammad Abdul Karim,,1/2/2026,{address}"), "blank 7")
  expect pages.size == 1
  expect printed_lines(pages[0].drawing.text())
    == ["B1", "Name", "Mohammad Abdul Karim", "Address", address]
}

test "a very long entry runs over several sheets, and each names its blank" {
  address = List.filled_by(1000, at => "w{at}").join(" ")
  pages = draw(sample_certificate("B1,Ali,,1/2/2026,{address}"), "blank 7")
  expect pages.size == 3
  expect pages.flat_map(page => printed_lines(page.drawing.text())).join(" ")
    == "B1 Address {address}"
  for at, page in pages {
    expect page.drawing.text().contains(">Continuation sheet {at + 1} of 3 for blank 7<")
  }
}

table Word | text: Str {
  short    | "Md"
  approved | "Road"
  joined   | "Abdul-Karim"
  long     | "Chowdhurytalukderbhuiyan"
}

test "a name is printed whole, on the blank or else on a sheet" (first: Word, rest: List<Word>) {
  name = ([first] + rest).map(word => word.text).join(" ")
  certificate = sample_certificate("B1,{name},,1/2/2026,Savar")
  in_box = printed_lines(overlay.draw(certificate).text())[0]
  on_sheets = draw(certificate, "blank 7").flat_map(page => printed_lines(page.drawing.text()))
  if name.size <= 18 {
    expect in_box == name and on_sheets.is_empty()
  } else {
    expect in_box == "See sheet" and on_sheets.join(" ") == "B1 Name {name}"
  }
}

test "a sheet is filled before the next is begun, and no line reaches the signature" {
  (count, sheets) = each((30, 1), (31, 2), (63, 2), (64, 3))
  address = List.filled(count, "x".repeat(70)).join(" ")
  pages = draw(sample_certificate("B1,Ali,,1/2/2026,{address}"), "blank 7")
  expect pages.size == sheets
  expect pages.flat_map(page => drawn_lines(page.drawing.text())).size == count + 2

  for page in pages {
    var above = 29.0  // The rule under the heading.
    for line in drawn_lines(page.drawing.text()) {
      expect above <= line.top
        and line.bottom <= 275.0
        and 20.0 <= line.left
        and line.right <= 190.0
      above = line.bottom
    }
  }
}

type PlaceLetters = u8 where 1 <= it <= 17  // With its comma, the box can take it on a line.
type Places = List<(PlaceLetters, Bool)> where it.size > 0

test "an address breaks only between its places, in its box or on a sheet" (places: Places) {
  // Repeating it makes sure that it fills several lines of a sheet.
  typed =
    places.map(((length, is_spaced)) => "x".repeat(length) + if is_spaced { ", " } else { "," })
  address = typed.join("").repeat(each(1, 40)) + "x"
  certificate = sample_certificate("B1,Ali,,1/2/2026,\"{address}\"")
  pages = draw(certificate, "blank 7")
  lines = if pages.is_empty() {
    printed_lines(overlay.draw(certificate).text())
  } else {
    pages.flat_map(page => printed_lines(page.drawing.text()))
  }

  // Two lines come before it in either place. Nothing is lost but the space at a break.
  var rest = address[..]
  for line in lines[2..] {
    rest = (rest.strip_prefix(line) else panic("{line} isn't next")).trim_prefix(" ")
    expect rest.is_empty() or line.ends_with(",")
  }

  expect rest.is_empty() and not proof_sheet.summary(certificate).contains("split")
}

test "a name breaks on a sheet as it does in its box, and not at commas" {
  name = "Abdullah,".repeat(10)
  pages = draw(sample_certificate("B1,\"{name}\",,1/2/2026,Savar"), "blank 7")
  expect printed_lines(pages[0].drawing.text()) == ["B1", "Name", name[..76], name[76..]]
}
