import ./samples { monospaced, monospaced_widths }
import ./widths { spelling }

const approved = "full,short\nPost,Pst\nPost Office,P.O.\nRoad,Rd.\nRd.,R\nLn,Lane\nগ্রাম,গ্রা\n"

fn shortened(text: Str) -> Text {
  abbreviations = Abbreviations.parse(approved, monospaced_widths("গ্রা"))
  spelling(abbreviations.shorten(monospaced(text)))
}

test "whole words are replaced once, longest phrase first" {
  expect shortened("Post Office: Savar, Road-5, Post") == "P.O.: Savar, Rd.-5, Pst"
  expect shortened("গ্রাম: চরপাড়া") == clusters.tidy("গ্রা: চরপাড়া")
  expect shortened("Mirpur Road.") == "Mirpur Rd."
}

test "part of a word is left alone" {
  text = each("Roads", "RingRoad", "Road5", "Road's", "road", "চট্টগ্রাম", "গ্রামের", "")
  expect shortened(text) == text
}

test "an abbreviation that's no narrower isn't used" { expect shortened("Ln 4") == "Ln 4" }

test "a spreadsheet's blank row is passed over" {
  abbreviations = Abbreviations.parse("full,short\n,\nRoad,Rd\n", monospaced_widths(""))
  expect spelling(abbreviations.shorten(monospaced("Road 4"))) == "Rd 4"
}

test "so is a row that has only a remark" {
  listed = "full,short,remark\n,,Roads follow\nRoad,Rd,\n"
  abbreviations = Abbreviations.parse(listed, monospaced_widths(""))
  expect spelling(abbreviations.shorten(monospaced("Road 4"))) == "Rd 4"
}

test "a faulty list is refused" {
  row = each("Lane,", ",Ln", "Road,Road", "District,জে", "Lane")
  expect Abbreviations.parse("{approved}{row}\n", monospaced_widths("গ্রা")) fails Problem { .. }
}

table Word   | full: Str | short: Str {
  post       | "Post"    | "Pst"
  office     | "Office"  | "Office"
  road       | "Road"    | "Rd."
  roads      | "Roads"   | "Roads"
  lane       | "Ln"      | "Ln"
  number     | "12"      | "12"
  village    | "গ্রাম"    | "গ্রা"
  of_village | "গ্রামের"  | "গ্রামের"
}

table Gap | text: Str {
  space   | " "
  comma   | ", "
  hyphen  | "-"
  stop    | ". "
}

test "matches a word-by-word model" (words: List<(Word, Gap)>) {
  var expected = "", at = 0
  while at < words.size {
    is_post_office = words[at] == (:post, :space) and words.get(at + 1) is some((:office, _))
    if is_post_office { at += 1 }
    (word, gap) = words[at]
    short = if is_post_office { "P.O." } else { word.short }
    expected.add(short)
    expected.add(if short.ends_with(".") and gap is :stop { " " } else { gap.text })
    at += 1
  }

  expect shortened(words.map(((word, gap)) => word.full + gap.text).join("")) == expected.trim()
}
