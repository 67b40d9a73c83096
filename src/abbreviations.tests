import ./samples { monospaced, monospaced_widths }
import ./widths { spelling }

const approved = "full,short\nPost,Pst\nPost Office,P.O.\nRoad,Rd.\nRd.,R\nLn,Lane\nগ্রাম,গ্রা\n"

fn shortened(address: Str) -> Text {
  abbreviations = Abbreviations.parse(approved, monospaced_widths("গ্রা"))
  spelling(abbreviations.shorten(monospaced(address)))
}

test "whole words are replaced once, longest phrase first" {
  expect shortened("Post Office: Savar, Road-5, Post") == "P.O.: Savar, Rd.-5, Pst"
  expect shortened("গ্রাম: চরপাড়া") == clusters.tidy("গ্রা: চরপাড়া")
  expect shortened("Mirpur Road.") == "Mirpur Rd."
}

test "part of a word is left alone" {
  address = each("Roads", "RingRoad", "Road5", "Road's", "road", "চট্টগ্রাম", "গ্রামের", "")
  expect shortened(address) == address
}

test "an abbreviation that's no narrower isn't used" { expect shortened("Ln 4") == "Ln 4" }

test "a faulty list is refused" {
  row = each("Lane,", ",Ln", "Road,Road", "District,জে", "Lane")
  expect Abbreviations.parse("{approved}{row}\n", monospaced_widths("গ্রা")) fails Problem { .. }
}
