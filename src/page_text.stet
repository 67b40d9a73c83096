// What a reader sees of some markup, for claims about pages.

spec fn ends_in_tag(html: [u8]) -> Bool {
  last = html.last() else return false
  last == '<' or (last != '>' and ends_in_tag(html[..html.size - 1]))
}

spec fn outside_tags(html: [u8]) -> [u8] {
  last = html.last() else return []
  before = html[..html.size - 1]
  if last == '<' or ends_in_tag(before) {
    outside_tags(before)
  } else {
    outside_tags(before) + [last]
  }
}

// Says that the markup leaves no tag unfinished, and that this is all the text outside its tags.
pub spec fn shows(html: [u8], text: [u8]) -> Bool {
  opaque
  not ends_in_tag(html) and outside_tags(html) == text
}

pub proof fn text_shows_itself(text: [u8]) {
  require not text.has('<')
  claim shows(text, text)

  if text.size > 0 { text_shows_itself(text[..text.size - 1]) }
}

proof fn tag_stays_open(inside: [u8]) {
  require not inside.has('>')
  claim ends_in_tag("<" + inside) and outside_tags("<" + inside) == ""

  if inside.size > 0 { tag_stays_open(inside[..inside.size - 1]) }
}

pub proof fn tag_shows_nothing(inside: [u8]) {
  require not inside.has('>')
  claim shows("<" + inside + ">", "")

  tag_stays_open(inside)
}

proof fn continues(first: [u8], second: [u8]) {
  require not ends_in_tag(first)
  claim ends_in_tag(first + second) == ends_in_tag(second)
  claim outside_tags(first + second) == outside_tags(first) + outside_tags(second)

  if second.size > 0 { continues(first, second[..second.size - 1]) }
}

pub proof fn shows_both(first: [u8], first_text: [u8], second: [u8], second_text: [u8]) {
  require shows(first, first_text), shows(second, second_text)
  claim shows(first + second, first_text + second_text)

  continues(first, second)
}

// A <text> element that's followed by a line break.
pub proof fn element_shows_its_text(html: [u8], attributes: [u8], text: [u8]) {
  require not attributes.has('>')
  require html == "<text" + attributes + ">" + text.html_escaped() + "</text>\n"
  claim shows(html, text.html_escaped() + "\n")

  html_reads_back(text)
  (start, escaped) = ("<text" + attributes + ">", text.html_escaped())
  tag_shows_nothing("text" + attributes)
  text_shows_itself(escaped)
  shows_both(start, "", escaped, escaped)

  // The end tag adds nothing but its line break.
  shows_both(start + escaped, escaped, "</text>\n", "\n")
}

pub spec fn attribute(name: [u8], value: [u8]) -> [u8] {
  claim name.has('>') or not result.has('>') by { html_reads_back(value) }

  " " + name + `="` + value.html_escaped() + `"`
}
