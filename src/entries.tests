import ./form { Form }
import ./samples { monospaced, sample_form_json, sample_widths, shown, with_abbreviate }

fn placed(field: Str, text: Str, form_json: Str = sample_form_json) -> Text {
  form = Form.parse(form_json, sample_widths())
  box = form.boxes.first_where(box => box.field == field) else panic("the form has that field")
  approved = Abbreviations.parse("full,short\nMohammad,Md\nDistrict,Dt\n", sample_widths())
  entry = Entry.place(monospaced(text), box, approved)
  how = match entry.placement {
    :in_full(_) => "in full"
    :abbreviated(_) => "abbreviated"
    :continued => "continued"
  }

  "{how}: {shown(entry.layout().lines)}"
}

test "a name goes to a continuation sheet, even if an abbreviation would make it fit" {
  expect placed("name", "Mohammad Abdul Hai") == "in full: Mohammad Abdul Hai"
  expect placed("name", "Mohammad Abdul Karim") == "continued: See sheet"
}

test "an address is abbreviated only if it won't fit in full" {
  expect placed("address", "Mohammad Road, District Khulna")
    == "in full: Mohammad Road,|District Khulna"
  expect placed("address", "12 Mohammad Road, Sonadanga, District Khulna")
    == "continued: See continuation|sheet"
  expect placed("address", "12 Mohammad Road, Rupsa, District Khulna")
    == "abbreviated: 12 Md Road,|Rupsa, Dt Khulna"
}

test "a word is split only when nothing else fits" {
  expect placed("address", "District/Brahmanbaria") == "abbreviated: Dt/Brahmanbaria"
  expect placed("address", "Kasba/Brahmanbaria/3460") == "in full: Kasba/Brahma|nbaria/3460"
}

test "a name isn't abbreviated even if its box asks for that" {
  asking = with_abbreviate(sample_form_json, "Name", "true")
  expect placed("name", "Mohammad Abdul Hai", asking) == "in full: Mohammad Abdul Hai"
  expect placed("name", "Mohammad Abdul Karim", asking) == "continued: See sheet"
}

test "an address whose box says false is split or continued, and still breaks after a comma" {
  form = with_abbreviate(sample_form_json, "Address", "false")
  expect placed("address", "District/Brahmanbaria", form) == "in full: District/Bra|hmanbaria"
  expect placed("address", "12 Mohammad Road, Rupsa, District Khulna", form)
    == "continued: See continuation|sheet"
  expect placed("address", "Ashuganj,Brahmanbaria", form) == "in full: Ashuganj,|Brahmanbaria"
}

// The sample form, with its address as a box of plain text that says true.
fn abbreviated_text_form() -> Text {
  as_text = sample_form_json.replace(`"kind": "address"`, `"kind": "text"`)
  with_abbreviate(as_text, "Address", "true")
}

table Word | text: Str {
  listed   | "Mohammad"
  district | "District"
  joined   | "District/Brahmanbaria"
  long     | "Kasba/Brahmanbaria/3460"
  lower    | "district"
  short    | "12"
}

test "text whose box says true is fitted as an address is" (words: [Word?; 5]) {
  text = words.filter_map(word => word?.text).join(" ")
  expect placed("address", text, abbreviated_text_form()) == placed("address", text)
}

test "abbreviated text doesn't break after a comma with no space" {
  expect placed("address", "District,Brahmanbaria") == "in full: District,|Brahmanbaria"
  expect placed("address", "District,Brahmanbaria", abbreviated_text_form())
    == "abbreviated: Dt,Brahmanbaria"
}

test "a word that has to be split doesn't get its neighbor split too" {
  tall = sample_form_json.replace(`"height_mm": 12.7`, `"height_mm": 40`)
  box = Form.parse(tall, sample_widths()).boxes[3]
  approved = Abbreviations.parse("full,short\n", sample_widths())
  entry = Entry.place(monospaced("Chapainawabganj Kasba/Brahmanbaria/3460"), box, approved)
  expect shown(entry.layout().lines) == "Chapainawabganj|Kasba/Brahmanba|ria/3460"
}
