// The checks on a single id or entry, and the spelling that ids are compared by.
import time
import unicode
import ./clusters
import ./form { FormBox, IdDigits, Script }

fn with_ascii_digits(text: Str) -> Text {
  var converted = ""
  for char in text.chars {
    if unicode.digit_value(char) is some(digit) {
      converted.add_int(digit)
    } else {
      converted.push_char(char)
    }
  }

  converted
}

// Without this, "b-১২" and "B-12" could each get a blank.
pub fn canonical_id(typed: Str) -> Text { with_ascii_digits(clusters.tidy(typed)).upper_ascii() }

// A spreadsheet takes a long id for a number, and writes it as 2.02627E+16.
fn ends_in_exponent(id: Str) -> Bool {
  (before, some(power)) = id.cut_last('+') else return false
  before.ends_with("E") and not power.is_empty() and power.bytes.all(byte => byte.is_digit())
}

fn is_digits(text: Str, count: IdDigits) -> Bool {
  text.char_count() == count and text.char_list().all(char => char is '0'..='9' | '০'..='৯')
}

// Says why this can't be a record's id, or returns none if it can.
pub fn id_fault(typed: Str, digits: IdDigits?) -> Text? {
  if ends_in_exponent(canonical_id(typed)) {
    return "a spreadsheet has rewritten it, and digits are lost"
  }

  if digits is some(count) and not is_digits(clusters.tidy(typed), count) {
    return "it has to be exactly {count.with_noun("digit", "digits")}"
  }

  none
}

// Accepts 31/12/2026, 31-12-2026, 31.12.2026 and 2026-12-31, in either script's digits.
fn read_date(text: Str) -> time.Date? {
  separators = ascii_set("/-.")
  digits = with_ascii_digits(text)
  [first, month, last] = digits.split_in(separators).list() else return none
  (year, day) = if first.size == 4 { (first, last) } else { (last, first) }
  if year.size != 4 or month.size > 2 or day.size > 2 { return none }
  time.Date.of(try year.parse_digits(10), try month.parse_digits(10), try day.parse_digits(10))
}

// Bangladesh keeps UTC+6 all year.
pub fn date_in_bangladesh(now: Moment) -> time.Date { time.date(now + 6h) }

fn date_fault(text: Str, today: time.Date) -> Text? {
  date = read_date(text) else return "it isn't a date such as 31/12/2026"
  if date.year < 1900 { return "it's before 1900" }
  if date > today { return "it's after today" }
  none
}

fn has_script(text: Str, script: unicode.Script) -> Bool {
  text.char_list().any(char => unicode.script(char) == script)
}

// A vowel sign is a mark to Unicode, and not a letter.
fn has_letter(text: Str) -> Bool { text.char_list().any(char => unicode.is_letter(char)) }

// A name or an address has a letter, unless it's optional and was left out.
pub spec fn is_legible(text: [u8], box: FormBox) -> Bool {
  opaque
  box.kind is not :name | :address
    or (box.is_optional and (text == "" or text == "-"))
    or any char: Char { unicode.is_letter(char) and utf8_chars(text).has(Int(char)) }
}

// Says why this tidy text can't go in the box, or returns none if it can.
pub fn fault(text: Str, box: FormBox, today: time.Date) -> Text? {
  claim if result is none { is_legible(text, box) }

  if text.is_empty() {
    return if box.is_optional { none } else { "it's empty" }
  }

  if box.script is :bengali and has_script(text, :latin) { return "it has English letters" }
  if box.script is :english and has_script(text, :bengali) { return "it has Bengali characters" }
  if box.kind is :date { return date_fault(text, today) }
  if box.kind is :name | :address and not has_letter(text) {
    return if box.is_optional and text == "-" { none } else { "it has no letters" }
  }

  none
}
