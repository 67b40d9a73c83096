// Splits text into letter clusters: the pieces that are drawn as one shape, and that a line may
// never break inside.
import unicode

const hasanta = "\u{9cd}"  // Joins the consonants on either side of it into a conjunct.
const joiner = "\u{200d}"

// Returns the one spelling that widths and abbreviations are looked up by. Keyboards differ in
// whether they type o-kar or antastha ya as one character or two, and cells often have stray
// spaces.
pub fn tidy(text: Str) -> Text { unicode.words(unicode.nfc(text)).join(" ") }

pub fn is_bengali_letter(char: Char) -> Bool {
  unicode.script(char) is :bengali and unicode.is_letter(char)
}

// Unicode's graphemes keep a conjunct together only if it has ordinary consonants on both sides.
// Bengali also joins a vowel to ya-phala, as in অ্যা, and reph to khanda ta, as in র্ৎ.
fn is_joined(before: Str, after: Str) -> Bool {
  (before.ends_with(hasanta) or before.ends_with(joiner))
    and after.decode_char(0) is some((first, _))
    and is_bengali_letter(first)
}

// Returns the clusters of some tidy text. Each space is a cluster by itself.
pub fn split(text: Str) -> List<Text> {
  var clusters = List<Text>()
  for word in text.split(' ') {
    if not clusters.is_empty() { clusters.push(" ") }
    for grapheme in unicode.graphemes(word) {
      if edit clusters.last() is some(last) and is_joined(last, grapheme) {
        last.add(grapheme)
      } else {
        clusters.push(grapheme)
      }
    }
  }

  clusters
}
