// Splits text into letter clusters: the pieces that are drawn as one shape, and that a line may
// never break inside.
import unicode

const hasanta = "\u{9cd}"  // Joins the consonants on either side of it into a conjunct.
const joiner = "\u{200d}"

// Returns the one spelling that widths and abbreviations are looked up by. Keyboards differ in
// whether they type o-kar or antastha ya as one character or two, and cells often have stray
// spaces.
pub fn tidy(text: Str) -> Text { unicode.words(unicode.nfc(text)).join(" ") }

pub fn is_bengali_letter(char: Char) -> Bool {
  unicode.script(char) is :bengali and unicode.is_letter(char)
}

// Unicode's graphemes keep a conjunct together only if it has ordinary consonants on both sides.
// Bengali also joins a vowel to ya-phala, as in অ্যা, and reph to khanda ta, as in র্ৎ.
fn is_joined(before: Str, after: Str) -> Bool {
  (before.ends_with(hasanta) or before.ends_with(joiner))
    and after.decode_char(0) is some((first, _))
    and is_bengali_letter(first)
}

pub spec fn joined(clusters: [Text]) -> [u8] { clusters.flat_map(cluster => cluster.bytes) }

fn add_word(edit clusters: List<Text>, word: Str) {
  claim joined(clusters) == joined(old clusters) + word

  var graphemes = unicode.graphemes(word)
  while not graphemes.rest.is_empty() {
    invariant joined(clusters) + graphemes.rest == joined(old clusters) + word

    grapheme = graphemes.next() else panic("text that isn't empty has a grapheme")
    if edit clusters.last() is some(last) and is_joined(last, grapheme) {
      last.add(grapheme)
    } else {
      clusters.push(grapheme)
    }
  }
}

// Returns the clusters of some tidy text. Each space is a cluster by itself.
pub fn split(text: Str) -> List<Text> {
  claim joined(result) == text

  var clusters = List<Text>()
  words = text.split(' ').list()
  for at, word in words {
    invariant joined(clusters) == words[..at].map(done => done.bytes).join(" ")

    if at > 0 { clusters.push(" ") }
    add_word(edit clusters, word)
  }

  proof parts_rejoin(text, words.map(word => word.bytes), " ")
  clusters
}
