fn shown(text: Str) -> Text { split(tidy(text)).join("|") }

test "vowel signs and conjuncts stay with their letters" {
  expect shown("মোহাম্মদ আলী") == "মো|হা|ম্ম|দ| |আ|লী"
  expect shown("লক্ষ্মী") == "ল|ক্ষ্মী"
  expect shown("চন্দ্রা") == "চ|ন্দ্রা"
  expect shown("চাঁদ") == "চাঁ|দ"
  expect shown("মোঃ রাং") == "মোঃ| |রাং"
  expect shown("Ali") == "A|l|i"
  expect split("").is_empty()
}

test "the joins that Unicode's graphemes miss" {
  expect shown("অ্যানি") == "অ্যা|নি"
  expect shown("এ্যানি") == "এ্যা|নি"
  expect shown("ভর্ৎসনা") == "ভ|র্ৎ|স|না"
}

test "a joiner keeps letters together, and a non-joiner or a space parts them" {
  expect shown("র\u{200d}\u{09cd}যাব") == "র\u{200d}\u{09cd}যা|ব"
  expect shown("উদ্\u{200c}যাপন") == "উ|দ্\u{200c}|যা|প|ন"
  expect shown("শাহ্ আলম") == "শা|হ্| |আ|ল|ম"
}

test "both ways of typing a letter come to the same text" {
  expect tidy("ম\u{9c7}\u{9be}") == tidy("ম\u{9cb}")
  expect tidy("মি\u{9df}া") == tidy("মিয\u{9bc}া")
  expect tidy("  Abdul\n\t Karim\u{a0}") == "Abdul Karim"
}

table Key    | text: Str  | is_sign: Bool {
  ka         | "ক"        | false
  ra         | "র"        | false
  ya         | "য"        | false
  vowel_a    | "অ"        | false
  khanda_ta  | "ৎ"        | false
  latin      | "a"        | false
  space      | " "        | false
  conjoining | "\u{9cd}"  | true
  sign_i     | "\u{9bf}"  | true
  sign_aa    | "\u{9be}"  | true
  nukta      | "\u{9bc}"  | true
  anusvara   | "\u{982}"  | true
  zero_width | "\u{200d}" | true
}

test "nothing is lost, and no sign or conjunct is cut off from its letter" (keys: List<Key>) {
  text = tidy(keys.map(key => key.text).join(""))
  clusters = split(text)
  expect clusters.join("") == text

  for at in 1..clusters.size {
    (before, after) = (clusters[at - 1], clusters[at])
    if before == " " or after == " " { continue }
    expect not Key.all.any(key => key.is_sign and after.starts_with(key.text))
    expect after.starts_with("a") or not before.ends_with("\u{9cd}")
  }
}

fn without_spaces(text: Str) -> List<Char> { text.char_list().filter(char => not char.is_space()) }

test "tidying changes nothing but spaces and composition" (pieces: List<(Key, Char)>) {
  typed = pieces.map(((key, char)) => "{key.text}{char}").join("")
  expect without_spaces(tidy(typed)) == without_spaces(unicode.nfc(typed))
  expect tidy(tidy(typed)) == tidy(typed)
}

test "any two consonants, joined and with any sign, are one cluster" {
  consonants = tidy("ক খ গ ঘ ঙ চ ছ জ ঝ ঞ ট ঠ ড ঢ ণ ত থ দ ধ ন প ফ ব ভ ম য র ল শ ষ স হ ড় ঢ় য়")
  sign = each(
    "",
    "া",
    "ি",
    "ী",
    "\u{09c1}",
    "\u{09c2}",
    "\u{09c3}",
    "\u{09c7}",
    "\u{09c8}",
    "\u{09cb}",
    "\u{09cc}",
    "ং",
    "ঃ",
    "াঁ",
    "\u{09cd}যা",
    "\u{09cd}র",
  )
  for first in consonants.words() {
    for second in consonants.words() {
      conjunct = "{first}{hasanta}{second}{sign}"
      expect split("ক{conjunct}ক") == ["ক", conjunct, "ক"]
    }
  }
}
