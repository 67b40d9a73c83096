// Breaks measured text into lines. A line is a list of whole clusters, so no break can fall inside
// one. The space at a break stays on the end of its line, where it takes no room.
import ./widths { Cluster, total_width }

pub type Line = List<Cluster>

// What to do with a word that's wider than a whole line.
pub type LongWords = refuse | split

// Where one word ends and the next begins. A comma stays with the word that it ends.
pub type Breaks = at_spaces | at_spaces_and_commas

pub fn Breaks.ends_word_with(self, cluster: Cluster) -> Bool {
  self is :at_spaces_and_commas and cluster.text == ","
}

pub spec fn without_spaces(text: [Cluster]) -> [Cluster] {
  text.filter(cluster => cluster.text != " ")
}

spec fn ends_its_word(cluster: Cluster, breaks: Breaks) -> Bool {
  breaks is :at_spaces_and_commas and cluster.text == ","
}

// Says that `text[from..to]` is one whole word.
spec fn is_word(text: [Cluster], from: Int, to: Int, breaks: Breaks) -> Bool {
  0 <= from < to <= text.size
    and (from == 0 or text[from - 1].text == " " or ends_its_word(text[from - 1], breaks))
    and (to == text.size or text[to].text == " " or ends_its_word(text[to - 1], breaks))
    and (every at in from..to { text[at].text != " " })
    and every at in from..to - 1 { not ends_its_word(text[at], breaks) }
}

// Says that one of the lines ends partway between these two positions in their text.
spec fn is_cut(lines: [Line], from: Int, to: Int) -> Bool {
  if lines.is_empty() { return false }
  from < lines.flat_map(line => line).size < to or is_cut(lines[..lines.size - 1], from, to)
}

pub spec fn splits_only_words_over(
  width: Int,
  text: [Cluster],
  lines: [Line],
  breaks: Breaks,
) -> Bool {
  every from: Int {
    every to: Int {
      if is_word(text, from, to, breaks) and is_cut(lines, from, to) {
        text[from..to].sum(cluster => cluster.width) > width
      }
    }
  }
}

// Returns the part of a line that's printed.
pub fn inked(line: [Cluster]) -> [Cluster] {
  claim without_spaces(result) == without_spaces(line)

  if line.last() is some(last) and last.is_space() { line[..line.size - 1] } else { line }
}

pub proof fn only_spaces_are_left_out(lines: [Line]) {
  claim lines.flat_map(line => without_spaces(inked(line)))
    == without_spaces(lines.flat_map(line => line))

  if lines.size > 0 { only_spaces_are_left_out(lines[..lines.size - 1]) }
}

// Returns the width of the widest word that's no wider than `limit`, or 0 if there's none.
pub fn widest_word(text: [Cluster], limit: Size, breaks: Breaks) -> Size {
  claim result <= limit
  claim every from: Int {
    every to: Int {
      if is_word(text, from, to, breaks) and total_width(text[from..to]) <= limit {
        total_width(text[from..to]) <= result
      }
    }
  }

  var widest: Size = 0, start = 0
  for end in 0..text.size + 1 {
    invariant start <= end
    invariant every at in start..end {
      text[at].text != " " and not ends_its_word(text[at], breaks)
    }

    invariant start == 0
      or start > text.size
      or text[start - 1].text == " "
      or ends_its_word(text[start - 1], breaks)
    invariant every from: Int {
      every to: Int {
        if from < start
            and is_word(text, from, to, breaks)
            and total_width(text[from..to]) <= limit {
          total_width(text[from..to]) <= widest
        }
      }
    }

    has_comma = end < text.size and breaks.ends_word_with(text[end])
    if end < text.size and not text[end].is_space() and not has_comma { continue }
    width = total_width(text[start..if has_comma { end + 1 } else { end }])
    if width <= limit { widest = max(widest, width) }
    start = end + 1
  }

  widest
}

// Returns how many clusters go on the first line, or none if it can't be broken anywhere.
fn first_break(text: [Cluster], capacity: Size, breaks: Breaks, long_words: LongWords) -> Size? {
  require not text.is_empty()
  claim if result is some(end) {
    1 <= end <= text.size and total_width(inked(text[..end])) <= capacity
  }

  claim if long_words is :refuse and result is some(end) {
    end == text.size or text[end - 1].is_space() or ends_its_word(text[end - 1], breaks)
  }

  // A line ends inside a word only if the word began it, and has overflowed it.
  claim if result is some(end)
      and end < text.size
      and not text[end - 1].is_space()
      and not ends_its_word(text[end - 1], breaks) {
    total_width(text[..end + 1]) > capacity
      and (every at in 0..=end { text[at].text != " " })
      and every at in 0..end { not ends_its_word(text[at], breaks) }
  }

  claim if long_words is :split and text[0].width <= capacity { result is not none }

  claim if total_width(inked(text)) <= capacity { result == text.size }

  var width = 0, last_break: Size? = none
  for at, cluster in text {
    invariant width == total_width(text[..at]) and width <= capacity
    invariant if last_break is some(end) {
      1 <= end <= at and (text[end - 1].is_space() or ends_its_word(text[end - 1], breaks))
    } else {
      (every i in 0..at { text[i].text != " " })
        and every i in 0..at - 1 { not ends_its_word(text[i], breaks) }
    }

    if cluster.is_space() {
      last_break = at + 1
    } else if at > 0 and breaks.ends_word_with(text[at - 1]) {
      last_break = at
    }

    width += cluster.width
    if width > capacity {
      // So the whole text is too wide, unless this is the space at its end.
      prove if at < inked(text).size { total_width(inked(text)) >= width }

      if last_break is none and long_words is :split and at > 0 { return at }
      return last_break
    }
  }

  text.size
}

// Fills each line in turn, up to `capacity` in the units of the widths.
pub fn wrap(text: [Cluster], capacity: Size, breaks: Breaks, long_words: LongWords) -> List<Line>? {
  // Every cluster is on a line, whole and in order, and no line is too wide.
  claim if result is some(lines) { lines.flat_map(line => line) == text }
  claim if result is some(lines) {
    every line in lines { total_width(inked(line)) <= capacity }
  }

  // Only a word that's wider than a line is split.
  claim if result is some(lines) { splits_only_words_over(capacity, text, lines, breaks) }

  // Splitting words always works, unless a single cluster is too wide.
  claim if long_words is :split and text.all(cluster => cluster.width <= capacity) {
    result is not none
  }

  // Text that fits on one line is left on one.
  claim if total_width(inked(text)) <= capacity { result is some(lines) and lines.size <= 1 }

  var wrapped = List<Line>(), start = 0
  while start < text.size {
    invariant wrapped.flat_map(line => line) == text[..start]
    invariant splits_only_words_over(capacity, text, wrapped, breaks)

    end = start + try first_break(text[start..], capacity, breaks, long_words)
    prove every from: Int {
      every to: Int {
        if is_word(text, from, to, breaks) and from < end < to {
          total_width(text[from..to]) > capacity
        }
      }
    }

    wrapped.push(copy text[start..end])
    start = end
  }

  wrapped
}
