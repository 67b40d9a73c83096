import ./samples { monospaced, shown }

const usual = Lettering {
  size_pt: 12,
  min_size_pt: 8.8,
  min_width_percent: 80,
  line_spacing_percent: 150,
}

// An inch takes twelve clusters at 12 pt, and a quarter of an inch takes one line.
fn fitted(text: Str, height: Length = 6.35) -> Text? {
  layout = try fit(monospaced(text), Area { width: 25.4, height }, usual, :at_spaces, :refuse)
  "{layout.size} pt {layout.scale}% {shown(layout.lines)}"
}

test "text is wrapped, then condensed, then shrunk" {
  expect fitted("Abdul Karims") == "12.0 pt 100% Abdul Karims"
  expect fitted("Md Abdul Karim", height: 12.7) == "12.0 pt 100% Md Abdul|Karim"
  expect fitted("Md Abdul Karim", height: 12.69) == "12.0 pt 85% Md Abdul Karim"
  expect fitted("Mohd Abdul Karim") == "11.0 pt 81% Mohd Abdul Karim"
}

test "the minimum size is tried even if it isn't a whole number of steps down" {
  expect fitted("x", height: 4.66) == "8.8 pt 100% x"
  expect fitted("x", height: 4.65) is none
  expect fitted("x".repeat(20)) == "9.0 pt 80% {"x".repeat(20)}"
  expect fitted("x".repeat(21)) is none
}

type Letters = u8 where 1 <= it <= 12
type Side = u8 where it <= 60

fn columns_in(width: Side, size: F64, percent: Int) -> Int {
  (F64(width) * 72.0 / 25.4 / (size * 0.5 * F64(percent) / 100.0)).floor().to_int_clamped(0, 1000)
}

// Works in points and floats, a word at a time.
fn model_fits(
  lengths: [Letters],
  width: Side,
  height: Side,
  size: F64,
  percent: Int,
  long_words: LongWords,
) -> Bool {
  columns = columns_in(width, size, percent)
  var lines = 0, used = 0
  for length in lengths {
    if length > columns {
      may_split = long_words is :split and length > columns_in(width, 8.8, 80)
      if not may_split or columns == 0 { return false }
      (lines, used) = (lines + Int(length).ceil_div(columns), (Int(length) - 1) % columns + 1)
    } else if lines > 0 and used + 1 + length <= columns {
      used += 1 + length
    } else {
      (lines, used) = (lines + 1, Int(length))
    }
  }

  F64(lines) * size * 1.5 <= F64(height) * 72.0 / 25.4
}

test "chooses what a search of every size and scale would" (
  lengths: List<Letters>,
  width: Side,
  height: Side,
) {
  long_words = each(LongWords.all)
  text = monospaced(lengths.map(length => "x".repeat(length)).join(" "))
  layout =
    fit(text, Area { width: Length(width), height: Length(height) }, usual, :at_spaces, long_words)
  for size in [12.0, 11.5, 11.0, 10.5, 10.0, 9.5, 9.0, 8.8] {
    for percent in reverse 80..=100 {
      if model_fits(lengths, width, height, size, percent, long_words) {
        expect layout is some(found) and F64(found.size) == size and found.scale == percent
        return
      }
    }
  }

  expect layout is none
}
