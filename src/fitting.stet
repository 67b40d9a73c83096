// Finds the type size and condensing at which text fits an area.
import json { Json }
import ./units { Length, Points, Scale, Spacing, TypeSize }
import ./widths { Cluster, total_width }
import ./wrapping { Breaks, Line, LongWords, inked, splits_only_words_over, widest_word, wrap }

// The limits within which text may be shrunk and condensed.
pub data Lettering {
  size_pt: TypeSize,
  min_size_pt: TypeSize,
  min_width_percent: Scale,
  line_spacing_percent: Spacing,
} where min_size_pt <= size_pt, "min_size_pt is above size_pt"

pub Lettering is Json

pub data Area { width: Length, height: Length }

pub data Layout { lines: List<Line>, size: TypeSize, scale: Scale, spacing: Spacing }

const size_step: Points = 0.5

// Says in exact arithmetic that every line is inside the area. A point is 25.4 / 72 mm, lengths are
// in hundredths, sizes in tenths, widths in thousandths and the rest in percent.
pub spec fn is_inside(layout: Layout, area: Area) -> Bool {
  layout.lines.size * layout.size.units * layout.spacing * 254 * 100
      <= area.height.units * 10 * 100 * 720
    and every line in layout.lines {
      total_width(inked(line)) * layout.size.units * layout.scale * 254 * 100
        <= area.width.units * 1000 * 10 * 100 * 720
    }
}

pub spec fn is_allowed(layout: Layout, lettering: Lettering) -> Bool {
  lettering.min_size_pt <= layout.size <= lettering.size_pt
    and lettering.min_width_percent <= layout.scale <= 100
    and layout.spacing == lettering.line_spacing_percent
}

pub spec fn holds(layout: Layout, text: [Cluster]) -> Bool {
  layout.lines.flat_map(line => line) == text
}

// A word is never split if the area is wide enough for it at the minimum size and width.
pub spec fn keeps_words_whole(
  layout: Layout,
  area: Area,
  lettering: Lettering,
  breaks: Breaks,
) -> Bool {
  widest = line_capacity(area.width, lettering.min_size_pt, lettering.min_width_percent)
  splits_only_words_over(widest, layout.lines.flat_map(line => line), layout.lines, breaks)
}

// Returns the total of cluster widths that a line has room for.
pub fn line_capacity(width: Length, size: TypeSize, scale: Scale) -> Size {
  width.units * 7_200_000 / (size.units * scale * 254)
}

pub fn lines_that_fit(height: Length, size: TypeSize, spacing: Spacing) -> Size {
  height.units * 7200 / (size.units * spacing * 254)
}

fn lay_out(
  text: [Cluster],
  area: Area,
  size: TypeSize,
  scale: Scale,
  spacing: Spacing,
  breaks: Breaks,
  long_words: LongWords,
) -> Layout? {
  claim if result is some(layout) { holds(layout, text) and is_inside(layout, area) }
  claim if result is some(layout) {
    layout.size == size and layout.scale == scale and layout.spacing == spacing
  }

  // It refuses only text that can't be wrapped, or whose lines really wouldn't be inside the area.
  claim if result is none
      and wrap(text, line_capacity(area.width, size, scale), breaks, long_words) is some(lines) {
    not is_inside(Layout { lines, size, scale, spacing }, area)
  }

  lines = try wrap(text, line_capacity(area.width, size, scale), breaks, long_words)
  if lines.size > lines_that_fit(area.height, size, spacing) { return none }
  Layout { lines, size, scale, spacing }
}

// Returns the largest size that fits, condensed as little as that size needs.
pub fn fit(
  text: [Cluster],
  area: Area,
  lettering: Lettering,
  breaks: Breaks,
  long_words: LongWords,
) -> Layout? {
  claim if result is some(layout) {
    holds(layout, text) and is_inside(layout, area) and is_allowed(layout, lettering)
  }

  claim if result is some(layout) { keeps_words_whole(layout, area, lettering, breaks) }

  // It gives up only if the text doesn't fit at the minimum size and width.
  claim if result is none {
    lay_out(
      text, area, lettering.min_size_pt, lettering.min_width_percent,
      lettering.line_spacing_percent, breaks, long_words,
    ) is none
  }

  // Whatever wrapping does, text that fits on one line at the limits is never turned away.
  claim if result is none {
    not is_inside(
      Layout {
        lines: [text],
        size: lettering.min_size_pt,
        scale: lettering.min_width_percent,
        spacing: lettering.line_spacing_percent,
      },
      area,
    )
  }

  (narrowest, spacing) = (lettering.min_width_percent, lettering.line_spacing_percent)

  // Larger letters are no reason to split a word that smaller ones would keep whole.
  needed = widest_word(text, line_capacity(area.width, lettering.min_size_pt, narrowest), breaks)
  var size = lettering.size_pt
  loop {
    if line_capacity(area.width, size, narrowest) >= needed
        and lay_out(text, area, size, narrowest, spacing, breaks, long_words) is some(tightest) {
      for scale in reverse narrowest + 1..=100 {
        if line_capacity(area.width, size, scale) < needed { continue }
        if lay_out(text, area, size, scale, spacing, breaks, long_words) is some(layout) {
          return layout
        }
      }

      return tightest
    }

    if size == lettering.min_size_pt { return none }
    size = max(size - size_step, lettering.min_size_pt)
  }
}
