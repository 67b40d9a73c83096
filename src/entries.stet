// Decides how an entry is printed: in its box, abbreviated, or on a continuation sheet.
import ./abbreviations { Abbreviations }
import ./fitting { Layout, fit, holds, is_allowed, is_inside, keeps_words_whole }
import ./form { FormBox }
import ./widths { Cluster }
import ./wrapping { Breaks, LongWords }

pub type Placement = in_full(Layout) | abbreviated(Layout) | continued

pub type Entry {
  pub readonly box: Frozen<FormBox>,
  pub readonly text: List<Cluster>,
  pub readonly placement: Placement,
}
  // An entry is shortened only if its box allows that, and a name never is.
  claim if @placement is :in_full(layout) { holds(layout, @text) }
  claim if @placement is :abbreviated(_) { @box.may_abbreviate and @box.kind is not :name }
  // What's in a box stays inside it, and within the form's limits.
  claim if @placement is :in_full(layout) | :abbreviated(layout) {
    is_inside(layout, @box.area) and is_allowed(layout, @box.lettering)
  }
  // Only a word that the box could never take whole is split. In an address, a comma ends a word.
  claim if @placement is :in_full(layout) | :abbreviated(layout) {
    breaks: Breaks = if @box.kind is :address { :at_spaces_and_commas } else { :at_spaces }
    keeps_words_whole(layout, @box.area, @box.lettering, breaks)
  }

fn try_box(
  text: [Cluster],
  box: FormBox,
  abbreviations: Abbreviations,
  long_words: LongWords,
) -> Placement? {
  if fit(text, box.area, box.lettering, box.kind.breaks, long_words) is some(layout) {
    return :in_full(layout)
  }

  if not box.may_abbreviate { return none }
  :abbreviated(
    try fit(abbreviations.shorten(text), box.area, box.lettering, box.kind.breaks, long_words)
  )
}

pub fn Entry.place(
  take text: List<Cluster>,
  box: Frozen<FormBox>,
  abbreviations: Abbreviations,
) -> Entry {
  claim result.text == old text and result.box == box

  // An entry is abbreviated or continued only if it has to be.
  claim if result.placement is :abbreviated(layout) {
    fit(old text, box.area, box.lettering, box.kind.breaks, :refuse) is none
      and holds(layout, abbreviations.shorten(old text))
      and abbreviations.allow(old text, (old text).size, layout.lines.flat_map(line => line))
  }

  claim if result.placement is :continued {
    fit(old text, box.area, box.lettering, box.kind.breaks, :split) is none
  }

  claim if result.placement is :continued and box.may_abbreviate {
    fit(abbreviations.shorten(old text), box.area, box.lettering, box.kind.breaks, :split) is none
  }

  placement = try_box(text, box, abbreviations, :refuse)
    else try_box(text, box, abbreviations, :split)
    else :continued
  Entry { box, text, placement }
}

// Returns what's printed in the box itself.
pub fn Entry.layout(self) -> read Layout {
  claim is_inside(result, @box.area) and is_allowed(result, @box.lettering)
  claim if @placement is :in_full(_) { holds(result, @text) }
  claim if @placement is :abbreviated(layout) { result == layout }
  claim if @placement is :continued { result == @box.note }

  match @placement {
    :in_full(layout) | :abbreviated(layout) => layout
    :continued => @box.note
  }
}
