// The preprinted certificate: its paper, and the boxes that entries go in.
import json { Json }
import ./clusters
import ./fitting { Area, Layout, Lettering, fit, is_allowed, is_inside }
import ./problem { Problem }
import ./units { Length, Mm }
import ./widths { Cluster, Widths }
import ./wrapping { Breaks }

// Clerks often type no space after a comma in an address.
pub table Kind | breaks: Breaks {
  name         | :at_spaces
  address      | :at_spaces_and_commas
  date         | :at_spaces
  text         | :at_spaces
}

pub Kind is Json

// `default_note` is printed in a box whose entry has gone to a continuation sheet.
pub table Script | default_note: Str {
  bengali        | "সংযুক্ত পাতা দেখুন"
  english        | "See continuation sheet"
  any            | "See continuation sheet"
}

pub Script is Json

// Smaller paper has no room for the crosses of a test page.
pub type PaperSide = Mm where 100 <= it <= 2000

pub data Paper { width: PaperSide, height: PaperSide }

// `x` and `y` are from the paper's top left corner to the box's.
pub type FormBox {
  pub readonly field: Text,
  pub readonly label: List<Cluster>,
  pub readonly kind: Kind,
  pub readonly script: Script,
  pub readonly is_optional: Bool,
  pub readonly may_abbreviate: Bool,
  pub readonly x: Length,
  pub readonly y: Length,
  pub readonly area: Area,
  pub readonly lettering: Lettering,
  pub readonly note: Layout,
}
  // The note that stands in for a continued entry obeys the same limits as an entry.
  claim is_inside(@note, @area) and is_allowed(@note, @lettering)
  claim if @kind is :name { not @may_abbreviate }

pub type IdDigits = Int where 1 <= it <= 30

pub data Form { paper: Paper, font: Text, id_digits: IdDigits?, boxes: List<Frozen<FormBox>> }

data FormFile {
  width_mm: PaperSide,
  height_mm: PaperSide,
  font: Text,
  id_digits: IdDigits?,
  lettering: Lettering,
  boxes: List<BoxInFile>,
} where not boxes.is_empty(), "a form needs at least one box"

FormFile is Json

// `kind` has no default, so that a name can't be taken for anything else by an omission.
data BoxInFile {
  field: Text,
  label: Text,
  kind: Kind,
  script: Script,
  optional: Bool = false,
  abbreviate: Bool??,  // A null is some(none), so that it isn't taken for an omission.
  x_mm: Length,
  y_mm: Length,
  width_mm: Length,
  height_mm: Length,
  lettering: Lettering?,
  note: Text?,
}

fn BoxInFile.problem(self, message: Str) -> Problem {
  Problem { message: "box {@field}: {message}" }
}

fn BoxInFile.may_abbreviate(self) -> Bool {
  setting = @abbreviate else return @kind is :address
  is_wanted = setting else fail @problem(`"abbreviate" has to be true or false`)

  // A name is never shortened, whatever its box says.
  is_wanted and @kind is not :name
}

// The note is fitted here, so that there's always somewhere for a long entry to go.
fn BoxInFile.resolve(self, usual: Lettering, widths: Widths) -> FormBox {
  // A box allows abbreviations if it says true and isn't a name's, or says nothing and is an
  // address's.
  claim if succeeds {
    result.kind == @kind
      and result.may_abbreviate == match @abbreviate {
        some(setting) => setting == true and @kind is not :name
        none => @kind is :address
      }
  }

  label = widths.measure(@label) catch e { fail @problem("{e}") }
  note_text = widths.measure(@note else @script.default_note) catch e { fail @problem("{e}") }
  if label.is_empty() or note_text.is_empty() { fail @problem("its label or note is blank") }

  area = Area { width: @width_mm, height: @height_mm }
  lettering = @lettering else usual
  note = fit(note_text, area, lettering, :at_spaces, :refuse)
    else fail @problem(`its continuation note doesn't fit. Give it a shorter "note", such as "*"`)
  FormBox {
    field: clusters.tidy(@field),  // As the names of the records' columns are.
    label,
    kind: @kind,
    script: @script,
    is_optional: @optional,
    may_abbreviate: @may_abbreviate(),
    x: @x_mm,
    y: @y_mm,
    area,
    lettering,
    note,
  }
}

pub fn FormBox.right(self) -> Mm { @x + @area.width }
pub fn FormBox.bottom(self) -> Mm { @y + @area.height }

fn FormBox.overlaps(self, other: FormBox) -> Bool {
  @x < other.right() and other.x < @right() and @y < other.bottom() and other.y < @bottom()
}

spec fn FormBox.covers(self, x: Int, y: Int) -> Bool {
  @x.units <= x < @x.units + @area.width.units and @y.units <= y < @y.units + @area.height.units
}

pub fn Form.parse(text: Str, widths: Widths) -> Form {
  // Every box is on the paper, and no point is inside two of them.
  claim if succeeds {
    every box in result.boxes {
      box.x + box.area.width <= result.paper.width
        and box.y + box.area.height <= result.paper.height
    }
  }

  claim if succeeds {
    every i, one in result.boxes {
      every j, other in result.boxes {
        every x: Int {
          every y: Int { i == j or not (one.covers(x, y) and other.covers(x, y)) }
        }
      }
    }
  }

  // A name stays a name in every box that repeats it.
  claim if succeeds {
    every one in result.boxes {
      every other in result.boxes { one.field != other.field or one.kind == other.kind }
    }
  }

  file = json.decode_strict<FormFile>(text) catch e { fail Problem { message: "{e}" } }
  var boxes = List<Frozen<FormBox>>()
  for written in file.boxes {
    box = written.resolve(file.lettering, widths)
    if box.right() > file.width_mm or box.bottom() > file.height_mm {
      fail written.problem("it runs off the paper")
    }

    if boxes.first_where(other => box.overlaps(other)) is some(other) {
      fail written.problem("it overlaps {other.field}")
    }

    // Otherwise a name that's repeated on a counterfoil could be abbreviated there.
    if boxes.any(other => other.field == box.field and other.kind != box.kind) {
      fail written.problem("another box has the same field, and a different kind")
    }

    boxes.push(Frozen.of(box))
  }

  paper = Paper { width: file.width_mm, height: file.height_mm }
  Form { paper, font: file.font, id_digits: file.id_digits, boxes }
}
