// Works out, from a printer's test page, where to draw so that the ink lands where it should.
import json { Json }
import ./form { Form, Paper }
import ./problem { Problem }
import ./units { Length, Mm }

// In millimeters from the paper's left and top edges.
pub data Point { x: F64, y: F64 }

// Takes (x, y) to (a x + c y + e, b x + d y + f), as an SVG matrix does.
pub data Transform {
  a: F64 = 1.0,
  b: F64 = 0.0,
  c: F64 = 0.0,
  d: F64 = 1.0,
  e: F64 = 0.0,
  f: F64 = 0.0,
}

pub fn Transform.apply(self, point: Point) -> Point {
  Point { x: @a * point.x + @c * point.y + @e, y: @b * point.x + @d * point.y + @f }
}

fn Transform.inverse(self) -> Transform {
  determinant = @a * @d - @b * @c
  Transform {
    a: @d / determinant,
    b: -@b / determinant,
    c: -@c / determinant,
    d: @a / determinant,
    e: (@c * @f - @d * @e) / determinant,
    f: (@b * @e - @a * @f) / determinant,
  }
}

pub table Corner | is_right: Bool | is_bottom: Bool {
  top_left       | false          | false
  top_right      | true           | false
  bottom_left    | false          | true
  bottom_right   | true           | true
}

pub data Position { x_mm: Mm, y_mm: Mm }

const cross_inset: Mm = 20

// A cross that's further out than this was measured from the wrong edge, or printed at another
// size. The limit also keeps the printer's transform invertible on the smallest paper.
const max_offset: Mm = 10

// More than this comes from "fit to page". To correct for it would spoil overlays printed at 100%.
const max_stretch_percent = 2

// Shift, skew and stretch all keep the crosses in a parallelogram. This allows for a ruler's error.
const max_disagreement: Mm = 2

// Returns where the test page draws this corner's cross.
pub fn Corner.cross(self, paper: Paper) -> Position {
  Position {
    x_mm: if @is_right { paper.width - cross_inset } else { cross_inset },
    y_mm: if @is_bottom { paper.height - cross_inset } else { cross_inset },
  }
}

data Reading { x_mm: Length, y_mm: Length }

data Measurements {
  top_left: Reading,
  top_right: Reading,
  bottom_left: Reading,
  bottom_right: Reading,
  unprintable_mm: Length = 0,  // The strip at each edge that the printer can't reach.
}

Measurements is Json

table Measurements.at(self, corner: Corner) -> Reading {
  _ | :top_left     => @top_left
  _ | :top_right    => @top_right
  _ | :bottom_left  => @bottom_left
  _ | :bottom_right => @bottom_right
}

spec fn is_within_2_percent(found: Int, drawn: Int) -> Bool {
  98 * drawn <= 100 * found <= 102 * drawn
}

// Says that each side of the crosses' rectangle is about as long as the test page drew it.
spec fn Measurements.is_full_size(self, paper: Paper) -> Bool {
  (first, last) = (Corner.top_left.cross(paper), Corner.bottom_right.cross(paper))
  (across, down) = (last.x_mm.units - first.x_mm.units, last.y_mm.units - first.y_mm.units)
  is_within_2_percent(@top_right.x_mm.units - @top_left.x_mm.units, across)
    and is_within_2_percent(@bottom_right.x_mm.units - @bottom_left.x_mm.units, across)
    and is_within_2_percent(@bottom_left.y_mm.units - @top_left.y_mm.units, down)
    and is_within_2_percent(@bottom_right.y_mm.units - @top_right.y_mm.units, down)
}

fn check_side(ends: Str, found: Mm, drawn: Mm) {
  if (found - drawn).abs() * 100 > drawn * max_stretch_percent {
    fail Problem {
      message: "{ends} are {found} mm apart, which is over {max_stretch_percent}% from the {drawn} mm "
        + "that was drawn. Print the test page at 100%, and measure it again",
    }
  }
}

fn Measurements.check(self, paper: Paper) {
  for corner in Corner.all {
    (drawn, found) = (corner.cross(paper), @at(corner))
    if max((found.x_mm - drawn.x_mm).abs(), (found.y_mm - drawn.y_mm).abs()) > max_offset {
      fail Problem {
        message: "{corner.name} is over {max_offset} mm from where it was drawn. Print the test page "
          + "at 100%, and measure from the left and top edges",
      }
    }
  }

  (wide, tall) = (paper.width - cross_inset * 2, paper.height - cross_inset * 2)
  check_side("top_left and top_right", @top_right.x_mm - @top_left.x_mm, wide)
  check_side("bottom_left and bottom_right", @bottom_right.x_mm - @bottom_left.x_mm, wide)
  check_side("top_left and bottom_left", @bottom_left.y_mm - @top_left.y_mm, tall)
  check_side("top_right and bottom_right", @bottom_right.y_mm - @top_right.y_mm, tall)

  across = @top_left.x_mm + @bottom_right.x_mm - @top_right.x_mm - @bottom_left.x_mm
  down = @top_left.y_mm + @bottom_right.y_mm - @top_right.y_mm - @bottom_left.y_mm
  if max(across.abs(), down.abs()) > max_disagreement {
    fail Problem { message: "the four crosses disagree with each other. Measure them again" }
  }
}

// Returns what the printer does to a page. As the crosses make a rectangle, averaging opposite
// sides gives the least-squares fit.
fn Measurements.distortion(self, paper: Paper) -> Transform {
  (width, height) = (F64(paper.width), F64(paper.height))
  (span_x, span_y) = (width - 2.0 * F64(cross_inset), height - 2.0 * F64(cross_inset))
  var a = 0.0, b = 0.0, c = 0.0, d = 0.0, center = Point { x: 0.0, y: 0.0 }
  for corner in Corner.all {
    (x, y) = (F64(@at(corner).x_mm), F64(@at(corner).y_mm))
    across = (if corner.is_right { 0.5 } else { -0.5 }) / span_x
    down = (if corner.is_bottom { 0.5 } else { -0.5 }) / span_y
    (a, b, c, d) = (a + x * across, b + y * across, c + x * down, d + y * down)
    center = Point { x: center.x + x / 4.0, y: center.y + y / 4.0 }
  }

  unshifted = Transform { a, b, c, d }.apply(Point { x: width / 2.0, y: height / 2.0 })
  Transform { a, b, c, d, e: center.x - unshifted.x, f: center.y - unshifted.y }
}

// Reads a printer's measurements, and returns the transform that undoes its shift and skew. Fails
// if the printer would then cut off part of a box, which would spoil every blank.
pub fn correction(text: Str, form: Form) -> Transform {
  // No overlay is scaled to make up for a test page that was shrunk or enlarged.
  claim if succeeds {
    json.decode_strict<Measurements>(text) returns readings and readings.is_full_size(form.paper)
  }

  measured = json.decode_strict<Measurements>(text) catch e { fail Problem { message: "{e}" } }
  measured.check(form.paper)
  undo = measured.distortion(form.paper).inverse()

  edge = F64(measured.unprintable_mm) - 0.005  // Rounding mustn't refuse a box that's on the edge.
  for box in form.boxes {
    for corner in Corner.all {
      drawn = undo.apply(Point {
        x: F64(if corner.is_right { box.right() } else { box.x }),
        y: F64(if corner.is_bottom { box.bottom() } else { box.y }),
      })

      is_printable = edge <= drawn.x <= F64(form.paper.width) - edge
        and edge <= drawn.y <= F64(form.paper.height) - edge
      if not is_printable {
        fail Problem { message: "this printer can't reach all of box {box.field}" }
      }
    }
  }

  undo
}
