import ./samples { sample_form }

const drawn_crosses = [
  ("top_left", Point { x: 20.0, y: 20.0 }),
  ("top_right", Point { x: 190.0, y: 20.0 }),
  ("bottom_left", Point { x: 20.0, y: 277.0 }),
  ("bottom_right", Point { x: 190.0, y: 277.0 }),
]

// Returns the file that staff would write for a printer that moves each point this way.
fn measure(print: fn(Point) -> Point) -> Text {
  readings = drawn_crosses.map(((name, cross)) => {
    found = print(cross)
    "\"{name}\": \{\"x_mm\": {found.x.to_fixed(2)}, \"y_mm\": {found.y.to_fixed(2)}}"
  })

  "\{{readings.join(", ")}}"
}

type Hundredths = Int where -100 <= it <= 100
data Faults { right: Hundredths, down: Hundredths, turn: Hundredths, stretch: Hundredths }

// Shifts by up to 3 mm, turns by up to 0.7 degrees, and stretches the feed by up to 0.5%.
fn Faults.print(self, point: Point) -> Point {
  angle = (F64(@turn) * 0.007).to_radians()
  y = point.y * (1.0 + F64(@stretch) * 0.00005)
  Point {
    x: point.x * angle.cos() - y * angle.sin() + F64(@right) * 0.03,
    y: point.x * angle.sin() + y * angle.cos() + F64(@down) * 0.03,
  }
}

test "ink lands where it should, anywhere on the page" (faults: Faults, across: u8, down: u8) {
  undo = correction(measure(point => faults.print(point)), sample_form())
  wanted = Point { x: F64(across) / 255.0 * 210.0, y: F64(down) / 255.0 * 297.0 }
  landed = faults.print(undo.apply(wanted))
  expect (landed.x - wanted.x).abs() < 0.02 and (landed.y - wanted.y).abs() < 0.02
}

fn problem_with(measurements: Str) -> Text {
  _ = correction(measurements, sample_form()) catch e { return e.message }
  "none"
}

test "measurements that can't be right are refused" {
  exact = measure(point => point)
  expect problem_with(exact.replace("190.00", "20")).starts_with("top_right is over 10.00 mm")
  expect problem_with(exact.replace(`190.00, "y_mm": 277.00`, `190, "y_mm": 279`)) == "none"
  expect problem_with(exact.replace(`190.00, "y_mm": 277.00`, `190, "y_mm": 279.1`))
    .contains("disagree")
  expect problem_with(exact.replace("top_left", "top")).contains("top")
}

test "a printer that would cut off a box is refused" {
  shifted = measure(point => Point { x: point.x + 5.0, y: point.y })
  expect problem_with(shifted.replace("}}", `}, "unprintable_mm": 45}`)) == "none"
  expect problem_with(shifted.replace("}}", `}, "unprintable_mm": 45.1}`))
    == "this printer can't reach all of box name"
}

// How much longer a side comes out than it was drawn.
table Stretch | percent: Int | hundredths: Int | is_allowed: Bool {
  too_short   | -2           | -1              | false
  shortest    | -2           | 0               | true
  exact       | 0            | 0               | true
  longest     | 2            | 0               | true
  too_long    | 2            | 1               | false
}

fn Stretch.of_side(self, drawn_mm: Int) -> Mm {
  Mm.units(drawn_mm * (100 + @percent) + @hundredths)
}

type Side = Int where 100 <= it <= 500

fn expect_verdict(width: Side, height: Side, sides: [Stretch; 4]) {
  (top, bottom, left, right) = (sides[0], sides[1], sides[2], sides[3])
  measured = Measurements {
    top_left: Reading { x_mm: 20, y_mm: 20 },
    top_right: Reading { x_mm: top.of_side(width - 40) + 20, y_mm: 20 },
    bottom_left: Reading { x_mm: 20, y_mm: left.of_side(height - 40) + 20 },
    bottom_right: Reading {
      x_mm: bottom.of_side(width - 40) + 20,
      y_mm: right.of_side(height - 40) + 20,
    },
  }

  var problem = ""
  measured.check(Paper { width: Mm(width), height: Mm(height) }) catch e { problem = e.message }
  expect problem.contains("at 100%") == sides.any(side => not side.is_allowed)
  if top == bottom and left == right and top.is_allowed and left.is_allowed { expect problem == "" }
}

test "a printer is told to print at 100% just if a side is over 2% out" (
  width: Side,
  height: Side,
) {
  for top in Stretch.all {
    for bottom in Stretch.all {
      for left in Stretch.all {
        for right in Stretch.all { expect_verdict(width, height, [top, bottom, left, right]) }
      }
    }
  }
}
