// The page of four crosses that staff print on plain paper and measure.
import markup
import ./drawing { Page, document, remark, transformed }
import ./form { Paper }
import ./printer { Corner, Transform }
import ./units { Mm }

fn cross(corner: Corner, paper: Paper) -> Html {
  at = corner.cross(paper)
  x = if corner.is_right { at.x_mm - 26 } else { at.x_mm + 2 }
  y = if corner.is_bottom { at.y_mm - 6 } else { at.y_mm + 5 }
  """
    <path d="M{at.x_mm - 5} {at.y_mm}h10m-5 -5v10" stroke="black" stroke-width="0.15"/>
    {remark(x, y, corner.name)}{remark(x, y + 4, "{at.x_mm}, {at.y_mm}")}
    """
}

// With a correction, the page shows whether that correction works.
pub fn draw(paper: Paper, correction: Transform?) -> Text {
  advice = if correction is none {
    [
      "Print on plain paper, at 100% and with no margins.",
      "Measure each cross from the left and top edges.",
    ]
  } else {
    [
      "Corrected: each cross should be where it says.",
      "Don't copy this page into the printer's file.",
    ]
  }

  var marks = Corner.all.map(corner => cross(corner, paper))
  for at, line in advice { marks.push(remark(15, 48 + Mm(5) * at, line)) }
  drawing = transformed(correction else Transform {}, Html.join(marks))
  document("Test page", paper, "sans-serif", [Page { caption: "Test page", drawing }])
}
