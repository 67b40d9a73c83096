// Reads the files that staff supply.
import io
import ./abbreviations { Abbreviations }
import ./checks
import ./form { Form }
import ./printer { Transform }
import ./problem { Problem }
import ./records { Checked }
import ./widths { Widths }

pub data Office { folder: Path, widths: Widths, form: Form, abbreviations: Abbreviations }

fn in_file(name: Str, problem: Problem) -> Problem {
  Problem { message: "{name}: {problem.message}" }
}

pub fn Office.load(folder: Path) -> Office {
  widths = Widths.parse(io.read_text("{folder}/widths.csv")) catch Problem(problem) {
    fail in_file("widths.csv", problem)
  }

  form = Form.parse(io.read_text("{folder}/form.json"), widths) catch Problem(problem) {
    fail in_file("form.json", problem)
  }

  abbreviations = Abbreviations.parse(
    io.read_text("{folder}/abbreviations.csv"),
    widths,
  ) catch Problem(problem) {
    fail in_file("abbreviations.csv", problem)
  }

  Office { folder, widths, form, abbreviations }
}

pub fn Office.correction(self, printer_name: Str) -> Transform {
  measurements = io.read_text("{@folder}/printers/{printer_name}.json")
  printer.correction(measurements, @form) catch problem {
    fail in_file("printers/{printer_name}.json", problem)
  }
}

pub fn Office.check_records(self, file: Path) -> Checked {
  text = io.read_text(file)
  today = checks.date_in_bangladesh(Clock.now())
  records.check(text, @form, @widths, @abbreviations, today) catch Problem(problem) {
    fail in_file("the records", problem)
  }
}
