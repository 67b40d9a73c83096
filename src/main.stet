// The command line, and what each command prints.
import cli
import io
import system
import ./office { Office }
import ./problem { Problem }
import ./test_page

// Fits Bengali and English entries onto numbered, preprinted certificates.
type Command =
  | test_page(office: cli.File, TestPage)  // write test-page.html, for measuring a printer

data TestPage {
  printer: Text?,  // apply this printer's correction, to confirm it
}

Command is cli.Cli
TestPage is cli.Cli { printer as "--printer NAME" }

fn write_test_page(folder: cli.File, options: TestPage) -> u8 {
  office = Office.load(folder.path())
  correction = if options.printer is some(name) { some(office.correction(name)) } else { none }
  io.save("{office.folder}/test-page.html", test_page.draw(office.form.paper, correction))
  Console.print("Wrote {folder.text()}/test-page.html")
  0
}

fn run(command: Command) -> u8 {
  match command {
    :test_page(folder, options) => write_test_page(folder, options)
  }
}

fn main() -> u8 {
  command = cli.read<Command>("certs") catch e { return cli.report(e) }
  run(command) catch e {
    match e {
      Problem(problem) => io.report(2, "certs: {system.unquoted_line(problem.message)}")
      io.Error(failure) => io.report(2, "certs: {failure}")
    }
  }
}
