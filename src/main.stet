// phone-menus CATALOG
//
// Exits with 1 if no menus can be built from the catalog, and with 2 for a wrong option or a file
// that can't be read.
import cli
import io
import system
import ./catalog { Refusal }
import ./catalog_csv
import ./layout
import ./listening { Pace, WordsPerMinute }
import ./outline
import ./plan { ChoiceLimit }

// Builds a city's telephone menus from its service catalog.
data Options {
  catalog: cli.File,                       // a CSV file with a row for each service
  max_choices: ChoiceLimit = 5,            // the most choices in one menu
  words_per_minute: WordsPerMinute = 150,  // how fast the voice speaks
}

Options is cli.Cli { catalog as "CATALOG" }

fn run(options: Options) {
  catalog = catalog_csv.parse(io.read_text(options.catalog.path()))
  pace = Pace { words_per_minute: options.words_per_minute }
  plan = layout.design(catalog.services, options.max_choices, pace)
  io.write_stdout(outline.report(plan, catalog.services, pace))
}

fn report_error(exit_code: u8, message: Str) -> u8 {
  io.report(exit_code, "phone-menus: {system.unquoted_line(message)}")
}

fn main() -> u8 {
  options = cli.read<Options>("phone-menus") catch e { return cli.report(e) }
  run(options) catch failure {
    match failure {
      Refusal(refusal) => {
        for problem in refusal.problems { _ = report_error(1, problem) }
        return 1
      }
      io.Error(e) => return report_error(2, "{e}")
    }
  }

  0
}
