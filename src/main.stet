// phone-menus CATALOG [--calendar FILE] [--operator ID] [--out FOLDER] [--at MOMENT]
//
// Exits with 1 if no menus can be built from the catalog and the calendar, and with 2 for a wrong
// option or a file that can't be read or written.
import cli
import file_details
import file_trees
import io
import system
import unicode
import ./calendar { Calendar }
import ./calendar_csv
import ./catalog { Refusal }
import ./catalog_csv
import ./listening { Pace, WordsPerMinute }
import ./outline
import ./output_files
import ./output_folder
import ./parent_folder
import ./phone_line { Settings }
import ./plan { ChoiceLimit }
import ./spot_check { CityTime }

// The only change that a run makes to any file is to replace a folder as a whole.
claim never uses files except [
  // Only these three write. The first makes a new folder and swaps it for the old one, and the
  // other two can only add to that new one.
  file_trees.save_tree_with,
  file_trees.TreeWriter.add_folder,
  file_trees.TreeWriter.add_file,

  // These only read: the catalog and the calendar, the old folder's names, and groups and modes.
  io.read_text,
  io.walk,
  file_details.metadata,
  file_details.metadata_of,

  // These only open a folder that's already there. Changing it would take a call that isn't listed.
  FileInfo.open_parent,
  parent_folder.open_beside,
  file_details.folder_of,

  // This flushes what's been written to disk, and changes no name or contents.
  io.Folder.sync_tree,
]

// That's never done for input that's refused, or to a folder that holds someone else's file.
claim before file_trees.save_tree_with(folder, _, _) {
  phone_line.build returned _ and output_folder.find_foreign_entry(folder) returned none
}

// Builds a city's telephone menus from its service catalog.
data Options {
  catalog: cli.File,  // a CSV file with a row for each service
  calendar: cli.File?,  // a CSV file of holidays and other special dates
  operator: Text?,  // the id of a service to offer on key 0 of every menu
  out: cli.File?,  // the folder to write, in place of an earlier run's
  at: CityTime?,  // print how each call ends then, as in "2027-07-05 10:00"
  max_choices: ChoiceLimit = 5,  // the most choices in one menu
  words_per_minute: WordsPerMinute = 150,  // how fast the voice speaks
  // the first words of every call
  greeting: Greeting = "Thank you for calling. If this is an emergency, hang up and dial 9 1 1.",
}

type Greeting = Text where not unicode.trim(it).is_empty(), "can't be blank"

Options is cli.Cli {
  catalog as "CATALOG",
  calendar as "--calendar FILE",
  operator as "--operator ID",
  out as "--out FOLDER",
  at as "--at MOMENT"
}

data UnknownOperator { id: Text }
data WriteFailed { reason: Text }

// The files are saved last, so that a run that fails at anything else leaves the last good ones.
fn run(options: Options) {
  claim if fails { output_folder.save never returned _ }

  catalog = catalog_csv.parse(io.read_text(options.catalog.path()))
  operator: Size? = match options.operator {
    some(id) => catalog.find_service(id) else fail UnknownOperator { id }
    none => none
  }

  calendar = match options.calendar {
    some(file) => calendar_csv.parse(io.read_text(file.path()), catalog)
    none => Calendar {}
  }

  pace = Pace { words_per_minute: options.words_per_minute }
  greeting = unicode.words(options.greeting).join(" ")  // A clip is one line of the script.
  settings = Settings { limit: options.max_choices, pace, greeting, operator }
  line = phone_line.build(catalog, calendar, settings)
  for warning in outline.warnings(line.plan, catalog.services) {
    io.print_error("phone-menus: warning: {warning}")
  }

  io.write_stdout(match options.at {
    some(at) => spot_check.report(line, catalog.services, at)
    none => outline.report(line.plan, catalog.services, pace)
  })

  if options.out is some(out) {
    output_folder.save(out.path(), output_files.of(catalog, calendar, line)) catch e {
      fail WriteFailed { reason: "can't write {out.text()}: {e}" }
    }
  }
}

fn report_error(exit_code: u8, message: Str) -> u8 {
  io.report(exit_code, "phone-menus: {system.unquoted_line(message)}")
}

fn main() -> u8 {
  options = cli.read<Options>("phone-menus", reject_repeats: true) catch e { return cli.report(e) }
  run(options) catch failure {
    match failure {
      Refusal(refusal) => {
        for problem in refusal.problems { _ = report_error(1, problem) }
        return 1
      }
      UnknownOperator(e) =>
        return report_error(2, "--operator: no service in the menus has the id \"{e.id}\"")
      WriteFailed(e) => return report_error(2, e.reason)
      io.Error(e) => return report_error(2, "{e}")
    }
  }

  0
}
