// The command's exit codes, and the helpers that run it on a simulated machine. What it prints and
// writes is tested beside the module that does so, such as outline.tests or output_folder.tests.
import json
import server/scenarios { CommandResult, read_file, run_command, write_file }
import ./samples { permits_open, resort, town }

// Plays the scene on a machine that has catalog.csv, and calendar.csv if its rows are given.
pub fn with_catalog(catalog: Str, calendar_rows: Str? = none, scene: fn()) {
  calendar = "date,name,offices,hours\n{calendar_rows else ""}"
  var files: List<(Str, [u8])> = [("catalog.csv", catalog.bytes)]
  if calendar_rows is not none { files.push(("calendar.csv", calendar.bytes)) }
  scenarios.run(main, autostart: false, files: files, scene)
}

pub fn read_json(path: Str) -> json.Doc { json.parse(read_file(path) else panic("no {path}")) }

test "a wrong catalog exits with 1, and lists its problems" with scenarios {
  with_catalog(town, () => {
    write_file("bad.csv", town.replace("555-0101", "soon").replace("an operator", ""))
    expect run_command("bad.csv") == CommandResult {
      exit_code: 1,
      stderr: "phone-menus: line 2: phone: \"soon\" isn't a number to dial\n"
        + "phone-menus: line 5: label: can't be blank\n",
    }
  })
}

test "pins that clash exit with 1" with scenarios {
  catalog = """
    id,topic,label,calls,phone,hours,fallback,pin
    holes,streets,potholes,300,555-0101,always,,1 1
    leaks,water,leaks,100,555-0102,always,,1 2
    """
  with_catalog(catalog, () => {
    expect run_command("catalog.csv") == CommandResult {
      exit_code: 1,
      stderr: "phone-menus: \"potholes\" (pin 1 1) and \"leaks\" (pin 1 2): "
        + "one key can't lead to two topics\n",
    }
  })
}

test "a call that has nowhere to go exits with 1" with scenarios {
  catalog = """
    id,topic,label,calls,phone,hours,fallback,pin
    rats,pests,rats,100,555-0101,daily 8am-8pm,transfer night,
    night,(fallback only),the night crew,,555-0199,daily 8pm-7am,transfer rats,
    """
  with_catalog(catalog, () => {
    expect run_command("catalog.csv") == CommandResult {
      exit_code: 1,
      stderr: "phone-menus: a call about \"rats\" on Mon 07:00 has nowhere to go: "
        + "its fallbacks go in a circle of closed offices\n",
    }
  })
}

test "a refused calendar exits with 1, and nothing is printed or written" with scenarios {
  (rows, problem) = each(
    (
      "2027-12-24,Christmas Eve,office police,closed\n2027-11-25,Thanksgiving,office police,8am-12pm",
      "a call about \"the police\" on 2027-11-25 00:00 has nowhere to go: \"police\" is closed and has no fallback",
    ),
    (
      "2027-08-02 to 2027-08-06,repairs,topic streets,closed\n2027-08-06,a parade,topic Streets,8am-12pm",
      "calendar line 3: date: line 2 has 2027-08-06 for the same offices",
    ),
  )
  with_catalog(resort, calendar_rows: rows, () => {
    expect run_command("catalog.csv --calendar calendar.csv --out line")
      == CommandResult { exit_code: 1, stderr: "phone-menus: {problem}\n" }
    expect read_file("line/schedule.json") is none
  })
}

test "a missing file or a wrong option exits with 2" with scenarios {
  with_catalog(town, () => {
    expect run_command("x")
      == CommandResult { exit_code: 2, stderr: "phone-menus: \"x\": no such file or folder\n" }
    expect run_command("catalog.csv --max-choices 1").exit_code == 2
    expect run_command("catalog.csv --max-choices 10").exit_code == 2
    expect run_command("catalog.csv --words-per-minute 0").exit_code == 2
    expect run_command("catalog.csv --greeting ' \u{a0}'").exit_code == 2
  })
}

test "a calendar that can't be read exits with 2" with scenarios {
  with_catalog(town, () => {
    write_file("latin1.csv", [0xe9])
    result = run_command("catalog.csv --calendar {each("missing.csv", "latin1.csv")}")
    expect result.exit_code == 2 and result.stdout.is_empty()
  })
}

test "an option that's given twice exits with 2, and nothing else is printed or written"
    with scenarios {
  (option, first, other) = each(
    ("--calendar", "holidays.csv", "snow.csv"),
    ("--operator", "permits", "PERMITS"),
    ("--out", "line", "other"),
    ("--at", "'2027-07-05 10:00'", "'2027-01-11 10:00'"),
    ("--max-choices", "5", "6"),
    ("--words-per-minute", "150", "120"),
    ("--greeting", "Hello.", "Welcome."),
  )
  again = "{option}{each(" ", "=")}{each(first, other)}"
  out = if option == "--out" { "" } else { "--out line" }
  with_catalog(permits_open("Mon-Fri 8am-5pm"), () => {
    write_file("holidays.csv", "date,name,offices,hours\n2027-07-05,Independence Day,all,closed\n")
    write_file("snow.csv", "date,name,offices,hours\n2027-01-11,snow,all,closed\n")
    expect run_command("catalog.csv {option} {first} {out} {again}") == CommandResult {
      exit_code: 2,
      stderr: "phone-menus: {option} was given twice (see --help)\n",
    }

    expect read_file("line/schedule.json") is none and read_file("other/schedule.json") is none
  })
}
