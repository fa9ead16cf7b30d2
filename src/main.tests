// These tests run the real main on a simulated machine.
import json
import server/scenarios { CommandResult, read_file, run_command, write_file }
import ./samples { permits_open, resort, town }

// Plays the scene on a machine that has catalog.csv, and calendar.csv if its rows are given.
pub fn with_catalog(catalog: Str, calendar_rows: Str? = none, scene: fn()) {
  calendar = "date,name,offices,hours\n{calendar_rows else ""}"
  var files: List<(Str, [u8])> = [("catalog.csv", catalog.bytes)]
  if calendar_rows is not none { files.push(("calendar.csv", calendar.bytes)) }
  scenarios.run(main, autostart: false, files: files, scene)
}

test "a wrong catalog exits with 1, and lists its problems" with scenarios {
  with_catalog(town, () => {
    write_file("bad.csv", town.replace("555-0101", "soon").replace("an operator", ""))
    expect run_command("bad.csv") == CommandResult {
      exit_code: 1,
      stderr: "phone-menus: line 2: phone: \"soon\" isn't a number to dial\n"
        + "phone-menus: line 5: label: can't be blank\n",
    }
  })
}

test "unclear hours are listed with a catalog's other problems" with scenarios {
  catalog = """
    id,topic,label,calls,phone,hours,fallback,pin
    holes,streets,potholes,300,soon,always,,
    leaks,water,leaks,100,555-0102,Mon-Fri 09:00-05:00,voicemail 7102,
    """
  with_catalog(catalog, () => {
    expect run_command("catalog.csv") == CommandResult {
      exit_code: 1,
      stderr: "phone-menus: line 2: phone: \"soon\" isn't a number to dial\n"
        + "phone-menus: line 3: hours: \"09:00-05:00\" is unclear: write it with am and pm\n",
    }
  })
}

test "pins that clash exit with 1" with scenarios {
  catalog = """
    id,topic,label,calls,phone,hours,fallback,pin
    holes,streets,potholes,300,555-0101,always,,1 1
    leaks,water,leaks,100,555-0102,always,,1 2
    """
  with_catalog(catalog, () => {
    expect run_command("catalog.csv") == CommandResult {
      exit_code: 1,
      stderr: "phone-menus: \"potholes\" (pin 1 1) and \"leaks\" (pin 1 2): "
        + "one key can't lead to two topics\n",
    }
  })
}

test "a call that has nowhere to go exits with 1" with scenarios {
  catalog = """
    id,topic,label,calls,phone,hours,fallback,pin
    rats,pests,rats,100,555-0101,daily 8am-8pm,transfer night,
    night,(fallback only),the night crew,,555-0199,daily 8pm-7am,transfer rats,
    """
  with_catalog(catalog, () => {
    expect run_command("catalog.csv") == CommandResult {
      exit_code: 1,
      stderr: "phone-menus: a call about \"rats\" on Mon 07:00 has nowhere to go: "
        + "its fallbacks go in a circle of closed offices\n",
    }
  })
}

test "a missing file or a wrong option exits with 2" with scenarios {
  with_catalog(town, () => {
    expect run_command("x")
      == CommandResult { exit_code: 2, stderr: "phone-menus: \"x\": no such file or folder\n" }
    expect run_command("catalog.csv --max-choices 1").exit_code == 2
    expect run_command("catalog.csv --max-choices 10").exit_code == 2
    expect run_command("catalog.csv --words-per-minute 0").exit_code == 2
    expect run_command("catalog.csv --greeting ' \u{a0}'").exit_code == 2
  })
}

pub fn read_json(path: Str) -> json.Doc { json.parse(read_file(path) else panic("no {path}")) }

test "a refused calendar exits with 1, and nothing is printed or written" with scenarios {
  (rows, problem) = each(
    (
      "2027-12-24,Christmas Eve,office police,closed\n2027-11-25,Thanksgiving,office police,8am-12pm",
      "a call about \"the police\" on 2027-11-25 00:00 has nowhere to go: \"police\" is closed and has no fallback",
    ),
    (
      "2027-08-02 to 2027-08-06,repairs,topic streets,closed\n2027-08-06,a parade,topic Streets,8am-12pm",
      "calendar line 3: date: line 2 has 2027-08-06 for the same offices",
    ),
  )
  with_catalog(resort, calendar_rows: rows, () => {
    expect run_command("catalog.csv --calendar calendar.csv --out line")
      == CommandResult { exit_code: 1, stderr: "phone-menus: {problem}\n" }
    expect read_file("line/schedule.json") is none
  })
}

test "a calendar that can't be read exits with 2" with scenarios {
  with_catalog(town, () => {
    write_file("latin1.csv", [0xe9])
    result = run_command("catalog.csv --calendar {each("missing.csv", "latin1.csv")}")
    expect result.exit_code == 2 and result.stdout.is_empty()
  })
}

const village = """
  id,topic,label,calls,phone,hours,fallback,pin
  holes,streets,potholes,600,555-0101,Mon-Fri 8am-5pm,voicemail 7101,1 1
  lights,streets,street lights,300,555-0102,Mon-Fri 8am-5pm,transfer night,1 2
  bill,water,your water bill,500,555-0103,Mon-Fri 8am-5pm,message You can pay online.,2 1
  leak,water,a leak,100,555-0104,always,,2 2
  desk,help,an operator,200,555-0100,always,,
  night,(fallback only),the night crew,,555-0199,always,,

  """

fn village_with_desk_at(pin: Str) -> Text { village.replace("0100,always,,", "0100,always,,{pin}") }

test "--operator puts a service on 0 of every menu, and counts it once" with scenarios {
  (pin, options) = each(("", "--operator desk --out line"), ("0", "--operator DESK"))
  with_catalog(village_with_desk_at(pin), () => {
    expect run_command("catalog.csv {options}") == CommandResult {
      stdout: """
        Keys  Choice             Calls    Wait
        1     streets
        1 1     potholes           600   7.2 s
        1 2     street lights      300   9.2 s
        1 0     an operator
        2     water
        2 1     your water bill    500   9.6 s
        2 2     a leak             100  11.6 s
        2 0     an operator
        0     an operator          200   7.2 s

        5 services in 3 menus. The average wait is 8.5 s.

        """,
    }
  })
}

test "a pin on 0 doesn't make an operator" with scenarios {
  with_catalog(village_with_desk_at("0"), () => {
    expect run_command("catalog.csv") == CommandResult {
      stdout: """
        Keys  Choice             Calls    Wait
        1     streets
        1 1     potholes           600   7.2 s
        1 2     street lights      300   9.2 s
        2     water
        2 1     your water bill    500   9.6 s
        2 2     a leak             100  11.6 s
        0     an operator          200   7.2 s

        5 services in 3 menus. The average wait is 8.5 s.

        """,
    }
  })
}

test "each page's 0 is read out before its pound, with no warning about the operator's topic"
    with scenarios {
  catalog = village.replace(",1 2", ",1 # 1").replace(",2 ", ",# 2 ").replace("help", "streets")
  with_catalog(catalog, () => {
    expect run_command("catalog.csv --operator desk --words-per-minute 60") == CommandResult {
      stdout: """
        Keys   Choice             Calls    Wait
        1      streets
        1 1      potholes           600  12.0 s
        1 0      an operator
        1 # 1    street lights      300  29.0 s
        1 # 0    an operator
        0      an operator          200  11.0 s
        # 2    water
        # 2 1    your water bill    500  30.0 s
        # 2 2    a leak             100  35.0 s
        # 2 0    an operator
        # 0    an operator

        5 services in 5 menus. The average wait is 21.5 s.

        """,
    }
  })
}

test "the operator leaves its own topic" with scenarios {
  catalog = """
    id,topic,label,calls,phone,hours,fallback,pin
    desk,city hall,the front desk,900,555-0100,always,,
    mayor,city hall,the mayor,50,555-0105,Mon-Fri 9am-5pm,voicemail 7105,
    holes,streets,potholes,600,555-0101,Mon-Fri 8am-5pm,voicemail 7101,
    """
  with_catalog(catalog, () => {
    expect run_command("catalog.csv --operator desk") == CommandResult {
      stdout: """
        Keys  Choice          Calls   Wait
        1     potholes          600  3.6 s
        2     the mayor          50  5.6 s
        0     the front desk    900  8.0 s

        3 services in 1 menu. The average wait is 6.2 s.

        """,
    }
  })
}

const holiday_check = "catalog.csv --operator desk --calendar calendar.csv --at '2027-07-05 10:00'"

test "--at lists the operator once" with scenarios {
  with_catalog(village, () => {
    write_file("calendar.csv", "date,name,offices,hours\n2027-07-05,Independence Day,all,closed\n")
    expect run_command(holiday_check) == CommandResult {
      stdout: """
        1 1 | potholes | voicemail 7101
        1 2 | street lights | transfer 555-0199
        2 1 | your water bill | message You can pay online.
        2 2 | a leak | transfer 555-0104
        0 | an operator | transfer 555-0100

        """,
    }
  })
}

test "a calendar's row for its topic still closes the operator's office" with scenarios {
  with_catalog(village.replace("0100,always,,", "0100,daily 8am-5pm,voicemail 7100,"), () => {
    write_file("calendar.csv", "date,name,offices,hours\n2027-07-05,training,topic help,closed\n")
    expect run_command(holiday_check).stdout.ends_with("\n0 | an operator | voicemail 7100\n")
  })
}

test "an --operator that isn't a service exits with 2, and nothing else is printed or written"
    with scenarios {
  id = each("switchboard", "night", "an operator", "")
  with_catalog(village, () => {
    expect run_command("catalog.csv --operator '{id}' --out line") == CommandResult {
      exit_code: 2,
      stderr: "phone-menus: --operator: no service in the menus has the id \"{id}\"\n",
    }

    expect read_file("line/schedule.json") is none
  })
}

test "an --operator that clashes with a pin or with --max-choices exits with 1" with scenarios {
  (pin, option) = each(("3", ""), ("", "--max-choices 2"))
  with_catalog(village_with_desk_at(pin), () => {
    result = run_command("catalog.csv --operator desk --out line {option}")
    expect result.exit_code == 1 and result.stdout.is_empty()
    expect read_file("line/schedule.json") is none
  })
}

test "an option that's given twice exits with 2, and nothing else is printed or written"
    with scenarios {
  (option, first, other) = each(
    ("--calendar", "holidays.csv", "snow.csv"),
    ("--operator", "permits", "PERMITS"),
    ("--out", "line", "other"),
    ("--at", "'2027-07-05 10:00'", "'2027-01-11 10:00'"),
    ("--max-choices", "5", "6"),
    ("--words-per-minute", "150", "120"),
    ("--greeting", "Hello.", "Welcome."),
  )
  again = "{option}{each(" ", "=")}{each(first, other)}"
  out = if option == "--out" { "" } else { "--out line" }
  with_catalog(permits_open("Mon-Fri 8am-5pm"), () => {
    write_file("holidays.csv", "date,name,offices,hours\n2027-07-05,Independence Day,all,closed\n")
    write_file("snow.csv", "date,name,offices,hours\n2027-01-11,snow,all,closed\n")
    expect run_command("catalog.csv {option} {first} {out} {again}") == CommandResult {
      exit_code: 2,
      stderr: "phone-menus: {option} was given twice (see --help)\n",
    }

    expect read_file("line/schedule.json") is none and read_file("other/schedule.json") is none
  })
}

test "an early closing that would be ignored exits with 1" with scenarios {
  hours = each(
    "Mon-Fri 8am-12pm 1pm-5pm; Fri 8am-1pm",
    "Mon-Fri 8am-12pm; Mon-Fri 1pm-5pm; Fri 8am-1pm",
    "Mon-Fri 8am-12pm; Mon-Fri 1pm-5pm; Fri 8am-12pm",
    "Fri 8am-12pm; Mon-Sat 8am-12pm; Mon-Fri 1pm-5pm",
  )
  with_catalog(permits_open(hours), () => {
    expect run_command("catalog.csv --at '2027-01-08 15:00'") == CommandResult {
      exit_code: 1,
      stderr: "phone-menus: line 2: hours: Fri has two sets of hours that overlap: give it just one\n",
    }
  })
}

test "overlapping hours are refused where each part names a day that the other lacks"
    with scenarios {
  with_catalog(permits_open("Mon-Fri 8am-5pm; Wed,Sat 8am-7pm"), () => {
    expect run_command("catalog.csv --at '2027-01-08 15:00'") == CommandResult {
      exit_code: 1,
      stderr: "phone-menus: line 2: hours: Wed has two sets of hours that overlap: give it just one\n",
    }
  })
}

test "a day's own hours can lengthen its usual ones, or add to them" with scenarios {
  catalog = """
    id,topic,label,calls,phone,hours,fallback,pin
    permits,building,permits,100,555-0101,Mon-Fri 8am-12pm; Mon-Fri 1pm-5pm; Fri 8am-7pm,voicemail 7101,1
    bill,water,your water bill,100,555-0102,Mon-Fri 8am-12pm; Mon-Fri 1pm-5pm; Fri 6pm-8pm,voicemail 7102,2
    holes,streets,potholes,100,555-0103,Mon-Sat 8am-12pm; Mon-Fri 1pm-5pm,voicemail 7103,3
    noise,nuisances,noise,100,555-0104,daily 6pm-11:59pm,voicemail 7104,4
    """
  with_catalog(catalog, () => {
    expect run_command("catalog.csv --at '2027-01-08 18:30'") == CommandResult {
      stdout: """
        1 | permits | transfer 555-0101
        2 | your water bill | transfer 555-0102
        3 | potholes | voicemail 7103
        4 | noise | transfer 555-0104

        """,
    }
  })
}

test "a night shift belongs to the day on which it starts" with scenarios {
  catalog = """
    id,topic,label,calls,phone,hours,fallback,pin
    noise,nuisances,noise,100,555-0101,Sat 10pm-6am,voicemail 7101,1
    snow,streets,snow,100,555-0102,Sun 10pm-6am,message Call back tonight.,2
    tow,parking,towing,100,555-0103,Sat 10pm-4am,transfer snow,3
    leaks,water,leaks,100,555-0104,daily 10pm-6am; Sun 12am-2am,voicemail 7104,4
    """
  with_catalog(catalog, () => {
    expect run_command("catalog.csv --at '2027-01-10 04:00'") == CommandResult {
      stdout: """
        1 | noise | transfer 555-0101
        2 | snow | message Call back tonight.
        3 | towing | message Call back tonight.
        4 | leaks | transfer 555-0104

        """,
    }
  })
}

test "a day that ends at 23:59 is a bad row, in a catalog or a calendar" with scenarios {
  (hours, holiday, problem) = each(
    ("daily 00:00-23:59", "all,closed", "line 2: hours: \"00:00-23:59\""),
    ("Mon-Fri 8am-5pm", "office permits,12am-11:59pm", "calendar line 2: hours: \"12am-11:59pm\""),
  )
  with_catalog(permits_open(hours), () => {
    write_file("holidays.csv", "date,name,offices,hours\n2027-07-05,Independence Day,{holiday}\n")
    result = run_command("catalog.csv --calendar holidays.csv --at '2027-07-05 10:00'")
    expect result == CommandResult {
      exit_code: 1,
      stderr: "phone-menus: {problem} is unclear: for a whole day, write 00:00-24:00\n",
    }
  })
}
