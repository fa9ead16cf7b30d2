import json
import server/scenarios { CommandResult, read_file, run_command }
import ./drawn_calendar { Rows, Year, dates }
import ./drawn_catalog { Drawing }
import ./main { with_catalog }
import ./phone_system { Call, Run, contents, dial_every_key, stretches_on }
import ./plan { ChoiceLimit }
import ./samples { holidays, resort, town }

fn line_for(call: Call) -> Text {
  then = json.parse(call.then)
  ending = if call.then == `"hang_up"` {
    "message {call.said[call.said.size - 1]}"
  } else if then.at("transfer").opt_text() is some(phone) {
    "transfer {phone}"
  } else {
    "voicemail {then.at("voicemail").text()}"
  }

  "{call.keys} | {call.label} | {ending}\n"
}

test "it says what the written files do, at both ends of each of their entries" (
  drawn: Drawing,
  rows: Rows,
  limit: ChoiceLimit,
) {
  year = Year.without_dead_ends(drawn, rows)
  Run { catalog, line, written } = Run.of(year.drawing.csv(limit), limit, year.csv_rows())
  for day, date in dates {
    for stretch in stretches_on(written, date, day % 7) {
      calls = dial_every_key(json.parse(contents(written, stretch.flow)), limit)
      var expected = ""
      for call in calls.sorted_by(call => call.id[..]) { expected.add(line_for(call)) }

      for minute in [stretch.start, stretch.end - 1] {
        at = CityTime.read("{date} {week.clock_text(minute)}") else panic("not a moment")
        expect report(line, catalog.services, at) == expected
      }
    }
  }
}

const june_message = "message Pools open in June."

test "--at says how each call ends at that moment" with scenarios {
  (at, holes, signals, pools) = each(
    ("2027-07-05 10:00", "voicemail 7101", "transfer 555-0105", "transfer 555-0103"),
    ("2027-07-06 00:00", "voicemail 7101", "transfer 555-0199", june_message),
    ("2027-08-06 11:00", "transfer 555-0101", "transfer 555-0199", june_message),
    ("2027-12-24 09:00", "transfer 555-0101", "transfer 555-0102", june_message),
  )
  with_catalog(resort, calendar_rows: holidays, () => {
    expect run_command("catalog.csv --calendar calendar.csv --at '{at}'") == CommandResult {
      stdout: """
        1 | potholes | {holes}
        2 | a broken signal | {signals}
        3 2 | swimming pools | {pools}
        3 1 | classes and camps | voicemail 7104
        0 | the police | transfer 555-0105

        """,
    }
  })
}

test "--at needs no calendar, and doesn't affect the files" with scenarios {
  with_catalog(town, () => {
    result = run_command("catalog.csv --at '2027-07-05 17:00' --out checked")
    expect result.stdout.lines().map(line => line.cut_last('|').1 else "")
      == [" transfer 555-0199", " voicemail 7102", " message Report it online.", " voicemail 7100"]

    expect run_command("catalog.csv --out line").exit_code == 0
    for name in ["schedule.json", "script.txt", "chart.html", "flows/period-03.json"] {
      expect read_file("checked/{name}") == (read_file("line/{name}") else panic("no {name}"))
    }
  })
}

test "a bad --at exits with 2" with scenarios {
  at = each(
    "2027-02-29 10:00",
    "2027-07-05",
    "2027-07-05 24:00",
    "2027-07-05 1:00",
    "2027-07-05 10:00:30",
  )
  with_catalog(resort, calendar_rows: holidays, () => {
    result = run_command("catalog.csv --calendar calendar.csv --at '{at}'")
    expect result.exit_code == 2 and result.stdout.is_empty()
  })
}
