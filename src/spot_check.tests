import json
import ./calendar_csv
import ./catalog_csv
import ./drawn_calendar { Rows, Year, dates }
import ./drawn_catalog { Drawing }
import ./listening { Pace }
import ./output_folder
import ./phone_line { Settings }
import ./phone_system { Call, contents, dial_every_key, stretches_on }
import ./plan { ChoiceLimit }

fn line_for(call: Call) -> Text {
  then = json.parse(call.then)
  ending = if call.then == `"hang_up"` {
    "message {call.said[call.said.size - 1]}"
  } else if then.at("transfer").opt_text() is some(phone) {
    "transfer {phone}"
  } else {
    "voicemail {then.at("voicemail").text()}"
  }

  "{call.keys} | {call.label} | {ending}\n"
}

test "it says what the written files do, at both ends of each of their entries" (
  drawn: Drawing,
  rows: Rows,
  limit: ChoiceLimit,
) {
  year = Year.without_dead_ends(drawn, rows)
  catalog = catalog_csv.parse(year.drawing.csv(limit))
  calendar = calendar_csv.parse("date,name,offices,hours\n{year.csv_rows()}", catalog)
  settings = Settings { limit, pace: Pace { words_per_minute: 150 }, greeting: "Hello." }
  line = phone_line.build(catalog, calendar, settings)
  written = output_folder.files(catalog, calendar, line)
  for day, date in dates {
    for stretch in stretches_on(written, date, day % 7) {
      calls = dial_every_key(json.parse(contents(written, stretch.flow)), limit)
      var expected = ""
      for call in calls.sorted_by(call => call.id[..]) { expected.add(line_for(call)) }

      for minute in [stretch.start, stretch.end - 1] {
        at = CityTime.read("{date} {week.clock_text(minute)}") else panic("not a moment")
        expect report(line, catalog.services, at) == expected
      }
    }
  }
}
