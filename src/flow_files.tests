// The schedule and the flows, as the command writes them. calls.tests tries generated ones.
import server/scenarios { read_file, run_command }
import ./main { read_json, with_catalog }
import ./samples { resort, town }

test "the schedule names a flow file for each time of the week" with scenarios {
  with_catalog(town, () => {
    expect run_command("catalog.csv --out line").exit_code == 0
    schedule = read_json("line/schedule.json")
    expect schedule.root().item(2).json()
      == `{"day":"monday","from":"17:00","until":"23:00","flow":"flows/period-03.json"}`

    evening = read_json("line/flows/period-03.json")
    expect evening.at("menus").item(0).at("choices").item(0).json()
      == `{"key":"1","label":"streets","next":{"menu":1}}`
    expect evening.at("services").items().map(service => service.at("then").json())
      == [`{"transfer":"555-0199"}`, `{"voicemail":"7102"}`, `"hang_up"`, `{"voicemail":"7100"}`]
  })
}

test "dates follow the week in the schedule, and share their flows" with scenarios {
  rows = """
    2027-12-26,a Sunday,topic streets,closed
    2027-12-19,no crew,office night,5pm-12am
    2027-07-05 to 2027-07-06,the Fourth,all,closed
    """
  with_catalog(resort, calendar_rows: rows, () => {
    expect run_command("catalog.csv --calendar calendar.csv --out line").exit_code == 0
    entries = read_json("line/schedule.json").root().items().map(entry => "{entry.json()}")
    expect entries.filter(entry => not entry.contains(`"day"`)) == [
      `{"date":"2027-07-05","from":"00:00","until":"24:00","flow":"flows/period-07.json"}`,
      `{"date":"2027-07-06","from":"00:00","until":"24:00","flow":"flows/period-07.json"}`,
      `{"date":"2027-12-19","from":"00:00","until":"17:00","flow":"flows/period-05.json"}`,
      `{"date":"2027-12-19","from":"17:00","until":"24:00","flow":"flows/period-01.json"}`,
    ]
    expect read_file("line/flows/period-08.json") is none
    expect (read_file("line/script.txt") else "").contains("  It's closed today for the Fourth.\n")
  })
}

test "a date is scheduled whole, though its only change makes no difference to a call"
    with scenarios {
  rows = "2027-07-05,a drill,office night,12am-8am 11am-12pm 5pm-12am"
  with_catalog(resort, calendar_rows: rows, () => {
    expect run_command("catalog.csv --calendar calendar.csv --out line").exit_code == 0
    entries = read_json("line/schedule.json").root().items().map(entry => "{entry.json()}")
    monday = entries.filter(entry => entry.contains("monday"))
    expect entries.filter(entry => entry.contains(`"date"`))
      == monday.map(entry => entry.replace(`"day":"monday"`, `"date":"2027-07-05"`))
  })
}
