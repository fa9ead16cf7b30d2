import json
import server/scenarios { read_file, run_command }
import ./drawn_calendar { Rows, Year }
import ./drawn_catalog { Drawing }
import ./main { read_json, with_catalog }
import ./phone_system { contents, dated_schedule, every_prompt, schedule, written_files }
import ./plan { ChoiceLimit }
import ./samples { town }

// A clip that isn't in the script would never be recorded, and its callers would hear nothing.
test "the script has just the clips of all the flows" (
  drawn: Drawing,
  rows: Rows,
  limit: ChoiceLimit,
) {
  year = Year.without_dead_ends(drawn, rows)
  written = written_files(year.drawing.csv(limit), limit, year.csv_rows())
  stretches = schedule(written) + dated_schedule(written).values().flat_map(of_date => of_date)
  var played = Map<Text, Text>()
  for name in Set.of(stretches.map(stretch => stretch.flow)) {
    // One name never stands for two different lines.
    for (clip, words) in every_prompt(json.parse(contents(written, name))) {
      expect played.get_or_insert(clip, words) == words
    }
  }

  script = contents(written, "script.txt")
  lines = script.lines().filter(line => line.contains("  ")).map(line => "{line}")
  expect lines.sorted() == played.map((clip, words) => "{clip}  {words}").sorted()
}

test "the script has each clip that a flow plays, once, and no other" with scenarios {
  with_catalog(town, () => {
    expect run_command("catalog.csv --out line --greeting Hello.").exit_code == 0
    var played = Set<Text>()
    for period in 1..=3 {
      for (clip, words) in every_prompt(read_json("line/flows/period-0{period}.json")) {
        _ = played.add("{clip}  {words}")
      }
    }

    script = read_file("line/script.txt") else ""
    clips = script.lines().filter(line => line.contains("  ")).map(line => "{line}")
    expect clips.sorted() == played.keys().sorted()
    expect clips[0].ends_with("  Hello.") and script.contains("these {played.size} lines")
  })
}

// Such as one that's given as --greeting "$(cat greeting.txt)".
test "a greeting of several lines is one line of the script" with scenarios {
  with_catalog(town, () => {
    line_break = each("\n", "\r\n", "\n\n  ", "\u{2028}")
    greeting = "Hello.{line_break}In an emergency, dial 9 1 1.\n"
    expect run_command("catalog.csv --out line --greeting '{greeting}'").exit_code == 0
    flow = read_json("line/flows/period-01.json")
    clip = flow.at("greeting").item(0).at("clip").text()
    script = read_file("line/script.txt") else ""
    expect script.contains("\n{clip}  Hello. In an emergency, dial 9 1 1.\n")
  })
}
