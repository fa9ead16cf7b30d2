import json
import ./drawn_calendar { Rows, Year }
import ./drawn_catalog { Drawing }
import ./phone_system { contents, dated_schedule, schedule, written_files }
import ./plan { ChoiceLimit }

// A clip that isn't in the script would never be recorded, and its callers would hear nothing.
test "the script has just the clips of all the flows" (
  drawn: Drawing,
  rows: Rows,
  limit: ChoiceLimit,
) {
  year = Year.without_dead_ends(drawn, rows)
  written = written_files(year.drawing.csv(limit), limit, year.csv_rows())
  stretches = schedule(written) + dated_schedule(written).values().flat_map(of_date => of_date)
  var played = Map<Text, Text>()
  for name in Set.of(stretches.map(stretch => stretch.flow)) {
    flow = json.parse(contents(written, name))
    var prompts = flow.at("greeting").items().list()
    for part in flow.at("menus").items().list() + flow.at("services").items().list() {
      prompts.extend(part.at("say").items().list())
    }

    // One name never stands for two different lines.
    for prompt in prompts {
      words = prompt.at("text").text()
      expect played.get_or_insert(prompt.at("clip").text(), words) == words
    }
  }

  script = contents(written, "script.txt")
  lines = script.lines().filter(line => line.contains("  ")).map(line => "{line}")
  expect lines.sorted() == played.map((clip, words) => "{clip}  {words}").sorted()
}
