import json
import ./drawn_catalog { Drawing }
import ./phone_system { contents, schedule, written_files }
import ./plan { ChoiceLimit }

// A clip that isn't in the script would never be recorded, and its callers would hear nothing.
test "the script has just the clips of all the week's flows" (drawn: Drawing, limit: ChoiceLimit) {
  written = written_files(drawn.without_dead_ends().csv(limit), limit)
  var played = Map<Text, Text>()
  for name in Set.of(schedule(written).map(stretch => stretch.flow)) {
    flow = json.parse(contents(written, name))
    var prompts = flow.at("greeting").items().list()
    for part in flow.at("menus").items().list() + flow.at("services").items().list() {
      prompts.extend(part.at("say").items().list())
    }

    // One name never stands for two different lines.
    for prompt in prompts {
      words = prompt.at("text").text()
      expect played.get_or_insert(prompt.at("clip").text(), words) == words
    }
  }

  script = contents(written, "script.txt")
  lines = script.lines().filter(line => line.contains("  ")).map(line => "{line}")
  expect lines.sorted() == played.map((clip, words) => "{clip}  {words}").sorted()
}
