// The script for whoever records the voice. It has each clip that any flow plays, once.
import ./flow { Flow, Prompt }

pub const file_name = "script.txt"

pub fn text(flows: [Flow]) -> Text {
  var endings = List<Prompt>()
  for service in 0..flows[0].services.size {
    for flow in flows { endings.extend(flow.services[service].say) }
  }

  var listed = Set<Text>()
  sections = section("GREETINGS", flows.flat_map(flow => flow.greeting), edit listed)
    + section("MENU CHOICES", choices(flows), edit listed)
    + section("AFTER A CHOICE", endings, edit listed)
  """
    VOICE RECORDING SCRIPT

    Record each of these {listed.size} lines as its own clip, with the name on its left.
    A clip that you already have under that name has the same words, and can be kept.
    {sections}
    """
}

// Keeps the day and night wordings of a choice together, so that they're read in the same tone.
fn choices(flows: [Flow]) -> List<Prompt> {
  var prompts = List<Prompt>()
  for index, menu in flows[0].menus {
    for choice in 0..menu.say.size {
      for flow in flows { prompts.push(flow.menus[index].say[choice]) }
    }
  }

  prompts
}

fn section(heading: Str, prompts: [Prompt], edit listed: Set<Text>) -> Text {
  var lines = "\n{heading}\n"
  for prompt in prompts {
    if listed.has(prompt.text) { continue }

    _ = listed.add(prompt.text)
    lines.add("{prompt.clip}  {prompt.text}\n")
  }

  lines
}
