// The menus as one list, in which each topic is followed by its services.
import unicode
import ./catalog { Service }
import ./keypad { Key }
import ./listening { Pace, seconds_text }
import ./plan { Plan }

// `service` is none for a topic.
pub data Line { keys: List<Key>, label: Text, service: Size?, is_in_topic: Bool }

// Lists each service once.
pub fn lines_without_extra_zeros(plan: Plan) -> List<Line> {
  lines_with_extra_zeros(plan).filter(line => not line.is_extra_zero(plan))
}

// The operator is on 0 of every page, and each 0 but that of the main menu's first page is extra.
fn Line.is_extra_zero(self, plan: Plan) -> Bool {
  @service is some(service) and service == plan.operator and @keys != [:zero]
}

// Lists every topic and service that's read out.
fn lines_with_extra_zeros(plan: Plan) -> List<Line> {
  var found = List<Line>()
  add_lines(edit found, plan, 0, [])
  found
}

fn add_lines(edit found: List<Line>, plan: Plan, menu: Size, path: [Key]) {
  is_in_topic = path.any(key => key != :pound)
  for choice in plan.menus[menu] {
    line = Line { keys: path + [choice.key], label: choice.label, service: none, is_in_topic }
    match choice.next {
      :service(service) => found.push(Line { ..line, service })
      :menu(next) => {
        if choice.key != :pound { found.push(line) }
        add_lines(edit found, plan, next, line.keys)
      }
    }
  }
}

// Returns a sentence for each service that's read out after its own topic, which only pins can
// cause.
pub fn warnings(plan: Plan, services: [Service]) -> List<Text> {
  var topics_heard = Set<Text>(), found = List<Text>()
  for line in lines_without_extra_zeros(plan) {
    service = line.service else {
      _ = topics_heard.add(line.label)
      continue
    }

    topic = services[service].topic
    if service != plan.operator and not line.is_in_topic and topics_heard.has(topic) {
      found.push(
        "the pins put \"{line.label}\" after \"{topic}\", where its callers may look for it"
      )
    }
  }

  found
}

// What the command prints: the menus, and how long callers wait.
pub fn report(plan: Plan, services: [Service], pace: Pace) -> Text {
  var rows: List<List<Text>> = [["Keys", "Choice", "Calls", "Wait"]]
  for line in lines_with_extra_zeros(plan) {
    indent = if line.is_in_topic { "  " } else { "" }
    var row: List<Text> = [keypad.written(line.keys), "{indent}{line.label}"]
    if line.service is some(service) and not line.is_extra_zero(plan) {
      row.push(services[service].calls.with_commas())
      row.push(seconds_text(listening.wait(plan, service, pace)))
    }

    rows.push(row)
  }

  var text = unicode.format_table(rows, [:left, :left, :right, :right])
  text.add("\n{services.size.with_noun("service")} in {plan.menus.size.with_noun("menu")}.")
  if listening.average_wait(plan, services, pace) is some(average) {
    text.add(" The average wait is {seconds_text(average)}.")
  }

  text + "\n"
}
