import ./catalog { Calls, Refusal }

const pace = Pace { words_per_minute: 150 }

fn service(label: Str, topic: Str, calls: Calls, pin: Str = "") -> Service {
  keys = if pin == "" { none } else { keypad.parse(pin) }
  Service { label, topic, calls, pin: keys, office: 0 }
}

fn keys_of(services: [Service], limit: ChoiceLimit) -> List<Text> {
  design(services, limit, pace).keys.map(keys => keypad.written(keys))
}

// Two topics of three services each, and none much more common than the rest of its topic.
fn town() -> List<Service> {
  [
    service("a broken street light", "streets", 10),
    service("a hole in the road", "streets", 12),
    service("a missing street sign", "streets", 9),
    service("a missed trash pickup", "trash", 20),
    service("a new trash can", "trash", 22),
    service("a bulky item pickup", "trash", 21),
  ]
}

test "services are grouped by topic, with the most calls first" {
  expect keys_of(town(), 2) == ["2 # 1", "2 1", "2 # 2", "1 # 2", "1 1", "1 # 1"]
}

test "a topic with one service has no menu" { expect keys_of(town()[..4], 2)[3] == "2" }

test "a pin holds its service and its topic against demand" {
  var services = town()
  services[2].pin = [:one, :one]
  expect keys_of(services, 2) == ["1 # 2", "1 # 1", "1 1", "2 # 2", "2 1", "2 # 1"]
}

test "a very common service goes on the main menu, ahead of its topic" {
  var services = town()
  services[1].calls = 500
  expect keys_of(services, 3) == ["3 1", "1", "3 2", "2 3", "2 1", "2 2"]
}

test "a lone topic's services are the main menu" {
  expect keys_of(town()[..3], 3) == ["2", "1", "3"]
}

test "a service that its topic's pins crowd out goes on the main menu" {
  var services = town()[..2] + [service("snow", "streets", 0)]
  services[0].pin = [:two, :one]
  services[1].pin = [:two, :two]
  expect keys_of(services, 2) == ["2 1", "2 2", "1"]

  services[2].pin = [:two, :three]
  expect design(services, 2, pace) fails Refusal(e)
    and e.problems == [
      "the pins leave no room in the menu for streets: remove one, or allow more than 2 choices",
    ]
}

test "pins that fill the main menu are refused" {
  services = town() + [service("a", "a", 1, "1"), service("b", "b", 1, "2")]
  expect design(services, 2, pace) fails Refusal(e)
    and e.problems
      == ["the pins leave no room in the main menu: remove one, or allow more than 2 choices"]
}

type TopicNumber = Int where 0 <= it <= 5
type Words = Int where 1 <= it <= 6
data Drawn { topic: TopicNumber, words: Words, calls: u16, later_calls: u16, is_pinned: Bool }
type Drawing = List<Drawn> where 1 <= it.size <= 30

fn services_of(drawing: [Drawn]) -> List<Service> {
  List.filled_by(drawing.size, i => {
    service("s{i} ".repeat(drawing[i].words), "t{drawing[i].topic}", drawing[i].calls)
  })
}

test "published keys can be pinned, however demand changes" (drawing: Drawing, limit: ChoiceLimit) {
  var services = services_of(drawing)
  published = design(services, limit, pace).keys
  for i, drawn in drawing {
    services[i].calls = drawn.later_calls
    if drawn.is_pinned { services[i].pin = published[i] }
  }

  later = design(services, limit, pace).keys
  for i, drawn in drawing {
    if drawn.is_pinned { expect later[i] == published[i] }
  }
}

test "each service is offered once, and only under its own topic" (
  drawing: Drawing,
  limit: ChoiceLimit,
) {
  services = services_of(drawing)
  menus = design(services, limit, pace).menus
  var topic_of_menu = List<Text?>.filled(menus.size, none), offered = List<Int>()
  for index, menu in menus {
    for choice in menu {
      match choice.next {
        :menu(next) if choice.key == :pound => topic_of_menu[next] = topic_of_menu[index]
        :menu(next) => topic_of_menu[next] = choice.label
        :service(i) => {
          expect choice.label == services[i].label
          expect topic_of_menu[index] is none or topic_of_menu[index] == services[i].topic
          offered.push(i)
        }
      }
    }
  }

  expect offered.sorted() == List.filled_by(services.size, i => Int(i))
}

test "without pins, no shortcut is read out after its topic" (
  drawing: Drawing,
  limit: ChoiceLimit,
) {
  services = services_of(drawing)
  keys = design(services, limit, pace).keys
  for i, shortcut in services {
    if digits_in(keys[i]) != 1 { continue }
    for j, other in services {
      if other.topic == shortcut.topic and digits_in(keys[j]) == 2 {
        expect keys[i].map(key => Int(key)) < keys[j].map(key => Int(key))
      }
    }
  }
}

fn digits_in(keys: [Key]) -> Int { keys.count(key => key != :pound) }
