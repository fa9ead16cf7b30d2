import random
import ./best_layout { Score, best_score }
import ./catalog { Calls, Refusal }
import ./listening
import ./outline
import ./pin_model {
  Place, Wish, can_keep_pins, can_keep_pins_beside_operator, pinned_steps, steps,
}

const pace = Pace { words_per_minute: 150 }

fn service(label: Str, topic: Str, calls: Calls, pin: Str = "") -> Service {
  keys = if pin == "" { none } else { keypad.parse(pin) }
  Service { label, topic, calls, pin: keys, office: 0 }
}

fn keys_of(services: [Service], limit: ChoiceLimit, operator: Size? = none) -> List<Text> {
  design(services, limit, pace, operator).keys.map(keys => keypad.written(keys))
}

// Two topics of three services each, and none much more common than the rest of its topic.
fn town() -> List<Service> {
  [
    service("a broken street light", "streets", 10),
    service("a hole in the road", "streets", 12),
    service("a missing street sign", "streets", 9),
    service("a missed trash pickup", "trash", 20),
    service("a new trash can", "trash", 22),
    service("a bulky item pickup", "trash", 21),
  ]
}

test "services are grouped by topic, with the most calls first" {
  expect keys_of(town(), 2) == ["2 # 1", "2 1", "2 # 2", "1 # 2", "1 1", "1 # 1"]
}

test "a topic with one service has no menu" { expect keys_of(town()[..4], 2)[3] == "2" }

test "a pin holds its service and its topic against demand" {
  var services = town()
  services[2].pin = [:one, :one]
  expect keys_of(services, 2) == ["1 # 2", "1 # 1", "1 1", "2 # 2", "2 1", "2 # 1"]
}

test "a very common service goes on the main menu, ahead of its topic" {
  var services = town()
  services[1].calls = 500
  expect keys_of(services, 3) == ["3 1", "1", "3 2", "2 3", "2 1", "2 2"]
}

test "a lone topic's services are the main menu" {
  expect keys_of(town()[..3], 3) == ["2", "1", "3"]
}

test "a service that its topic's pins crowd out goes on the main menu" {
  var services = town()[..2] + [service("snow", "streets", 0)]
  services[0].pin = [:two, :one]
  services[1].pin = [:two, :two]
  expect keys_of(services, 2) == ["2 1", "2 2", "1"]

  services[2].pin = [:two, :three]
  expect design(services, 2, pace) fails Refusal(e)
    and e.problems == [
      "the pins leave no room in the menu for streets: remove one, or allow more than 2 choices",
    ]
}

test "pins that fill the main menu are refused" {
  services = town() + [service("a", "a", 1, "1"), service("b", "b", 1, "2")]
  expect design(services, 2, pace) fails Refusal(e)
    and e.problems
      == ["the pins leave no room in the main menu: remove one, or allow more than 2 choices"]
}

test "one topic's shortcut isn't hidden so that another topic can keep its menu" {
  services = [
    service("a", "streets", 1, "# 1 2"),
    service("b", "streets", 0),
    service("c", "streets", 0, "1"),
    service("d", "trash", 0),
    service("e", "trash", 0),
    service("f", "trash", 0, "# # 2"),
  ]
  expect keys_of(services, 2) == ["# 1 2", "# 1 1", "1", "# # # 1", "# # # 2", "# # 2"]
}

test "a service that's crowded out of its topic is read before it, however rare it is" {
  var services = List.filled_by(10, i => service("s{i}", "t{i}", 100))
  for key in 1..=3 { services.push(service("p{key}", "streets", 100, "2 {key}")) }
  services.push(service("snow", "streets", 0))
  expect keys_of(services, 3).last() == "1"
}

fn desk(pin: Str = "") -> List<Service> { [service("an operator", "streets", 5, pin)] }

test "the operator takes one of the choices on every page" {
  plan = design(desk() + town(), 3, pace, operator: 0)
  expect plan.menus.map(menu => keypad.written(menu.map(choice => choice.key)))
    == ["1 2 0", "1 0 #", "1 2 0", "1 0 #", "1 2 0"]
}

test "a topic that the operator leaves with one service, or none, has no menu" {
  expect keys_of(desk() + town()[2..4], 5, operator: 0) == ["0", "2", "1"]
  expect keys_of(desk(), 5, operator: 0) == ["0"]
}

test "two choices leave room for the operator and one other service" {
  pin = each("1", "# # 7", "# 2 # 1")
  expect keys_of(desk() + [service("snow", "streets", 1, pin)], 2, operator: 0) == ["0", pin]
  expect keys_of(desk() + town()[..1], 2, operator: 0) == ["0", "1"]
  expect design(desk() + town()[..2], 2, pace, operator: 0) fails Refusal(e)
    and e.problems
      == ["the operator leaves no room for the other services: allow more than 2 choices"]
}

test "pins that leave no room for the operator are refused" {
  services = desk() + List.filled_by(3, i => service("p{i}", "trash", 1, "1 {i + 1}"))
  expect design(services, 3, pace) succeeds
  expect design(services, 3, pace, operator: 0) fails Refusal(e)
    and e.problems
      == ["the pins leave no room in the menu for trash: remove one, or allow more than 3 choices"]
}

test "no other service's pin can use the operator's key" {
  pin = each("0", "# 0", "1 0", "0 1", "1 # 0")
  expect design(desk() + [service("snow", "streets", 1, pin)], 5, pace, operator: 0) fails Refusal(
    e
  ) and e.problems == ["\"snow\" (pin {pin}): 0 is the operator's key in every menu"]
}

test "the operator's own pin is accepted only if it still leads there" {
  others = [service("snow", "streets", 1, "1 1"), service("bins", "trash", 1, "# 1")]
  (pin, is_kept) = each(
    ("0", true),
    ("1 0", true),
    ("# 0", true),
    ("3", false),
    ("1 2", false),
    ("2 0", false),
    ("1 # 0", false),
    ("0 0", false),
  )
  if is_kept {
    expect keys_of(desk(pin) + others, 5, operator: 0) == ["0", "1 1", "# 1"]
  } else {
    expect design(desk(pin) + others, 5, pace, operator: 0) fails Refusal(e)
      and e.problems
        == ["\"an operator\" (pin {pin}): the operator is on 0, so those keys wouldn't reach it"]
  }
}

type TopicNumber = Int where 0 <= it <= 5
type Words = Int where 1 <= it <= 6
data Drawn { topic: TopicNumber, words: Words, calls: u16, later_calls: u16, is_pinned: Bool }
type Drawing = List<Drawn> where 1 <= it.size <= 30

fn services_of(drawing: [Drawn]) -> List<Service> {
  List.filled_by(drawing.size, i => {
    service("s{i} ".repeat(drawing[i].words), "t{drawing[i].topic}", drawing[i].calls)
  })
}

test "published keys can be pinned, however demand changes" (drawing: Drawing, limit: ChoiceLimit) {
  var services = services_of(drawing)
  published = design(services, limit, pace).keys
  for i, drawn in drawing {
    services[i].calls = drawn.later_calls
    if drawn.is_pinned { services[i].pin = published[i] }
  }

  later = design(services, limit, pace).keys
  for i, drawn in drawing {
    if drawn.is_pinned { expect later[i] == published[i] }
  }
}

test "each service is offered once, and only under its own topic" (
  drawing: Drawing,
  limit: ChoiceLimit,
) {
  services = services_of(drawing)
  expect_one_offer_each(design(services, limit, pace), services)
}

fn expect_one_offer_each(plan: Plan, services: [Service]) {
  var topic_of_menu = List<Text?>.filled(plan.menus.size, none), offered = List<Int>()
  for index, menu in plan.menus {
    for choice in menu {
      match choice.next {
        :menu(next) if choice.key == :pound => topic_of_menu[next] = topic_of_menu[index]
        :menu(next) => topic_of_menu[next] = choice.label
        :service(i) => {
          expect choice.label == services[i].label
          expect topic_of_menu[index] is none or topic_of_menu[index] == services[i].topic
          offered.push(i)
        }
      }
    }
  }

  expect offered.sorted() == List.filled_by(services.size, i => Int(i))
}

test "without pins, no shortcut is read out after its topic" (
  drawing: Drawing,
  limit: ChoiceLimit,
) {
  services = services_of(drawing)
  keys = design(services, limit, pace).keys
  for i, shortcut in services {
    if digits_in(keys[i]) != 1 { continue }
    for j, other in services {
      if other.topic == shortcut.topic and digits_in(keys[j]) == 2 {
        expect keys[i].map(key => Int(key)) < keys[j].map(key => Int(key))
      }
    }
  }
}

fn digits_in(keys: [Key]) -> Int { keys.count(key => key != :pound) }

fn label_of(position: Int, words: Int) -> Text { "s{position}" + " word".repeat(words - 1) }

type FewTopics = Int where 0 <= it <= 3
data Wishful { topic: FewTopics, words: Words, calls: u8, wish: Wish }
type Wishes = List<Wishful> where 1 <= it.size <= 16

fn without_pins(wishes: [Wishful]) -> List<Service> {
  List.filled_by(wishes.size, i => {
    service(label_of(i, wishes[i].words), "t{wishes[i].topic}", wishes[i].calls)
  })
}

// Staff add their pins one at a time, and take back any that's refused. That reaches crowded menus,
// where a list of random pins would nearly always clash.
test "pins that staff choose are kept, unless no menus could keep them" (
  wishes: Wishes,
  topic_places: [Place; 4],
  limit: ChoiceLimit,
) {
  var services = without_pins(wishes)
  for i, drawn in wishes {
    services[i].pin = drawn.wish.pin(topic_places[drawn.topic]) else continue
    if can_keep_pins(services, limit) {
      expect_sound_menus(services, limit)
    } else {
      expect design(services, limit, pace) fails Refusal(e) and not e.problems.is_empty()
      services[i].pin = none
    }
  }
}

test "pins are kept beside an operator, unless no menus could keep them" (
  wishes: Wishes,
  topic_places: [Place; 4],
  limit: ChoiceLimit,
) {
  operator = service("an operator", "t0", 50)
  var others = List<Service>()
  for i, added in without_pins(wishes) {
    others.push(Service { ..added, pin: wishes[i].wish.pin(topic_places[wishes[i].topic]) })
    services = others + [operator]
    if can_keep_pins_beside_operator(others, limit) {
      plan = design(services, limit, pace, others.size)
      for j, other in others { expect other.pin is none or other.pin == plan.keys[j] }
      expect outline.warnings(plan, services).size == hidden_services(plan, services).size
    } else {
      expect design(services, limit, pace, others.size) fails Refusal(_)
      _ = others.pop()
    }
  }
}

// Random pins seldom fill a long page, so this fills one at every limit, with key 0 among the pins.
test "pins may fill a last page, but not go over it" {
  limit = ChoiceLimit.of(each(2..=9)) else panic("that's the type's range")
  before = each("", "#", "5", "# 0 #")
  pinned = each(limit - 1..=limit + 1)
  unpinned = each(0, 1, limit - 1, limit)
  services = List.filled_by(pinned, i => service("p{i}", "t", 1, "{before} {i}"))
    + List.filled_by(unpinned, i => service("u{i}", "t{i}".trim_suffix("0"), 2))

  is_main_menu_full = (before == "" and unpinned > 0) or (before == "#" and unpinned == limit)
  if pinned > limit or (pinned == limit and is_main_menu_full) {
    expect not can_keep_pins(services, limit)
    expect design(services, limit, pace) fails Refusal(e)
      and e.problems[0].starts_with("the pins leave no room")
  } else {
    expect can_keep_pins(services, limit)
    expect_sound_menus(services, limit)
  }
}

fn expect_sound_menus(services: [Service], limit: ChoiceLimit) {
  plan = design(services, limit, pace)
  expect plan.menus.all(menu => menu.size <= limit)
  expect_one_offer_each(plan, services)

  routes = plan.keys.map(keys => steps(keys))
  for i, offered in services {
    if offered.pin is some(pin) {
      expect plan.keys[i] == pin
      continue
    }

    // Only a pin uses 0, or makes a menu of one service.
    expect 1 <= routes[i].size <= 2
    for level, step in routes[i] {
      path = routes[i][..level + 1]
      is_pinned = services.any(other => pinned_steps(other).first_items(level + 1) == path)
      expect is_pinned or not step.has(:zero)
    }

    expect routes[i].size == 1 or routes.count(route => route[0] == routes[i][0]) > 1
  }

  hidden = hidden_services(plan, services)
  expect hidden.all(i => are_pins_to_blame(plan, services, i, limit))
  expect outline.warnings(plan, services).sorted()
    == hidden
      .map(i => {
        "the pins put \"{services[i].label}\" after \"{services[i].topic}\", "
          + "where its callers may look for it"
      })
      .sorted()
}

// Whether the pins stand in the way of the plain cures for a hidden service. This suits catalogs
// that are too large to search.
fn are_pins_to_blame(plan: Plan, services: [Service], hidden: Int, limit: ChoiceLimit) -> Bool {
  pins = Set.of(services.filter_map(other => pinned_steps(other).first()))
  topic = topic_step(plan, services, services[hidden].topic) else panic("a menu hides it")
  if not pins.has(topic) {
    // The topic could go on a page after the last pin, unless pins fill that page.
    last_page = pins.map(pin => pin.size).max()
    return pins.count(pin => pin.size == last_page) == limit
  }

  // It could trade places with any choice ahead of the topic, unless that one has to be early too.
  services[hidden].pin is not none or List.filled_by(services.size, i => i).all(i => {
    step = steps(plan.keys[i])[0]
    is_shortcut = step == plan.keys[i] and topic_step(plan, services, services[i].topic) is not none
    pins.has(step) or is_shortcut or not is_read_before(step, topic)
  })
}

// The services that are on the main menu, but are read out after their own topic.
fn hidden_services(plan: Plan, services: [Service]) -> List<Int> {
  List.filled_by(services.size, i => i).filter(i => {
    i != plan.operator
      and digits_in(plan.keys[i]) == 1
      and topic_step(plan, services, services[i].topic) is some(topic)
      and is_read_before(topic, plan.keys[i])
  })
}

// Returns none if the topic has no menu.
fn topic_step(plan: Plan, services: [Service], topic: Str) -> List<Key>? {
  for i, member in services {
    if member.topic == topic and steps(plan.keys[i]) is [step, _] { return step }
  }

  none
}

fn is_read_before(a: [Key], b: [Key]) -> Bool { a.map(key => Int(key)) < b.map(key => Int(key)) }

fn score_of(services: [Service], limit: ChoiceLimit, operator: Size? = none) -> Score {
  plan = design(services, limit, pace, operator)
  waits = List.filled_by(services.size, i => services[i].calls * listening.wait(plan, i, pace))
  (hidden_services(plan, services).size, waits.sum())
}

// Five to eight services in up to three topics, with a few of them far more common than the rest.
fn sample_catalog(edit rng: random.Rng) -> List<Service> {
  var services = List<Service>()
  for i in 0..rng.between(5, 8) {
    label = label_of(i, 1 + rng.below(5))
    topic = "t{rng.below(3)}"
    services.push(service(label, topic, 10_000 / (1 + rng.below(40))))
  }

  services
}

// For each of 200 catalogs, returns the percentage by which the wait is above the best layout's.
fn excess_waits(has_pins: Bool) -> List<F64> {
  var rng = random.new(1), excesses = List<F64>()
  while excesses.size < 200 {
    var services = sample_catalog(edit rng)
    limit = ChoiceLimit.of(2 + rng.below(4)) else panic("that's in range")
    if has_pins {
      services[0].pin = [Key.all[rng.below(10)]]
      services[1].pin = [Key.all[rng.below(10)], Key.all[rng.below(10)]]
      if not can_keep_pins(services, limit) { continue }
    }

    (fewest_hidden, least_wait) = best_score(services, limit) else panic("the pins can be kept")
    (hidden, wait) = score_of(services, limit)
    expect hidden == fewest_hidden and wait >= least_wait
    excesses.push(100.0 * F64(wait - least_wait) / F64(least_wait))
  }

  excesses
}

// The search is a heuristic, so these bounds are what it achieves today, rounded up. Tighten them
// when it gets better.
test "the wait stays close to that of the best layout" {
  set_time_limit(120s)
  (has_pins, misses, average, worst) = each((false, 42, 0.8, 16.0), (true, 12, 0.6, 22.0))
  excesses = excess_waits(has_pins)
  expect excesses.count(excess => excess > 0.0) <= misses
  expect excesses.sum() / F64(excesses.size) <= average
  expect excesses.all(excess => excess <= worst)
}

test "with an operator, the wait stays close to that of the best layout" {
  set_time_limit(120s)
  var rng = random.new(1), excesses = List<F64>()
  for _ in 0..200 {
    services = sample_catalog(edit rng)
    limit = ChoiceLimit.of(3 + rng.below(4)) else panic("that's in range")
    (_, least_wait) = best_score(services[1..], limit, services[0]) else panic("there are no pins")
    (hidden, wait) = score_of(services, limit, operator: 0)
    expect hidden == 0 and wait >= least_wait
    excesses.push(100.0 * F64(wait - least_wait) / F64(least_wait))
  }

  expect excesses.count(excess => excess > 0.0) <= 24
  expect excesses.sum() / F64(excesses.size) <= 0.4
  expect excesses.all(excess => excess <= 11.0)
}

type FewWishes = List<Wishful> where 1 <= it.size <= 7

test "no layout hides fewer services behind their topics" (
  wishes: FewWishes,
  topic_places: [Place; 4],
  limit: ChoiceLimit,
) {
  var services = without_pins(wishes)
  for i, drawn in wishes {
    services[i].pin = drawn.wish.pin(topic_places[drawn.topic])
    if not can_keep_pins(services, limit) { services[i].pin = none }
  }

  best = best_score(services, limit) else panic("the pins can be kept")
  found = score_of(services, limit)
  expect found.0 == best.0 and found.1 >= best.1
}
