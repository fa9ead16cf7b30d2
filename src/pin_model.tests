// A plain model of which pins can be kept, written from README.md and NOTES.md. It counts the room
// in each menu, and shares nothing with the code that lays the menus out.
import ./catalog { Service }
import ./keypad { Key }

// The keys that make one choice in a menu: a pound for each page to turn, and then a digit.
pub type Step = List<Key>

// Splits "2 # 1" into "2" and "# 1".
pub fn steps(keys: [Key]) -> List<Step> {
  var found = List<Step>(), start = 0
  for index, key in keys {
    if key == :pound { continue }
    found.push(keys[start..index + 1])
    start = index + 1
  }

  found
}

pub fn pinned_steps(service: Service) -> List<Step> { steps(service.pin else []) }

// Whether there are any menus that keep all of the pins, and have a place for every service.
pub fn can_keep_pins(services: [Service], limit: Int) -> Bool {
  for i, service in services {
    pin = service.pin else continue
    if pin.last() == :pound or not (1 <= steps(pin).size <= 2) { return false }
    if services[..i].any(earlier => clash(earlier, service)) { return false }
  }

  var needed_on_main_menu = 0
  for topic in Set.of(services.map(service => service.topic)) {
    members = services.filter(service => service.topic == topic)
    unpinned = members.count(service => service.pin is none)
    inside = members.filter_map(service => pinned_steps(service).get(1))
    if inside.is_empty() {
      needed_on_main_menu += min(unpinned, 1)
    } else {
      needed_on_main_menu += left_over(unpinned, inside, limit) else return false
    }
  }

  on_main_menu = Set.of(services.filter_map(service => pinned_steps(service).first()))
  left_over(needed_on_main_menu, on_main_menu.keys(), limit) == 0
}

// The same, if every page also offers an operator, which isn't one of `others`.
pub fn can_keep_pins_beside_operator(others: [Service], limit: Int) -> Bool {
  if others.any(service => service.pin is some(pin) and pin.has(:zero)) { return false }

  // A page with just one other choice leads to just one place.
  (limit > 2 or others.size <= 1) and can_keep_pins(others, limit - 1)
}

fn clash(a: Service, b: Service) -> Bool {
  match (pinned_steps(a), pinned_steps(b)) {
    ([a_topic, a_step], [b_topic, b_step]) if a.topic == b.topic =>
      a_topic != b_topic or a_step == b_step
    ([a_step, ..], [b_step, ..]) => a_step == b_step
    else => false
  }
}

// Returns how many of the unpinned choices don't fit in a menu with these pins, or none if the pins
// themselves don't.
fn left_over(unpinned: Int, pins: [Step], limit: Int) -> Int? {
  last_page = pins.map(pin => pin.size).max() else return 0
  var free = 0
  for page in 1..last_page {
    taken = pins.count(pin => pin.size == page) + 1  // The pound key is a choice too.
    if taken > limit { return none }
    free += limit - taken
  }

  // With room for a pound key on the last pinned page, there can be any number of pages.
  taken = pins.count(pin => pin.size == last_page)
  if taken < limit { 0 } else if taken == limit { max(unpinned - free, 0) } else { none }
}

type Page = Int where 0 <= it <= 2
type Digit = Int where 0 <= it <= 9
pub data Place { page: Page, digit: Digit }
type AnyKeys = List<Key> where it.size <= 4

// A pin that staff might choose. `in_topic` uses the place that they have in mind for the topic.
pub type Wish = no_pin | on_main_menu(Place) | in_topic(Place) | any_keys(AnyKeys)

fn Place.keys(self) -> Step { List.filled(@page, Key.pound) + [Key.all[@digit]] }

pub fn Wish.pin(self, topic: Place) -> List<Key>? {
  match self {
    :no_pin => none
    :on_main_menu(place) => place.keys()
    :in_topic(place) => topic.keys() + place.keys()
    :any_keys(keys) => keys
  }
}
