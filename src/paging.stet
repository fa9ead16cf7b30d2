// Puts a list of choices in order, and splits it into pages that are short enough. Each page but
// the last ends with "for more options, press pound".
import ./catalog { Service }
import ./keypad { Key }
import ./listening { Pace, key_press }
import ./plan { ChoiceLimit }
import ./wording

// A key on one of the pages, which count from 0.
pub data Spot { page: Size, key: Key }

// A service or a topic. No two may have the same pin, and none may be pinned to the pound key.
// `topic` is for a service that's offered beside its own topic, and is the position of that item.
pub data Item { calls: Int, time_to_offer: Int, pin: Spot? = none, topic: Size? = none }

// A service is hidden if it's read out after its own topic, since its callers would choose the
// topic and not find it there. That's worse than any wait. `wait` is the total for all calls.
pub data Cost { hidden: Int, wait: i128 }

pub Cost is Ordered

// An item, by its position among those that were given, and where it went.
pub data Seat { item: Size, spot: Spot }

// How many choices a page has for its items and its pound key.
pub type PageSize = Int where 1 <= it <= 9

pub data Pager { page_size: PageSize, time_to_turn_page: Int, operator_calls: Int = 0 }

// Makes the main menu's pager. The operator isn't an item. It takes one choice from every page, and
// is read out after the page's items and before its pound key.
pub fn Pager.new(limit: ChoiceLimit, pace: Pace, operator: Service? = none) -> Pager {
  time_to_turn_page = pace.time_to_offer(wording.more_options) + key_press
  service = operator else return Pager { page_size: limit, time_to_turn_page }
  Pager {
    page_size: limit - 1,
    time_to_turn_page: pace.time_to_offer(service.label) + time_to_turn_page,
    operator_calls: service.calls,
  }
}

// The operator's own callers never get as far as a topic's menu.
pub fn Pager.in_topic(self) -> Pager { Pager { ..self, operator_calls: 0 } }

// Whether `a` saves more waiting by going before `b` than `b` would by going before `a`. On one
// page with no pins, sorting by this gives the shortest average wait (Smith's rule).
pub fn is_more_urgent(a: Item, b: Item) -> Bool {
  i128(a.calls) * b.time_to_offer > i128(b.calls) * a.time_to_offer
}

// Seats the items by urgency, and returns the seats in the order in which they're read out. Returns
// none if the pins leave no room.
pub fn Pager.draft(self, items: [Item]) -> List<Seat>? {
  claim if every item in items { item.pin is none } { result is not none }

  var waiting = List<Size>(), pinned = Map<Spot, Size>()
  var unseated_services = List.filled(items.size, 0)
  for index, item in items {
    if item.pin is some(pin) { pinned[pin] = index } else { waiting.push(index) }
    if item.topic is some(topic) { unseated_services[topic] += 1 }
  }

  waiting.sort_with((a, b) => is_more_urgent(items[a], items[b]))
  spots = try @spots(items)
  reserved = reserve_spots(items, spots, pinned, waiting)
  var seats = List<Seat>()
  for spot in spots {
    item = pinned.get(spot)
      else waiting.remove(next_to_seat(items, waiting, unseated_services, reserved.get(spot)))
    if items[item].topic is some(topic) { unseated_services[topic] -= 1 }
    seats.push(Seat { item, spot })
  }

  seats
}

// A pinned topic can't wait for its services, so this reserves the last free spots before it for
// them. A service that's urgent enough to be seated earlier doesn't use its spot.
fn reserve_spots(
  items: [Item],
  spots: [Spot],
  pinned: Map<Spot, Size>,
  waiting: [Size],
) -> Map<Spot, Size> {
  var reserved = Map<Spot, Size>(), services = List<Size>()
  for spot in reverse spots {
    if pinned.get(spot) is some(item) {
      services.append(waiting.filter(other => items[other].topic == item))
    } else if services.pop() is some(service) {
      reserved[spot] = service
    }
  }

  reserved
}

// Returns a position in `waiting`. When a topic's turn comes, its services go first. If one of
// those is pinned further on, the topic lets other items pass.
fn next_to_seat(
  items: [Item],
  waiting: [Size],
  unseated_services: [Int],
  reserved_for: Size?,
) -> Size {
  if reserved_for is some(service) and waiting.find(service) is some(position) { return position }

  for position, item in waiting {
    if unseated_services[item] == 0 { return position }
    if waiting.find_where(other => items[other].topic == item) is some(service) { return service }
  }

  0
}

// Returns a spot for each item, in reading order. Pages fill up from the first, and from key 1.
fn Pager.spots(self, items: [Item]) -> List<Spot>? {
  require @page_size > 1 or items.size <= 1  // Or else pound keys would fill page after page.

  pins = items.filter_map(item => item.pin)
  var spots = List<Spot>(), unpinned = items.size - pins.size, page: Size = 0
  loop {
    pinned_here = pins.count(pin => pin.page == page)
    is_last = pinned_here + unpinned <= @page_size and pins.all(pin => pin.page <= page)
    var room = @page_size - pinned_here - if is_last { 0 } else { 1 }
    if room < 0 { return none }

    for key in Key.all {
      spot = Spot { page, key }
      if pins.has(spot) {
        spots.push(spot)
      } else if room > 0 and unpinned > 0 {
        spots.push(spot)
        room -= 1
        unpinned -= 1
      }
    }

    if is_last { return spots }
    page += 1
  }
}

pub fn Pager.cost(self, items: [Item], seats: [Seat]) -> Cost {
  var cost = Cost { hidden: 0, wait: 0 }, heard = 0, is_heard = List.filled(items.size, false)
  for seat in seats {
    item = items[seat.item]
    heard += item.time_to_offer
    cost.wait += i128(item.calls) * (heard + seat.spot.page * @time_to_turn_page + key_press)
    if seat.spot.page == 0 { cost.wait += i128(@operator_calls) * item.time_to_offer }
    if item.topic is some(topic) and is_heard[topic] { cost.hidden += 1 }
    is_heard[seat.item] = true
  }

  cost
}

// Urgency doesn't allow for page turns or pins. So this moves items by up to two pages, for as long
// as that lowers the cost.
pub fn Pager.improve(self, items: [Item], edit seats: List<Seat>) {
  var movable = List<Size>()
  for index, seat in seats {
    if items[seat.item].pin is none { movable.push(index) }
  }

  var lowest = @cost(items, seats)
  loop {
    cost_before = lowest
    for first in 0..movable.size {
      for last in first + 1..min(first + 2 * @page_size, movable.size) {
        for move in Move.all {
          move.apply(edit seats, movable[first..last + 1])
          cost = @cost(items, seats)
          if cost < lowest {
            lowest = cost
          } else {
            move.undo.apply(edit seats, movable[first..last + 1])
          }
        }
      }
    }

    if lowest == cost_before { return }
  }
}

// The ways to reorder the items in a stretch of seats.
table Move      | undo: Move {
  swap_ends     | :swap_ends
  first_to_last | :last_to_first
  last_to_first | :first_to_last
}

fn Move.apply(self, edit seats: List<Seat>, stretch: [Size]) {
  match self {
    :swap_ends => swap_items(edit seats, stretch[0], stretch[stretch.size - 1])
    :first_to_last => for i in 1..stretch.size {
      swap_items(edit seats, stretch[i - 1], stretch[i])
    }
    :last_to_first => for i in reverse 1..stretch.size {
      swap_items(edit seats, stretch[i - 1], stretch[i])
    }
  }
}

fn swap_items(edit seats: List<Seat>, a: Size, b: Size) {
  (seats[a].item, seats[b].item) = (seats[b].item, seats[a].item)
}
