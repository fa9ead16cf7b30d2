fn pager_for(limit: ChoiceLimit) -> Pager { Pager.new(limit, Pace { words_per_minute: 60 }) }

fn item(calls: Int, words: Int = 4, pin: Spot? = none) -> Item {
  Item { calls, time_to_offer: words * 1000, pin }
}

fn pinned(page: Size, key: Key) -> Item { item(1, pin: Spot { page, key }) }

// Returns the keys that each item gets, such as "#2" for key 2 on the second page.
fn keys_of(items: [Item], limit: ChoiceLimit) -> List<Text>? {
  pager = pager_for(limit)
  var seats = try pager.draft(items)
  pager.improve(items, edit seats)
  seats.sorted_by(seat => seat.item).map(seat => "#".repeat(seat.spot.page) + seat.spot.key.symbol)
}

test "common choices come first, and ties keep their order" {
  expect keys_of([item(1), item(9), item(1), item(5)], 4) == ["3", "1", "4", "2"]
}

test "a short choice can go before a more common one that's long" {
  expect keys_of([item(10, words: 12), item(6, words: 4)], 4) == ["2", "1"]
}

test "the pound key counts as a choice" {
  expect keys_of(List.filled(3, item(1)), 3) == ["1", "2", "3"]
  expect keys_of(List.filled(4, item(1)), 3) == ["1", "2", "#1", "#2"]
  expect keys_of(List.filled(6, item(1)), 3) == ["1", "2", "#1", "#2", "##1", "##2"]
}

test "a long, common choice stays on the first page, to save its callers a page turn" {
  expect keys_of([item(50, words: 4), item(100, words: 9), item(1)], 2) == ["#1", "1", "#2"]
}

test "other choices go around the pins" {
  expect keys_of([item(5), pinned(0, :one), pinned(0, :zero), item(9)], 4) == ["3", "1", "0", "2"]
  expect keys_of([item(5), pinned(0, :one), pinned(0, :zero), item(9)], 3) == ["#2", "1", "0", "#1"]
  expect keys_of([item(5), pinned(2, :seven)], 3) == ["1", "##7"]
}

test "a service is read out before its own topic" {
  service = Item { ..item(2), topic: 0 }
  expect keys_of([item(90), service, item(5)], 3) == ["2", "1", "3"]

  pinned_service = Item { ..pinned(0, :two), topic: 0 }
  expect keys_of([item(90), pinned_service, item(5)], 3) == ["3", "2", "1"]
}

test "pins can leave no room" {
  expect keys_of([pinned(0, :one), pinned(0, :two)], 2) == ["1", "2"]
  expect keys_of([pinned(0, :one), pinned(0, :two), item(1)], 2) is none
  expect keys_of([pinned(0, :one), pinned(0, :two), pinned(1, :one)], 2) is none
}

type Words = Int where 4 <= it <= 12
type FewItems = List<(u16, Words)> where it.size <= 6

// Tries every order of the choices on one page, after `heard` has been spent on earlier ones.
fn least_wait(items: [Item], heard: Int) -> Int {
  var waits = List<Int>()
  for index, first in items {
    var rest = copy items
    _ = rest.remove(index)
    until = heard + first.time_to_offer
    waits.push(first.calls * (until + 2000) + least_wait(rest, until))
  }

  waits.min() else 0
}

test "no order of a single page has a shorter wait" (drawn: FewItems) {
  items = drawn.map(((calls, words)) => item(calls, words))
  seats = pager_for(6).draft(items) else panic("there are no pins")
  expect pager_for(6).cost(items, seats).wait == least_wait(items, 0)
}
