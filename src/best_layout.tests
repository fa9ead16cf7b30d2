// Finds the very best layout of a small catalog, by trying every set of services on the main menu
// and every order of each menu. It's written from README.md and NOTES.md, for 150 words a minute.
import ./catalog { Service }
import ./keypad { Key }
import ./pin_model { Step, pinned_steps }

// How many services are read out after their own topic, and then the total wait of all calls, in
// milliseconds. Lower is better.
pub type Score = (Int, Int)

// A choice in a menu. `topic` is the topic that it has to be read before, if that's in the menu.
data Offer { label: Text, calls: Int, pin: Step?, topic: Text? = none }

const word_time = 400
const key_time = 2000

// "For …, press one."
fn time_to_offer(label: Str) -> Int { (label.words().count() + 3) * word_time }

fn has_bit(set: Int, position: Int) -> Bool { (set >> position) & 1 == 1 }

// Returns none if the pins leave no room. They mustn't clash. The operator isn't among `services`.
pub fn best_score(services: [Service], limit: Int, operator: Service? = none) -> Score? {
  var scores = List<Score>()
  for on_main_menu in 0..(1 << services.size) {
    if score(services, on_main_menu, limit, operator) is some(found) { scores.push(found) }
  }

  scores.min()
}

// `on_main_menu` has a bit for each service. Returns none if that choice isn't allowed.
fn score(services: [Service], on_main_menu: Int, limit: Int, operator: Service?) -> Score? {
  var main_menu = List<Offer>(), topic_menus = Map<Text, List<Offer>>()
  var topic_pins = Map<Text, Step>()
  for i, service in services {
    pin = pinned_steps(service)
    offer = Offer { label: service.label, calls: service.calls, pin: pin.last() }
    if has_bit(on_main_menu, i) {
      if pin.size == 2 { return none }
      main_menu.push(Offer { ..offer, topic: service.topic })
    } else {
      if pin.size == 1 { return none }
      if pin.size == 2 { topic_pins[service.topic] = pin[0] }
      topic_menus.get_or_insert(service.topic, []).push(offer)
    }
  }

  // The operator's callers all choose it on the main menu.
  operator_in_topic = operator.map(service => Service { ..service, calls: 0 })
  var wait_in_topics = 0
  for topic, offers in topic_menus {
    pin = topic_pins.get(topic)
    if offers.size == 1 and pin is none { return none }
    wait_in_topics += (try best_order(offers, limit, operator_in_topic)).1
    main_menu.push(Offer { label: topic, calls: offers.sum(offer => offer.calls), pin })
  }

  (hidden, wait) = try best_order(main_menu, limit, operator)
  (hidden, wait + wait_in_topics)
}

// What a choice costs depends on which ones are read before it, and not on their order. So this
// keeps the best score for each set of choices that could be read first.
fn best_order(offers: [Offer], limit: Int, operator: Service?) -> Score? {
  pins = offers.filter_map(offer => offer.pin)
  room = if operator is none { limit } else { limit - 1 }
  places = try places_for(pins, offers.size - pins.size, room)
  before_first_zero = places.last_where(place => place.size == 1)
  zero_time = operator.map(service => time_to_offer(service.label)) else 0
  zero_calls = operator?.calls else 0
  var best = List<Score?>.filled(1 << offers.size, none)
  best[0] = (0, zero_calls * (zero_time + key_time))
  for earlier in 0..best.size - 1 {
    (hidden, wait) = best[earlier] else continue
    heard = List.filled_by(offers.size, i => i).filter(i => has_bit(earlier, i))
    place = places[heard.size]
    page_turns = (place.size - 1) * (zero_time + time_to_offer("more options") + key_time)
    start = heard.sum(i => time_to_offer(offers[i].label)) + page_turns
    for i, offer in offers {
      fits = if offer.pin is some(pin) { pin == place } else { not pins.has(place) }
      if has_bit(earlier, i) or not fits { continue }

      end = start + time_to_offer(offer.label)
      wait_for_zero = if place == before_first_zero { zero_calls * end } else { 0 }
      next = (
        hidden + heard.count(other => offer.topic == offers[other].label),
        wait + offer.calls * (end + key_time) + wait_for_zero,
      )
      set = earlier + (1 << i)
      if best[set] is some(known) and known <= next { continue }
      best[set] = next
    }
  }

  best[best.size - 1]
}

// The places that a menu uses, in reading order. Unpinned choices take the lowest free keys.
fn places_for(pins: [Step], unpinned: Int, limit: Int) -> List<Step>? {
  var places = List<Step>(), pounds = List<Key>()
  total = pins.size + unpinned
  while places.size < total {
    var page = pins.filter(pin => pin.size == pounds.size + 1)
    later_pins = pins.count(pin => pin.size > pounds.size + 1)
    left = total - places.size
    size = if later_pins == 0 and left <= limit { left } else { min(left - later_pins, limit - 1) }
    if page.size > size { return none }

    for key in Key.all[..9] {
      if page.size < size { page.push_unique(pounds + [key]) }
    }

    places.append(page.sorted_by(step => Int(step[step.size - 1])))
    pounds.push(:pound)
  }

  places
}
