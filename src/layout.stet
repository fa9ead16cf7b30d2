// Builds the menus for a catalog's services.
import ./catalog { Service, refusal }
import ./grouping { Entry, Topic }
import ./keypad { Key }
import ./listening { Pace }
import ./paging { Pager }
import ./pins
import ./plan { Choice, ChoiceLimit, Menu, Plan }
import ./shortcuts
import ./wording

// `operator` is the position of the service that every menu offers on 0.
pub fn design(services: [Service], limit: ChoiceLimit, pace: Pace, operator: Size? = none) -> Plan {
  require not services.is_empty()

  claim if succeeds {
    plan.reaches_every_service(result.menus, result.keys, services)
      and plan.keeps_pins(result.menus, services)
      and plan.is_short(result.menus, limit)
  }

  claim if succeeds { plan.offers_operator(result.menus, operator) }
  claim if catalog.has_no_pins(services) { fails == is_crowded_out(services, limit, operator) }

  if operator is not none and limit == 2 and services.size > 2 {
    fail refusal("the operator leaves no room for the other services: allow more than 2 choices")
  }

  // The operator is set aside while the others are laid out, and then goes on every page.
  others = List<Size>.filled_by(services.size, index => index).filter(index => index != operator)
  pinned = pins.of(services, others, is_zero_taken: operator is not none)
  pager = Pager.new(limit, pace, operator.map(index => services[index]))
  topics = shortcuts.choose(grouping.topics(services, others, pinned, pace), pager)
  var draft = Draft { limit, menus: [], keys: List.filled(services.size, List<Key>()) }
  draft.add_pages("the main menu", grouping.main_menu(topics), [], topics, pager)
  if operator is some(index) {
    draft.add_operator(index, services[index].label)
    pins.check_operator(services, index, draft.menus)
  }

  plan.checked(draft.menus, draft.keys, services, limit, operator)
    else panic("the menus that were drafted break a rule")
}

// Menus that have one choice besides the operator can't branch, so they reach one other service.
pub spec fn is_crowded_out(services: [Service], limit: ChoiceLimit, operator: Size?) -> Bool {
  operator is not none and limit - 1 == 1 and services.size - 1 > 1
}

type Draft { limit: ChoiceLimit, menus: List<Menu>, keys: List<List<Key>> }

// Adds a menu for each page of `entries`, and the menus of the topics among them. `keys` leads to
// the first page, which is the first menu that's added.
fn Draft.add_pages(
  edit self,
  name: Str,
  entries: [Entry],
  keys: [Key],
  topics: [Topic],
  pager: Pager,
) {
  claim if grouping.are_unpinned(entries) and grouping.has_no_pins(topics) { succeeds }

  items = grouping.items_of(entries)
  var seats = pager.draft(items) else fail refusal(
    "the pins leave no room in {name}: remove one, or allow more than {@limit} choices"
  )
  pager.improve(items, edit seats)

  first_page = @menus.size

  // The main menu has a page even if the operator is the only service.
  last_page = first_page + (seats.last()?.spot.page else 0)
  @menus.grow_to(last_page + 1, [])
  for seat in seats {
    path = keys + List.filled(seat.spot.page, Key.pound) + [seat.spot.key]
    page = first_page + seat.spot.page
    key = seat.spot.key
    label = entries[seat.item].label
    match entries[seat.item].subject {
      :service(service) => {
        @menus[page].push(Choice { key, label, next: :service(service) })
        @keys[service] = path
      }
      :topic(index) => {
        topic = topics[index]
        @menus[page].push(Choice { key, label, next: :menu(@menus.size) })
        @add_pages("the menu for {topic.name}", topic.inside, path, topics, pager.in_topic())
      }
    }
  }

  for page in first_page..last_page {
    @menus[page].push(Choice { key: :pound, label: wording.more_options, next: :menu(page + 1) })
  }
}

// Puts the operator in the place that the pager left for it on every page.
fn Draft.add_operator(edit self, index: Size, label: Str) {
  for edit menu in @menus {
    place = menu.count(choice => choice.key != :pound)
    menu.insert(place, Choice { key: :zero, label, next: :service(index) })
  }

  @keys[index] = [:zero]
}
