// Builds the menus for a catalog's services.
import ./catalog { Service, refusal }
import ./grouping { Entry, Topic }
import ./keypad { Key }
import ./listening { Pace }
import ./paging { Pager }
import ./plan { Choice, ChoiceLimit, Menu, Plan }
import ./shortcuts
import ./wording

pub fn design(services: [Service], limit: ChoiceLimit, pace: Pace) -> Plan {
  require not services.is_empty()

  claim if succeeds {
    plan.reaches_every_service(result.menus, result.keys, services)
      and plan.keeps_pins(result.menus, services)
      and plan.is_short(result.menus, limit)
  }

  claim if catalog.has_no_pins(services) { succeeds }

  pager = Pager.new(limit, pace)
  topics = shortcuts.choose(grouping.topics(services, pace), pager)
  var draft = Draft { menus: [], keys: List.filled(services.size, List<Key>()) }
  draft.add_pages("the main menu", grouping.main_menu(topics), [], topics, pager)
  plan.checked(draft.menus, draft.keys, services, limit)
    else panic("the menus that were drafted break a rule")
}

type Draft { menus: List<Menu>, keys: List<List<Key>> }

// Adds a menu for each page of `entries`, and the menus of the topics among them. `keys` leads to
// the first page, which is the first menu that's added.
fn Draft.add_pages(
  edit self,
  name: Str,
  entries: [Entry],
  keys: [Key],
  topics: [Topic],
  pager: Pager,
) {
  claim if grouping.are_unpinned(entries) and grouping.has_no_pins(topics) { succeeds }

  items = grouping.items_of(entries)
  var seats = pager.draft(items) else fail refusal(
    "the pins leave no room in {name}: remove one, or allow more than {pager.limit} choices"
  )
  pager.improve(items, edit seats)

  first_page = @menus.size
  last_page = first_page + seats[seats.size - 1].spot.page
  @menus.grow_to(last_page + 1, [])
  for seat in seats {
    path = keys + List.filled(seat.spot.page, Key.pound) + [seat.spot.key]
    page = first_page + seat.spot.page
    key = seat.spot.key
    label = entries[seat.item].label
    match entries[seat.item].subject {
      :service(service) => {
        @menus[page].push(Choice { key, label, next: :service(service) })
        @keys[service] = path
      }
      :topic(index) => {
        topic = topics[index]
        @menus[page].push(Choice { key, label, next: :menu(@menus.size) })
        @add_pages("the menu for {topic.name}", topic.inside, path, topics, pager)
      }
    }
  }

  for page in first_page..last_page {
    @menus[page].push(Choice { key: :pound, label: wording.more_options, next: :menu(page + 1) })
  }
}
