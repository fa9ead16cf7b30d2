// Decides which services go in their topic's menu, and which go on the main menu.
import ./catalog { Service }
import ./listening { Pace }
import ./paging { Item, Spot }
import ./pins { Pin }

// A service or a topic, by its position in their list.
pub type Subject = service(Size) | topic(Size)

pub data Entry { subject: Subject, label: Text, item: Item }

pub data Topic {
  name: Text,
  time_to_offer: Int,
  pin: Spot? = none,
  inside: List<Entry> = [],     // The topic has no menu if this is empty.
  shortcuts: List<Entry> = [],  // Its services that are on the main menu.
}

pub spec fn are_unpinned(entries: [Entry]) -> Bool {
  every entry in entries { entry.item.pin is none }
}

pub spec fn Topic.is_unpinned(self) -> Bool {
  @pin is none and are_unpinned(@inside) and are_unpinned(@shortcuts)
}

pub spec fn has_no_pins(topics: [Topic]) -> Bool {
  every topic in topics { topic.is_unpinned() }
}

// Groups the services at those positions. `pinned` has their pins, by position.
pub fn topics(
  services: [Service],
  positions: [Size],
  pinned: Map<Size, Pin>,
  pace: Pace,
) -> List<Topic> {
  claim if pinned.is_empty() { has_no_pins(result) }

  var by_name = Map<Text, Topic>()
  for index in positions {
    pin = pinned.get(index)
    service = services[index]
    edit topic = by_name.get_or_insert(service.topic, Topic {
      name: service.topic,
      time_to_offer: pace.time_to_offer(service.topic),
    })

    time_to_offer = pace.time_to_offer(service.label)
    item = Item { calls: service.calls, time_to_offer, pin: pin?.service }
    entry = Entry { subject: :service(index), label: service.label, item }
    if pin is some(given) and given.topic is none {
      topic.shortcuts.push(entry)
    } else {
      topic.inside.push(entry)
      topic.pin = topic.pin else pin?.topic
    }
  }

  for _, edit topic in by_name { topic.skip_menu_of_one() }

  by_name.values()
}

// A menu with one choice would only waste a key press.
pub fn Topic.skip_menu_of_one(edit self) {
  if @inside.size == 1 and @pin is none { @shortcuts.push(@inside.remove(0)) }
}

pub fn main_menu(topics: [Topic]) -> List<Entry> {
  claim if has_no_pins(topics) { are_unpinned(result) }

  var entries = List<Entry>()
  for index, topic in topics {
    has_menu = not topic.inside.is_empty()
    topic_position: Size? = if has_menu { entries.size + topic.shortcuts.size } else { none }
    for entry in topic.shortcuts {
      entries.push(Entry { ..entry, item: Item { ..entry.item, topic: topic_position } })
    }

    if not has_menu { continue }

    calls = topic.inside.sum(entry => Int(entry.item.calls))
    item = Item { calls, time_to_offer: topic.time_to_offer, pin: topic.pin }
    entries.push(Entry { subject: :topic(index), label: topic.name, item })
  }

  entries
}

pub fn items_of(entries: [Entry]) -> List<Item> { entries.map(entry => entry.item) }
