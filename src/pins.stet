// Works out what the pinned key sequences mean for the menus, and refuses pins that clash.
import ./catalog { Refusal, Service, refusal }
import ./keypad { Key }
import ./paging { Spot }
import ./plan { Menu }

// "2 # 1" pins the service's topic to key 2 of the main menu, and the service to key 1 on the
// second page of that topic's menu. "3" pins the service to the main menu itself, and leaves its
// topic free.
pub data Pin { topic: Spot?, service: Spot }

// Returns the pins of the services at those positions, by position. `is_zero_taken` says that an
// operator has 0 in every menu.
pub fn of(services: [Service], positions: [Size], is_zero_taken: Bool = false) -> Map<Size, Pin> {
  claim if catalog.has_no_pins(services) { succeeds and result.is_empty() }

  var pins = Map<Size, Pin>(), problems = List<Text>()
  for position in positions {
    service = services[position]
    keys = service.pin else continue
    if is_zero_taken and keys.has(:zero) {
      problems.push("{describe(service)}: 0 is the operator's key in every menu")
    }

    pin = split(keys) else {
      problems.push("{describe(service)}: a pin has one or two digits, and ends with one")
      continue
    }

    for earlier, earlier_pin in pins {
      if clash(services[earlier], earlier_pin, service, pin) is some(reason) {
        problems.push("{describe(services[earlier])} and {describe(service)}: {reason}")
        break
      }
    }

    pins[position] = pin
  }

  if not problems.is_empty() { fail Refusal { problems } }

  pins
}

// The operator's own pin shapes no menu, so it can only be judged once the menus are finished. One
// such as "1 0" is kept if they have that 0 anyway.
pub fn check_operator(services: [Service], operator: Size, menus: [Menu]) {
  service = services[operator]
  if service.pin is some(keys) and plan.dial(menus, keys) != operator {
    fail refusal("{describe(service)}: the operator is on 0, so those keys wouldn't reach it")
  }
}

fn split(keys: [Key]) -> Pin? {
  var spots = List<Spot>(), page: Size = 0
  for key in keys {
    if key == :pound {
      page += 1
    } else {
      spots.push(Spot { page, key })
      page = 0
    }
  }

  if page > 0 { return none }

  match spots {
    [service] => Pin { topic: none, service }
    [topic, service] => Pin { topic, service }
    else => none
  }
}

fn Pin.on_main_menu(self) -> Spot { @topic else @service }

fn clash(a: Service, a_pin: Pin, b: Service, b_pin: Pin) -> Text? {
  if a_pin == b_pin { return "two services can't have the same keys" }

  are_in_topics = a_pin.topic is not none and b_pin.topic is not none
  share_a_key = a_pin.on_main_menu() == b_pin.on_main_menu()
  if share_a_key and not are_in_topics { return "one key can't lead to both a service and a menu" }
  if share_a_key and a.topic != b.topic { return "one key can't lead to two topics" }
  if not share_a_key and are_in_topics and a.topic == b.topic {
    return "one topic can't have two keys"
  }

  none
}

fn describe(service: Service) -> Text {
  keys = service.pin else panic("only pinned services are described")
  "\"{service.label}\" (pin {keypad.written(keys)})"
}
