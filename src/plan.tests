fn service(pin: List<Key>? = none) -> Service {
  Service { label: "", topic: "", calls: 0, pin, office: 0 }
}

// Service 0 is on the main menu, 1 is in a topic's menu, and 2 is on that topic's second page.
pub fn sample_menus() -> List<Menu> {
  [
    [
      Choice { key: :one, label: "an operator", next: :service(0) },
      Choice { key: :two, label: "streets", next: :menu(1) },
    ],
    [
      Choice { key: :one, label: "potholes", next: :service(1) },
      Choice { key: :pound, label: "more options", next: :menu(2) },
    ],
    [Choice { key: :one, label: "broken street lights", next: :service(2) }],
  ]
}

pub const sample_keys: List<List<Key>> = [[:one], [:two, :one], [:two, :pound, :one]]

test "dialing needs all of a service's keys and no others" {
  expect dial(sample_menus(), [:two, :pound, :one]) == 2
  expect dial(sample_menus(), [:two, :pound]) is none
  expect dial(sample_menus(), [:one, :one]) is none
  expect dial(sample_menus(), [:three]) is none
}

test "the check passes good menus" {
  services = [service(), service([:two, :one]), service()]
  expect checked(sample_menus(), sample_keys, services, 2) is not none
}

test "the check refuses a lost service and a moved pin" {
  expect checked(sample_menus(), sample_keys, List.filled(4, service()), 2) is none
  expect checked(sample_menus(), sample_keys.reversed(), List.filled(3, service()), 2) is none
  expect checked(sample_menus(), sample_keys, [service([:three]), service(), service()], 2) is none
}

test "the check refuses a long menu and a key that's used twice" {
  services = List.filled(3, service())
  var menus = sample_menus()
  menus[0].push(Choice { key: :three, label: "potholes", next: :service(1) })
  expect checked(menus, sample_keys, services, 2) is none
  expect checked(menus, sample_keys, services, 3) is not none

  menus[0][2].key = :two
  expect checked(menus, sample_keys, services, 3) is none
}

test "the check refuses a menu whose 0 isn't the operator's only key" {
  var menus = sample_menus(), keys = copy sample_keys
  zero = Choice { ..menus[0].remove(0), key: :zero }
  for edit menu in menus { menu.insert(1, zero) }
  keys[0] = [:zero]
  var services = List.filled(3, service())
  expect checked(menus, keys, services, 3, operator: 0) is not none

  match each(0..5) {
    0 => _ = menus[2].pop()
    1 => menus[2][1].next = :service(1)
    2 => menus[2].insert(1, Choice { ..zero, key: :two })
    3 => keys[0] = [:two, :zero]
    else => services[0].pin = [:one]
  }

  expect checked(menus, keys, services, 3, operator: 0) is none
}
