// The menus and their keys, which are the same all week. The search that proposes them can be as
// clever as it likes, since the only way to make a Plan is to pass the check here.
import ./catalog { Service }
import ./keypad { Key }

// A menu has at most the digits 1 to 9 to give out, and needs two choices to lead anywhere new.
pub type ChoiceLimit = Int where 2 <= it <= 9

// Where a key leads. A menu or a service is given by its position in their list.
pub type Next = service(Size) | menu(Size)

pub data Choice { key: Key, label: Text, next: Next }

// The choices in the order in which they're read out.
pub type Menu = List<Choice>

// The first menu is the main one. `keys` has each service's key sequence. `operator` is the
// service that every menu offers on 0, and its key sequence is the main menu's 0.
pub type Plan {
  pub readonly menus: List<Menu>,
  pub readonly keys: List<List<Key>>,
  pub readonly operator: Size?,
}

// Returns the service that a caller reaches by pressing exactly these keys.
pub fn dial(menus: [Menu], keys: [Key]) -> Size? {
  var at: Size = 0
  for index, key in keys {
    menu = try menus.get(at)
    choice = try menu.first_where(choice => choice.key == key)
    match choice.next {
      :service(service) => return if index == keys.size - 1 { service } else { none }
      :menu(next) => at = next
    }
  }

  none
}

pub spec fn reaches_every_service(menus: [Menu], keys: [List<Key>], services: [Service]) -> Bool {
  keys.size == services.size and every i in 0..services.size { dial(menus, keys[i]) == i }
}

pub spec fn keeps_pins(menus: [Menu], services: [Service]) -> Bool {
  every i, service in services {
    if service.pin is some(pin) { dial(menus, pin) == i }
  }
}

pub spec fn is_short(menus: [Menu], limit: ChoiceLimit) -> Bool {
  every menu in menus { 1 <= menu.size <= limit }
}

// Whether 0 leads to the operator from every menu, and no other key does.
pub spec fn offers_operator(menus: [Menu], operator: Size?) -> Bool {
  service = operator else return true
  every menu in menus {
    (any choice in menu { choice.key == :zero })
      and every choice in menu { (choice.key == :zero) == (choice.next == :service(service)) }
  }
}

// Returns none if the menus break a rule.
pub fn checked(
  take menus: List<Menu>,
  take keys: List<List<Key>>,
  services: [Service],
  limit: ChoiceLimit,
  operator: Size? = none,
) -> Plan? {
  claim if result is some(plan) {
    reaches_every_service(plan.menus, plan.keys, services)
      and keeps_pins(plan.menus, services)
      and is_short(plan.menus, limit)
      and offers_operator(plan.menus, operator)
  }

  if keys.size != services.size { return none }
  if not menus.all(menu => 1 <= menu.size <= limit and has_rising_keys(menu)) { return none }
  for index, service in services {
    if dial(menus, keys[index]) != index { return none }

    if index == operator {
      // Every menu's 0 reaches the operator. Its keys are the main menu's, but its pin may be any.
      if keys[index] != [:zero] { return none }
      if service.pin is some(pin) and dial(menus, pin) != index { return none }
    } else if service.pin is some(pin) and pin != keys[index] {
      return none
    }
  }

  if operator is some(service) and not menus.all(menu => has_only_on_zero(menu, service)) {
    return none
  }

  Plan { menus, keys, operator }
}

fn has_only_on_zero(menu: [Choice], service: Size) -> Bool {
  menu.any(choice => choice.key == :zero)
    and menu.all(choice => (choice.key == :zero) == (choice.next == :service(service)))
}

// This also rules out two choices with one key.
fn has_rising_keys(menu: [Choice]) -> Bool {
  for i in 1..menu.size {
    if Int(menu[i - 1].key) >= Int(menu[i].key) { return false }
  }

  true
}
