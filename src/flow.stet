// What the phone system does during one period of the week, or of a date with special hours.
import codec
import json { Json }
import sha256
import ./catalog { Catalog, Office, Service }
import ./plan { Choice, Plan }
import ./routing { Destination, Stranded }
import ./timetable { Period }
import ./wording

// `clip` names the recording. It depends only on the words, so recordings outlast a new catalog.
pub data Prompt { clip: Text, text: Text }

// Plays the prompts, and then waits for the key of one of the choices.
pub data SpokenMenu { say: List<Prompt>, choices: List<Choice> }

pub type Action = transfer(phone: Text) | voicemail(mailbox: Text) | hang_up

// What happens once a caller has chosen a service.
pub data Ending { id: Text, say: List<Prompt>, then: Action }

// A call begins with the greeting and the first menu. `services` is in the catalog's order.
pub data Flow { greeting: List<Prompt>, menus: List<SpokenMenu>, services: List<Ending> }

pub Flow is Json

// A service whose callers would be left with nothing.
pub data DeadEnd { service: Size, reason: Stranded }

pub spec fn Flow.keypad_menus(self) -> [plan.Menu] { @menus.map(menu => menu.choices) }

// Whether the action is a transfer only if it's to an office that's open, and is a transfer to the
// service's own office if that one is.
pub spec fn is_routed_well(
  action: Action,
  service: Service,
  offices: [Office],
  period: Period,
) -> Bool {
  period.is_open.size == offices.size
    and service.office < offices.size
    and (if period.is_open[service.office] { action == :transfer(offices[service.office].phone) })
    and (if action is :transfer(phone) {
      any i, office in offices { office.phone == phone and period.is_open[i] }
    })
}

// Whether the call goes to that office's number or that mailbox, or ends with that message.
spec fn Ending.leads_to(self, destination: Destination, offices: [Office]) -> Bool {
  match destination {
    :staff(office) => office < offices.size and @then == :transfer(offices[office].phone)
    :voicemail(mailbox) => @then == :voicemail(mailbox)
    :message(text) => @then == :hang_up and @say.size > 0 and @say[@say.size - 1].text == text
  }
}

// Whether each service's call ends where its chain of fallbacks does.
pub spec fn follows_fallbacks(endings: [Ending], catalog: Catalog, period: Period) -> Bool {
  endings.size == catalog.services.size and every i, service in catalog.services {
    routing.reached(catalog.offices, period, service.office) is some(destination)
      and endings[i].leads_to(destination, catalog.offices)
  }
}

// Whether every call ends as it should while just those offices are open.
pub spec fn Flow.suits(self, catalog: Catalog, period: Period) -> Bool {
  follows_fallbacks(@services, catalog, period) and every i, service in catalog.services {
    is_routed_well(@services[i].then, service, catalog.offices, period)
  }
}

pub spec fn has_dead_end(catalog: Catalog, period: Period) -> Bool {
  any service in catalog.services {
    routing.reached(catalog.offices, period, service.office) is none
  }
}

// For each office, `spoken_hours` has the sentence that tells its callers when it's open.
pub fn of(
  catalog: Catalog,
  plan: Plan,
  period: Period,
  spoken_hours: [Text?],
  greeting: Str,
) -> Flow {
  claim if succeeds { result.keypad_menus() == plan.menus }
  claim if succeeds {
    result.services.size == catalog.services.size and every i, service in catalog.services {
      is_routed_well(result.services[i].then, service, catalog.offices, period)
    }
  }

  claim if succeeds { follows_fallbacks(result.services, catalog, period) }
  claim fails == has_dead_end(catalog, period)

  var destinations = List<Destination>(), endings = List<Ending>()
  for index, service in catalog.services {
    destination = routing.destination(catalog.offices, period, service.office) catch reason {
      fail DeadEnd { service: index, reason }
    }

    endings.push(ending(catalog.offices, service, destination, spoken_hours[service.office]))
    destinations.push(destination)
  }

  menus = plan.menus.map(menu => {
    say = menu.map(choice => offer(choice, catalog.services, destinations))
    SpokenMenu { say, choices: menu }
  })

  Flow { greeting: welcome(greeting, catalog.services, period), menus, services: endings }
}

fn welcome(greeting: Str, services: [Service], period: Period) -> List<Prompt> {
  open_count = services.count(service => period.is_open[service.office])
  if open_count == services.size { return [prompt(greeting)] }

  [prompt(greeting), prompt(if open_count == 0 { wording.all_closed } else { wording.some_closed })]
}

fn offer(choice: Choice, services: [Service], destinations: [Destination]) -> Prompt {
  if choice.next is :service(index) and destinations[index] != :staff(services[index].office) {
    return prompt(wording.offer_fallback(choice.label, choice.key, destinations[index]))
  }

  prompt(wording.offer(choice.label, choice.key))
}

fn ending(offices: [Office], service: Service, destination: Destination, hours: Text?) -> Ending {
  office = offices[service.office]
  then: Action = match destination {
    :staff(answering) => :transfer(offices[answering].phone)
    :voicemail(mailbox) => :voicemail(mailbox)
    :message(_) => :hang_up
  }

  if destination == :staff(service.office) {
    return Ending { id: office.id, say: [prompt(wording.connecting)], then }
  }

  Ending { id: office.id, say: explain_fallback(hours, destination), then }
}

fn explain_fallback(hours: Text?, destination: Destination) -> List<Prompt> {
  var say: List<Prompt> = [prompt(wording.office_closed)]
  if hours is some(sentence) { say.push(prompt(sentence)) }
  say.push(match destination {
    :staff(_) => prompt(wording.connecting_elsewhere)
    :voicemail(_) => prompt(wording.leave_a_message)
    :message(text) => prompt(text)
  })

  say
}

fn prompt(text: Str) -> Prompt { Prompt { clip: codec.hex(sha256.sha256(text)[..6]), text } }
