// The service catalog: what the city offers, and who answers the phone for it.
import unicode
import ./hours { Hours }
import ./keypad { Key }

pub type Calls = Int where 0 <= it <= 1_000_000_000

// What a caller gets while the office is closed. An office is a position in `Catalog.offices`.
pub type Fallback = message(Text) | voicemail(mailbox: Text) | transfer(office: Size)

pub data Office { id: Text, label: Text, phone: Text, hours: Hours, fallback: Fallback? }

// What the menus are built from. It has no hours, so the keys can't depend on the time of day.
pub data Service { label: Text, topic: Text, calls: Calls, pin: List<Key>?, office: Size }

pub spec fn has_no_pins(services: [Service]) -> Bool {
  every service in services { service.pin is none }
}

// Each service has an office of its own. The other offices only take calls as fallbacks.
pub data Catalog { services: List<Service>, offices: List<Office> }
  where every service in services { service.office < offices.size }

// Returns the position of the service with that id. An office that's in no menu isn't a service.
pub fn Catalog.find_service(self, id: Str) -> Size? {
  wanted = unicode.name_key(id)
  @services.find_where(service => unicode.name_key(@offices[service.office].id) == wanted)
}

// Why no menus can be built, with a sentence for each thing that staff have to mend.
pub data Refusal { problems: List<Text> }

pub fn refusal(problem: Str) -> Refusal { Refusal { problems: [problem] } }
