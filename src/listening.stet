// Estimates how long callers listen, from word counts. Times are in milliseconds.
//
// A caller hears each menu up to the end of the right choice, and then presses its key. The
// greeting isn't counted, since no order of choices changes it.
import ./catalog { Service }
import ./plan { Plan }
import ./wording

pub type WordsPerMinute = Int where 1 <= it <= 1000

pub data Pace { words_per_minute: WordsPerMinute }

// The time to take the phone from one's ear, press a key and listen again.
pub const key_press = 2000

pub fn Pace.time_to_say(self, text: Str) -> Int {
  text.words().count() * 60_000 / @words_per_minute
}

// Every key's name is one word, so this doesn't depend on which key the choice gets.
pub fn Pace.time_to_offer(self, label: Str) -> Int { @time_to_say(wording.offer(label, :one)) }

// Returns the time that it takes to reach one service, while every office is open.
pub fn wait(plan: Plan, service: Size, pace: Pace) -> Int {
  var total = 0, menu: Size = 0
  for key in plan.keys[service] {
    for choice in plan.menus[menu] {
      total += pace.time_to_offer(choice.label)
      if choice.key != key { continue }

      total += key_press
      if choice.next is :menu(next) { menu = next }
      break
    }
  }

  total
}

// Returns the wait of the average call, or none if there are no calls.
pub fn average_wait(plan: Plan, services: [Service], pace: Pace) -> Int? {
  var total: i128 = 0, calls: i128 = 0
  for index, service in services {
    total += i128(service.calls) * wait(plan, index, pace)
    calls += service.calls
  }

  if calls == 0 { none } else { Int(total / calls) }
}

pub fn seconds_text(time: Int) -> Text { "{(F64(time) / 1000.0).to_fixed(1)} s" }
