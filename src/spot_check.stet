// Says how each service's call would end at one moment. It asks the very flow that's written for
// that moment, so that it can't disagree with the files.
import time { Date }
import ./catalog { Service }
import ./flow { Ending }
import ./keypad
import ./phone_line { PhoneLine }
import ./week { MinuteOfDay }

// A date and a time on the city's own clock.
pub data CityTime { date: Date, minute: MinuteOfDay }

pub CityTime is Shown {
  fn text(self) -> Text { "{@date} {week.clock_text(@minute)}" }
}

pub CityTime is FromText {
  misfit = "must be a date and a time, such as 2027-07-05 10:00"

  fn read(text: Str) -> CityTime? {
    (date, some(clock)) = text.cut(' ') else return none
    if clock.size != "HH:MM".size { return none }

    time_of_day = try time.TimeOfDay.parse(clock)
    CityTime { date: try Date.parse(date), minute: time_of_day.hour * 60 + time_of_day.minute }
  }
}

pub fn report(line: PhoneLine, services: [Service], at: CityTime) -> Text {
  flow = line.flows[line.flow_at(at.date, at.minute) else panic("every minute has a flow")]
  var text = ""
  for index, service in services {
    keys = keypad.written(line.plan.keys[index])
    text.add("{keys} | {service.label} | {ending_words(flow.services[index])}\n")
  }

  text
}

fn ending_words(ending: Ending) -> Text {
  match ending.then {
    :transfer(phone) => "transfer {phone}"
    :voicemail(mailbox) => "voicemail {mailbox}"
    :hang_up => "message {ending.say[ending.say.size - 1].text}"
  }
}

test "a moment that's written reads back" (at: CityTime) { expect CityTime.read("{at}") == at }
