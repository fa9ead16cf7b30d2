import ./hours_text

expect offer("potholes", :two) == "For potholes, press two."
expect offer(more_options, :pound) == "For more options, press pound."

test "a closed office's choice says what the caller will get" {
  expect offer_fallback("rats", :one, :staff(3)) == "For after-hours help with rats, press one."
  expect offer_fallback("rats", :one, :voicemail("7"))
    == "To leave a message about rats, press one."
  expect offer_fallback("rats", :one, :message("No."))
    == "For recorded information about rats, press one."
}

fn spoken(text: Str) -> Text? { opening_hours(hours_text.parse(text)) }

test spoken {
  "closed"                              => none
  "Mon-Fri 08:30-17:00"                 => "It's open Monday through Friday from 8:30 AM to 5 PM."
  "Tue,Thu 9am-12pm 12:30pm-4pm"        => "It's open Tuesday and Thursday from 9 AM to noon and from 12:30 PM to 4 PM."
  "Fri-Mon 12:15am-12am"                => "It's open Friday through Monday from 12:15 AM to midnight."
  "daily 10pm-6am; Sat-Sun 00:00-24:00" => "It's open every day from 10 PM to 6 AM, and Saturday and Sunday around the clock."
}

// For an office that's usually open on Monday mornings.
fn spoken_today(changed_for: Text?, open_hours: [Int]) -> Text? {
  is_open = List.filled_by(1440, minute => open_hours.has(minute / 60))
  hours_today(hours_text.parse("Mon 8am-12pm"), OfficeDay { is_open, changed_for })
}

test "changed hours are spoken in place of the weekly ones" {
  expect spoken_today(none, [8, 9, 10, 11]) == "It's open Monday from 8 AM to noon."
  expect spoken_today("Labor Day", []) == "It's closed today for Labor Day."
  expect spoken_today("a fair", [10, 11]) == "For a fair, it's open today from 10 AM to noon."
  expect spoken_today("a fair", [0, 23])
    == "For a fair, it's open today from midnight to 1 AM and from 11 PM to midnight."
}
