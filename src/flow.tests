import ./catalog_csv
import ./layout
import ./listening { Pace }

const town = """
  id,topic,label,calls,phone,hours,fallback,pin
  night,(fallback only),the night crew,,199,daily 5pm-11pm,voicemail 7199,
  leaks,water,leaks,9,101,Mon 8am-5pm,transfer night,
  pools,parks,pools,1,102,closed,message Pools open in June.,
  """

fn flow_when(is_open: [Bool]) -> Flow {
  catalog = catalog_csv.parse(town)
  plan = layout.design(catalog.services, 5, Pace { words_per_minute: 150 })
  spoken_hours = catalog.offices.map(office => wording.opening_hours(office.hours))
  of(catalog, plan, Period { is_open }, spoken_hours, "Hello.")
}

fn words(prompts: [Prompt]) -> Text { prompts.map(each_prompt => each_prompt.text).join(" ") }

test "an open office takes its own calls" {
  flow = flow_when([false, true, true])
  expect words(flow.greeting) == "Hello."
  expect words(flow.menus[0].say) == "For leaks, press one. For pools, press two."
  expect words(flow.services[0].say) == "Please hold while we connect you."
  expect flow.services.map(each_ending => each_ending.then) == [:transfer("101"), :transfer("102")]
}

test "closed hours have their own menus and endings" {
  flow = flow_when([true, false, false])
  expect words(flow.greeting) == "Hello. Our offices are closed right now."
  expect words(flow.menus[0].say)
    == "For after-hours help with leaks, press one. For recorded information about pools, press two."
  expect words(flow.services[0].say)
    == "That office is closed right now. It's open Monday from 8 AM to 5 PM. "
      + "Please hold while we connect you to someone who can help."
  expect words(flow.services[1].say) == "That office is closed right now. Pools open in June."
  expect flow.services.map(each_ending => each_ending.then) == [:transfer("199"), :hang_up]
}

test "a fallback that's closed too passes the call on" {
  flow = flow_when([false, false, true])
  expect words(flow.greeting) == "Hello. Some of our offices are closed right now."
  expect flow.menus[0].say[0].text == "To leave a message about leaks, press one."
  expect flow.services[0].then == :voicemail("7199")
}

// A change to this would make cities record everything again.
test "a clip's name is the start of its words' SHA-256" {
  expect prompt("abc").clip == "ba7816bf8f01"
}
