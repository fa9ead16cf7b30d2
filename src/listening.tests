import ./catalog { Calls }
import ./plan { checked, sample_keys, sample_menus }

const word_a_second = Pace { words_per_minute: 60 }

fn sample_services(calls: [Calls; 3]) -> List<Service> {
  calls.map(count => Service { label: "", topic: "", calls: count, pin: none, office: 0 })
}

fn sample_plan() -> Plan {
  checked(sample_menus(), sample_keys, sample_services([0; 3]), 2)
    else panic("the sample keeps the rules")
}

test "a caller waits for the words up to the right choice, and for each key" {
  expect wait(sample_plan(), 0, word_a_second) == (5 + 2) * 1000
  expect wait(sample_plan(), 1, word_a_second) == (5 + 4 + 2 + 4 + 2) * 1000
  expect wait(sample_plan(), 2, word_a_second) == (5 + 4 + 2 + 4 + 5 + 2 + 6 + 2) * 1000
}

test "the average is weighted by call volume" {
  expect average_wait(sample_plan(), sample_services([3, 1, 0]), word_a_second) == 9500
  expect average_wait(sample_plan(), sample_services([0; 3]), word_a_second) is none
}

expect seconds_text(9540) == "9.5 s"
