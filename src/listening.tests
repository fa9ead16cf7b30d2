import ./catalog { Calls }
import ./plan as plans

const word_a_second = Pace { words_per_minute: 60 }

fn sample_services(calls: [Calls; 3]) -> List<Service> {
  labels = ["an operator", "potholes", "broken street lights"]
  List.filled_by(3, i => Service {
    label: labels[i],
    topic: "",
    calls: calls[i],
    pin: none,
    office: i,
  })
}

fn sample_plan() -> Plan {
  menus: List<plans.Menu> = [
    [Choice { key: :one, next: :service(0) }, Choice { key: :two, next: :topic(1, "streets") }],
    [Choice { key: :one, next: :service(1) }, Choice { key: :pound, next: :more(2) }],
    [Choice { key: :one, next: :service(2) }],
  ]
  plans.checked(menus, [[:one], [:two, :one], [:two, :pound, :one]], sample_services([0; 3]), 2)
    else panic("the sample keeps the rules")
}

test "a caller waits for the words up to the right choice, and for each key" {
  services = sample_services([0; 3])
  expect wait(sample_plan(), services, 0, word_a_second) == (5 + 2) * 1000
  expect wait(sample_plan(), services, 1, word_a_second) == (5 + 4 + 2 + 4 + 2) * 1000
  expect wait(sample_plan(), services, 2, word_a_second) == (5 + 4 + 2 + 4 + 5 + 2 + 6 + 2) * 1000
}

test "the average is weighted by call volume" {
  expect average_wait(sample_plan(), sample_services([3, 1, 0]), word_a_second) == 9500
  expect average_wait(sample_plan(), sample_services([0; 3]), word_a_second) is none
}

expect seconds_text(9540) == "9.5 s"
