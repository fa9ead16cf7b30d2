fn service(label: Str, topic: Str, pin: Str) -> Service {
  Service { label, topic, calls: 0, pin: keypad.parse(pin), office: 0 }
}

test "a pin gives the spots of the service and its topic" {
  expect of([service("a", "t", "# 2 # # 1"), service("b", "t", "0")], [0, 1]) == Map.of_pairs([
    (0, Pin { topic: Spot { page: 1, key: :two }, service: Spot { page: 2, key: :one } }),
    (1, Pin { topic: none, service: Spot { page: 0, key: :zero } }),
  ])
}

// Returns what's wrong with a pin beside "2 1", whose service is in the topic "streets".
fn problem_with(topic: Str, pin: Str) -> Text {
  _ = of([service("a", "streets", "2 1"), service("b", topic, pin)], [0, 1]) catch Refusal(e) {
    return e.problems.join("\n")
  }

  ""
}

test problem_with {
  "streets", "2 2" => ""
  "streets", "3"   => ""
  "water", "# 2 1" => ""
  "streets", "2 1" => "\"a\" (pin 2 1) and \"b\" (pin 2 1): two services can't have the same keys"
  "streets", "2"   => "\"a\" (pin 2 1) and \"b\" (pin 2): one key can't lead to both a service and a menu"
  "water", "2 2"   => "\"a\" (pin 2 1) and \"b\" (pin 2 2): one key can't lead to two topics"
  "streets", "3 1" => "\"a\" (pin 2 1) and \"b\" (pin 3 1): one topic can't have two keys"
  "water", "3 1 1" => "\"b\" (pin 3 1 1): a pin has one or two digits, and ends with one"
  "water", "3 #"   => "\"b\" (pin 3 #): a pin has one or two digits, and ends with one"
}
