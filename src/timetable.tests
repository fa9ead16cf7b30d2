import ./hours_text

fn offices_open(texts: [Str]) -> List<Office> {
  var offices = List<Office>()
  for text in texts {
    offices.push(Office {
      id: "",
      label: "",
      phone: "",
      hours: hours_text.parse(text),
      fallback: none,
    })
  }

  offices
}

fn slots_on(timetable: Timetable, day: week.Day) -> List<Text> {
  slots = timetable.slots.filter(slot => slot.day() == day)
  slots.map(slot => "{slot.start_text()}-{slot.end_text()} {slot.flow}")
}

test "times with the same offices open share a period" {
  timetable = of(offices_open(["Mon-Fri 8am-5pm", "Mon 8am-12pm 1pm-5pm; Sun 10pm-2am"]))
  expect timetable.periods.map(period => period.is_open)
    == [[false, true], [false, false], [true, true], [true, false]]
  expect slots_on(timetable, :monday) == [
    "00:00-02:00 0",
    "02:00-08:00 1",
    "08:00-12:00 2",
    "12:00-13:00 3",
    "13:00-17:00 2",
    "17:00-24:00 1",
  ]
  expect slots_on(timetable, :saturday) == ["00:00-24:00 1"]
  expect slots_on(timetable, :sunday) == ["00:00-22:00 1", "22:00-24:00 0"]
}

test "hours that never change make one period, with a slot for each day" {
  timetable = of(offices_open(["always", "closed"]))
  expect timetable.periods.size == 1 and timetable.slots.size == 7
}
