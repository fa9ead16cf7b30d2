// What the command does with --operator. layout.tests has more on its pins and its room in a menu.
import server/scenarios { CommandResult, read_file, run_command, write_file }
import ./main { with_catalog }

const village = """
  id,topic,label,calls,phone,hours,fallback,pin
  holes,streets,potholes,600,555-0101,Mon-Fri 8am-5pm,voicemail 7101,1 1
  lights,streets,street lights,300,555-0102,Mon-Fri 8am-5pm,transfer night,1 2
  bill,water,your water bill,500,555-0103,Mon-Fri 8am-5pm,message You can pay online.,2 1
  leak,water,a leak,100,555-0104,always,,2 2
  desk,help,an operator,200,555-0100,always,,
  night,(fallback only),the night crew,,555-0199,always,,

  """

fn village_with_desk_at(pin: Str) -> Text { village.replace("0100,always,,", "0100,always,,{pin}") }

test "--operator puts a service on 0 of every menu, and counts it once" with scenarios {
  (pin, options) = each(("", "--operator desk --out line"), ("0", "--operator DESK"))
  with_catalog(village_with_desk_at(pin), () => {
    expect run_command("catalog.csv {options}") == CommandResult {
      stdout: """
        Keys  Choice             Calls    Wait
        1     streets
        1 1     potholes           600   7.2 s
        1 2     street lights      300   9.2 s
        1 0     an operator
        2     water
        2 1     your water bill    500   9.6 s
        2 2     a leak             100  11.6 s
        2 0     an operator
        0     an operator          200   7.2 s

        5 services in 3 menus. The average wait is 8.5 s.

        """,
    }
  })
}

test "a pin on 0 doesn't make an operator" with scenarios {
  with_catalog(village_with_desk_at("0"), () => {
    expect run_command("catalog.csv") == CommandResult {
      stdout: """
        Keys  Choice             Calls    Wait
        1     streets
        1 1     potholes           600   7.2 s
        1 2     street lights      300   9.2 s
        2     water
        2 1     your water bill    500   9.6 s
        2 2     a leak             100  11.6 s
        0     an operator          200   7.2 s

        5 services in 3 menus. The average wait is 8.5 s.

        """,
    }
  })
}

test "each page's 0 is read out before its pound, with no warning about the operator's topic"
    with scenarios {
  catalog = village.replace(",1 2", ",1 # 1").replace(",2 ", ",# 2 ").replace("help", "streets")
  with_catalog(catalog, () => {
    expect run_command("catalog.csv --operator desk --words-per-minute 60") == CommandResult {
      stdout: """
        Keys   Choice             Calls    Wait
        1      streets
        1 1      potholes           600  12.0 s
        1 0      an operator
        1 # 1    street lights      300  29.0 s
        1 # 0    an operator
        0      an operator          200  11.0 s
        # 2    water
        # 2 1    your water bill    500  30.0 s
        # 2 2    a leak             100  35.0 s
        # 2 0    an operator
        # 0    an operator

        5 services in 5 menus. The average wait is 21.5 s.

        """,
    }
  })
}

test "the operator leaves its own topic" with scenarios {
  catalog = """
    id,topic,label,calls,phone,hours,fallback,pin
    desk,city hall,the front desk,900,555-0100,always,,
    mayor,city hall,the mayor,50,555-0105,Mon-Fri 9am-5pm,voicemail 7105,
    holes,streets,potholes,600,555-0101,Mon-Fri 8am-5pm,voicemail 7101,
    """
  with_catalog(catalog, () => {
    expect run_command("catalog.csv --operator desk") == CommandResult {
      stdout: """
        Keys  Choice          Calls   Wait
        1     potholes          600  3.6 s
        2     the mayor          50  5.6 s
        0     the front desk    900  8.0 s

        3 services in 1 menu. The average wait is 6.2 s.

        """,
    }
  })
}

const holiday_check = "catalog.csv --operator desk --calendar calendar.csv --at '2027-07-05 10:00'"

test "--at lists the operator once" with scenarios {
  with_catalog(village, () => {
    write_file("calendar.csv", "date,name,offices,hours\n2027-07-05,Independence Day,all,closed\n")
    expect run_command(holiday_check) == CommandResult {
      stdout: """
        1 1 | potholes | voicemail 7101
        1 2 | street lights | transfer 555-0199
        2 1 | your water bill | message You can pay online.
        2 2 | a leak | transfer 555-0104
        0 | an operator | transfer 555-0100

        """,
    }
  })
}

test "a calendar's row for its topic still closes the operator's office" with scenarios {
  with_catalog(village.replace("0100,always,,", "0100,daily 8am-5pm,voicemail 7100,"), () => {
    write_file("calendar.csv", "date,name,offices,hours\n2027-07-05,training,topic help,closed\n")
    expect run_command(holiday_check).stdout.ends_with("\n0 | an operator | voicemail 7100\n")
  })
}

test "an --operator that isn't a service exits with 2, and nothing else is printed or written"
    with scenarios {
  id = each("switchboard", "night", "an operator", "")
  with_catalog(village, () => {
    expect run_command("catalog.csv --operator '{id}' --out line") == CommandResult {
      exit_code: 2,
      stderr: "phone-menus: --operator: no service in the menus has the id \"{id}\"\n",
    }

    expect read_file("line/schedule.json") is none
  })
}

test "an --operator that clashes with a pin or with --max-choices exits with 1" with scenarios {
  (pin, option) = each(("3", ""), ("", "--max-choices 2"))
  with_catalog(village_with_desk_at(pin), () => {
    result = run_command("catalog.csv --operator desk --out line {option}")
    expect result.exit_code == 1 and result.stdout.is_empty()
    expect read_file("line/schedule.json") is none
  })
}
