// The menus and the warnings that the command prints.
import server/scenarios { CommandResult, run_command, write_file }
import ./main { read_json, with_catalog }
import ./phone_system { dial_every_key }
import ./samples { city, holidays, resort, town }

test "the menus are printed with each service's wait" with scenarios {
  with_catalog(town, () => {
    expect run_command("catalog.csv --max-choices 3 --words-per-minute 60") == CommandResult {
      stdout: """
        Keys  Choice                   Calls    Wait
        1     streets
        1 1     a broken street light    300  15.0 s
        1 2     a missing street sign    290  22.0 s
        1 3     a hole in the road       320  30.0 s
        0     an operator                900  11.0 s

        4 services in 2 menus. The average wait is 16.8 s.

        """,
    }
  })
}

test "a menu that's too long goes on after the pound key" with scenarios {
  catalog = """
    id,topic,label,calls,phone,hours,fallback,pin
    noise,nuisances,noise,100,555-0104,always,,
    holes,streets,potholes,400,555-0101,always,,
    rats,pests,rats,200,555-0103,always,,
    leaks,water,leaks,300,555-0102,always,,
    """
  with_catalog(catalog, () => {
    expect run_command("catalog.csv --max-choices 3 --words-per-minute 60") == CommandResult {
      stdout: """
        Keys  Choice    Calls    Wait
        1     potholes    400   6.0 s
        2     leaks       300  10.0 s
        # 1   rats        200  21.0 s
        # 2   noise       100  25.0 s

        4 services in 2 menus. The average wait is 12.1 s.

        """,
    }
  })
}

test "a spreadsheet's export with no calls has no average wait" with scenarios {
  catalog = "Notes;Pin;Label;ID;Topic;Calls;Phone;Hours;Fallback\r\n"
    + "new;2;  street   lights ;lights;streets;0;555-0102;always;\r\n"
    + ";;;;;;;;\r\n"
    + ";1;leaks;leaks;water;0;555-0101;always;\r\n"
  with_catalog(catalog, () => {
    expect run_command("catalog.csv") == CommandResult {
      stdout: """
        Keys  Choice         Calls   Wait
        1     leaks              0  3.6 s
        2     street lights      0  5.6 s

        2 services in 1 menu.

        """,
    }
  })
}

test "a calendar leaves the report as it was" with scenarios {
  with_catalog(resort, calendar_rows: holidays, () => {
    option = each("", "--calendar calendar.csv --out line")
    expect run_command("catalog.csv {option}") == CommandResult {
      stdout: """
        Keys  Choice               Calls    Wait
        1     potholes             6,200   3.6 s
        2     a broken signal      1,100   6.0 s
        3     parks
        3 1     classes and camps    410  12.0 s
        3 2     swimming pools       280  14.0 s
        0     the police           2,400   9.6 s

        5 services in 2 menus. The average wait is 5.9 s.

        """,
    }
  })
}

// Staff publish the printed keys, and copy them into `pin`.
test "the printed keys are those of the written flows" with scenarios {
  with_catalog(town, () => {
    write_file("city.csv", city)
    (option, limit) = each(("", 5), ("--max-choices 3", 3))
    report = run_command("city.csv --out line {option}").stdout
    printed = report.lines().map(line => {
      line.split_text("  ").filter(cell => not cell.is_blank()).map(cell => "{cell.trim()}")
    })

    services = printed[1..].filter(cells => cells.size == 4).map(cells => cells[..2].join("|"))
    calls = dial_every_key(read_json("line/flows/period-01.json"), limit)
    expect calls.size == 60 and services == calls.map(call => "{call.keys}|{call.label}")
  })
}

test "a pin can give a topic a menu of one service" with scenarios {
  catalog = """
    id,topic,label,calls,phone,hours,fallback,pin
    holes,streets,potholes,300,555-0101,always,,1 1
    snow,streets,snow,100,555-0102,always,,2
    """
  with_catalog(catalog, () => {
    expect run_command("catalog.csv") == CommandResult {
      stdout: """
        Keys  Choice      Calls   Wait
        1     streets
        1 1     potholes    300  7.2 s
        2     snow          100  5.2 s

        2 services in 2 menus. The average wait is 6.7 s.

        """,
      stderr: "phone-menus: warning: the pins put \"snow\" after \"streets\", "
        + "where its callers may look for it\n",
    }
  })
}

test "a pin that hides a service behind its topic is kept, with a warning" with scenarios {
  with_catalog(town, () => {
    write_file("pins.csv", town.replace("night,\n", "night,1 1\n").replace("7102,", "7102,2"))
    result = run_command("pins.csv")
    expect result.exit_code == 0 and result.stdout.contains("\n2     a hole in the road")
    expect result.stderr
      == "phone-menus: warning: the pins put \"a hole in the road\" after "
        + "\"streets\", where its callers may look for it\n"
  })
}
