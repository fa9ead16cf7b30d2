// These tests run the real main on a simulated machine.
import server/scenarios { CommandResult, run_command, write_file }

const town = """
  id,topic,label,calls,phone,hours,fallback,pin
  lights,streets,a broken street light,300,555-0101,Mon-Fri 8am-5pm,transfer night,
  holes,streets,a hole in the road,320,555-0102,Mon-Fri 8am-5pm,voicemail 7102,
  signs,streets,a missing street sign,290,555-0103,Mon-Fri 8am-5pm,message Report it online.,
  help,help,an operator,900,555-0100,Mon-Fri 8am-5pm,voicemail 7100,0
  night,(fallback only),the night crew,,555-0199,Mon-Fri 5pm-11pm,voicemail 7199,

  """

fn with_town(scene: fn()) {
  scenarios.run(main, autostart: false, files: [("town.csv", town)], scene)
}

test "the menus are printed with each service's wait" with scenarios {
  with_town(() => {
    expect run_command("town.csv --max-choices 3 --words-per-minute 60") == CommandResult {
      stdout: """
        Keys  Choice                   Calls    Wait
        1     streets
        1 1     a broken street light    300  15.0 s
        1 2     a missing street sign    290  22.0 s
        1 3     a hole in the road       320  30.0 s
        0     an operator                900  11.0 s

        4 services in 2 menus. The average wait is 16.8 s.

        """,
    }
  })
}

test "a wrong catalog exits with 1, and lists its problems" with scenarios {
  with_town(() => {
    write_file("bad.csv", town.replace("555-0101", "soon").replace("an operator", ""))
    expect run_command("bad.csv") == CommandResult {
      exit_code: 1,
      stderr: "phone-menus: line 2: phone: \"soon\" isn't a number to dial\n"
        + "phone-menus: line 5: label: can't be blank\n",
    }
  })
}

test "a missing file or a wrong option exits with 2" with scenarios {
  with_town(() => {
    expect run_command("x")
      == CommandResult { exit_code: 2, stderr: "phone-menus: \"x\": no such file or folder\n" }
    expect run_command("town.csv --max-choices 1").exit_code == 2
    expect run_command("town.csv --max-choices 10").exit_code == 2
    expect run_command("town.csv --words-per-minute 0").exit_code == 2
  })
}
