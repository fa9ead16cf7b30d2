// Which hours are refused as unclear, and which are taken at their word.
import server/scenarios { CommandResult, run_command, write_file }
import ./main { with_catalog }
import ./samples { permits_open }

test "a day that ends at 23:59 is a bad row, in a catalog or a calendar" with scenarios {
  (hours, holiday, problem) = each(
    ("daily 00:00-23:59", "all,closed", "line 2: hours: \"00:00-23:59\""),
    ("Mon-Fri 8am-5pm", "office permits,12am-11:59pm", "calendar line 2: hours: \"12am-11:59pm\""),
  )
  with_catalog(permits_open(hours), () => {
    write_file("holidays.csv", "date,name,offices,hours\n2027-07-05,Independence Day,{holiday}\n")
    result = run_command("catalog.csv --calendar holidays.csv --at '2027-07-05 10:00'")
    expect result == CommandResult {
      exit_code: 1,
      stderr: "phone-menus: {problem} is unclear: for a whole day, write 00:00-24:00\n",
    }
  })
}

test "unclear hours are listed with a catalog's other problems" with scenarios {
  catalog = """
    id,topic,label,calls,phone,hours,fallback,pin
    holes,streets,potholes,300,soon,always,,
    leaks,water,leaks,100,555-0102,Mon-Fri 09:00-05:00,voicemail 7102,
    """
  with_catalog(catalog, () => {
    expect run_command("catalog.csv") == CommandResult {
      exit_code: 1,
      stderr: "phone-menus: line 2: phone: \"soon\" isn't a number to dial\n"
        + "phone-menus: line 3: hours: \"09:00-05:00\" is unclear: write it with am and pm\n",
    }
  })
}

test "an early closing that would be ignored exits with 1" with scenarios {
  hours = each(
    "Mon-Fri 8am-12pm 1pm-5pm; Fri 8am-1pm",
    "Mon-Fri 8am-12pm; Mon-Fri 1pm-5pm; Fri 8am-1pm",
    "Mon-Fri 8am-12pm; Mon-Fri 1pm-5pm; Fri 8am-12pm",
    "Fri 8am-12pm; Mon-Sat 8am-12pm; Mon-Fri 1pm-5pm",
  )
  with_catalog(permits_open(hours), () => {
    expect run_command("catalog.csv --at '2027-01-08 15:00'") == CommandResult {
      exit_code: 1,
      stderr: "phone-menus: line 2: hours: Fri has two sets of hours that overlap: give it just one\n",
    }
  })
}

test "overlapping hours are refused where each part names a day that the other lacks"
    with scenarios {
  with_catalog(permits_open("Mon-Fri 8am-5pm; Wed,Sat 8am-7pm"), () => {
    expect run_command("catalog.csv --at '2027-01-08 15:00'") == CommandResult {
      exit_code: 1,
      stderr: "phone-menus: line 2: hours: Wed has two sets of hours that overlap: give it just one\n",
    }
  })
}

test "a day's own hours can lengthen its usual ones, or add to them" with scenarios {
  catalog = """
    id,topic,label,calls,phone,hours,fallback,pin
    permits,building,permits,100,555-0101,Mon-Fri 8am-12pm; Mon-Fri 1pm-5pm; Fri 8am-7pm,voicemail 7101,1
    bill,water,your water bill,100,555-0102,Mon-Fri 8am-12pm; Mon-Fri 1pm-5pm; Fri 6pm-8pm,voicemail 7102,2
    holes,streets,potholes,100,555-0103,Mon-Sat 8am-12pm; Mon-Fri 1pm-5pm,voicemail 7103,3
    noise,nuisances,noise,100,555-0104,daily 6pm-11:59pm,voicemail 7104,4
    """
  with_catalog(catalog, () => {
    expect run_command("catalog.csv --at '2027-01-08 18:30'") == CommandResult {
      stdout: """
        1 | permits | transfer 555-0101
        2 | your water bill | transfer 555-0102
        3 | potholes | voicemail 7103
        4 | noise | transfer 555-0104

        """,
    }
  })
}

test "a night shift belongs to the day on which it starts" with scenarios {
  catalog = """
    id,topic,label,calls,phone,hours,fallback,pin
    noise,nuisances,noise,100,555-0101,Sat 10pm-6am,voicemail 7101,1
    snow,streets,snow,100,555-0102,Sun 10pm-6am,message Call back tonight.,2
    tow,parking,towing,100,555-0103,Sat 10pm-4am,transfer snow,3
    leaks,water,leaks,100,555-0104,daily 10pm-6am; Sun 12am-2am,voicemail 7104,4
    """
  with_catalog(catalog, () => {
    expect run_command("catalog.csv --at '2027-01-10 04:00'") == CommandResult {
      stdout: """
        1 | noise | transfer 555-0101
        2 | snow | message Call back tonight.
        3 | towing | message Call back tonight.
        4 | leaks | transfer 555-0104

        """,
    }
  })
}
