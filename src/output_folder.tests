// Saves the folder through the command, on a simulated disk.
import file_details
import server/scenarios {
  CommandResult, check_all_or_nothing, check_concurrent, main_host, read_file, run_command,
  start_command, write_file,
}
import sim
import ./main { with_catalog }
import ./samples { town }

fn write_town_with_no_night_crew() {
  write_file("cut.csv", town.replace("Mon-Fri 5pm-11pm", "closed"))
}

test "a later run leaves no stale flow, and a refused one changes nothing" with scenarios {
  with_catalog(town, () => {
    expect run_command("catalog.csv --out line").exit_code == 0
    before = read_file("line/schedule.json")
    write_file("bad.csv", town.replace("voicemail 7199", ""))
    expect run_command("bad.csv --out line").exit_code == 1
    expect read_file("line/schedule.json") == before

    write_town_with_no_night_crew()
    expect run_command("cut.csv --out line").exit_code == 0
    expect read_file("line/flows/period-02.json") is not none
    expect read_file("line/flows/period-03.json") is none
  })
}

test "the folder can have any name that the disk allows, and its parent needn't be readable"
    with scenarios {
  name = each("línea\\1", "x".repeat(238), "x".repeat(239), "x".repeat(255))
  with_catalog(town, () => {
    io.make_folders("phones")
    file_details.chmod("phones", each(0o700, 0o300))
    for _ in 0..2 {
      expect run_command("catalog.csv --out 'phones/{name}'").exit_code == 0
    }
  })
}

test "a run that can't print its menus leaves the files as they were" with scenarios {
  with_catalog(town, () => {
    expect run_command("catalog.csv --out line").exit_code == 0
    before = read_file("line/schedule.json")
    write_town_with_no_night_crew()
    process = start_command("cut.csv --out line", has_piped_output: true)
    process.close_output()
    expect process.wait_for_exit(1m) == 2
    expect read_file("line/schedule.json") == before
  })
}

test "whatever fails, the folder is all old or all new" with scenarios {
  with_catalog(town, () => {
    expect run_command("catalog.csv --out line").exit_code == 0
    write_town_with_no_night_crew()
    check_all_or_nothing("cut.csv --out line")
  })
}

test "two runs at once don't mix their files" with scenarios {
  with_catalog(town, () => {
    write_town_with_no_night_crew()
    check_concurrent("catalog.csv --out line", "cut.csv --out line", busy: ["busy"])
  })
}

test "a folder that holds someone's file is left alone" with scenarios {
  with_catalog(town, () => {
    expect run_command("catalog.csv --out line").exit_code == 0
    name = each("greeting.wav", ".notes", "flows/period-01.json.bak", "flows/period-1.json")
    write_file("line/{name}", "mine")
    result = run_command("catalog.csv --out line")
    expect result.exit_code == 2 and result.stderr.contains(name)
    expect read_file("line/{name}") == "mine"

    write_file("other/schedule.json", "mine")
    expect run_command("catalog.csv --out other").exit_code == 2
    expect read_file("other/schedule.json") == "mine"
  })
}

test "a folder of someone's is left alone, even if it has the name of a flow" with scenarios {
  with_catalog(town, () => {
    expect run_command("catalog.csv --out line").exit_code == 0
    folder = each("clips", "flows/old", "flows/period-09.json")
    write_file("line/{folder}/hello.wav", "mine")
    result = run_command("catalog.csv --out line")
    expect result.exit_code == 2 and result.stderr.contains(folder)
    expect read_file("line/{folder}/hello.wav") == "mine"
  })
}

test "the menus are printed even if the folder is refused" with scenarios {
  catalog = """
    id,topic,label,calls,phone,hours,fallback,pin
    holes,streets,potholes,300,555-0101,always,,
    """
  with_catalog(catalog, () => {
    write_file("line/greeting.wav", "mine")
    expect run_command("catalog.csv --out line") == CommandResult {
      exit_code: 2,
      stdout: """
        Keys  Choice    Calls   Wait
        1     potholes    300  3.6 s

        1 service in 1 menu. The average wait is 3.6 s.

        """,
      stderr: "phone-menus: can't write line: it holds greeting.wav, which would be lost\n",
    }

    expect read_file("line/greeting.wav") == "mine"
  })
}

test "a file is never replaced by the folder" with scenarios {
  with_catalog(town, () => {
    expect run_command("catalog.csv --out catalog.csv").exit_code == 2
    expect read_file("catalog.csv") == town
  })
}

fn has_begun_to_write() -> Bool {
  main_host().edit_disk(disk => disk.files.count((path, _) => path.ends_with("/script.txt")) == 2)
}

test "a file that arrives once a rerun has begun to write is kept, and the run is refused"
    with scenarios {
  with_catalog(town, () => {
    expect run_command("catalog.csv --out line").exit_code == 0
    for operation in 1..1000 {
      (result, has_arrived) = sim.pause_at_file_operation(
        operation,
        1m,
        () => run_command("catalog.csv --out line"),
        _ => {
          if not has_begun_to_write() { return false }
          write_file("line/greeting.wav", "mine")
          true
        },
      )
      if has_arrived == false { continue }

      expect result.exit_code == 2
      break
    }

    expect read_file("line/greeting.wav") == "mine"
  })
}

// Whether all five new files would outlast a power cut, in the folder beside the old one.
fn are_new_files_on_disk() -> Bool {
  io.sync(".")
  main_host().edit_disk(disk => {
    var after_cut = disk.at_snapshot()
    after_cut.restart(0)
    after_cut.files.count((path, bytes) => path.starts_with(".partial") and bytes.size > 0) == 5
  })
}

type Progress = writing | swapping | swapped

const max_operations = 600

test "a file of mine is kept whenever it arrives, but for the instant of the swap" with scenarios {
  name = each("greeting.wav", "flows/greeting.wav")
  operation = each(1..=max_operations)
  with_catalog(town, () => {
    expect run_command("catalog.csv --out line").exit_code == 0
    before = read_file("line/schedule.json")
    write_town_with_no_night_crew()
    (result, progress) = sim.pause_at_file_operation(
      operation,
      1m,
      () => run_command("cut.csv --out line"),
      _ => {
        write_file("line/{name}", "mine")
        if read_file("line/schedule.json") != before { return Progress.swapped }
        if are_new_files_on_disk() { Progress.swapping } else { Progress.writing }
      },
    )

    if operation == max_operations { expect progress is none }  // So none was left out.

    is_kept = read_file("line/{name}") == "mine"
    if progress == :swapped { expect result.exit_code == 0 and is_kept }
    if progress == :writing or result.exit_code != 0 {
      expect result.stderr
        == "phone-menus: can't write line: it holds {name}, which would be lost\n"
      expect result.exit_code == 2 and is_kept and read_file("line/schedule.json") == before
    }
  })
}

const phone_group = 7

test "a folder that another group was given is refused, with the way to undo that" with scenarios {
  with_catalog(town, () => {
    expect run_command("catalog.csv --out 'our line'").exit_code == 0
    before = read_file("our line/schedule.json")
    file_details.chown("our line", none, phone_group)
    file_details.chmod("our line", 0o750)
    write_town_with_no_night_crew()
    result = run_command("cut.csv --out 'our line'")
    expect result.exit_code == 2 and read_file("our line/schedule.json") == before
    expect result.stderr
      == "phone-menus: can't write our line: its group, 7, has permissions of its own, which would "
        + "be lost. Undo that with: chgrp -R 0 'our line' (README.md says how to share the files)\n"
  })
}

test "whoever has access, a folder is replaced, or else is once the message has been followed"
    with scenarios {
  with_catalog(town, () => {
    write_file("phones/notes.txt", "mine")
    expect run_command("catalog.csv --out phones/line").exit_code == 0
    file_details.chown("phones", none, phone_group)
    file_details.chmod("phones", each(0o750, 0o2750))
    file_details.chown("phones/line", none, each(0, phone_group))
    file_details.chmod("phones/line", each(0o700, 0o705, 0o750, 0o755, 0o2775))

    write_town_with_no_night_crew()
    rerun = "cut.csv --out {each("phones/line", "phones/line/")}"
    result = run_command(rerun)
    if result.exit_code != 0 {
      expect result.exit_code == 2 and read_file("phones/line/flows/period-03.json") is not none
      advice = result.stderr.cut_text("chgrp -R ").1 else panic("no advice in {result.stderr}")
      file_details.chown("phones/line", none, advice.cut(' ').0.to_int())
      expect run_command(rerun).exit_code == 0
    }

    expect read_file("phones/line/flows/period-03.json") is none
  })
}
