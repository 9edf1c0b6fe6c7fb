// These tests run the real main on a simulated machine, whose date is 1 March 2027.
import sim
import server/scenarios { CommandResult, main_host, run_command, start_command, write_file }
import ./end_to_end/harness {
  all_time, december, diary, disk_listing, is_refused, left_out, nothing_left, record,
  recorded_paths, recording, save_at, totals, with_clients, with_journal,
}

pub fn with_tool(scene: fn()) { scenarios.run(main, autostart: false, scene) }

test "a folder that can't be read makes the diary incomplete" with scenarios {
  with_tool(() => {
    save_at("acme/locked/a", "2027-02-01 09:00:00")
    main_host().run_function(() => file_details.chmod("acme/locked", 0))
    run = run_command("acme")
    expect run.exit_code == 1
    expect run.stdout.contains("couldn't be read\n  acme/locked: access is denied\n")
    expect run.stderr == "sittings: the diary is incomplete, and lists what couldn't be read\n"
  })
}

test "a wrong command line is refused" with scenarios {
  with_tool(() => {
    save_at("acme/a", "2027-02-01 09:00:00")
    expect is_refused("", "FOLDER")
    expect is_refused("acme typo", "\"typo\": no such file or folder")
    expect is_refused("acme --month 2027-13", "--month")
    expect is_refused("acme --month 2027-01 --from 2027-01-01", "not both")
    expect is_refused("acme --to 2027-01-01", "--to needs --from")
    expect is_refused("acme --from 2027-01-02 --to 2027-01-01", "--from is after")
    expect is_refused("acme --gap 1441", "from 0 to 1440")
    expect is_refused("TZ=Nowhere/Land acme", "Nowhere/Land")
  })
}

test "a reader that goes away ends the tool with 141" with scenarios {
  with_tool(() => {
    process = start_command(".")
    process.close_output()
    expect process.wait_for_exit(1m) == 141
  })
}

test "a recording says what it couldn't read, and records the rest" with scenarios {
  with_clients(() => {
    save_at("Acme/locked/a", "2026-12-01 09:00:00")
    save_at("Birch/b", "2026-12-01 09:10:00")
    main_host().run_function(() => file_details.chmod("Acme/locked", 0))
    expect run_command(recording) == CommandResult {
      exit_code: 1,
      stderr: "sittings: couldn't read \"Acme/locked\": access is denied\n",
    }

    expect recorded_paths() == ["b"]
  })
}

test "--record needs a journal and its folders, and takes no other option" with scenarios {
  with_clients(() => {
    before = disk_listing()
    expect is_refused("--record Acme Birch", "--record needs --journal")
    expect is_refused("--record --journal journal typo", "no such file or folder")
    expect is_refused("{recording} --to 2026-12-01", "--to needs --from")
    others = "--month=2026-12 --from=2026-12-01 --gap=30 --lead=10 --burst=10 --trust-dates --all"
    for other in "{others} --ignore=*.log".words() {
      expect is_refused("{recording} {other}", "--record takes no option but --journal")
    }

    expect disk_listing() == before
  })
}

test "a folder that's missing doesn't stop the recording of the others" with scenarios {
  with_tool(() => {
    write_file("Acme/sync.log", "a")
    expect run_command("--record --journal journal Gone Acme") == CommandResult {
      exit_code: 1,
      stderr: "sittings: couldn't read \"Gone\": no such file or folder\n",
    }

    expect recorded_paths() == ["sync.log"]
    expect diary("{all_time} --journal journal --ignore '*.log' Acme")
      == "{nothing_left}{left_out(1)}"
  })
}

test "a journal inside a project is still refused when another folder is missing" with scenarios {
  with_tool(() => {
    write_file("Acme/bid.odt", "a")
    before = disk_listing()
    expect is_refused("--record --journal Acme/journal Gone Acme", "inside")
    expect disk_listing() == before
  })
}

// Only the first of these can be opened.
table Folder | path: Str {
  sound      | "sound"
  missing    | "missing"
  file       | "file"
  in_file    | "in_file/client"
  looped     | "looped"
  locked     | "locked"
  unlisted   | "unlisted"
  in_locked  | "in_locked/client"
}

fn make_odd_folders() {
  for name in "sound/a locked/b unlisted/c in_locked/client/d file in_file Birch/letter".words() {
    write_file(name, name)
  }

  main_host().run_function(() => file_details.make_symlink("looped", "looped"))
}

// Runs a command while some of those folders have lost their permissions.
fn run_locked_out(arguments: Str) -> CommandResult {
  main_host().run_function(() => {
    file_details.chmod("locked", 0)
    file_details.chmod("unlisted", 0o300)
    file_details.chmod("in_locked", 0)
  })

  run = run_command(arguments)
  main_host().run_function(() => {
    for name in ["locked", "unlisted", "in_locked"] { file_details.chmod("./{name}", 0o700) }
  })

  run
}

test "a recording has every folder that can be opened, and names the others" with scenarios {
  with_tool(() => {
    make_odd_folders()
    before = disk_listing()
    named = [each(Folder.all), each(Folder.all)]
    operands = named.map(folder => folder.path).join(" ")
    expect run_locked_out(operands).exit_code == (if named.all(it => it is :sound) { 0 } else { 2 })

    run = run_locked_out("--record --journal journal {operands}")
    for folder in named {
      expect run.stderr.contains(folder.path) == (folder is not :sound)
    }

    if named.has(:sound) {
      expect run.exit_code == Int(named[0] != named[1]) and recorded_paths() == ["a"]
    } else {
      expect run.exit_code == 2 and disk_listing() == before
    }
  })
}

test "a journal is refused inside a named folder, even one that can't be opened" with scenarios {
  with_tool(() => {
    make_odd_folders()
    before = disk_listing()
    folder = each(Folder.all).path
    journal = "{folder}{each("", "/journal", "/old/journal")}"
    run = run_locked_out("--record --journal {journal} Birch {folder}")
    expect run.exit_code == 2 and run.stderr.contains("is inside a project's folder")
    expect disk_listing() == before
  })
}

const last_operation = 80

// Runs a command, and makes a change just before its file operation with that number.
fn run_during(
  operation: Int,
  arguments: Str,
  change: concurrent fn() fails io.Error,
) -> CommandResult {
  (run, changed) = sim.pause_at_file_operation(
    operation,
    1m,
    () => run_command(arguments),
    _ => main_host().run_function(() => change() catch e { panic("the change failed: {e}") }),
  )

  if operation == last_operation { expect changed is none }  // So no operation was left out.
  run
}

test "a folder that goes during a recording doesn't take the others' saves" with scenarios {
  with_clients(() => {
    save_at("Acme/a", "2026-12-01 09:00:00")
    save_at("Birch/b", "2026-12-01 09:10:00")
    run = run_during(each(1..=last_operation), recording, () => io.rename("Acme", "Gone"))
    expect recorded_paths() == (if run.exit_code == 0 { ["a", "b"] } else { ["b"] })
    expect run.exit_code == Int(run.stderr.contains("Acme"))
  })
}

// The letter is given the inode that the old log had.
fn replace_log_and_write_letter() {
  io.save("Acme/a.log", "a new log")
  io.save("Birch/letter.odt", "her letter")
}

test "a new file isn't recorded as a name of one that was replaced during the scan" with scenarios {
  with_clients(() => {
    save_at("Acme/a.log", "2026-12-01 09:10:00", "x")
    expect run_during(each(1..=last_operation), recording, replace_log_and_write_letter).exit_code
      == 0
    if scenarios.read_file("Birch/letter.odt") is none { return }
    record()

    // The old log has a save in the journal if the first recording saw it.
    old_logs = recorded_paths().count(path => path == "a.log") - 1
    expect with_journal("--ignore '*.log' Acme Birch")
      .ends_with(totals("0h00", "0h00") + left_out(old_logs))
    text = diary("--journal journal --from 2026-12-01 Acme Birch")
    expect not text.contains("also named")
    expect text.cut_text("\n  Birch  ").1 is some(birch) and birch.contains("  letter.odt\n")
  })
}

// Surveys up to today, and makes the change before each file operation in turn.
fn survey_during(change: concurrent fn() fails io.Error) -> Text {
  run = run_during(each(1..=last_operation), "--from 2026-12-01 --trust-dates Acme Birch", change)
  expect run.exit_code == 0
  run.stdout
}

fn link_bid() {
  save_at("Acme/bid.odt", "2026-12-01 09:10:00", "x")
  main_host().run_function(() => file_details.make_hard_link("Acme/bid.odt", "Birch/shared.odt"))
}

test "a hard-linked file that's saved during the scan is still one piece of evidence"
    with scenarios {
  with_clients(() => {
    link_bid()
    text = survey_during(() => io.open_to_write("Acme/bid.odt").add("more"))
    expect text.contains("  bid.odt (also named Birch/shared.odt)\n\n{totals("0h10", "0h10")}")
  })
}

test "if one of its names is replaced then, it's seen as it was or as it is" with scenarios {
  with_clients(() => {
    link_bid()
    text = survey_during(() => io.save("Acme/bid.odt", "a new bid"))
    expect text.contains(
      if text.contains("also named") {
        totals("0h10", "0h10")
      } else {
        totals("0h20", "0h10", "0h10")
      }
    )
  })
}

test "a file that's moved during the scan counts once" with scenarios {
  with_clients(() => {
    save_at("Acme/bid.odt", "2026-12-01 09:10:00", "x")
    text = survey_during(() => io.rename("Acme/bid.odt", "Birch/bid.odt"))
    expect text.count("bid.odt") == 1 and text.contains("Whole period  total 0h10")
  })
}

test "a new folder isn't taken for one that was removed during the scan" with scenarios {
  with_clients(() => {
    save_at("Acme/old/a", "2026-12-01 09:10:00", "x")
    save_at("Acme/z", "2026-12-01 09:20:00", "xx")
    text = survey_during(() => {
      io.remove_tree("Acme/old")
      io.make_folders("Birch/new")
      io.save("Birch/new/letter.odt", "her letter")
      io.save("Acme/z", "saved again")
    })

    // If the scan saw that last save, it had still to reach Birch.
    expect text.contains("new/letter.odt") or text.contains("09:20  z\n")
  })
}

test "a second --journal is refused, and nothing changes" with scenarios {
  with_tool(() => {
    write_file("Acme/bid.odt", "a")
    for name in ["old", "new"] { write_file(name, "") }
    before = disk_listing()
    expect is_refused("{each("", "--record")} --journal old --journal new Acme", "--journal")
    expect disk_listing() == before
  })
}

test "a command takes one journal and no more, however and wherever they're given" with scenarios {
  with_tool(() => {
    write_file("Acme/bid.odt", "a")
    for name in ["old", "new"] { write_file(name, "") }
    before = disk_listing()
    options = List.filled_by(each(1..=3), _ => each("--journal old", "--journal=new"))
    command = "{options[0]} {each("", "--record")} Acme {options[1..].join(" ")}"
    if options.size == 1 {
      expect run_command(command).exit_code == 0
    } else {
      expect is_refused(command, "--journal") and disk_listing() == before
    }
  })
}

test "any other option that's given twice has its last value" with scenarios {
  with_clients(() => {
    save_at("Acme/bid.odt", "2026-12-01 09:10:00", "x")
    expect december("--lead 5 --lead 7 Acme Birch").ends_with(totals("0h07", "0h07"))
  })
}

test "the help doesn't offer to repeat --journal" with scenarios {
  with_tool(() => {
    help = run_command("--help")
    expect help.exit_code == 0 and help.stdout.contains("saves that have been recorded\n")
  })
}
