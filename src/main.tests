// These tests run the real main on a simulated machine, whose date is 1 March 2027.
import sim
import unix
import server/scenarios { CommandResult, main_host, run_command, start_command, write_file }
import ./end_to_end/harness {
  all_time, arrival, arrive_at, arrive_now, change_at, copy_bios, december, diary, disk_listing,
  is_refused, left_out, nothing_left, record, recorded_paths, recording, rename_at, save_at,
  save_bid, totals, unpack_two_files, with_clients, with_journal,
}

pub fn with_tool(scene: fn()) { scenarios.run(main, autostart: false, scene) }

test "a folder that can't be read makes the diary incomplete" with scenarios {
  with_tool(() => {
    save_at("acme/locked/a", "2027-02-01 09:00:00")
    main_host().run_function(() => file_details.chmod("acme/locked", 0))
    run = run_command("acme")
    expect run.exit_code == 1
    expect run.stdout.contains("couldn't be read\n  acme/locked: access is denied\n")
    expect run.stderr == "sittings: the diary is incomplete, and lists what couldn't be read\n"
  })
}

test "a wrong command line is refused" with scenarios {
  with_tool(() => {
    save_at("acme/a", "2027-02-01 09:00:00")
    expect is_refused("", "FOLDER")
    expect is_refused("acme typo", "\"typo\": no such file or folder")
    expect is_refused("acme --month 2027-13", "--month")
    expect is_refused("acme --month 2027-01 --from 2027-01-01", "not both")
    expect is_refused("acme --to 2027-01-01", "--to needs --from")
    expect is_refused("acme --from 2027-01-02 --to 2027-01-01", "--from is after")
    expect is_refused("acme --gap 1441", "from 0 to 1440")
    expect is_refused("TZ=Nowhere/Land acme", "Nowhere/Land")
  })
}

test "a reader that goes away ends the tool with 141" with scenarios {
  with_tool(() => {
    process = start_command(".")
    process.close_output()
    expect process.wait_for_exit(1m) == 141
  })
}

fn metadata(path: Path) -> unix.Metadata {
  main_host().run_function(() => file_details.metadata_of(io.open(path)))
}

test "a recording makes a private journal, and leaves it alone if nothing is new" with scenarios {
  with_clients(() => {
    record()
    expect (metadata("journal").mode & 0o777) == 0o600 and recorded_paths().is_empty()
    save_at("Acme/bid.odt", "2026-12-01 09:10:00")
    record()
    expect (metadata("journal").mode & 0o777) == 0o600 and recorded_paths() == ["bid.odt"]
    before = metadata("journal")
    scenarios.move_clock(10m)
    record()
    expect metadata("journal").changed == before.changed
  })
}

test "a recording says what it couldn't read, and records the rest" with scenarios {
  with_clients(() => {
    save_at("Acme/locked/a", "2026-12-01 09:00:00")
    save_at("Birch/b", "2026-12-01 09:10:00")
    main_host().run_function(() => file_details.chmod("Acme/locked", 0))
    expect run_command(recording) == CommandResult {
      exit_code: 1,
      stderr: "sittings: couldn't read \"Acme/locked\": access is denied\n",
    }

    expect recorded_paths() == ["b"]
  })
}

test "a journal that can't be written ends a recording with 3" with scenarios {
  with_clients(() => {
    save_at("Acme/a", "2026-12-01 09:00:00")
    record()
    save_at("Acme/b", "2026-12-01 09:10:00")
    expect run_command("--record --journal missing/journal Acme").exit_code == 3
    main_host().run_function(() => file_details.chmod("journal", 0o400))
    expect run_command(recording).exit_code == 3
    main_host().run_function(() => file_details.chmod("journal", 0o600))
    main_host().edit_disk(disk => disk.free_bytes = 0)
    expect run_command(recording).exit_code == 3
    expect recorded_paths() == ["a"]
  })
}

test "a journal that's in a project, or isn't one, is refused and nothing changes" with scenarios {
  with_clients(() => {
    for name in ["Acme/empty", "Acme/linked"] { write_file(name, "") }
    write_file("letter", "Dear Sir")
    write_file("damaged", "{journal.header}Dear Sir")
    main_host().run_function(() => {
      file_details.make_symlink("Acme/empty", "to-file")
      file_details.make_symlink("Acme/missing", "to-nothing")
      file_details.make_symlink("Birch", "to-folder")
      file_details.make_hard_link("Acme/linked", "hard-link")
      file_details.make_pipe("pipe", 0o600)
    })

    before = disk_listing()
    command = each("--record Acme Birch --journal", "Acme Birch --journal")
    for inside in "Acme/journal to-file to-nothing to-folder/journal hard-link Birch".words() {
      expect is_refused("{command} {inside}", "is inside a project's folder")
    }

    expect is_refused("--record to-folder --journal Birch/journal", "is inside a project's folder")
    for other in ["letter", "pipe", "."] {
      expect is_refused("{command} {other}", "isn't a journal")
    }

    expect is_refused("{command} damaged", "is a damaged journal")
    expect is_refused("Acme Birch --journal missing", "no such file or folder")
    expect disk_listing() == before
  })
}

test "--record needs a journal and its folders, and takes no other option" with scenarios {
  with_clients(() => {
    before = disk_listing()
    expect is_refused("--record Acme Birch", "--record needs --journal")
    expect is_refused("--record --journal journal typo", "no such file or folder")
    expect is_refused("{recording} --to 2026-12-01", "--to needs --from")
    others = "--month=2026-12 --from=2026-12-01 --gap=30 --lead=10 --burst=10 --trust-dates --all"
    for other in "{others} --ignore=*.log".words() {
      expect is_refused("{recording} {other}", "--record takes no option but --journal")
    }

    expect disk_listing() == before
  })
}

test "a later save doesn't erase one that was recorded" with scenarios {
  with_clients(() => {
    save_bid(replaces: each(false, true))
    expected = """
      Work diary, 2026-12-01 to 2026-12-31

      Tue 2026-12-01  total 0h58
        Acme  0h58
          09:00-09:58  0h58
            09:10  bid.odt (from the journal)
            09:35  bid.odt (from the journal)
            09:58  bid.odt

      {totals("0h58", "0h58")}
      """
    before = disk_listing()
    expect with_journal() == expected
    expect disk_listing() == before
    expect with_journal("Acme Birch --gap 20").ends_with(totals("0h30", "0h30"))
    expect december("Acme Birch").ends_with(totals("0h10", "0h10"))

    record()
    recorded = scenarios.read_file_bytes("journal")
    record()
    expect scenarios.read_file_bytes("journal") == recorded
    expect with_journal() == expected

    scenarios.remove_file("Acme/bid.odt")
    expect with_journal() == expected.replace("bid.odt\n", "bid.odt (from the journal)\n")
  })
}

test "a project is known by its real path, and one that isn't named is only listed" with scenarios {
  with_clients(() => {
    save_at("Birch/letter.odt", "2026-12-01 09:20:00")
    save_bid(replaces: false)
    save_at("Birch/letter.odt", "2027-01-04 09:00:00")
    expect with_journal().ends_with(totals("0h58", "0h48", "0h10"))
    expect with_journal().contains("2026-12-01  total 0h58")

    birch = main_host().run_function(() => io.real_path("Birch"))
    alone = with_journal("Acme")
    expect alone.ends_with("  Acme  0h58\n\nIn the journal, but not surveyed\n  {birch}")
    expect with_journal("{birch}/../Acme/") == alone
    main_host().run_function(() => file_details.make_symlink("Acme", "Link"))
    expect with_journal("Link") == alone.replace("Acme", "Link")
    expect not diary("--journal journal --month 2027-01 Acme").contains("not surveyed")
  })
}

test "recorded files that are moved to another client stay with the first" with scenarios {
  with_clients(() => {
    names = ["a.odt", "b.odt", "c.odt"]
    for day, name in names { save_at("Acme/{name}", "2026-12-0{day + 1} 09:10:00") }
    record()
    for name in names { rename_at(arrival, "Acme/{name}", "Birch/{name}") }
    record()
    expect with_journal().ends_with(totals("0h30", "0h30"))
    for name in names {
      expect with_journal().contains("09:10  {name} (from the journal)\n")
    }

    expect december("Acme Birch").contains(totals("0h00", "0h00"))
  })
}

test "recorded files that are restored still count, and are still on the disk" with scenarios {
  with_clients(() => {
    for day in 1..=3 {
      save_at("Acme/bid/{"a".repeat(day)}", "2026-12-0{day} 09:10:00")
    }

    record()
    before = with_journal()
    expect before.ends_with(totals("0h30", "0h30")) and not before.contains("(")
    expect with_journal("Acme Birch Acme/bid") == "{before}\n  bid  0h00"
    rename_at(arrival, "Acme", "Old")
    for day in 1..=3 {
      arrive_now("Acme/bid/{"a".repeat(day)}", dated: "2026-12-0{day} 09:10:00")
    }

    expect with_journal() == before
  })
}

// The journal has a save that the disk has lost, and each folder has one that it lacks.
fn with_unrecorded_saves(scene: fn()) {
  with_clients(() => {
    save_bid(replaces: false)
    save_at("Birch/letter.odt", "2026-12-01 09:20:00")
    scene()
  })
}

const surveying = "--journal journal --month 2026-12 Acme Birch"

// Just one save is new, since a fault in the scan rightly leaves the others recorded.
test "a kill, a power cut or a failing disk leaves the old journal or the new" with scenarios {
  with_clients(() => {
    save_bid(replaces: false)
    scenarios.check_all_or_nothing(recording)
  })
}

test "a first recording that fails leaves no journal, or a usable one" with scenarios {
  with_unrecorded_saves(() => {
    scenarios.remove_file("journal")
    scenarios.check_all_or_nothing(recording, reads: [surveying])
  })
}

test "two recordings at once both get their saves in" with scenarios {
  with_unrecorded_saves(() => {
    if each(false, true) { scenarios.remove_file("journal") }
    scenarios.check_concurrent(
      "--record --journal journal Acme",
      "--record --journal journal Birch",
    )
  })
}

test "a survey works during a recording" with scenarios {
  with_unrecorded_saves(() => {
    (paused, other) = each((recording, surveying), (surveying, recording))
    scenarios.check_concurrent(paused, other)
  })
}

test "--ignore leaves out the files that match, in every project" with scenarios {
  with_tool(() => {
    write_file("Acme/sync.log", "a")
    write_file("Acme/bids/upload.log", "bb")
    write_file("Birch/.log", "ccc")
    expect diary("{all_time} --ignore '*.log' Acme Birch")
      == "{nothing_left}\n  Birch  0h00{left_out(3)}"
  })
}

test "a save that's left out is counted once, and not even --all lists it" with scenarios {
  with_tool(() => {
    write_file("Acme/2026/Private/tax/return.odt", "a")
    write_file("Acme/Private/invoice-may.ods", "bb")
    write_file("Acme/inv-.ods", "ccc")
    write_file("Acme/Private/notes.bak", "dddd")
    expect diary("{all_time} --all --ignore Private --ignore 'inv*-*.ods' Acme")
      == "{nothing_left}{left_out(4)}"
  })
}

test "an empty pattern, one with a slash, or any in a recording is refused" with scenarios {
  with_tool(() => {
    write_file("Acme/logs/sync.log", "a")
    for wrong in ["'logs/*.log'", "logs/", "''", "a --ignore ''"] {
      expect is_refused("--ignore {wrong} Acme", "--ignore")
    }

    expect is_refused("--record --journal journal --ignore '*.log' Acme", "--record")
  })
}

test "a log that's left out takes no minutes from another client" with scenarios {
  with_clients(() => {
    for number, clock in ["09:00", "09:07", "09:10", "09:25", "09:35", "09:41", "10:02"] {
      is_hers = clock == "09:10" or clock == "09:35"
      save_at(
        if is_hers { "Birch/letter.odt" } else { "Acme/sync.log" },
        "2026-12-01 {clock}:00",
        "x".repeat(number + 1),
      )
      record()
    }

    expect with_journal().ends_with(totals("1h12", "0h59", "0h13"))
    expect with_journal("--ignore '*.log' Acme Birch") == """
      Work diary, 2026-12-01 to 2026-12-31

      Tue 2026-12-01  total 0h35
        Birch  0h35
          09:00-09:35  0h35
            09:10  letter.odt (from the journal)
            09:35  letter.odt

      {totals("0h35", "0h00", "0h35")}{left_out(5)}
      """
  })
}

test "a save that's left out doesn't hold a sitting together" with scenarios {
  with_clients(() => {
    save_at("Acme/a.odt", "2026-12-01 09:10:00", "x")
    save_at("Acme/sync.log", "2026-12-01 09:35:00", "xx")
    save_at("Acme/b.odt", "2026-12-01 10:00:00", "xxx")
    expect december("--ignore sync.log Acme Birch").ends_with("""
        Acme  0h20
          09:00-09:10  0h10
            09:10  a.odt
          09:50-10:00  0h10
            10:00  b.odt

      {totals("0h20", "0h20")}{left_out(1)}
      """)
    whole = december("Acme Birch")
    expect whole.ends_with(totals("1h00", "1h00"))
    for typo in ["*.LOG", "sync", "sync.lo?", "Acme", "-sync.log"] {
      expect december("--ignore '{typo}' Acme Birch") == whole + left_out(0)
    }

    expect diary("--month 2026-11 --ignore sync.log Acme Birch").ends_with(left_out(0))
  })
}

test "a hard-linked file is left out only if all of its names match" with scenarios {
  with_clients(() => {
    save_at("Acme/bid.odt", "2026-12-01 09:10:00", "x")
    change_at("2026-12-01 09:10:00", () => main_host().run_function(() => {
      io.make_folders("Acme/old")
      file_details.make_hard_link("Acme/bid.odt", "Acme/old/first.odt")
    }))

    whole = december("Acme Birch")
    expect whole.ends_with("bid.odt (also named Acme/old/first.odt)\n\n{totals("0h10", "0h10")}")
    expect december("--ignore {each("old", "bid.odt")} Acme Birch") == whole + left_out(0)
    expect december("--ignore old --ignore bid.odt Acme Birch")
      .ends_with(totals("0h00", "0h00") + left_out(1))
  })
}

test "a recorded save is left out by the name that it was recorded under" with scenarios {
  with_clients(() => {
    save_at("Acme/draft.log", "2026-12-01 09:10:00", "x")
    record()
    rename_at(arrival, "Acme/draft.log", "Acme/draft.odt")
    arguments = "--ignore '*.log' Acme Birch"
    expect with_journal(arguments).ends_with(totals("0h00", "0h00") + left_out(1))
    expect december(arguments).ends_with(totals("0h10", "0h10") + left_out(0))
  })
}

test "leaving out part of a burst or of a small archive doesn't make the rest count"
    with scenarios {
  with_clients(() => {
    for n in 0..9 { save_at("Acme/logs/{n}", "2026-12-05 09:25:0{n}") }
    save_at("Acme/rfp.pdf", "2026-12-05 09:25:09")
    unpack_two_files()
    arrive_at("Acme/logs/c.pdf", arrival, dated: "2026-12-03 09:10:00", contents: "ccc")
    expect december("--ignore logs Acme Birch").contains("""
      {totals("0h00", "0h00")}{left_out(10)}

      Set aside, and not counted
        2 files unpacked, copied or moved in a machine burst within 1 s, at 2026-12-20 15:00
          2026-12-01 09:10  Acme/a.pdf
          2026-12-02 09:10  Acme/b.pdf
        1 file written in a machine burst within 10 s, at 2026-12-05 09:25
          2026-12-05 09:25  Acme/rfp.pdf
      """)
  })
}

test "nor does leaving out an original, or one of a timer's files" with scenarios {
  with_clients(() => {
    copy_bios("Birch/bios.odt", renamed: each("2026-12-01 09:10:00", "2026-12-20 16:00:00"))
    for n in 1..=5 { save_at("Acme/bid-{n}.odt", "2026-12-02 09:{n}0:00") }
    expect december("--ignore bios-final.odt --ignore bid-3.odt Acme Birch")
      .contains(totals("0h00", "0h00") + left_out(2))
  })
}

test "the count goes by each save's local date, and a future one isn't listed" with scenarios {
  with_clients(() => {
    save_at("Acme/late.log", "2027-01-01 00:04:00")
    save_at("Acme/wrong-clock.log", "2031-05-05 12:00:00")
    arguments = "--ignore '*.log' Acme Birch"
    nothing = totals("0h00", "0h00")
    expect december(arguments).ends_with(nothing + left_out(0))
    expect diary("TZ=EST5 --month 2026-12 {arguments}").ends_with(nothing + left_out(1))
    expect diary("{all_time} {arguments}").ends_with(nothing + left_out(2))
  })
}

test "the folders that weren't surveyed or read are still reported, after the count"
    with scenarios {
  with_clients(() => {
    save_at("Birch/logs/a", "2026-12-01 09:10:00", "x")
    record()
    save_at("Acme/logs/b", "2026-12-01 09:20:00", "xx")
    main_host().run_function(() => file_details.chmod("Acme/logs", 0))
    run = run_command("--month 2026-12 --journal journal --ignore logs Acme")
    expect run.exit_code == 1
    expect run.stdout.contains("  Acme  0h00{left_out(0)}\n\nIn the journal, but not surveyed\n")
    expect run.stdout.contains("couldn't be read\n  Acme/logs: access is denied\n")
  })
}

test "a folder that's missing doesn't stop the recording of the others" with scenarios {
  with_tool(() => {
    write_file("Acme/sync.log", "a")
    expect run_command("--record --journal journal Gone Acme") == CommandResult {
      exit_code: 1,
      stderr: "sittings: couldn't read \"Gone\": no such file or folder\n",
    }

    expect recorded_paths() == ["sync.log"]
    expect diary("{all_time} --journal journal --ignore '*.log' Acme")
      == "{nothing_left}{left_out(1)}"
  })
}

test "a journal inside a project is still refused when another folder is missing" with scenarios {
  with_tool(() => {
    write_file("Acme/bid.odt", "a")
    before = disk_listing()
    expect is_refused("--record --journal Acme/journal Gone Acme", "inside")
    expect disk_listing() == before
  })
}

// Only the first of these can be opened.
table Folder | path: Str {
  sound      | "sound"
  missing    | "missing"
  file       | "file"
  in_file    | "in_file/client"
  looped     | "looped"
  locked     | "locked"
  unlisted   | "unlisted"
  in_locked  | "in_locked/client"
}

fn make_odd_folders() {
  for name in "sound/a locked/b unlisted/c in_locked/client/d file in_file Birch/letter".words() {
    write_file(name, name)
  }

  main_host().run_function(() => file_details.make_symlink("looped", "looped"))
}

// Runs a command while some of those folders have lost their permissions.
fn run_locked_out(arguments: Str) -> CommandResult {
  main_host().run_function(() => {
    file_details.chmod("locked", 0)
    file_details.chmod("unlisted", 0o300)
    file_details.chmod("in_locked", 0)
  })

  run = run_command(arguments)
  main_host().run_function(() => {
    for name in ["locked", "unlisted", "in_locked"] { file_details.chmod("./{name}", 0o700) }
  })

  run
}

test "a recording has every folder that can be opened, and names the others" with scenarios {
  with_tool(() => {
    make_odd_folders()
    before = disk_listing()
    named = [each(Folder.all), each(Folder.all)]
    operands = named.map(folder => folder.path).join(" ")
    expect run_locked_out(operands).exit_code == (if named.all(it => it is :sound) { 0 } else { 2 })

    run = run_locked_out("--record --journal journal {operands}")
    for folder in named {
      expect run.stderr.contains(folder.path) == (folder is not :sound)
    }

    if named.has(:sound) {
      expect run.exit_code == Int(named[0] != named[1]) and recorded_paths() == ["a"]
    } else {
      expect run.exit_code == 2 and disk_listing() == before
    }
  })
}

test "a journal is refused inside a named folder, even one that can't be opened" with scenarios {
  with_tool(() => {
    make_odd_folders()
    before = disk_listing()
    folder = each(Folder.all).path
    journal = "{folder}{each("", "/journal", "/old/journal")}"
    run = run_locked_out("--record --journal {journal} Birch {folder}")
    expect run.exit_code == 2 and run.stderr.contains("is inside a project's folder")
    expect disk_listing() == before
  })
}

const last_operation = 80

// Runs a command, and makes a change just before its file operation with that number.
fn run_during(
  operation: Int,
  arguments: Str,
  change: concurrent fn() fails io.Error,
) -> CommandResult {
  (run, changed) = sim.pause_at_file_operation(
    operation,
    1m,
    () => run_command(arguments),
    _ => main_host().run_function(() => change() catch e { panic("the change failed: {e}") }),
  )

  if operation == last_operation { expect changed is none }  // So no operation was left out.
  run
}

test "a folder that goes during a recording doesn't take the others' saves" with scenarios {
  with_clients(() => {
    save_at("Acme/a", "2026-12-01 09:00:00")
    save_at("Birch/b", "2026-12-01 09:10:00")
    run = run_during(each(1..=last_operation), recording, () => io.rename("Acme", "Gone"))
    expect recorded_paths() == (if run.exit_code == 0 { ["a", "b"] } else { ["b"] })
    expect run.exit_code == Int(run.stderr.contains("Acme"))
  })
}

// The letter is given the inode that the old log had.
fn replace_log_and_write_letter() {
  io.save("Acme/a.log", "a new log")
  io.save("Birch/letter.odt", "her letter")
}

test "a new file isn't recorded as a name of one that was replaced during the scan" with scenarios {
  with_clients(() => {
    save_at("Acme/a.log", "2026-12-01 09:10:00", "x")
    expect run_during(each(1..=last_operation), recording, replace_log_and_write_letter).exit_code
      == 0
    if scenarios.read_file("Birch/letter.odt") is none { return }
    record()

    // The old log has a save in the journal if the first recording saw it.
    old_logs = recorded_paths().count(path => path == "a.log") - 1
    expect with_journal("--ignore '*.log' Acme Birch")
      .ends_with(totals("0h00", "0h00") + left_out(old_logs))
    text = diary("--journal journal --from 2026-12-01 Acme Birch")
    expect not text.contains("also named")
    expect text.cut_text("\n  Birch  ").1 is some(birch) and birch.contains("  letter.odt\n")
  })
}

// Surveys up to today, and makes the change before each file operation in turn.
fn survey_during(change: concurrent fn() fails io.Error) -> Text {
  run = run_during(each(1..=last_operation), "--from 2026-12-01 --trust-dates Acme Birch", change)
  expect run.exit_code == 0
  run.stdout
}

fn link_bid() {
  save_at("Acme/bid.odt", "2026-12-01 09:10:00", "x")
  main_host().run_function(() => file_details.make_hard_link("Acme/bid.odt", "Birch/shared.odt"))
}

test "a hard-linked file that's saved during the scan is still one piece of evidence"
    with scenarios {
  with_clients(() => {
    link_bid()
    text = survey_during(() => io.open_to_write("Acme/bid.odt").add("more"))
    expect text.contains("  bid.odt (also named Birch/shared.odt)\n\n{totals("0h10", "0h10")}")
  })
}

test "if one of its names is replaced then, it's seen as it was or as it is" with scenarios {
  with_clients(() => {
    link_bid()
    text = survey_during(() => io.save("Acme/bid.odt", "a new bid"))
    expect text.contains(
      if text.contains("also named") {
        totals("0h10", "0h10")
      } else {
        totals("0h20", "0h10", "0h10")
      }
    )
  })
}

test "a file that's moved during the scan counts once" with scenarios {
  with_clients(() => {
    save_at("Acme/bid.odt", "2026-12-01 09:10:00", "x")
    text = survey_during(() => io.rename("Acme/bid.odt", "Birch/bid.odt"))
    expect text.count("bid.odt") == 1 and text.contains("Whole period  total 0h10")
  })
}

test "a new folder isn't taken for one that was removed during the scan" with scenarios {
  with_clients(() => {
    save_at("Acme/old/a", "2026-12-01 09:10:00", "x")
    save_at("Acme/z", "2026-12-01 09:20:00", "xx")
    text = survey_during(() => {
      io.remove_tree("Acme/old")
      io.make_folders("Birch/new")
      io.save("Birch/new/letter.odt", "her letter")
      io.save("Acme/z", "saved again")
    })

    // If the scan saw that last save, it had still to reach Birch.
    expect text.contains("new/letter.odt") or text.contains("09:20  z\n")
  })
}

test "a second --journal is refused, and nothing changes" with scenarios {
  with_tool(() => {
    write_file("Acme/bid.odt", "a")
    for name in ["old", "new"] { write_file(name, "") }
    before = disk_listing()
    expect is_refused("{each("", "--record")} --journal old --journal new Acme", "--journal")
    expect disk_listing() == before
  })
}

test "a command takes one journal and no more, however and wherever they're given" with scenarios {
  with_tool(() => {
    write_file("Acme/bid.odt", "a")
    for name in ["old", "new"] { write_file(name, "") }
    before = disk_listing()
    options = List.filled_by(each(1..=3), _ => each("--journal old", "--journal=new"))
    command = "{options[0]} {each("", "--record")} Acme {options[1..].join(" ")}"
    if options.size == 1 {
      expect run_command(command).exit_code == 0
    } else {
      expect is_refused(command, "--journal") and disk_listing() == before
    }
  })
}

test "any other option that's given twice has its last value" with scenarios {
  with_clients(() => {
    save_at("Acme/bid.odt", "2026-12-01 09:10:00", "x")
    expect december("--lead 5 --lead 7 Acme Birch").ends_with(totals("0h07", "0h07"))
  })
}

test "the help doesn't offer to repeat --journal" with scenarios {
  with_tool(() => {
    help = run_command("--help")
    expect help.exit_code == 0 and help.stdout.contains("saves that have been recorded\n")
  })
}
