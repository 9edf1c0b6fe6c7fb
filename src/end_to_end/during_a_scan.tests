// Files and folders that change while a command is scanning them.
import file_details
import io
import sim
import server/scenarios { CommandResult, main_host, run_command }
import ./harness {
  diary, left_out, record, recorded_paths, recording, save_at, totals, with_clients, with_journal,
}

const last_operation = 80

// Runs a command, and makes a change just before its file operation with that number.
fn run_during(
  operation: Int,
  arguments: Str,
  change: concurrent fn() fails io.Error,
) -> CommandResult {
  (run, changed) = sim.pause_at_file_operation(
    operation,
    1m,
    () => run_command(arguments),
    _ => main_host().run_function(() => change() catch e { panic("the change failed: {e}") }),
  )

  if operation == last_operation { expect changed is none }  // So no operation was left out.
  run
}

// Surveys up to today, and makes the change before each file operation in turn.
fn survey_during(change: concurrent fn() fails io.Error) -> Text {
  run = run_during(each(1..=last_operation), "--from 2026-12-01 --trust-dates Acme Birch", change)
  expect run.exit_code == 0
  run.stdout
}

// The letter is given the inode that the old log had.
fn replace_log_and_write_letter() {
  io.save("Acme/a.log", "a new log")
  io.save("Birch/letter.odt", "her letter")
}

fn link_bid() {
  save_at("Acme/bid.odt", "2026-12-01 09:10:00", "x")
  main_host().run_function(() => file_details.make_hard_link("Acme/bid.odt", "Birch/shared.odt"))
}

test "a folder that goes during a recording doesn't take the others' saves" with scenarios {
  with_clients(() => {
    save_at("Acme/a", "2026-12-01 09:00:00")
    save_at("Birch/b", "2026-12-01 09:10:00")
    run = run_during(each(1..=last_operation), recording, () => io.rename("Acme", "Gone"))
    expect recorded_paths() == (if run.exit_code == 0 { ["a", "b"] } else { ["b"] })
    expect run.exit_code == Int(run.stderr.contains("Acme"))
  })
}

test "a new file isn't recorded as a name of one that was replaced during the scan" with scenarios {
  with_clients(() => {
    save_at("Acme/a.log", "2026-12-01 09:10:00", "x")
    expect run_during(each(1..=last_operation), recording, replace_log_and_write_letter).exit_code
      == 0
    if scenarios.read_file("Birch/letter.odt") is none { return }
    record()

    // The old log has a save in the journal if the first recording saw it.
    old_logs = recorded_paths().count(path => path == "a.log") - 1
    expect with_journal("--ignore '*.log' Acme Birch")
      .ends_with(totals("0h00", "0h00") + left_out(old_logs))
    text = diary("--journal journal --from 2026-12-01 Acme Birch")
    expect not text.contains("also named")
    expect text.cut_text("\n  Birch  ").1 is some(birch) and birch.contains("  letter.odt\n")
  })
}

test "a hard-linked file that's saved during the scan is still one piece of evidence"
    with scenarios {
  with_clients(() => {
    link_bid()
    text = survey_during(() => io.open_to_write("Acme/bid.odt").add("more"))
    expect text.contains("  bid.odt (also named Birch/shared.odt)\n\n{totals("0h10", "0h10")}")
  })
}

test "if one of its names is replaced then, it's seen as it was or as it is" with scenarios {
  with_clients(() => {
    link_bid()
    text = survey_during(() => io.save("Acme/bid.odt", "a new bid"))
    expect text.contains(
      if text.contains("also named") {
        totals("0h10", "0h10")
      } else {
        totals("0h20", "0h10", "0h10")
      }
    )
  })
}

test "a file that's moved during the scan counts once" with scenarios {
  with_clients(() => {
    save_at("Acme/bid.odt", "2026-12-01 09:10:00", "x")
    text = survey_during(() => io.rename("Acme/bid.odt", "Birch/bid.odt"))
    expect text.count("bid.odt") == 1 and text.contains("Whole period  total 0h10")
  })
}

test "a new folder isn't taken for one that was removed during the scan" with scenarios {
  with_clients(() => {
    save_at("Acme/old/a", "2026-12-01 09:10:00", "x")
    save_at("Acme/z", "2026-12-01 09:20:00", "xx")
    text = survey_during(() => {
      io.remove_tree("Acme/old")
      io.make_folders("Birch/new")
      io.save("Birch/new/letter.odt", "her letter")
      io.save("Acme/z", "saved again")
    })

    // If the scan saw that last save, it had still to reach Birch.
    expect text.contains("new/letter.odt") or text.contains("09:20  z\n")
  })
}
