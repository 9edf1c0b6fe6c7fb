// The journal as a file: how it is made, refused and kept whole.
import file_details
import io
import unix
import server/scenarios { CommandResult, main_host, run_command, write_file }
import /src/journal_format
import /src/main { with_tool }
import ./harness {
  all_time, left_out, disk_listing, is_refused, record, recorded_paths, recording, save_at,
  save_bid, with_clients,
}

const surveying = "--journal journal --month 2026-12 Acme Birch"

fn metadata(path: Path) -> unix.Metadata {
  main_host().run_function(() => file_details.metadata_of(io.open(path)))
}

// The journal has a save that the disk has lost, and each folder has one that it lacks.
fn with_unrecorded_saves(scene: fn()) {
  with_clients(() => {
    save_bid(replaces: false)
    save_at("Birch/letter.odt", "2026-12-01 09:20:00")
    scene()
  })
}

test "a recording makes a private journal, and leaves it alone if nothing is new" with scenarios {
  with_clients(() => {
    record()
    expect (metadata("journal").mode & 0o777) == 0o600 and recorded_paths().is_empty()
    save_at("Acme/bid.odt", "2026-12-01 09:10:00")
    record()
    expect (metadata("journal").mode & 0o777) == 0o600 and recorded_paths() == ["bid.odt"]
    before = metadata("journal")
    scenarios.move_clock(10m)
    record()
    expect metadata("journal").changed == before.changed
  })
}

test "a recording keeps every save, whatever its name, and a survey leaves it so" with scenarios {
  with_tool(() => {
    write_file("Acme/-draft.odt", "a")
    write_file("Birch/sync.log", "bb")
    record()
    expect recorded_paths() == ["-draft.odt", "sync.log"]

    before = disk_listing()
    warning = """
      Warning: later saves erase earlier evidence unless it was recorded first.
      Work on a file that you saved again before a recording saw it is missing here, and so are
      reading, calls and meetings. File times don't say who saved, either. Check this against your
      calendar before you bill it.
      """
    expect run_command("--month 2020-02 --journal journal Acme") == CommandResult {
      stdout: """
        Work diary, 2020-02-01 to 2020-02-29

        No saves by hand were found in this period.

        Whole period  total 0h00
          Acme  0h00

        {warning}

        """,
    }

    patterns = "--ignore '-draft*' --ignore '*.log' --ignore 'sync*'"
    expect run_command("{all_time} --journal journal {patterns} Birch Acme") == CommandResult {
      stdout: """
        Work diary, 1970-01-01 to 2099-12-31

        No saves by hand were found in this period.

        Whole period  total 0h00
          Birch  0h00
          Acme  0h00{left_out(2)}

        {warning}

        """,
    }

    expect disk_listing() == before
  })
}

test "a journal that can't be written ends a recording with 3" with scenarios {
  with_clients(() => {
    save_at("Acme/a", "2026-12-01 09:00:00")
    record()
    save_at("Acme/b", "2026-12-01 09:10:00")
    expect run_command("--record --journal missing/journal Acme").exit_code == 3
    main_host().run_function(() => file_details.chmod("journal", 0o400))
    expect run_command(recording).exit_code == 3
    main_host().run_function(() => file_details.chmod("journal", 0o600))
    main_host().edit_disk(disk => disk.free_bytes = 0)
    expect run_command(recording).exit_code == 3
    expect recorded_paths() == ["a"]
  })
}

test "a journal that's in a project, or isn't one, is refused and nothing changes" with scenarios {
  with_clients(() => {
    for name in ["Acme/empty", "Acme/linked"] { write_file(name, "") }
    write_file("letter", "Dear Sir")
    write_file("damaged", "{journal_format.header}Dear Sir")
    main_host().run_function(() => {
      file_details.make_symlink("Acme/empty", "to-file")
      file_details.make_symlink("Acme/missing", "to-nothing")
      file_details.make_symlink("Birch", "to-folder")
      file_details.make_hard_link("Acme/linked", "hard-link")
      file_details.make_pipe("pipe", 0o600)
    })

    before = disk_listing()
    command = each("--record Acme Birch --journal", "Acme Birch --journal")
    for inside in "Acme/journal to-file to-nothing to-folder/journal hard-link Birch".words() {
      expect is_refused("{command} {inside}", "is inside a project's folder")
    }

    expect is_refused("--record to-folder --journal Birch/journal", "is inside a project's folder")
    for other in ["letter", "pipe", "."] {
      expect is_refused("{command} {other}", "isn't a journal")
    }

    expect is_refused("{command} damaged", "is a damaged journal")
    expect is_refused("Acme Birch --journal missing", "no such file or folder")
    expect disk_listing() == before
  })
}

// Just one save is new, since a fault in the scan rightly leaves the others recorded.
test "a kill, a power cut or a failing disk leaves the old journal or the new" with scenarios {
  with_clients(() => {
    save_bid(replaces: false)
    scenarios.check_all_or_nothing(recording)
  })
}

test "a first recording that fails leaves no journal, or a usable one" with scenarios {
  with_unrecorded_saves(() => {
    scenarios.remove_file("journal")
    scenarios.check_all_or_nothing(recording, reads: [surveying])
  })
}

test "two recordings at once both get their saves in" with scenarios {
  with_unrecorded_saves(() => {
    if each(false, true) { scenarios.remove_file("journal") }
    scenarios.check_concurrent(
      "--record --journal journal Acme",
      "--record --journal journal Birch",
    )
  })
}

test "a survey works during a recording" with scenarios {
  with_unrecorded_saves(() => {
    (paused, other) = each((recording, surveying), (surveying, recording))
    scenarios.check_concurrent(paused, other)
  })
}
