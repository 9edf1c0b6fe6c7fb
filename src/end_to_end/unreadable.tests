// Folders that are missing, or can't be opened or read.
import file_details
import server/scenarios { CommandResult, main_host, run_command, write_file }
import /src/main { with_tool }
import ./harness {
  all_time, diary, disk_listing, is_refused, left_out, nothing_left, recorded_paths, recording,
  save_at, with_clients,
}

// Only the first of these can be opened.
table Folder | path: Str {
  sound      | "sound"
  missing    | "missing"
  file       | "file"
  in_file    | "in_file/client"
  looped     | "looped"
  locked     | "locked"
  unlisted   | "unlisted"
  in_locked  | "in_locked/client"
}

fn make_odd_folders() {
  for name in "sound/a locked/b unlisted/c in_locked/client/d file in_file Birch/letter".words() {
    write_file(name, name)
  }

  main_host().run_function(() => file_details.make_symlink("looped", "looped"))
}

// Runs a command while some of those folders have lost their permissions.
fn run_locked_out(arguments: Str) -> CommandResult {
  main_host().run_function(() => {
    file_details.chmod("locked", 0)
    file_details.chmod("unlisted", 0o300)
    file_details.chmod("in_locked", 0)
  })

  run = run_command(arguments)
  main_host().run_function(() => {
    for name in ["locked", "unlisted", "in_locked"] { file_details.chmod("./{name}", 0o700) }
  })

  run
}

test "a folder that can't be read makes the diary incomplete" with scenarios {
  with_tool(() => {
    save_at("acme/locked/a", "2027-02-01 09:00:00")
    main_host().run_function(() => file_details.chmod("acme/locked", 0))
    run = run_command("acme")
    expect run.exit_code == 1
    expect run.stdout.contains("couldn't be read\n  acme/locked: access is denied\n")
    expect run.stderr == "sittings: the diary is incomplete, and lists what couldn't be read\n"
  })
}

test "a recording says what it couldn't read, and records the rest" with scenarios {
  with_clients(() => {
    save_at("Acme/locked/a", "2026-12-01 09:00:00")
    save_at("Birch/b", "2026-12-01 09:10:00")
    main_host().run_function(() => file_details.chmod("Acme/locked", 0))
    expect run_command(recording) == CommandResult {
      exit_code: 1,
      stderr: "sittings: couldn't read \"Acme/locked\": access is denied\n",
    }

    expect recorded_paths() == ["b"]
  })
}

test "a recording names the folders that it couldn't open first, in order" with scenarios {
  with_tool(() => {
    write_file("Acme/locked/a", "a")
    main_host().run_function(() => file_details.chmod("Acme/locked", 0))
    expect run_command("--record --journal journal Gone Acme Lost").stderr.lines() == [
      `sittings: couldn't read "Gone": no such file or folder`,
      `sittings: couldn't read "Lost": no such file or folder`,
      `sittings: couldn't read "Acme/locked": access is denied`,
    ]
  })
}

test "a folder that's missing doesn't stop the recording of the others" with scenarios {
  with_tool(() => {
    write_file("Acme/sync.log", "a")
    expect run_command("--record --journal journal Gone Acme") == CommandResult {
      exit_code: 1,
      stderr: "sittings: couldn't read \"Gone\": no such file or folder\n",
    }

    expect recorded_paths() == ["sync.log"]
    expect diary("{all_time} --journal journal --ignore '*.log' Acme")
      == "{nothing_left}{left_out(1)}"
  })
}

test "a recording has every folder that can be opened, and names the others" with scenarios {
  with_tool(() => {
    make_odd_folders()
    before = disk_listing()
    named = [each(Folder.all), each(Folder.all)]
    operands = named.map(folder => folder.path).join(" ")
    expect run_locked_out(operands).exit_code == (if named.all(it => it is :sound) { 0 } else { 2 })

    run = run_locked_out("--record --journal journal {operands}")
    for folder in named {
      expect run.stderr.contains(folder.path) == (folder is not :sound)
    }

    if named.has(:sound) {
      expect run.exit_code == Int(named[0] != named[1]) and recorded_paths() == ["a"]
    } else {
      expect run.exit_code == 2 and disk_listing() == before
    }
  })
}

test "a journal inside a project is still refused when another folder is missing" with scenarios {
  with_tool(() => {
    write_file("Acme/bid.odt", "a")
    before = disk_listing()
    expect is_refused("--record --journal Acme/journal Gone Acme", "inside")
    expect disk_listing() == before
  })
}

test "a journal is refused inside a named folder, even one that can't be opened" with scenarios {
  with_tool(() => {
    make_odd_folders()
    before = disk_listing()
    folder = each(Folder.all).path
    journal = "{folder}{each("", "/journal", "/old/journal")}"
    run = run_locked_out("--record --journal {journal} Birch {folder}")
    expect run.exit_code == 2 and run.stderr.contains("is inside a project's folder")
    expect disk_listing() == before
  })
}
