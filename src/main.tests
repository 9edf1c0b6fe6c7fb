// The command line. The other tests that run the whole program are in end_to_end/, by topic.
import server/scenarios { run_command, start_command, write_file }
import ./end_to_end/harness {
  december, disk_listing, is_refused, recording, save_at, totals, with_clients,
}

pub fn with_tool(scene: fn()) { scenarios.run(main, autostart: false, scene) }

test "a wrong command line is refused" with scenarios {
  with_tool(() => {
    save_at("acme/a", "2027-02-01 09:00:00")
    expect is_refused("", "FOLDER")
    expect is_refused("acme typo", "\"typo\": no such file or folder")
    expect is_refused("acme --month 2027-13", "--month")
    expect is_refused("acme --month 2027-01 --from 2027-01-01", "not both")
    expect is_refused("acme --to 2027-01-01", "--to needs --from")
    expect is_refused("acme --from 2027-01-02 --to 2027-01-01", "--from is after")
    expect is_refused("acme --gap 1441", "from 0 to 1440")
    expect is_refused("TZ=Nowhere/Land acme", "Nowhere/Land")
  })
}

test "a reader that goes away ends the tool with 141" with scenarios {
  with_tool(() => {
    process = start_command(".")
    process.close_output()
    expect process.wait_for_exit(1m) == 141
  })
}

test "--record needs a journal and its folders, and takes no other option" with scenarios {
  with_clients(() => {
    before = disk_listing()
    expect is_refused("--record Acme Birch", "--record needs --journal")
    expect is_refused("--record --journal journal typo", "no such file or folder")
    expect is_refused("{recording} --to 2026-12-01", "--to needs --from")
    others = "--month=2026-12 --from=2026-12-01 --gap=30 --lead=10 --burst=10 --trust-dates --all"
    for other in "{others} --ignore=*.log".words() {
      expect is_refused("{recording} {other}", "--record takes no option but --journal")
    }

    expect disk_listing() == before
  })
}

test "a refused command says why, and neither makes nor changes a file" with scenarios {
  with_tool(() => {
    write_file("Acme/bid.odt", "a")
    write_file("letter.odt", "Dear Sir")
    write_file("cut", "sittings journal\nDear Sir")
    before = disk_listing()
    expect is_refused("--record --journal journal Gone letter.odt", "letter.odt")
    expect is_refused("--record --journal letter.odt Acme", "isn't a journal")
    expect is_refused("--journal cut Acme", "damaged")
    expect is_refused("--record --journal journal --gap 30 Acme", "--record")
    expect disk_listing() == before
  })
}

test "a command takes one journal and no more, however and wherever they're given" with scenarios {
  with_tool(() => {
    write_file("Acme/bid.odt", "a")
    for name in ["old", "new"] { write_file(name, "") }
    before = disk_listing()
    options =
      List.filled_by(each(1..=3), _ => each("--journal old", "--journal new", "--journal=new"))
    (mode, others) = (each("", "--record"), options[1..].join(" "))
    command = each("{options[0]} {mode} Acme {others}", "{mode} {options[0]} {others} Acme")
    if options.size == 1 {
      expect run_command(command).exit_code == 0
    } else {
      expect is_refused(command, "--journal") and disk_listing() == before
    }
  })
}

test "any other option that's given twice has its last value" with scenarios {
  with_clients(() => {
    save_at("Acme/bid.odt", "2026-12-01 09:10:00", "x")
    expect december("--lead 5 --lead 7 Acme Birch").ends_with(totals("0h07", "0h07"))
  })
}

test "the help doesn't offer to repeat --journal" with scenarios {
  with_tool(() => {
    help = run_command("--help")
    expect help.exit_code == 0 and help.stdout.contains("saves that have been recorded\n")
  })
}
