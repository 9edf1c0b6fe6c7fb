// The saves that --ignore leaves out.
import file_details
import io
import server/scenarios { main_host, run_command, write_file }
import /src/main { with_tool }
import ./harness {
  all_time, arrival, arrive_at, change_at, copy_bios, december, diary, is_refused, left_out,
  nothing_left, record, rename_at, save_at, totals, unpack_two_files, with_clients, with_journal,
}

test "--ignore leaves out the files that match, in every project" with scenarios {
  with_tool(() => {
    write_file("Acme/sync.log", "a")
    write_file("Acme/bids/upload.log", "bb")
    write_file("Birch/.log", "ccc")
    expect diary("{all_time} --ignore '*.log' Acme Birch")
      == "{nothing_left}\n  Birch  0h00{left_out(3)}"
  })
}

test "a save that's left out is counted once, and not even --all lists it" with scenarios {
  with_tool(() => {
    write_file("Acme/2026/Private/tax/return.odt", "a")
    write_file("Acme/Private/invoice-may.ods", "bb")
    write_file("Acme/inv-.ods", "ccc")
    write_file("Acme/Private/notes.bak", "dddd")
    expect diary("{all_time} --all --ignore Private --ignore 'inv*-*.ods' Acme")
      == "{nothing_left}{left_out(4)}"
  })
}

test "an empty pattern, one with a slash, or any in a recording is refused" with scenarios {
  with_tool(() => {
    write_file("Acme/logs/sync.log", "a")
    for wrong in ["'logs/*.log'", "logs/", "''", "a --ignore ''"] {
      expect is_refused("--ignore {wrong} Acme", "--ignore")
    }

    expect is_refused("--record --journal journal --ignore '*.log' Acme", "--record")
  })
}

test "a log that's left out takes no minutes from another client" with scenarios {
  with_clients(() => {
    for number, clock in ["09:00", "09:07", "09:10", "09:25", "09:35", "09:41", "10:02"] {
      is_hers = clock == "09:10" or clock == "09:35"
      save_at(
        if is_hers { "Birch/letter.odt" } else { "Acme/sync.log" },
        "2026-12-01 {clock}:00",
        "x".repeat(number + 1),
      )
      record()
    }

    expect with_journal().ends_with(totals("1h12", "0h59", "0h13"))
    expect with_journal("--ignore '*.log' Acme Birch") == """
      Work diary, 2026-12-01 to 2026-12-31

      Tue 2026-12-01  total 0h35
        Birch  0h35
          09:00-09:35  0h35
            09:10  letter.odt (from the journal)
            09:35  letter.odt

      {totals("0h35", "0h00", "0h35")}{left_out(5)}
      """
  })
}

test "a save that's left out doesn't hold a sitting together" with scenarios {
  with_clients(() => {
    save_at("Acme/a.odt", "2026-12-01 09:10:00", "x")
    save_at("Acme/sync.log", "2026-12-01 09:35:00", "xx")
    save_at("Acme/b.odt", "2026-12-01 10:00:00", "xxx")
    expect december("--ignore sync.log Acme Birch").ends_with("""
        Acme  0h20
          09:00-09:10  0h10
            09:10  a.odt
          09:50-10:00  0h10
            10:00  b.odt

      {totals("0h20", "0h20")}{left_out(1)}
      """)
    whole = december("Acme Birch")
    expect whole.ends_with(totals("1h00", "1h00"))
    for typo in ["*.LOG", "sync", "sync.lo?", "Acme", "-sync.log"] {
      expect december("--ignore '{typo}' Acme Birch") == whole + left_out(0)
    }

    expect diary("--month 2026-11 --ignore sync.log Acme Birch").ends_with(left_out(0))
  })
}

test "a hard-linked file is left out only if all of its names match" with scenarios {
  with_clients(() => {
    save_at("Acme/bid.odt", "2026-12-01 09:10:00", "x")
    change_at("2026-12-01 09:10:00", () => main_host().run_function(() => {
      io.make_folders("Acme/old")
      file_details.make_hard_link("Acme/bid.odt", "Acme/old/first.odt")
    }))

    whole = december("Acme Birch")
    expect whole.ends_with("bid.odt (also named Acme/old/first.odt)\n\n{totals("0h10", "0h10")}")
    expect december("--ignore {each("old", "bid.odt")} Acme Birch") == whole + left_out(0)
    expect december("--ignore old --ignore bid.odt Acme Birch")
      .ends_with(totals("0h00", "0h00") + left_out(1))
  })
}

test "a recorded save is left out by the name that it was recorded under" with scenarios {
  with_clients(() => {
    save_at("Acme/draft.log", "2026-12-01 09:10:00", "x")
    record()
    rename_at(arrival, "Acme/draft.log", "Acme/draft.odt")
    arguments = "--ignore '*.log' Acme Birch"
    expect with_journal(arguments).ends_with(totals("0h00", "0h00") + left_out(1))
    expect december(arguments).ends_with(totals("0h10", "0h10") + left_out(0))
  })
}

test "leaving out part of a burst or of a small archive doesn't make the rest count"
    with scenarios {
  with_clients(() => {
    for n in 0..9 { save_at("Acme/logs/{n}", "2026-12-05 09:25:0{n}") }
    save_at("Acme/rfp.pdf", "2026-12-05 09:25:09")
    unpack_two_files()
    arrive_at("Acme/logs/c.pdf", arrival, dated: "2026-12-03 09:10:00", contents: "ccc")
    expect december("--ignore logs Acme Birch").contains("""
      {totals("0h00", "0h00")}{left_out(10)}

      Set aside, and not counted
        2 files unpacked, copied or moved in a machine burst within 1 s, at 2026-12-20 15:00
          2026-12-01 09:10  Acme/a.pdf
          2026-12-02 09:10  Acme/b.pdf
        1 file written in a machine burst within 10 s, at 2026-12-05 09:25
          2026-12-05 09:25  Acme/rfp.pdf
      """)
  })
}

test "nor does leaving out an original, or one of a timer's files" with scenarios {
  with_clients(() => {
    copy_bios("Birch/bios.odt", renamed: each("2026-12-01 09:10:00", "2026-12-20 16:00:00"))
    for n in 1..=5 { save_at("Acme/bid-{n}.odt", "2026-12-02 09:{n}0:00") }
    expect december("--ignore bios-final.odt --ignore bid-3.odt Acme Birch")
      .contains(totals("0h00", "0h00") + left_out(2))
  })
}

test "the count goes by each save's local date, and a future one isn't listed" with scenarios {
  with_clients(() => {
    save_at("Acme/late.log", "2027-01-01 00:04:00")
    save_at("Acme/wrong-clock.log", "2031-05-05 12:00:00")
    arguments = "--ignore '*.log' Acme Birch"
    nothing = totals("0h00", "0h00")
    expect december(arguments).ends_with(nothing + left_out(0))
    expect diary("TZ=EST5 --month 2026-12 {arguments}").ends_with(nothing + left_out(1))
    expect diary("{all_time} {arguments}").ends_with(nothing + left_out(2))
  })
}

test "the folders that weren't surveyed or read are still reported, after the count"
    with scenarios {
  with_clients(() => {
    save_at("Birch/logs/a", "2026-12-01 09:10:00", "x")
    record()
    save_at("Acme/logs/b", "2026-12-01 09:20:00", "xx")
    main_host().run_function(() => file_details.chmod("Acme/logs", 0))
    run = run_command("--month 2026-12 --journal journal --ignore logs Acme")
    expect run.exit_code == 1
    expect run.stdout.contains("  Acme  0h00{left_out(0)}\n\nIn the journal, but not surveyed\n")
    expect run.stdout.contains("couldn't be read\n  Acme/logs: access is denied\n")
  })
}
