// The diary: its days, sittings and totals, and how they are printed.
import file_details
import server/scenarios { CommandResult, main_host, run_command, write_file }
import /src/main { with_tool }
import ./harness { disk_listing, diary, save_at, with_clients }

test "last month's diary, by day and client" with scenarios {
  with_tool(() => {
    save_at("acme/outline.odt", "2027-02-01 09:10:00")
    save_at("acme/costs/budget.ods", "2027-02-01 09:35:40")
    save_at("birch/letter.odt", "2027-02-01 09:50:00")
    save_at("acme/summary.odt", "2027-02-02 00:04:00")
    save_at("acme/january.odt", "2027-01-15 12:00:00")
    save_at("birch/wrong-clock.odt", "2031-05-05 12:00:00")
    main_host()
      .run_function(() => file_details.make_hard_link("acme/outline.odt", "birch/shared.odt"))
    expect diary("acme birch") == """
      Work diary, 2027-02-01 to 2027-02-28

      Mon 2027-02-01  total 0h56
        acme  0h41
          09:00-09:35  0h35
            09:10  outline.odt (also named birch/shared.odt) (perhaps moved or copied on 2027-03-01)
            09:35  costs/budget.ods
          23:54-24:00  0h06
            00:04  summary.odt (saved on 2027-02-02)
        birch  0h15
          09:35-09:50  0h15
            09:50  letter.odt

      Tue 2027-02-02  total 0h04
        acme  0h04
          00:00-00:04  0h04
            00:04  summary.odt

      Whole period  total 1h00
        acme  0h45
        birch  0h15

      Set aside, and not counted
        1 file dated in the future
          2031-05-05 12:00  birch/wrong-clock.odt
      """
  })
}

test "the options choose the period, the pace and the zone" with scenarios {
  with_tool(() => {
    save_at("acme/a", "2027-01-15 22:00:00")
    save_at("acme/b", "2027-01-15 22:45:00")
    expect diary("acme").contains("No saves by hand were found")
    expect diary("acme --month 2027-01").contains("Fri 2027-01-15  total 0h20")
    expect diary("acme --from 2027-01-15 --gap 45 --lead 0").contains("2027-01-15  total 0h45")
    expect diary("acme --from 2027-01-01 --to 2027-01-14").contains("No saves by hand")
    expect diary("acme --from 2027-01-15 --to 2027-01-15").contains("2027-01-15  total 0h20")
    expect diary("acme --from 2027-01-01").starts_with("Work diary, 2027-01-01 to 2027-03-01")
    expect diary("acme --month 9999-12").contains("No saves by hand")
    expect diary("acme --from 2027-01-01 --to 9999-12-31").contains("Whole period  total 0h20")
    expect diary("TZ=JST-9 acme --month 2027-01").contains("Sat 2027-01-16  total 0h20")
  })
}

test "by default, a pause of half an hour is within a sitting" with scenarios {
  with_tool(() => {
    save_at("acme/a", "2027-02-01 09:00:00")
    save_at("acme/b", "2027-02-01 09:30:00")
    save_at("acme/c", "2027-02-01 10:01:00")
    expect diary("acme").contains("08:50-09:30  0h40")
      and diary("acme").contains("09:51-10:01  0h10")
  })
}

test "a sitting with no minutes at midnight ends the day before" with scenarios {
  with_tool(() => {
    save_at("acme/a", "2027-02-02 00:00:00")
    expect diary("acme --lead 0").contains("2027-02-01  total 0h00\n  acme  0h00\n    24:00-24:00")
  })
}

test "a day that the clocks skip isn't in the diary" with scenarios {
  with_tool(() => {
    save_at("acme/a", "2027-02-10 10:04:00")
    text = diary("TZ=AAA10BBB-14,J41/0,J300 acme")
    expect text.contains("Tue 2027-02-09  total 0h06")
      and text.contains("Thu 2027-02-11  total 0h04")
    expect not text.contains("2027-02-10")
  })
}

test "the hour that the clocks repeat isn't shown for two clients" with scenarios {
  with_tool(() => {
    save_at("acme/a", "2026-10-25 00:30:00")
    save_at("birch/b", "2026-10-25 01:30:00")
    expect diary("TZ=CET-1CEST,M3.5.0,M10.5.0/3 acme birch --month 2026-10").contains("""
      Sun 2026-10-25  total 0h20
        acme  0h10
          02:20-02:30  0h10
            02:30  a
        birch  0h10
          02:20 (repeated)-02:30 (repeated)  0h10
            02:30 (repeated)  b
      """)
  })
}

test "the weekday is the date's, even if midnight isn't on a whole minute" with scenarios {
  with_tool(() => {
    save_at("acme/a", "2027-02-01 09:00:00")
    expect diary("TZ=MMT0:44:30 acme").contains("Mon 2027-02-01  total 0h10")
  })
}

test "namesakes are shown as typed, and a folder that's named twice is shown once" with scenarios {
  with_tool(() => {
    write_file("Acme/bid/a.odt", "a")
    write_file("Birch/bid/b.odt", "bb")
    write_file("Cedar/c.odt", "ccc")
    before = disk_listing()
    expect run_command("--month 2021-02 Acme/bid Birch/bid Cedar/ Acme/bid") == CommandResult {
      stdout: """
        Work diary, 2021-02-01 to 2021-02-28

        No saves by hand were found in this period.

        Whole period  total 0h00
          Acme/bid  0h00
          Birch/bid  0h00
          Cedar  0h00

        Warning: a file keeps only the time of its last save, so later saves erase earlier evidence.
        Work on a file that you saved again, even after this period, is missing here, and so are
        reading, calls and meetings. File times don't say who saved, either. Check this against your
        calendar before you bill it.

        """,
    }

    expect disk_listing() == before
  })
}

test "a name can't forge a line or control the terminal" with scenarios {
  with_tool(() => {
    save_at("acme/a\nb\u{1b}", "2027-02-01 09:00:00")
    expect diary("acme").contains("09:00  a\u{fffd}b\u{fffd}\n")
  })
}

test "nor can the name of a project, or of a file that's set aside" with scenarios {
  with_tool(() => {
    save_at("a\u{1b}/b\n.bak", "2027-02-01 09:00:00")
    text = diary("a\u{1b}")
    expect text.contains("\n  a\u{fffd}  0h00\n") and text.ends_with("a\u{fffd}/b\u{fffd}.bak")
  })
}

test "the warning speaks of recording only if there's a journal" with scenarios {
  with_clients(() => {
    write_file("journal", "")
    text = run_command("--journal journal Acme").stdout
    expect text.contains("later saves erase earlier evidence unless it was recorded first")
    plain = run_command("Acme").stdout
    expect not plain.contains("record")
    cautions = plain.cut_text("is missing here").1 else panic("the warning has other cautions")
    expect text.ends_with(cautions)
  })
}
