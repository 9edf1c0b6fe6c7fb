// What a survey makes of the saves in a journal.
import file_details
import io
import server/scenarios { main_host }
import ./harness {
  arrival, arrive_now, december, diary, disk_listing, record, rename_at, save_at, save_bid, totals,
  with_clients, with_journal,
}

test "a later save doesn't erase one that was recorded" with scenarios {
  with_clients(() => {
    save_bid(replaces: each(false, true))
    expected = """
      Work diary, 2026-12-01 to 2026-12-31

      Tue 2026-12-01  total 0h58
        Acme  0h58
          09:00-09:58  0h58
            09:10  bid.odt (from the journal)
            09:35  bid.odt (from the journal)
            09:58  bid.odt

      {totals("0h58", "0h58")}
      """
    before = disk_listing()
    expect with_journal() == expected
    expect disk_listing() == before
    expect with_journal("Acme Birch --gap 20").ends_with(totals("0h30", "0h30"))
    expect december("Acme Birch").ends_with(totals("0h10", "0h10"))

    record()
    recorded = scenarios.read_file_bytes("journal")
    record()
    expect scenarios.read_file_bytes("journal") == recorded
    expect with_journal() == expected

    scenarios.remove_file("Acme/bid.odt")
    expect with_journal() == expected.replace("bid.odt\n", "bid.odt (from the journal)\n")
  })
}

test "a project is known by its real path, and one that isn't named is only listed" with scenarios {
  with_clients(() => {
    save_at("Birch/letter.odt", "2026-12-01 09:20:00")
    save_bid(replaces: false)
    save_at("Birch/letter.odt", "2027-01-04 09:00:00")
    expect with_journal().ends_with(totals("0h58", "0h48", "0h10"))
    expect with_journal().contains("2026-12-01  total 0h58")

    birch = main_host().run_function(() => io.real_path("Birch"))
    alone = with_journal("Acme")
    expect alone.ends_with("  Acme  0h58\n\nIn the journal, but not surveyed\n  {birch}")
    expect with_journal("{birch}/../Acme/") == alone
    main_host().run_function(() => file_details.make_symlink("Acme", "Link"))
    expect with_journal("Link") == alone.replace("Acme", "Link")
    expect not diary("--journal journal --month 2027-01 Acme").contains("not surveyed")
  })
}

test "recorded files that are moved to another client stay with the first" with scenarios {
  with_clients(() => {
    names = ["a.odt", "b.odt", "c.odt"]
    for day, name in names { save_at("Acme/{name}", "2026-12-0{day + 1} 09:10:00") }
    record()
    for name in names { rename_at(arrival, "Acme/{name}", "Birch/{name}") }
    record()
    expect with_journal().ends_with(totals("0h30", "0h30"))
    for name in names {
      expect with_journal().contains("09:10  {name} (from the journal)\n")
    }

    expect december("Acme Birch").contains(totals("0h00", "0h00"))
  })
}

test "recorded files that are restored still count, and are still on the disk" with scenarios {
  with_clients(() => {
    for day in 1..=3 {
      save_at("Acme/bid/{"a".repeat(day)}", "2026-12-0{day} 09:10:00")
    }

    record()
    before = with_journal()
    expect before.ends_with(totals("0h30", "0h30")) and not before.contains("(")
    expect with_journal("Acme Birch Acme/bid") == "{before}\n  bid  0h00"
    rename_at(arrival, "Acme", "Old")
    for day in 1..=3 {
      arrive_now("Acme/bid/{"a".repeat(day)}", dated: "2026-12-0{day} 09:10:00")
    }

    expect with_journal() == before
  })
}
