// Copies that kept their dates, on the disk and in a journal.
import file_details
import server/scenarios { main_host }
import /src/main { with_tool }
import ./harness {
  arrival, arrive_at, arrive_now, change_at, copy_bios, december, diary, record, rename_at, save_at,
  totals, with_clients, with_journal,
}

// She saves the bios and they're recorded. An archive later gives Birch a copy with that date.
fn zip_bios(copy_date: Str) {
  saved = "2026-12-01 09:10:21.7"
  save_at("Acme/bios.odt", saved, "bios")
  record()
  arrive_at("Birch/bios.odt", arrival, dated: "2026-12-01 {copy_date}", contents: "bios")
}

test "copies earn nothing for a second client, and are listed by date" with scenarios {
  with_tool(() => {
    save_at("birch/a", "2027-02-01 11:00:00")
    save_at("birch/b", "2027-02-01 09:00:00")
    arrive_now("cedar/a", dated: "2027-02-01 11:00:00")
    arrive_now("cedar/b", dated: "2027-02-01 09:00:00")
    expect diary("cedar birch").ends_with("""
      Whole period  total 0h20
        cedar  0h00
        birch  0h20

      Set aside, and not counted
        2 files copied from another, with the same date and size
          2027-02-01 09:00  cedar/b
          2027-02-01 11:00  cedar/a
      """)
  })
}

test "copies that arrive together don't take her original with them" with scenarios {
  with_tool(() => {
    save_at("Acme/bid.odt", "2026-12-01 09:10:00", "bid")
    for client in ["Acme", "Birch", "Cedar"] {
      arrive_at("./{client}/copy.odt", arrival, dated: "2026-12-01 09:10:00", contents: "bid")
    }

    expect december("Acme Birch Cedar").contains("""
            09:10  bid.odt

      Whole period  total 0h10
        Acme  0h10
        Birch  0h00
        Cedar  0h00

      Set aside, and not counted
        3 files unpacked, copied or moved in a machine burst within 1 s, at 2026-12-20 15:00
      """)
  })
}

test "no client is billed for a save whose original can't be told" with scenarios {
  with_tool(() => {
    for renamed in ["2026-12-20 16:00:00", "2026-12-01 09:11:01"] {
      copy_bios("Birch/bios.odt", renamed)
      expect december("Acme Birch").ends_with("""
        Whole period  total 0h00
          Acme  0h00
          Birch  0h00

        Set aside, and not counted
          2 files in several projects with the same date and size, so whose they are is unknown
            2026-12-01 09:10  Acme/bios-final.odt
            2026-12-01 09:10  Birch/bios.odt
        """)
      expect december("Acme Birch --trust-dates") == december("Acme Birch")
    }
  })
}

test "an original that changed within a minute of its save keeps its time" with scenarios {
  with_tool(() => {
    copy_bios("Birch/bios.odt", renamed: "2026-12-01 09:11:00")
    expect december("Acme Birch").ends_with("""
      Whole period  total 0h10
        Acme  0h10
        Birch  0h00

      Set aside, and not counted
        1 file copied from another, with the same date and size
          2026-12-01 09:10  Birch/bios.odt
      """)
  })
}

test "of copies in one project, the one that changed first counts" with scenarios {
  with_tool(() => {
    copy_bios("Acme/bios.odt", renamed: "2026-12-20 16:00:00")
    expect december("Acme").ends_with("""
            09:10  bios.odt (perhaps moved or copied on 2026-12-20)

      Whole period  total 0h10
        Acme  0h10

      Set aside, and not counted
        1 file copied from another, with the same date and size
          2026-12-01 09:10  Acme/bios-final.odt
      """)
  })
}

test "a recorded original keeps its names and its time when it's copied and renamed"
    with scenarios {
  with_clients(() => {
    saved = "2026-12-01 09:10:00"
    save_at("Acme/bios.odt", saved, "bios")
    change_at(saved, () => {
      main_host().run_function(() => file_details.make_hard_link("Acme/bios.odt", "Acme/team.odt"))
    })

    record()
    arrive_at("Birch/bios.odt", arrival, dated: saved, contents: "bios")
    rename_at("2026-12-20 16:00:00", "Acme/bios.odt", "Acme/final.odt")
    expect with_journal().ends_with("""
          09:00-09:10  0h10
            09:10  bios.odt (also named Acme/team.odt) (from the journal)

      {totals("0h10", "0h10")}

      Set aside, and not counted
        1 file copied from another, with the same date and size
          2026-12-01 09:10  Birch/bios.odt
      """)
    expect december("Acme Birch").contains(totals("0h00", "0h00"))
  })
}

test "a copy whose date an archive rounded down doesn't take her time" with scenarios {
  with_clients(() => {
    zip_bios(each("09:10:21", "09:10:20"))
    for options in ["", "--trust-dates", "--journal journal"] {
      expect december("{options} Acme Birch").ends_with("""
        {totals("0h10", "0h10")}

        Set aside, and not counted
          1 file copied from another, with the same date and size
            2026-12-01 09:10  Birch/bios.odt
        """)
    }

    rename_at("2026-12-20 16:00:00", "Acme/bios.odt", "Acme/final.odt")
    expect december("Acme Birch").contains(totals("0h00", "0h00"))
    expect with_journal().contains(totals("0h10", "0h10"))
  })
}

test "a file that's dated before that even second isn't a copy" with scenarios {
  with_clients(() => {
    zip_bios("09:10:19")
    expect december("Acme Birch").ends_with(totals("0h10", "0h00", "0h10"))
  })
}
