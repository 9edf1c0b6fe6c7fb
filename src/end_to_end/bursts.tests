// Machine bursts and small archives, on the disk and in a journal.
import file_details
import server/scenarios { main_host }
import /src/main { with_tool }
import ./harness {
  arrival, arrive_at, arrive_now, change_at, december, diary, record, save_at, totals,
  unpack_two_files, with_clients, with_journal,
}

// Unpacks the client's package, whose files have different sizes.
fn unpack_package(when: Str) {
  change_at(when, () => {
    for n in 1..=300 {
      arrive_now("Acme/rfp/p{n}.pdf", dated: "2026-11-02 03:00:00", contents: "x".repeat(n))
    }
  })
}

// She saves three files on 1, 2 and 3 December, and they're recorded.
fn record_three_saves() {
  for day, name in ["a", "b", "c"] {
    when = "2026-12-0{day + 1} 09:10:00"
    save_at("Acme/{name}.odt", when, "x".repeat(day + 1))
  }

  record()
}

test "a burst is set aside, and doesn't join the sittings around it" with scenarios {
  with_tool(() => {
    save_at("acme/before", "2027-02-01 09:00:00")
    for n in 0..10 { save_at("acme/rfp/{n}", "2027-02-01 09:25:0{n / 4}") }
    save_at("acme/after", "2027-02-01 09:50:00")
    expect diary("acme").contains("2027-02-01  total 0h20")
    expect diary("acme").ends_with("""
      Set aside, and not counted
        10 files written in a machine burst within 3 s, at 2027-02-01 09:25
          2027-02-01 09:25  acme/rfp/0
          2027-02-01 09:25  acme/rfp/1
          2027-02-01 09:25  acme/rfp/2
          and 7 more, which --all lists
      """)
    expect diary("acme --all").ends_with("acme/rfp/9")
    expect diary("acme --burst 11").contains("2027-02-01  total 1h00")
  })
}

test "by default, a burst is ten files within ten seconds, in any folders" with scenarios {
  with_tool(() => {
    for n in 0..8 { save_at("acme/{n}", "2027-02-01 09:25:0{n}") }
    save_at("birch/.hidden", "2027-02-01 09:25:08")
    save_at("birch/last", "2027-02-01 09:25:10.001")
    expect diary("acme birch").contains("Whole period  total 0h10")
    save_at("birch/last", "2027-02-01 09:25:10")
    expect diary("acme birch").contains("Whole period  total 0h00")
  })
}

test "many names for one file aren't a burst" with scenarios {
  with_tool(() => {
    save_at("acme/a", "2027-02-01 09:00:00")
    for n in 0..20 {
      main_host().run_function(() => file_details.make_hard_link("acme/a", "acme/b{n}"))
    }

    expect diary("acme").contains("2027-02-01  total 0h10")
  })
}

test "an archive's dates count only if she says that they're hers" with scenarios {
  with_tool(() => {
    for n in 0..10 {
      arrive_now("acme/rfp/{n}", dated: "2027-02-01 1{n}:0{n * n % 7}:00")
    }

    expect diary("acme").contains("No saves by hand")
    expect diary("acme")
      .contains("10 files unpacked, copied or moved in a machine burst within 1 s, at 2027-03-01")
    expect diary("acme").ends_with("run this again with --trust-dates.")
    expect diary("acme --trust-dates").contains("2027-02-01  total 1h40")
    expect not diary("acme --trust-dates").contains("perhaps moved")
  })
}

test "a client's small archive isn't her work, whatever --burst is" with scenarios {
  with_tool(() => {
    for day in 1..=9 {
      arrive_at(
        "Acme/{"a".repeat(day)}.pdf",
        arrival,
        dated: "2026-12-0{day} 03:1{day}:00",
        contents: "x".repeat(day),
      )
    }

    expect december("Acme").ends_with("""
      Whole period  total 0h00
        Acme  0h00

      Set aside, and not counted
        9 files unpacked, copied or moved in a machine burst within 1 s, at 2026-12-20 15:00
          2026-12-01 03:11  Acme/a.pdf
          2026-12-02 03:12  Acme/aa.pdf
          2026-12-03 03:13  Acme/aaa.pdf
          and 6 more, which --all lists

      Files that arrive together with old dates usually hold someone else's work. If these are your
      own, as after a restore or a move to a new disk, run this again with --trust-dates.
      """)
    expect december("Acme --burst 200") == december("Acme")
    expect december("Acme --trust-dates").ends_with("Whole period  total 1h30\n  Acme  1h30")
  })
}

test "three old dates arrive together within two seconds, in any folders" with scenarios {
  with_tool(() => {
    arrive_at("Acme/a.pdf", arrival, dated: "2026-12-01 09:10:00", contents: "a")
    arrive_at("Acme/b.pdf", "2026-12-20 15:00:01", dated: "2026-12-02 09:10:00", contents: "bb")
    arrive_at("Birch/c.pdf", "2026-12-20 15:00:02", dated: "2026-12-03 09:10:00", contents: "ccc")
    expect december("Acme Birch").contains("Whole period  total 0h00")
    for late in ["2026-12-20 15:00:02.001", "2026-12-20 15:00:03"] {
      arrive_at("Birch/c.pdf", late, dated: "2026-12-03 09:10:00", contents: "ccc")
      expect december("Acme Birch").ends_with("total 0h30\n  Acme  0h20\n  Birch  0h10")
      expect december("Acme Birch").count(".pdf (perhaps moved or copied on 2026-12-20)") == 3
    }
  })
}

test "a hidden file helps to make the three, but her save doesn't and isn't lost" with scenarios {
  with_tool(() => {
    unpack_two_files()
    save_at("Acme/mine.odt", arrival, "mine")
    expect december("Acme").ends_with("Whole period  total 0h30\n  Acme  0h30")
    arrive_at("Acme/.listing", arrival, dated: "2026-12-03 09:10:00", contents: "ccc")
    expect december("Acme").contains("""
      Sun 2026-12-20  total 0h10
        Acme  0h10
          14:50-15:00  0h10
            15:00  mine.odt

      Whole period  total 0h10
      """)
    expect december("Acme").contains("3 files unpacked, copied or moved")
  })
}

test "a second name for a file doesn't help to make the three" with scenarios {
  with_tool(() => {
    unpack_two_files()
    change_at(arrival, () => {
      main_host().run_function(() => file_details.make_hard_link("Acme/b.pdf", "Acme/link.pdf"))
    })

    expect december("Acme").ends_with("Whole period  total 0h20\n  Acme  0h20")
    expect december("Acme").contains("link.pdf) (perhaps moved or copied on 2026-12-20)")
  })
}

test "a burst that two recordings saw is one burst, even once it's deleted" with scenarios {
  with_clients(() => {
    for n in 0..12 {
      save_at("Acme/{"a".repeat(n + 1)}", "2026-12-01 14:00:0{n / 2}")
      if n == 4 or n == 11 { record() }
    }

    for n in 1..12 { scenarios.remove_file("Acme/{"a".repeat(n + 1)}") }
    expect with_journal().contains(totals("0h00", "0h00"))
    expect with_journal().contains("12 files written in a machine burst within 6 s")
    expect december("Acme Birch").ends_with(totals("0h10", "0h10"))
  })
}

test "an archive that's unpacked over its recorded edition isn't billed" with scenarios {
  with_clients(() => {
    unpack_package("2026-11-05 12:00:00")
    record()
    unpack_package(arrival)
    arrive_at("Acme/rfp/p7.pdf", arrival, dated: "2026-12-04 03:12:00", contents: "x".repeat(301))
    arrive_at(
      "Acme/rfp/addendum.pdf",
      arrival,
      dated: "2026-12-03 03:11:00",
      contents: "x".repeat(302),
    )
    before = with_journal()
    expect before.contains("""
      {totals("0h00", "0h00")}

      Set aside, and not counted
        2 files unpacked, copied or moved in a machine burst within 1 s, at 2026-12-20 15:00
          2026-12-03 03:11  Acme/rfp/addendum.pdf
          2026-12-04 03:12  Acme/rfp/p7.pdf
      """)

    record()
    expect with_journal() == before
    for n in 1..=300 {
      if n != 7 { scenarios.remove_file("Acme/rfp/p{n}.pdf") }
    }

    expect with_journal() == before
    expect with_journal("Acme Birch --trust-dates").ends_with(totals("0h20", "0h20"))
  })
}

test "of three files that are copied in again, only the revision is set aside" with scenarios {
  with_clients(() => {
    record_three_saves()
    arrive_at("Acme/a.odt", arrival, dated: "2026-12-01 09:10:00", contents: "x")
    arrive_at("Acme/b.odt", arrival, dated: "2026-12-02 09:10:00", contents: "xx")
    arrive_at("Acme/c.odt", arrival, dated: "2026-12-10 11:00:00", contents: "revised")
    if each(false, true) { record() }
    expect with_journal().contains("""
      {totals("0h30", "0h30")}

      Set aside, and not counted
        1 file unpacked, copied or moved in a machine burst within 1 s, at 2026-12-20 15:00
          2026-12-10 11:00  Acme/c.odt
      """)
    expect with_journal("Acme Birch --trust-dates").ends_with(totals("0h40", "0h40"))
  })
}
