// Saves that a program made by itself, known by their names or their rhythm.
import server/scenarios
import /src/main { with_tool }
import ./harness { arrive_now, diary, record, save_at, totals, with_clients, with_journal }

test "automatic saves don't keep a sitting going" with scenarios {
  with_tool(() => {
    save_at("acme/bid.odt", "2027-02-01 09:00:00")
    for n in 1..=5 { save_at("acme/history/bid-{n}.odt", "2027-02-01 09:{n}0:00") }
    save_at("acme/.~lock.bid.odt#", "2027-02-01 09:55:00")
    expect diary("acme").contains("2027-02-01  total 0h10")
    expect diary("acme").contains("5 files in a numbered series that was saved on a timer")
    expect diary("acme").contains("1 file with the name of an autosave")
  })
}

test "copying a folder doesn't turn its automatic saves into work" with scenarios {
  with_tool(() => {
    for n in 1..=5 { save_at("acme/v1/bid-{n}.odt", "2027-02-01 09:{n}0:00") }
    for n in 1..=5 {
      arrive_now("acme/v2/bid-{n}.odt", dated: "2027-02-01 09:{n}0:00")
    }

    expect diary("acme").contains("Whole period  total 0h00")
    expect diary("acme --trust-dates").contains("Whole period  total 0h00")
  })
}

test "two documents that are left open don't hide each other's timers" with scenarios {
  with_tool(() => {
    for n in 1..=5 {
      save_at("acme/volume1-{n}.odt", "2027-02-01 09:{n}0:00")
      save_at("acme/volume2-{n}.odt", "2027-02-01 09:{n}1:13")
    }

    expect diary("acme").contains("Whole period  total 0h00")
  })
}

test "her own save among a timer's earns only its own minutes" with scenarios {
  with_tool(() => {
    for n in 1..=5 { save_at("acme/bid-{n}.odt", "2027-02-01 09:{n}0:00") }
    save_at("acme/bid-2027.odt", "2027-02-01 09:33:20")
    expect diary("acme").contains("  acme  0h10\n    09:23-09:33  0h10\n")
  })
}

test "a log that's rewritten on a timer isn't billed" with scenarios {
  with_clients(() => {
    for n in 0..5 {
      when = "2026-12-01 09:{n}0:00"
      save_at("Acme/sync.log", when, "x".repeat(n + 1))
      record()
      if n == 3 { expect with_journal().ends_with(totals("0h40", "0h40")) }
    }

    expect with_journal("Acme Birch --all").ends_with("""
      {totals("0h00", "0h00")}

      Set aside, and not counted
        5 files rewritten on a timer
          2026-12-01 09:00  Acme/sync.log
          2026-12-01 09:10  Acme/sync.log
          2026-12-01 09:20  Acme/sync.log
          2026-12-01 09:30  Acme/sync.log
          2026-12-01 09:40  Acme/sync.log
      """)
  })
}
