// Dates that are in the future, or were when they were set.
import server/scenarios
import /src/main { with_tool }
import ./harness {
  arrival, arrive_at, arrive_now, change_at, december, diary, record, rename_at, totals,
  with_clients, with_journal,
}

test "a date that was set ahead doesn't count once it has passed" with scenarios {
  with_tool(() => {
    scenarios.move_clock(-24h * 60)
    arrive_now("acme/deadline.odt", dated: "2027-02-01 09:00:00")
    arrive_now("acme/renewal.odt", dated: "2027-03-01 12:00:00")
    scenarios.move_clock(24h * 60)
    expect diary("acme --from 2027-02-01").ends_with("""
      Whole period  total 0h00
        acme  0h00

      Set aside, and not counted
        1 file given a date that was then in the future
          2027-02-01 09:00  acme/deadline.odt
        1 file dated in the future
          2027-03-01 12:00  acme/renewal.odt
      """)
    expect diary("acme --from 2027-02-01 --trust-dates") == diary("acme --from 2027-02-01")
  })
}

test "a rename doesn't hide that a recorded date was set ahead" with scenarios {
  with_clients(() => {
    arrive_at(
      "Acme/plan.odt",
      "2026-12-01 09:00:00",
      dated: "2026-12-05 09:10:00",
      contents: "plan",
    )
    change_at("2026-12-01 09:00:00", record)
    rename_at(arrival, "Acme/plan.odt", "Acme/final.odt")
    expect with_journal().ends_with("""
      {totals("0h00", "0h00")}

      Set aside, and not counted
        1 file given a date that was then in the future
          2026-12-05 09:10  Acme/plan.odt
      """)
    expect december("Acme Birch").ends_with(totals("0h10", "0h10"))
  })
}
