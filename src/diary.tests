import ./helpers { at, date, zone_of }

const berlin = "CET-1CEST,M3.5.0,M10.5.0/3"

// Returns 2026's days for these saves, each a time in UTC and a project.
fn diary_of(saved: [(Str, Size)], rule: Str = "UTC0", gap: credit.Minutes = 30) -> List<Day> {
  var saves = List<credit.Save>()
  for file, (text, project) in saved { saves.push(credit.Save { at: at(text), project, file }) }
  saves.sort_by(save => save.at)
  stretches = credit.stretches(saves, credit.Pace { gap, lead: 10 })
  days(stretches, date("2026-01-01"), date("2027-01-01"), zone_of(rule))
}

fn totals(diary: [Day]) -> List<Text> { diary.map(day => "{day.date} {day.total}") }

test "close saves make one sitting, and a long pause makes another" {
  diary =
    diary_of([("2026-12-01 09:00:00", 0), ("2026-12-01 09:25:00", 0), ("2026-12-01 14:00:00", 0)])
  expect totals(diary) == ["2026-12-01 45"]
  expect diary[0].sittings.map(sitting => sitting.minutes()) == [35, 10]
  expect diary[0].sittings[0].files == [0, 1]
}

test "a minute goes to the project that's saved next" {
  diary =
    diary_of([("2026-12-01 09:00:00", 0), ("2026-12-01 09:20:00", 1), ("2026-12-01 09:25:00", 0)])
  expect diary[0].entries.get(0) == 15
  expect diary[0].entries.get(1) == 20
  expect diary[0].total == 35
}

test "of two projects saved in one minute, the second gets an entry with no time" {
  diary = diary_of([("2026-12-01 09:00:10", 1), ("2026-12-01 09:00:20", 0)])
  expect diary[0].entries.get(1) == 10
  expect diary[0].entries.get(0) == 0
}

test "a sitting is cut at local midnight, and both days show its file" {
  diary = diary_of([("2026-12-01 23:04:00", 0)], berlin)
  expect totals(diary) == ["2026-12-01 6", "2026-12-02 4"]
  expect diary.all(day => day.sittings[0].files == [0])
}

test "saves in a day's first minute belong to the day before" {
  diary = diary_of([("2026-12-02 00:00:10", 0), ("2026-12-02 00:00:20", 1)])
  expect totals(diary) == ["2026-12-01 10"]
  expect diary[0].entries.size == 2
}

test "saves outside the period earn only the minutes inside it" {
  diary =
    diary_of([("2025-12-31 23:50:00", 0), ("2026-01-01 00:15:00", 0), ("2027-01-01 00:03:00", 0)])
  expect totals(diary) == ["2026-01-01 15", "2026-12-31 7"]
}

test "a day when the clocks change has 23 or 25 hours" {
  spring = [("2026-03-28 23:00:00", Size(0)), ("2026-03-29 22:00:00", Size(0))]
  expect totals(diary_of(spring, berlin, 1440)) == ["2026-03-28 10", "2026-03-29 1380"]

  autumn = [
    ("2026-10-24 22:00:00", Size(0)),
    ("2026-10-25 12:00:00", Size(0)),
    ("2026-10-25 23:00:00", Size(0)),
  ]
  expect totals(diary_of(autumn, berlin, 1440)) == ["2026-10-24 10", "2026-10-25 1500"]
}
