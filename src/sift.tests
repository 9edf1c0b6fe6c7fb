import ./helpers { file }

const rules = Rules {
  now: Moment.from_seconds(100_000),
  burst: Threshold { files: 3, window: 10s },
}

fn judged(files: [File], trusts_dates: Bool = false, burst: bursts.FileCount = 3) -> Text {
  verdicts(files, [], Rules {
    ..rules,
    burst: Threshold { ..rules.burst, files: burst },
    trusts_dates,
  })
    .map(found => match found {
      none => "work"
      some(:written_in(_)) => "written"
      some(:arrived_in(_)) => "arrived"
      some(other) => "{other}"
    })
    .join(" ")
}

test "a future date isn't work, even when dates are trusted" {
  expect judged([file(100_000), file(100_001)], each(false, true)) == "work future"
}

test "a date that was set ahead isn't work once it has passed" {
  files = [file(1060, changed: 1000), file(2061, changed: 2000)]
  expect judged(files, each(false, true)) == "work dated_ahead"
}

test "an archive's old dates aren't work, but a later save of one of its files is" {
  files = [file(100, 9000), file(700, 9000), file(1500, 9001), file(9500)]
  expect judged(files) == "arrived arrived arrived work"
  expect judged(files, trusts_dates: true) == "work work work work"
}

test "a date is old, and helps to make a small archive, only after a whole minute" {
  archive = [file(100, 9000), file(700, 9000)]
  expect judged(archive + [file(8940, 9000)], burst: 10) == "work work work"
  expect judged(archive + [file(8939, 9000)], burst: 10) == "arrived arrived arrived"
}

test "a file is in a small archive only if two others are within the same two seconds" {
  files = [file(100, 9004), file(700, 9000), file(1500, 9002), file(2000, 9001)]
  expect judged(files, burst: 10) == "work arrived arrived arrived"
}

test "a small archive inside a burst is listed with that burst" {
  files = [file(100, 9000), file(700, 9000), file(1500, 9000), file(9008)]
  whole = Burst { first: Moment.from_seconds(9000), last: Moment.from_seconds(9008) }
  expect verdicts(files, [], rules).all(reason => reason == :arrived_in(whole))
}

test "files that were written at once aren't work, even when dates are trusted" {
  files = [file(100, 5000, 7), file(100, 6000, 7), file(100, 7000, 7)]
  expect judged(files, each(false, true)) == "written written written"
}

test "a renamed file is still work" { expect judged([file(100, changed: 9000)]) == "work" }

test "a copy that kept its date isn't more work" {
  expect judged([file(100, 9000, size: 7), file(100, size: 7)]) == "duplicate work"
  expect judged([file(100, size: 7), file(100, 9000, size: 7)]) == "work duplicate"
  expect judged([file(100, size: 7), file(100, 9000, size: 8)]) == "work work"
  expect judged([file(100, size: 0), file(100, 9000, size: 0)]) == "work work"
}

test "a copy's date is the same to the even second, before 1970 too" {
  even = each(100, -100)
  original = file(even + 1, size: 7)
  expect judged([original, file(even, 9000, size: 7)]) == "work duplicate"
  expect judged([original, file(even + each(-1, 2), 9000, size: 7)]) == "work work"
}

test "a file that's copied out of an archive isn't work either" {
  files = [file(100, 9000, 7), file(700, 9000), file(1500, 9000), file(100, 9500, 7)]
  expect judged(files) == "arrived arrived arrived duplicate"
}

test "a backup isn't work, and doesn't make a copy of the file that it's from" {
  expect judged([file(100, 200, 7, "a.odt.bak"), file(100, 9000, 7, "a.odt")])
    == "automatic_name work"
}

test "a copy in another project disputes them all, in whatever order they're found" {
  var files = [file(100, 5000, 7), file(100, 6000, 7), file(100, 7000, 7, project: 1)]
  files.swap(0, each(0..3))
  files.swap(1, each(1..3))
  expect judged(files, each(false, true), burst: 10) == "disputed disputed disputed"
}

test "a backup or an empty file in another project disputes nothing" {
  expect judged([file(100, 5000, 7), file(100, 6000, 7, "a.bak", project: 1)])
    == "work automatic_name"
  expect judged([file(100, 5000), file(100, 6000, project: 1)]) == "work work"
}

test "a disputed copy that's set aside for another reason keeps it" {
  files = [file(100, 9000, 7), file(700, 9000), file(1500, 9000), file(100, 5000, 7, project: 1)]
  expect judged(files, burst: each(3, 10)) == "arrived arrived arrived disputed"
  expect judged(files, trusts_dates: true) == "disputed work work disputed"
}

fn series(seconds: [Int]) -> List<File> {
  seconds.map(second => file(second, paths: "bid-{second}.odt"))
}

test "five numbered files at a steady pace were saved by a timer" {
  expect judged(series([2400, 0, 601, 1200, 1800, 2750])) == "timed timed timed timed timed work"
  expect judged(series([0, 600, 1200, 1800])) == "work work work work"
  expect judged(series([0, 600, 1200, 1800, 2403])) == "work work work work work"
}

type Pause = Int where 10 <= it <= 900
type Jitter = Int where 0 <= it <= 2

// Each of `others` is a save at so many 256ths of the way through the timer's run.
test "a timer never counts, whatever else is in its series" (
  pause: Pause,
  first_jitters: [Jitter; 4],
  more_jitters: List<Jitter>,
  others: List<u8>,
  copies: List<u8>,
) {
  var ticks: List<Int> = [0]
  for index, jitter in first_jitters[..] + more_jitters {
    ticks.push(ticks[index] + pause + jitter)
  }

  saved = ticks + others.first_items(10).map(part => ticks[ticks.size - 1] * part / 256)
  files = series(saved + copies.map(of => saved[of % saved.size]))
  expect automatic.find_timed(files)[..ticks.size].all(is_timed => is_timed)
}

test "a timer shows through ten other dates in one pause, but not eleven" {
  ticks: List<Int> = [0, 600, 1200, 1800, 2400]
  expect automatic.find_timed(series(ticks + List.filled_by(10, n => 700 + n)))[0]
  expect not automatic.find_timed(series(ticks + List.filled_by(11, n => 700 + n))).has(true)
}

test "a long series that's too slow for a burst and too quick for a person is timed" {
  pause = each(1..10)
  expect not automatic.find_timed(series(List.filled_by(50, n => n * pause))).has(false)
}

test "a steady pace alone isn't a timer" {
  files = List.filled_by(5, n => file(n * 600, paths: "{"a".repeat(n + 1)}1.odt"))
  expect judged(files) == "work work work work work"
}

test "files that come all at once are left to the rule for bursts" {
  expect not automatic.find_timed(series([0, 0, 1, 1, 2])).has(true)
}

fn rewrites(path: Str, seconds: [Int], project: Size = 0) -> List<File> {
  seconds.map(second => File {
    ..file(second, paths: path, project: project),
    is_from_journal: true,
  })
}

test "five saves of one path at a steady pace were made by a timer" {
  expect judged(rewrites("log", [2400, 0, 601, 1200, 1800, 2750]))
    == "rewritten rewritten rewritten rewritten rewritten work"
  expect judged(rewrites("2026/log", [0, 600, 1200, 1800, 2400])) == "timed timed timed timed timed"
  expect judged(rewrites("log", [0, 600, 1200, 1800, 2403])) == "work work work work work"
}

test "a path with no digits is in no series with another path or project" {
  other = each(rewrites("log1", [2400]), rewrites("log", [2400], project: 1))
  expect judged(rewrites("log", [0, 600, 1200, 1800]) + other) == "work work work work work"
}

test "many numbered logs don't hide each other's timers" {
  logs =
    List.filled_by(20, n => rewrites("log{n}", List.filled_by(5, tick => tick * 3600 + n * n * 9)))
  expect not automatic.find_timed(logs.join([])).has(false)
}

test "a save that's timed in its numbered series needn't be among its path's saves" {
  files = rewrites("bid-1", [0, 1200, 2400, 2750, 3333]) + rewrites("bid-2", [600, 1800])
  expect judged(files) == "timed timed timed work work timed timed"
}
