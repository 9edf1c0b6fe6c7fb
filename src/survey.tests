// Compares the survey with a slow model, which asks of each minute in turn whose it is.
import ./bursts
import ./collector
import ./helpers { at, date }
import ./model { Scene, Verdict }
import ./report

const days = [date("2026-12-01"), date("2026-12-02"), date("2026-12-03")]
const names: List<Text> = ["acme", "birch", "cedar"]

fn moment(scene: Scene, seconds: Int) -> Moment {
  at("2026-12-01 23:00:00") - 15m * scene.clocks.offset + 1s * seconds
}

// Each matches all that `name_of` gives for its kind, and nothing else.
table pattern_for(kind: model.Kind) -> Str {
  :plain  => "*a"
  :backup => "*.bak"
  :bid    => "bid-*"
  :scan   => "scan"
}

fn settings_of(scene: Scene) -> Settings {
  before = zone.Offset { seconds: scene.clocks.offset * 900, name: "before" }
  after = zone.Offset { seconds: before.seconds + scene.clocks.jump.minutes * 60, name: "after" }
  Settings {
    period: Period { first: days[scene.period.first], last: days[scene.period.last] },
    local: zone.Zone.from_changes(before, [(moment(scene, scene.clocks.jumps_after * 600), after)]),
    pace: Pace { gap: scene.gap, lead: scene.lead },
    rules: Rules {
      now: moment(scene, scene.now()),
      burst: bursts.Threshold { files: scene.burst.files, window: 10s },
      trusts_dates: scene.trusts_dates,
    },
    ignored: scene.ignored.map(kind => Pattern(pattern_for(kind))),
  }
}

fn name_of(name: model.Name, number: Int) -> evidence.Name {
  path = match name.kind {
    :plain => "a".repeat(number + 1)
    :backup => "{"a".repeat(number + 1)}.bak"
    :bid => "bid-{number}"
    :scan => "{number}/scan"
  }

  evidence.Name { project: name.project, path }
}

// Finds every file's first name before any second one. Files on two disks share inode numbers.
fn files_of(scene: Scene) -> List<File> {
  files = scene.files()
  var found = collector.Collector.new()
  for round in 0..(files.map(file => file.names.size).max() else 0) {
    for index, file in files {
      name = file.names.get(round) else continue
      facts = evidence.Facts {
        id: evidence.FileId { device: index % 2, inode: index / 2 },
        size: file.size,
        modified: moment(scene, file.saved),
        changed: moment(scene, file.changed),
      }

      found.add(name_of(name, file.log else index), collector.Reading {
        facts,
        has_several_names: file.names.size > 1,
      })
    }
  }

  var saves = found.into_files(_ => panic("no file changes during this scan"))
  for index, file in files { saves[index].is_from_journal = file.log is not none }
  saves
}

table verdict_of(reason: Reason) -> Verdict {
  :future         => :future
  :dated_ahead    => :ahead
  :written_in(_)  => :written
  :arrived_in(_)  => :arrived
  :automatic_name => :backup
  :timed          => :timed
  :rewritten      => :rewritten
  :disputed       => :disputed
  :duplicate      => :duplicate
}

fn survey_of(scene: Scene) -> Survey { conduct(files_of(scene), [], settings_of(scene)) }

fn report_of(scene: Scene) -> Text {
  found = evidence.Evidence {
    projects: names,
    files: files_of(scene),
    unreadable: [],
    recorded: none,
  }

  report.render(found, settings_of(scene), survey_of(scene), lists_all: false)
}

fn check_minutes(scene: Scene) {
  expected = scene.credits()
  start = moment(scene, 0).seconds() / 60
  var credits = List<model.Credit>()
  for worked in survey_of(scene).days {
    day = days.find(worked.date) else panic("{worked.date} isn't in the scene")
    expect scene.clocks.day_of(worked.start - start) == day
    expect worked.total == expected.count(each => each.day == day)
    for sitting in worked.sittings {
      for minute in sitting.start - start..sitting.end - start {
        file = expected.first_where(each => each.minute == minute)?.file
          else panic("nobody earned {minute}")
        expect sitting.files.has(file)
        credits.push(model.Credit { minute, day, file, project: sitting.project })
      }
    }
  }

  expect credits == expected
}

// No file goes unmentioned unless it's left out, or is behind a day twice, and each that's set
// aside has the right reason.
fn check_files(scene: Scene) {
  outcome = survey_of(scene)
  credits = scene.credits()
  verdicts = scene.verdicts()
  expect outcome.left_out == scene.left_out()
  for index, file in scene.files() {
    for day, date_of_day in days {
      // A save that earns nothing is shown with the minute before it.
      is_shown = credits.any(each => each.file == index and each.day == day)
        or (verdicts[index] is :work
          and scene.has_day(day)
          and scene.clocks.day_of(file.minute() - 1) == day)
      sittings =
        outcome.days.filter(each => each.date == date_of_day).flat_map(each => each.sittings)
      expect sittings.sum(sitting => sitting.files.count(each => each == index)) == Int(is_shown)
    }

    is_listed = verdicts[index] is :future
      or (verdicts[index] is not :work | :left_out
        and scene.has_day(scene.clocks.shown(file.minute()) / 1440))
    listed = outcome.set_aside.filter(each => each.file == index)
    expect listed.size == Int(is_listed)
    expect listed.all(each => verdict_of(each.reason) == verdicts[index])
  }
}

fn clock(scene: Scene, minute: Int) -> Text {
  shown = scene.clocks.shown(minute) % 1440
  mark = if scene.clocks.is_repeated(minute) { " (repeated)" } else { "" }
  "{(shown / 60).zero_pad(2)}:{(shown % 60).zero_pad(2)}{mark}"
}

fn hours(minutes: Int) -> Text { "{minutes / 60}h{minutes % 60 / 10}{minutes % 10}" }

const journal_mark = " (from the journal)"

// Keeps just the journal's mark, if that ends the line.
fn without_remarks(line: Str) -> Text {
  unmarked = line.trim_suffix(journal_mark)
  unmarked.cut_text(" (saved on").0.cut_text(" (also named").0.cut_text(" (perhaps moved").0
    + line[unmarked.size..]
}

// The printed diary has the model's figures, beside the right names and what the clocks showed.
fn check_report(scene: Scene) {
  outcome = survey_of(scene)
  credits = scene.credits()
  files = scene.files()
  start = moment(scene, 0).seconds() / 60
  var expected = List<Text>()
  for worked in outcome.days {
    day = scene.clocks.day_of(worked.start - start)
    today = credits.filter(each => each.day == day)
    expected.push("{["Tue", "Wed", "Thu"][day]} {days[day]}  total {hours(today.size)}")
    for project, sittings in worked.sittings.group_by(sitting => sitting.project) {
      expected.push("  {names[project]}  {hours(today.count(each => each.project == project))}")
      for sitting in sittings {
        (from, to) = (sitting.start - start, sitting.end - start)
        times = [from, to].map(each => if scene.clocks.day_of(each) > day {
          "24:00"
        } else {
          clock(scene, each)
        })

        expected.push("    {times.join("-")}  {hours(to - from)}")
        for index in sitting.files {
          file = files[index]
          path = name_of(file.name(), file.log else index).path
          mark = if file.log is none { "" } else { journal_mark }
          expected.push("      {clock(scene, file.minute())}  {path}{mark}")
        }
      }
    }
  }

  if expected.is_empty() { expected.push("No saves by hand were found in this period.") }
  expected.push("Whole period  total {hours(credits.size)}")
  for project, name in names {
    expected.push("  {name}  {hours(credits.count(each => each.project == project))}")
  }

  if not scene.ignored.is_empty() {
    expected.push("Saves left out by --ignore: {scene.left_out()}")
  }

  lines = report_of(scene).lines().filter(line => not line.is_empty())
  for number, line in expected { expect without_remarks(lines[number + 1]) == line }
}

fn check(scene: Scene) {
  check_minutes(scene)
  check_files(scene)
  check_report(scene)
}

// A scene's patterns often leave out most of its files, so it's tried without them too.
fn with_and_without_patterns(scene: Scene) -> [Scene; 2] { [scene, Scene { ..scene, ignored: [] }] }

test "every minute goes where the model says" (scene: Scene) {
  for tried in with_and_without_patterns(scene) { check_minutes(tried) }
}

test "every file is shown where the model says" (scene: Scene) {
  for tried in with_and_without_patterns(scene) { check_files(tried) }
}

test "the printed diary says what the model does" (scene: Scene) {
  for tried in with_and_without_patterns(scene) { check_report(tried) }
}

// She changes clients at every save, so each is a sitting. The pauses divide every clock change.
test "no two of a day's sittings are printed with the same start" (clocks: model.Clocks) {
  events = List.filled_by(17, step => model.Event.save(model.Sample {
    name: model.Name { project: step % 3, kind: :plain },
    saved: model.Time { step, nudge: 0 },
    arrived: none,
    size: 1,
  }))

  scene = Scene {
    events,
    clocks,
    period: :all_days,
    stopped: none,
    gap: 30,
    lead: 10,
    burst: :few,
    trusts_dates: false,
  }

  var sittings = 0
  for day in report_of(scene).split_text("\n\n") {
    starts = day.lines()
      .filter(line => line.starts_with("    ") and line[4] != ' ')
      .map(line => line.cut('-').0)
    expect starts.all(start => starts.count(each => each == start) == 1)
    sittings += starts.size
  }

  expect sittings >= events.size
}

// Generated scenes seldom have a save, a clock change and the survey itself all near midnight.
test "a save is in the right day, wherever the clocks change" {
  for step in 6..=12 {
    saved = model.Time { step, nudge: 0 }
    sample = model.Sample {
      name: model.Name { project: 0, kind: :plain },
      saved,
      arrived: none,
      size: 1,
    }

    for jump in model.Jump.all {
      for jumps_after in 0..=12 {
        scene = Scene {
          events: [:save(sample)],
          clocks: model.Clocks { offset: -14, jump, jumps_after },
          period: :all_days,
          stopped: saved,
          gap: 30,
          lead: 10,
          burst: :few,
          trusts_dates: false,
        }

        check(scene)
      }
    }
  }
}

// Nor do they often link and copy the files of one series, which can break it or make a burst of
// it.
test "a timer's series meets a hard link and a copy" {
  first = model.Sample {
    name: model.Name { project: 0, kind: each(model.Kind.bid, :backup) },
    saved: model.Time { step: 6, nudge: 0 },
    arrived: none,
    size: 1,
  }

  other = model.Name { project: each(0, 1), kind: each(model.Kind.plain, :backup, :bid) }
  for of in u8(0)..6 {
    arrived = model.Time { step: 8, nudge: 1 }
    check(Scene {
      events: [
        :series(first, 5, :slow, 2),
        :duplicate(of, other, arrived, 0),
        :link(of, other),
        :duplicate(2, other, arrived, 0),
      ],
      clocks: model.Clocks { offset: 23, jump: :hour_back, jumps_after: 6 },
      period: :all_days,
      stopped: none,
      gap: 30,
      lead: 10,
      burst: :few,
      trusts_dates: of % 2 == 0,
    })
  }
}
