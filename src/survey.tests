// Compares the survey with a slow model, which asks of each minute in turn whose it is.
import ./bursts
import ./helpers { at, date }
import ./model { Scene, Verdict }

const days = [date("2026-12-01"), date("2026-12-02"), date("2026-12-03")]

fn moment(scene: Scene, seconds: Int) -> Moment {
  at("2026-12-01 23:00:00") - 15m * scene.clocks.offset + 1s * seconds
}

fn settings_of(scene: Scene) -> Settings {
  before = zone.Offset { seconds: scene.clocks.offset * 900, name: "before" }
  after = zone.Offset { seconds: before.seconds + scene.clocks.jump.minutes * 60, name: "after" }
  Settings {
    period: Period { first: days[scene.period.first], last: days[scene.period.last] },
    local: zone.Zone.from_changes(before, [(moment(scene, scene.clocks.jumps_after * 600), after)]),
    pace: Pace { gap: scene.gap, lead: scene.lead },
    rules: Rules {
      now: moment(scene, scene.now()),
      burst: bursts.Threshold { files: 3, window: 10s },
      trusts_dates: scene.trusts_dates,
    },
  }
}

fn name_of(name: model.Name, number: Int) -> evidence.Name {
  path = match name.kind {
    :plain => "a"
    :backup => "a.bak"
    :bid => "bid-{number}"
    :scan => "{number}/scan"
  }

  evidence.Name { project: name.project, path }
}

// Finds every file's first name before any second one. Files on two disks share inode numbers.
fn evidence_of(scene: Scene) -> evidence.Evidence {
  files = scene.files()
  var found = evidence.Evidence.new()
  for round in 0..(files.map(file => file.names.size).max() else 0) {
    for index, file in files {
      name = file.names.get(round) else continue
      facts = evidence.Facts {
        id: evidence.FileId { device: index % 2, inode: index / 2 },
        size: file.size,
        modified: moment(scene, file.saved),
        changed: moment(scene, file.changed),
      }

      found.add(name_of(name, index), facts)
    }
  }

  found
}

table verdict_of(reason: Reason) -> Verdict {
  :future         => :future
  :dated_ahead    => :ahead
  :written_in(_)  => :written
  :arrived_in(_)  => :arrived
  :automatic_name => :backup
  :timed          => :timed
  :duplicate      => :duplicate
}

fn survey_of(scene: Scene) -> Survey { conduct(evidence_of(scene), settings_of(scene)) }

fn check_minutes(scene: Scene) {
  expected = scene.credits()
  start = moment(scene, 0).seconds() / 60
  var credits = List<model.Credit>()
  for worked in survey_of(scene).days {
    day = days.find(worked.date) else panic("{worked.date} isn't in the scene")
    expect scene.clocks.day_of(worked.start - start) == day
    expect worked.total == expected.count(each => each.day == day)
    for sitting in worked.sittings {
      for minute in sitting.start - start..sitting.end - start {
        file = expected.first_where(each => each.minute == minute)?.file
          else panic("nobody earned {minute}")
        expect sitting.files.has(file)
        credits.push(model.Credit { minute, day, file, project: sitting.project })
      }
    }
  }

  expect credits == expected
}

// No file goes unmentioned or is behind a day twice, and each that's set aside has the right
// reason.
fn check_files(scene: Scene) {
  outcome = survey_of(scene)
  credits = scene.credits()
  verdicts = scene.verdicts()
  for index, file in scene.files() {
    for day, date_of_day in days {
      // A save that earns nothing is shown with the minute before it.
      is_shown = credits.any(each => each.file == index and each.day == day)
        or (verdicts[index] is :work
          and scene.has_day(day)
          and scene.clocks.day_of(file.minute() - 1) == day)
      sittings =
        outcome.days.filter(each => each.date == date_of_day).flat_map(each => each.sittings)
      expect sittings.sum(sitting => sitting.files.count(each => each == index)) == Int(is_shown)
    }

    is_listed = verdicts[index] is :future
      or (verdicts[index] is not :work and scene.has_day(scene.clocks.shown(file.minute()) / 1440))
    listed = outcome.set_aside.filter(each => each.file == index)
    expect listed.size == Int(is_listed)
    expect listed.all(each => verdict_of(each.reason) == verdicts[index])
  }
}

test "every minute goes where the model says" (scene: Scene) { check_minutes(scene) }

test "every file is shown where the model says" (scene: Scene) { check_files(scene) }

// Generated scenes seldom have a save, a clock change and the survey itself all near midnight.
test "a save is in the right day, wherever the clocks change" {
  for step in 6..=12 {
    saved = model.Time { step, nudge: 0 }
    sample = model.Sample {
      name: model.Name { project: 0, kind: :plain },
      saved,
      arrived: none,
      size: 1,
    }

    for jump in model.Jump.all {
      for jumps_after in 0..=12 {
        scene = Scene {
          events: [:save(sample)],
          clocks: model.Clocks { offset: -14, jump, jumps_after },
          period: :all_days,
          stopped: saved,
          gap: 30,
          lead: 10,
          trusts_dates: false,
        }

        check_minutes(scene)
        check_files(scene)
      }
    }
  }
}
