// Compares the survey with a slow model, which asks of each minute in turn whose it is.
import ./bursts
import ./helpers { at, date, zone_of }
import ./model { Event, Verdict }

type Pause = Int where 0 <= it <= 40

const now = 7200

fn moment(seconds: Int) -> Moment { at("2026-12-01 23:00:00") + 1s * seconds }

fn name_of(name: model.Name, number: Int) -> evidence.Name {
  path = match name.kind {
    :plain => "a"
    :backup => "a.bak"
    :bid => "bid-{number}"
    :scan => "{number}/scan"
  }

  evidence.Name { project: name.project, path }
}

// Finds every file's first name before any second one. Files on two disks share inode numbers.
fn evidence_of(files: [model.File]) -> evidence.Evidence {
  var found = evidence.Evidence.new()
  for round in 0..(files.map(file => file.names.size).max() else 0) {
    for index, file in files {
      name = file.names.get(round) else continue
      facts = evidence.Facts {
        id: evidence.FileId { device: index % 2, inode: index / 2 },
        size: file.size,
        modified: moment(file.saved),
        changed: moment(file.changed),
      }

      found.add(name_of(name, index), facts)
    }
  }

  found
}

table verdict_of(reason: Reason) -> Verdict {
  :future         => :future
  :dated_ahead    => :ahead
  :written_in(_)  => :written
  :arrived_in(_)  => :arrived
  :automatic_name => :backup
  :timed          => :timed
  :duplicate      => :duplicate
}

test "every minute goes where the model says" (
  events: List<Event>,
  gap: Pause,
  lead: Pause,
  trusts_dates: Bool,
) {
  settings = Settings {
    period: Period { first: date("2026-12-01"), last: date("2026-12-02") },
    local: zone_of("UTC0"),
    pace: Pace { gap, lead },
    rules: Rules {
      now: moment(now),
      burst: bursts.Threshold { files: 3, window: 10s },
      trusts_dates,
    },
  }

  files = model.files_after(events)
  verdicts = List.filled_by(files.size, index => model.verdict(index, files, now, trusts_dates))
  var work = List<model.File>()
  for index, file in files {
    if verdicts[index] is :work { work.push(file) }
  }

  outcome = conduct(evidence_of(files).files, settings)
  sittings = outcome.days.flat_map(day => day.sittings)
  var totals = [0, 0]
  for minute in -60..180 {
    expected = model.owner(minute, work, gap, lead)
    absolute = moment(minute * 60).seconds() / 60
    holders = sittings.filter(sitting => sitting.start <= absolute < sitting.end)
    expect holders.size <= 1
    expect holders.first().map(sitting => Int(sitting.project)) == expected
    if expected is not none { totals[Int(minute >= 60)] += 1 }
  }

  for index, day in [date("2026-12-01"), date("2026-12-02")] {
    expect outcome.days.filter(each => each.date == day).sum(each => each.total) == totals[index]
  }

  // No file goes unmentioned, and each that's set aside has the model's reason.
  for index, verdict in verdicts {
    expect sittings.any(sitting => sitting.files.has(index)) == (verdict is :work)
    reasons =
      outcome.set_aside.filter(each => each.file == index).map(each => verdict_of(each.reason))
    expect reasons == [verdict].filter(each => each != :work)
  }
}
