// Compares the survey with a slow model, which asks of each minute in turn whose it is.
import ./bursts
import ./helpers { at, date, zone_of }

// Times are in seconds from 23:00 on the period's first day. They're few, so that they often meet.
type Step = Int where 0 <= it <= 17
type Nudge = Int where 0 <= it <= 3
type Project = Int where 0 <= it <= 2
type Pause = Int where 0 <= it <= 40

data Time { step: Step, nudge: Nudge }

fn Time.seconds(self) -> Int { @step * 450 + @nudge * 5 }

// `arrived` is none for a file that hasn't been touched since it was saved.
data Sample { project: Project, saved: Time, arrived: Time?, is_backup: Bool }

fn Sample.changed(self) -> Int { (@arrived else @saved).seconds() }

const now = 7200

fn is_in_burst(time: Int, times: [Int]) -> Bool {
  times.any(
    start => start <= time <= start + 10 and times.count(each => start <= each <= start + 10) >= 3
  )
}

fn is_work(sample: Sample, samples: [Sample], trusts_dates: Bool) -> Bool {
  saved = sample.saved.seconds()
  if sample.is_backup or saved > now { return false }
  if is_in_burst(saved, samples.map(each => each.saved.seconds())) { return false }
  if trusts_dates { return true }
  saved <= sample.changed() + 60
    and not is_in_burst(sample.changed(), samples.map(each => each.changed()))
}

// A minute goes to the next save, if that's near enough or follows another closely enough.
fn owner(minute: Int, work: [Sample], gap: Int, lead: Int) -> Int? {
  next =
    try work.filter(each => each.saved.seconds() / 60 > minute).min_by(each => each.saved.seconds())
  end = next.saved.seconds() / 60
  is_bridged = work.any(each => end - gap <= each.saved.seconds() / 60 <= minute)
  if is_bridged or end - minute <= lead { next.project } else { none }
}

fn moment(seconds: Int) -> Moment { at("2026-12-01 23:00:00") + 1s * seconds }

fn file_of(sample: Sample, inode: Int) -> File {
  File {
    facts: evidence.Facts {
      id: evidence.FileId { device: 0, inode },
      size: 0,
      modified: moment(sample.saved.seconds()),
      changed: moment(sample.changed()),
    },
    name: evidence.Name {
      project: sample.project,
      path: if sample.is_backup { "a.bak" } else { "a" },
    },
  }
}

test "every minute goes where the model says" (
  samples: List<Sample>,
  gap: Pause,
  lead: Pause,
  trusts_dates: Bool,
) {
  settings = Settings {
    period: Period { first: date("2026-12-01"), last: date("2026-12-02") },
    local: zone_of("UTC0"),
    pace: Pace { gap, lead },
    rules: Rules {
      now: moment(now),
      burst: bursts.Threshold { files: 3, window: 10s },
      trusts_dates,
    },
  }

  outcome = conduct(List.filled_by(samples.size, index => file_of(samples[index], index)), settings)
  work = samples.filter(sample => is_work(sample, samples, trusts_dates))
  sittings = outcome.days.flat_map(day => day.sittings)
  var totals = [0, 0]
  for minute in -60..180 {
    expected = owner(minute, work, gap, lead)
    absolute = moment(minute * 60).seconds() / 60
    holders = sittings.filter(sitting => sitting.start <= absolute < sitting.end)
    expect holders.size <= 1
    expect holders.first().map(sitting => Int(sitting.project)) == expected
    if expected is not none { totals[Int(minute >= 60)] += 1 }
  }

  for index, day in [date("2026-12-01"), date("2026-12-02")] {
    expect outcome.days.filter(each => each.date == day).sum(each => each.total) == totals[index]
  }

  // No file goes unmentioned.
  for index, sample in samples {
    is_shown = sittings.any(sitting => sitting.files.has(index))
    expect is_shown == is_work(sample, samples, trusts_dates)
    expect is_shown != outcome.set_aside.any(each => each.file == index)
  }
}
