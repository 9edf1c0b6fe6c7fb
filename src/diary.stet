// Cuts the credited minutes into local days, and groups each day's into sittings and entries.
import time
import zone
import ./credit { Minute, Stretch }

// Unbroken work on one project. `files` has the saves behind it, in order.
pub data Sitting { start: Minute, end: Minute, project: Size, files: List<Size> } where start <= end

pub fn Sitting.minutes(self) -> Int { @end - @start }

pub type Day {
  pub readonly date: time.Date,
  pub readonly start: Minute,
  pub readonly end: Minute,
  pub readonly sittings: List<Sitting> = [],
  pub readonly entries: Map<Size, Int> = Map(),  // each project's minutes
  pub readonly total: Int = 0,
}
  // No minute is in two sittings, or in another day.
  claim every j in 0..@sittings.size {
    every i in 0..j { @sittings[i].end <= @sittings[j].start }
  }
  claim every sitting in @sittings { @start <= sitting.start and sitting.end <= @end }
  // Unbroken work on one project is one sitting.
  claim every i in 1..@sittings.size {
    @sittings[i - 1].end < @sittings[i].start or @sittings[i - 1].project != @sittings[i].project
  }
  // The entries add up to the total, and each entry's sittings add up to the entry.
  claim @total == @entries.values().sum()
  claim every project: Size {
    (@entries.get(project) else 0) == minutes_on(@sittings, project)
  }
  claim every sitting in @sittings { @entries.has(sitting.project) }
  // No file is behind a sitting twice, or behind two of them.
  claim every sitting in @sittings { sitting.files.all_distinct(file => file) }
  claim every j in 0..@sittings.size {
    every i in 0..j {
      every file in @sittings[i].files { not @sittings[j].files.has(file) }
    }
  }

spec fn minutes_on(sittings: [Sitting], project: Int) -> Int {
  sittings.sum(sitting => if sitting.project == project { sitting.end - sitting.start } else { 0 })
}

// A stretch that crosses midnight is in both days. An empty one goes with the minute before it.
spec fn reaches(stretch: Stretch, start: Int, end: Int) -> Bool {
  start < stretch.end and (stretch.start < end or stretch.end <= end)
}

// Whether the sitting has the stretch's file, and all of its minutes from `start` to `end`.
spec fn holds(sitting: Sitting, stretch: Stretch, start: Int, end: Int) -> Bool {
  reaches(stretch, start, end)
    and sitting.project == stretch.project
    and sitting.files.has(stretch.file)
    and sitting.start <= max(stretch.start, start)
    and min(stretch.end, end) <= sitting.end
}

// The sitting's end, and each of its files and minutes, comes from a stretch that it holds.
spec fn is_backed(sitting: Sitting, stretches: [Stretch], start: Int, end: Int) -> Bool {
  (any stretch in stretches {
    sitting.end <= stretch.end and holds(sitting, stretch, start, end)
  })
    and (every file in sitting.files {
      any stretch in stretches { stretch.file == file and holds(sitting, stretch, start, end) }
    })
    and every minute in sitting.start..sitting.end {
      any stretch in stretches {
        stretch.start <= minute < stretch.end and holds(sitting, stretch, start, end)
      }
    }
}

pub spec fn Day.is_backed_by(self, stretches: [Stretch]) -> Bool {
  every sitting in @sittings { is_backed(sitting, stretches, @start, @end) }
}

spec fn Day.has(self, stretch: Stretch) -> Bool {
  any sitting in @sittings { holds(sitting, stretch, @start, @end) }
}

// Adds the part of the stretch that's in this day.
fn Day.add(edit self, stretch: Stretch) {
  proved require @start <= @end, reaches(stretch, @start, @end)
  proved require every sitting in @sittings { sitting.end <= max(stretch.start, @start) }
  proved require every sitting in @sittings { not sitting.files.has(stretch.file) }
  claim @date == old @date and @start == old @start and @end == old @end
  claim every sitting in @sittings { sitting.end <= stretch.end }
  claim @has(stretch)
  claim every other: Stretch {
    if (old self).has(other) { @has(other) }
  }

  claim every stretches: [Stretch] {
    if (old self).is_backed_by(stretches) and stretches.has(stretch) { @is_backed_by(stretches) }
  }

  start = max(stretch.start, @start)
  end = min(stretch.end, @end)
  if edit @sittings.last() is some(last) and last.project == stretch.project and last.end == start {
    last.end = end
    last.files.push(stretch.file)
  } else {
    @sittings.push(Sitting { start, end, project: stretch.project, files: [stretch.file] })
  }

  @entries.get_or_insert(stretch.project, 0) += end - start
  @total += end - start
}

fn day_of(date: time.Date, start: Minute, end: Minute, stretches: [Stretch]) -> Day {
  proved require start <= end, credit.are_apart(stretches), credit.have_own_files(stretches)
  claim result.date == date and result.start == start and result.end == end
  claim result.is_backed_by(stretches)
  claim every stretch in stretches {
    if reaches(stretch, start, end) { result.has(stretch) }
  }

  var day = Day { date, start, end }
  for stretch in stretches[stretches.partition_point(each => each.end <= start)..] {
    if stretch.start >= end and stretch.end > end { break }
    day.add(stretch)
  }

  day
}

fn midnight(date: time.Date, local: zone.Zone) -> Minute {
  credit.minute_of(local.start_of_day(date))
}

// Whether the day's date is from `first` up to `until`, and its minutes are between its midnights.
pub spec fn Day.is_local_day(self, first: time.Date, until: time.Date, local: zone.Zone) -> Bool {
  next = @date.plus_days(1) else return false
  first.day_number() <= @date.day_number() < until.day_number()
    and credit.minute_of(local.start_of_day(@date)) <= @start < @end
    and @end == credit.minute_of(local.start_of_day(next))
}

pub spec fn are_apart(days: [Day]) -> Bool {
  every j in 0..days.size {
    every i in 0..j {
      days[i].end <= days[j].start and days[i].date.day_number() < days[j].date.day_number()
    }
  }
}

// Whether this is one of the stretch's minutes, or the one before a stretch that's empty.
spec fn is_due(stretch: Stretch, minute: Int) -> Bool {
  min(stretch.start, stretch.end - 1) <= minute < stretch.end
}

spec fn is_shown(days: [Day], stretch: Stretch, minute: Int) -> Bool {
  any day in days { day.start <= minute < day.end and day.has(stretch) }
}

pub spec fn is_listed(days: [Day], file: Size) -> Bool {
  any day in days {
    any sitting in day.sittings { sitting.files.has(file) }
  }
}

// Whether no part of any stretch is missing from `start` to `end`.
pub spec fn show_all(days: [Day], stretches: [Stretch], start: Int, end: Int) -> Bool {
  every stretch in stretches {
    (if start < stretch.end <= end { is_listed(days, stretch.file) })
      and every minute in start..end {
        if is_due(stretch, minute) { is_shown(days, stretch, minute) }
      }
  }
}

// Returns the days that have work, from `first` up to, but not including, `until`.
pub fn days(
  stretches: [Stretch],
  first: time.Date,
  until: time.Date,
  local: zone.Zone,
) -> List<Day> {
  proved require credit.are_apart(stretches), credit.have_own_files(stretches)
  claim are_apart(result)
  claim if first.day_number() <= until.day_number() {
    show_all(result, stretches, midnight(first, local), midnight(until, local))
  }

  claim every day in result { day.is_backed_by(stretches) }
  claim every day in result {
    day.is_local_day(first, until, local) and day.sittings.size > 0
  }

  var worked = List<Day>(), start = midnight(first, local)
  for number in first.day_number()..until.day_number() {
    invariant show_all(worked, stretches, midnight(first, local), start)
    invariant midnight(time.Date.from_day_number(number), local) <= start
    invariant every day in worked { day.date.day_number() < number and day.end <= start }

    proof time.date_round_trip_from_day(number)
    if stretches.is_empty() or stretches[stretches.size - 1].end <= start { break }
    end = midnight(time.Date.from_day_number(number + 1), local)
    if end <= start { continue }  // The zone's clocks skipped this day.
    day = day_of(time.Date.from_day_number(number), start, end, stretches)
    if not day.sittings.is_empty() { worked.push(day) }
    start = end
  }

  worked
}
