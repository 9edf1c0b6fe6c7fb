// Cuts the credited minutes into local days, and groups each day's into sittings and entries.
import time
import zone
import ./credit { Minute, Stretch }

// Unbroken work on one project. `files` has the saves behind it, in order.
pub data Sitting { start: Minute, end: Minute, project: Size, files: List<Size> } where start <= end

pub fn Sitting.minutes(self) -> Int { @end - @start }

pub type Day {
  pub readonly date: time.Date,
  pub readonly start: Minute,
  pub readonly end: Minute,
  pub readonly sittings: List<Sitting> = [],
  pub readonly entries: Map<Size, Int> = Map(),  // each project's minutes
  pub readonly total: Int = 0,
}
  // No minute is in two sittings, or in another day.
  claim every j in 0..@sittings.size {
    every i in 0..j { @sittings[i].end <= @sittings[j].start }
  }
  claim every sitting in @sittings { @start <= sitting.start and sitting.end <= @end }
  // The entries add up to the total, and each entry's sittings add up to the entry.
  claim @total == @entries.values().sum()
  claim every project: Size {
    (@entries.get(project) else 0) == minutes_on(@sittings, project)
  }
  claim every sitting in @sittings { @entries.has(sitting.project) }
  // No file is behind a sitting twice, or behind two of them.
  claim every sitting in @sittings { sitting.files.all_distinct(file => file) }
  claim every j in 0..@sittings.size {
    every i in 0..j {
      every file in @sittings[i].files { not @sittings[j].files.has(file) }
    }
  }

spec fn minutes_on(sittings: [Sitting], project: Int) -> Int {
  sittings.sum(sitting => if sitting.project == project { sitting.end - sitting.start } else { 0 })
}

// Every sitting has files behind it, and each of them earned a stretch for that project.
pub spec fn are_backed(sittings: [Sitting], stretches: [Stretch]) -> Bool {
  every sitting in sittings {
    sitting.files.size > 0
      and every file in sitting.files { has_earned(stretches, file, sitting.project) }
  }
}

pub spec fn has_earned(stretches: [Stretch], file: Int, project: Int) -> Bool {
  any stretch in stretches { stretch.file == file and stretch.project == project }
}

// Adds the part of the stretch that's in this day.
fn Day.add(edit self, stretch: Stretch) {
  proved require @start <= @end, @start <= stretch.end, stretch.start <= @end
  proved require every sitting in @sittings { sitting.end <= max(stretch.start, @start) }
  proved require every sitting in @sittings { not sitting.files.has(stretch.file) }
  claim @start == old @start and @end == old @end
  claim every sitting in @sittings { sitting.end <= stretch.end }
  claim every stretches: [Stretch] {
    if are_backed(old @sittings, stretches)
        and has_earned(stretches, stretch.file, stretch.project) {
      are_backed(@sittings, stretches)
    }
  }

  start = max(stretch.start, @start)
  end = min(stretch.end, @end)
  if edit @sittings.last() is some(last) and last.project == stretch.project and last.end == start {
    last.end = end
    last.files.push(stretch.file)
  } else {
    @sittings.push(Sitting { start, end, project: stretch.project, files: [stretch.file] })
  }

  @entries.get_or_insert(stretch.project, 0) += end - start
  @total += end - start
}

// A stretch that crosses midnight is in both days. An empty one goes with the minute before it.
fn day_of(date: time.Date, start: Minute, end: Minute, stretches: [Stretch]) -> Day {
  proved require start <= end, credit.are_apart(stretches), credit.have_own_files(stretches)
  claim result.start == start and result.end == end
  claim are_backed(result.sittings, stretches)

  var day = Day { date, start, end }
  for stretch in stretches[stretches.partition_point(each => each.end <= start)..] {
    if stretch.start >= end and stretch.end > end { break }
    day.add(stretch)
  }

  day
}

fn midnight(date: time.Date, local: zone.Zone) -> Minute {
  credit.minute_of(local.start_of_day(date))
}

pub spec fn are_apart(days: [Day]) -> Bool {
  every j in 0..days.size {
    every i in 0..j { days[i].end <= days[j].start }
  }
}

// Returns the days that have work, from `first` up to, but not including, `until`.
pub fn days(
  stretches: [Stretch],
  first: time.Date,
  until: time.Date,
  local: zone.Zone,
) -> List<Day> {
  proved require credit.are_apart(stretches), credit.have_own_files(stretches)
  claim are_apart(result)
  claim every day in result { are_backed(day.sittings, stretches) }

  var worked = List<Day>(), start = midnight(first, local)
  for number in first.day_number()..until.day_number() {
    if stretches.is_empty() or stretches[stretches.size - 1].end <= start { break }
    end = midnight(time.Date.from_day_number(number + 1), local)
    if end <= start { continue }  // The zone's clocks skipped this day.
    day = day_of(time.Date.from_day_number(number), start, end, stretches)
    if not day.sittings.is_empty() { worked.push(day) }
    start = end
  }

  worked
}
