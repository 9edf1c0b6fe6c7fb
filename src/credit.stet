// Decides which minutes each save is evidence for. Work leads up to a save, so a save earns the
// minutes before it, and none after it.

// A count of minutes since 1970 in UTC, so a change of the clocks neither adds nor removes any.
pub type Minute = Int where -(1 << 40) <= it <= 1 << 40

pub type Minutes = Int where 0 <= it <= 1440, "must be from 0 to 1440 minutes"

pub data Pace {
  gap: Minutes,   // the longest pause between two saves of one sitting
  lead: Minutes,  // the work that's assumed before a sitting's first save
}

// A save by hand. `project` and `file` are positions in the survey's lists.
pub data Save { at: Moment, project: Size, file: Size }

// The minutes from `start` up to, but not including, `end`. It's empty if an earlier save in the
// same minute has earned them.
pub data Stretch { start: Minute, end: Minute, project: Size, file: Size } where start <= end

pub fn minute_of(moment: Moment) -> Minute {
  claim result * 60_000_000 <= moment.micros() < (result + 1) * 60_000_000

  moment.micros().floor_div(60_000_000)
}

pub fn moment_of(minute: Minute) -> Moment { Moment.epoch() + 1m * minute }

// Each stretch ends before any later one starts.
pub spec fn are_apart(stretches: [Stretch]) -> Bool {
  every j in 0..stretches.size {
    every i in 0..j { stretches[i].end <= stretches[j].start }
  }
}

pub spec fn have_own_files(stretches: [Stretch]) -> Bool {
  stretches.all_distinct(stretch => stretch.file)
}

// Of two saves at the very same time, the first is the one whose file was found first.
spec fn Save.is_before(self, other: Save) -> Bool {
  @at < other.at or (@at == other.at and @file < other.file)
}

pub spec fn are_in_order(saves: [Save]) -> Bool {
  every j in 0..saves.size {
    every i in 0..j { saves[i].is_before(saves[j]) }
  }
}

// A minute goes to the next save, if that's within the lead or follows another within the gap.
pub spec fn earns(saves: [Save], save: Save, minute: Int, pace: Pace) -> Bool {
  end = minute_of(save.at)
  minute < end
    and (every other in saves { minute_of(other.at) <= minute or not other.is_before(save) })
    and (end - minute <= pace.lead
      or any other in saves { end - pace.gap <= minute_of(other.at) <= minute })
}

// Returns where the work for a save at `minute` began, given the minute of the save before it.
fn start_of_work(minute: Minute, previous: Minute?, pace: Pace) -> Minute {
  before = previous else return minute - pace.lead
  if minute - before <= pace.gap { before } else { max(before, minute - pace.lead) }
}

// Returns a stretch for each save. All projects share one timeline, since she's one person.
pub fn stretches(saves: [Save], pace: Pace) -> List<Stretch> {
  proved require are_in_order(saves)
  claim are_apart(result)
  claim result.size == saves.size
  claim every i, stretch in result {
    stretch.end == minute_of(saves[i].at)
      and stretch.project == saves[i].project
      and stretch.file == saves[i].file
  }

  claim every i, stretch in result {
    every minute: Minute {
      (stretch.start <= minute < stretch.end) == earns(saves, saves[i], minute, pace)
    }
  }

  // However long she was away, a save never earns more than she allowed.
  claim every stretch in result { stretch.end - stretch.start <= max(pace.gap, pace.lead) }

  var earned = List<Stretch>()
  for save in saves {
    end = minute_of(save.at)
    start = start_of_work(end, earned.last()?.end, pace)
    earned.push(Stretch { start, end, project: save.project, file: save.file })
  }

  earned
}
