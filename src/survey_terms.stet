// The terms that the survey's claims use. None of this runs.
part of survey

// Of all the files that a day's sittings list, no two have the same inode, date and size.
spec fn lists_each_version_once(day: Day, files: [File]) -> Bool {
  every i, one in day.sittings {
    every j, other in day.sittings {
      every a, first in one.files {
        every b, second in other.files {
          (i == j and a == b)
            or (files.get(first) is some(file)
              and files.get(second) is some(another)
              and evidence.version_of(file) != evidence.version_of(another))
        }
      }
    }
  }
}

proof fn distinct_versions_are_listed_once(day: Day, files: [File]) {
  require every sitting in day.sittings {
    every file in sitting.files { file < files.size }
  }

  claim if evidence.are_distinct_versions(files) { lists_each_version_once(day, files) }
}

// Each of the sitting's minutes was earned by one of its files. Each of those was saved during it,
// or else earned its last minute before midnight.
spec fn is_earned(sitting: diary.Sitting, day: Day, saves: [Save], pace: Pace) -> Bool {
  (every minute in sitting.start..sitting.end {
    any save in saves {
      sitting.files.has(save.file) and credit.earns(saves, save, minute, pace)
    }
  })
    and every file in sitting.files {
      any save in saves {
        save.file == file
          and (sitting.start <= credit.minute_of(save.at) <= sitting.end
            or (sitting.end == day.end and credit.earns(saves, save, day.end - 1, pace)))
      }
    }
}

// Whether the file was saved after this minute, and no longer after it than she allowed.
spec fn is_saved_soon_after(file: File, minute: Int, pace: Pace) -> Bool {
  0 < credit.minute_of(file.facts.modified) - minute <= max(pace.gap, pace.lead)
}

spec fn Settings.has_minute(self, minute: Int) -> Bool {
  @period.first.day_number() <= @period.last.day_number()
    and credit.minute_of(@local.start_of_day(@period.first)) <= minute
    and minute < credit.minute_of(@local.start_of_day(@period.until()))
}

// Whether the minute is in a sitting that lists the file.
spec fn is_credited(days: [Day], minute: Int, file: Size) -> Bool {
  any day in days {
    any sitting in day.sittings {
      sitting.start <= minute < sitting.end and sitting.files.has(file)
    }
  }
}

// The list has only files that don't count, and all of those that are dated in the period or ahead,
// but none that she has left out.
spec fn lists_set_aside(
  listed: [SetAside],
  files: [File],
  verdicts: [Reason?],
  settings: Settings,
) -> Bool {
  (every each in listed {
    verdicts.get(each.file) is some(some(reason))
      and reason == each.reason
      and files.get(each.file) is some(file)
      and not is_left_out(file, settings.ignored)
  })
    and every index, file in files {
      if verdicts.get(index) is some(some(_))
          and not is_left_out(file, settings.ignored)
          and (file.facts.modified > settings.rules.now
            or settings.period.first
              <= settings.date_of(file.facts.modified)
              <= settings.period.last) {
        any each in listed { each.file == index }
      }
    }
}
