// Turns the evidence into a diary for a period.
part survey_terms

import time
import zone
import ./credit { Pace, Save }
import ./diary { Day }
import ./evidence { Times, File }
import ./ignore { Pattern, is_left_out }
import ./sift { Reason, Rules }

// Local dates, including both ends.
pub data Period { first: time.Date, last: time.Date }

pub fn Period.of_month(month: time.YearMonth) -> Period {
  Period { first: month.first_day(), last: month.last_day() }
}

// The day after the period. The calendar's last day, in the year 9999, has no end and is left out.
fn Period.until(self) -> time.Date {
  claim if @last.year < 9999 { result.day_number() == @last.day_number() + 1 }
  claim @last.day_number() <= result.day_number() <= @last.day_number() + 1

  @last.plus_days(1) else @last
}

pub data Settings {
  period: Period,
  local: zone.Zone,
  pace: Pace,
  rules: Rules,
  ignored: List<Pattern>,
}

pub fn Settings.date_of(self, moment: Moment) -> time.Date { @local.to_local(moment).date }

pub fn Settings.is_in_period(self, moment: Moment) -> Bool {
  @period.first <= @date_of(moment) <= @period.last
}

pub data SetAside { file: Size, reason: Reason }

// `set_aside` is in order of time. `left_out` counts the period's saves that she chose to ignore.
pub data Survey { days: List<Day>, set_aside: List<SetAside>, left_out: Size }

// This keeps saves from outside the period, since a sitting can cross either end of it.
fn saves_by_hand(files: [File], verdicts: [Reason?], ignored: [Pattern]) -> List<Save> {
  claim credit.are_in_order(result)
  claim every index in 0..files.size {
    if verdicts.get(index) is some(none) and not is_left_out(files[index], ignored) {
      any save in result { save.file == index }
    }
  }

  claim result.all_distinct(save => save.file)
  claim every save in result {
    save.file < files.size
      and verdicts.get(save.file) is some(none)
      and not is_left_out(files[save.file], ignored)
      and save.at == files[save.file].facts.modified
      and save.project == files[save.file].name.project
  }

  var saves = List<Save>()
  for index, file in files {
    invariant every j in 0..saves.size {
      every i in 0..j { saves[i].file < saves[j].file }
    }

    if verdicts[index] is none and not is_left_out(file, ignored) {
      saves.push(Save { at: file.facts.modified, project: file.name.project, file: index })
    }
  }

  saves.sort_by(save => save.at)
  saves
}

// A future date is listed whatever the period, since it hides when the file was really saved.
fn set_aside_in_period(files: [File], verdicts: [Reason?], settings: Settings) -> List<SetAside> {
  claim lists_set_aside(result, files, verdicts, settings)

  var listed = List<SetAside>()
  for index, file in files {
    reason = verdicts[index] else continue
    if is_left_out(file, settings.ignored) { continue }
    if file.facts.modified > settings.rules.now or settings.is_in_period(file.facts.modified) {
      listed.push(SetAside { file: index, reason })
    }
  }

  listed.sort_by(each => files[each.file].facts.modified)
  listed
}

pub fn conduct(files: [File], repeats: [Times], settings: Settings) -> Survey {
  // The days are local dates in the period, each once and in order.
  claim diary.are_apart(result.days)
  claim every day in result.days {
    day.is_local_day(settings.period.first, settings.period.until(), settings.local)
      and day.sittings.size > 0
  }

  claim if evidence.are_distinct_versions(files) {
    every day in result.days { lists_each_version_once(day, files) }
  }

  // Every sitting rests on its own project's files, and none is in a burst or in the future.
  claim every day in result.days {
    every sitting in day.sittings {
      sitting.files.size > 0 and every file in sitting.files {
        sift.may_count(files, repeats, file, settings.rules)
          and files[file].name.project == sitting.project
      }
    }
  }

  // A save that she has left out is behind no sitting, so by the next claim it earns no minute.
  claim every day in result.days {
    every sitting in day.sittings {
      every file in sitting.files {
        file < files.size and not is_left_out(files[file], settings.ignored)
      }
    }
  }

  // She never bills a minute that's still to come, or one that none of the files shown bears out.
  claim every day in result.days {
    every sitting in day.sittings {
      sitting.end <= credit.minute_of(settings.rules.now)
        and every minute in sitting.start..sitting.end {
          any file in sitting.files {
            file < files.size and is_saved_soon_after(files[file], minute, settings.pace)
          }
        }
    }
  }

  // The sittings hold just what the saves by hand have earned.
  spec reasons = sift.verdicts(files, repeats, settings.rules)
  spec saves = saves_by_hand(files, reasons, settings.ignored)
  claim every day in result.days {
    every sitting in day.sittings { is_earned(sitting, day, saves, settings.pace) }
  }

  // No work in the period is left out, and a save is listed even if it earns nothing.
  claim every save in saves {
    every minute: credit.Minute {
      if settings.has_minute(minute) and credit.earns(saves, save, minute, settings.pace) {
        is_credited(result.days, minute, save.file)
      }
    }
  }

  claim every save in saves {
    if settings.has_minute(credit.minute_of(save.at) - 1) {
      diary.is_listed(result.days, save.file)
    }
  }

  claim lists_set_aside(result.set_aside, files, reasons, settings)
  claim result.left_out == files.count(
    file => is_left_out(file, settings.ignored)
      and settings.period.first <= settings.date_of(file.facts.modified) <= settings.period.last
  )

  // The files that she leaves out are judged too. Otherwise, leaving out part of a burst or one of
  // two copies would turn the rest into work.
  verdicts = sift.verdicts(files, repeats, settings.rules)
  by_hand = saves_by_hand(files, verdicts, settings.ignored)
  stretches = credit.stretches(by_hand, settings.pace)
  days = diary.days(stretches, settings.period.first, settings.period.until(), settings.local)
  prove every stretch in stretches {
    stretch.file < files.size
      and stretch.end == credit.minute_of(files[stretch.file].facts.modified)
      and stretch.end <= credit.minute_of(settings.rules.now)
  }

  prove every day in days {
    every sitting in day.sittings {
      every file in sitting.files {
        file < files.size and any save in by_hand { save.file == file }
      }
    }
  }

  prove every day in days {
    every sitting in day.sittings { is_earned(sitting, day, by_hand, settings.pace) }
  }

  prove every day in days {
    if evidence.are_distinct_versions(files) { lists_each_version_once(day, files) }
  } by {
    distinct_versions_are_listed_once(day, files)
  }

  Survey {
    days,
    set_aside: set_aside_in_period(files, verdicts, settings),
    left_out: files.count(
      file => is_left_out(file, settings.ignored) and settings.is_in_period(file.facts.modified)
    ),
  }
}
