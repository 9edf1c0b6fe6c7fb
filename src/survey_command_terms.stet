// The terms that the survey command's claims use. None of this runs.
part of survey_command

spec fn has_each_save_once(files: [File], options: Options) -> Bool {
  if options.journal() is none {
    evidence.are_distinct_versions(files)
  } else {
    sightings.are_distinct_saves(files)
  }
}

// Whether these are the settings of her options, for their period and in the machine's zone.
spec fn are_chosen_by(settings: Settings, options: Options) -> Bool {
  (any Options.settings(given, _, _, _) returned chosen {
    identical(given, options) and identical(settings, chosen)
  })
    and (any Options.period(given, _) returned period {
      identical(given, options) and settings.period == period
    })
    and any zone.local returned local { identical(settings.local, local) }
}

spec fn is_read_after_the_evidence(time: Moment) -> Bool {
  (after scan.read_folders returned _ {
    any Clock.now returned now { time == now }
  })
    and after journal_file.consult returned _ {
      any Clock.now returned now { time == now }
    }
}

spec fn is_all_that_was_found(gathered: Evidence, options: Options) -> Bool {
  if options.journal() is none {
    last scan.read_folders returned scanned and identical(scanned.into_evidence(), gathered)
  } else {
    last journal_file.consult returned merged and identical(merged, gathered)
  }
}

spec fn is_survey_of(outcome: Survey, gathered: Evidence, settings: Settings) -> Bool {
  any survey.conduct(files, repeats, used) returned surveyed {
    identical(files, gathered.files)
      and identical(repeats, gathered.repeats())
      and identical(used, settings)
      and identical(surveyed, outcome)
  }
}
