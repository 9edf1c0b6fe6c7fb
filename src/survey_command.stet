// The command that prints a diary.
part survey_command_terms

import cli
import io
import system
import zone
import ./command_line { Options }
import ./evidence { Evidence, File }
import ./exits
import ./journal_file
import ./journal_format { Refusal }
import ./report
import ./scan
import ./sightings
import ./survey { Settings, Survey }

pub fn run(options: Options) -> u8 {
  // The journal that she names adds to what was scanned.
  claim before journal_file.consult(path, findings) {
    identical(some(path), options.journal())
      and last scan.read_folders returned scanned
      and identical(scanned, findings)
  }

  claim before survey.conduct(files, _, settings) {
    has_each_save_once(files, options)
      and are_chosen_by(settings, options)
      and is_read_after_the_evidence(settings.rules.now)
  }

  // What's printed is the report of a survey of all that was found.
  claim if options.journal() is none {
    after scan.read_folders returned _ { report.render returned _ }
  }

  claim after journal_file.consult returned _ { report.render returned _ }
  claim before report.render(gathered, settings, outcome, _) {
    is_all_that_was_found(gathered, options) and is_survey_of(outcome, gathered, settings)
  }

  // A diary that's missing something never passes for a whole one.
  claim every scan.read_folders returned findings {
    (result == 2 and options.journal() is not none and journal_file.consult never returned _)
      or (result == 3 and io.with_stdout never returned _)
      or result == (if findings.problems.is_empty() { 0 } else { 1 })
  }

  local = zone.local(system.time_zone()) catch e {
    return io.report(exits.refused, "sittings: {e}")
  }

  period = options.period(local.to_local(Clock.now()).date) catch e { return cli.report(e) }
  findings = scan.read_folders(options.operands(), :stop) catch e { return exits.refuse_folders(e) }
  gathered = if options.journal() is some(path) {
    journal_file.consult(path, findings) catch e {
      return match e {
        Refusal(refusal) => exits.refuse_journal(path, refusal)
        io.Error(failure) => io.report(exits.refused, "sittings: {failure}")
      }
    }
  } else {
    findings.into_evidence()
  }

  // The clock is read last, so that a file that's saved or recorded meanwhile isn't in the future.
  settings = options.settings(period, local, Clock.now())
  outcome = survey.conduct(gathered.files, gathered.repeats(), settings)
  text = report.render(gathered, settings, outcome, lists_all: options.all)
  io.with_stdout(add => add(text)) catch e {
    return io.report(exits.output_lost, "sittings: the output is incomplete: {e}")
  }

  if gathered.unreadable.is_empty() { return 0 }
  io.report(exits.incomplete, "sittings: the diary is incomplete, and lists what couldn't be read")
}
