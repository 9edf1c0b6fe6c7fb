// sittings [OPTIONS] FOLDER...
// sittings --record --journal FILE FOLDER...
//
// Reads the file times in each project folder, and prints a diary of the work that they show, or
// records them for a later diary.
import cli
import file_details
import file_trees
import io
import system
import zone
import ./command_line { Options }
import ./evidence
import ./journal_file
import ./journal_format { Refusal }
import ./report
import ./scan
import ./sightings
import ./survey

// None of her files is opened or changed. These calls only open folders and read metadata, apart
// from the one that reads the machine's time zone, and those on the journal.
claim never uses files except [
  io.Folder.open_to_read,
  io.real_path,
  file_details.metadata_of,
  file_details.metadata_in,
  file_trees.walk_in,
  file_trees.metadata_of,
  system.time_zone,
  journal_file.consult,
  journal_file.record,
]

const exit_incomplete: u8 = 1
const exit_refused: u8 = 2
const exit_output_lost: u8 = 3

fn refuse_journal(path: Path, refusal: Refusal) -> u8 {
  io.report(exit_refused, "sittings: {path} {refusal.message}")
}

fn refuse_folders(unopened: scan.Unopened) -> u8 {
  for failure in unopened.failures { Log.line("sittings: {failure}") }
  exit_refused
}

fn record_saves(options: Options, path: Path) -> u8 {
  // What's recorded is what was found.
  claim before journal_file.record(to, findings) {
    identical(to, path) and last scan.read_folders returned scanned and identical(scanned, findings)
  }

  // A recording that's missing something never passes for a whole one.
  claim if result == 0 or result == 1 { journal_file.record returned _ }
  claim every journal_file.record(_, findings) returned _ {
    result == (if findings.problems.is_empty() { 0 } else { 1 })
  }

  findings = scan.read_folders(options.operands(), :go_on) catch e { return refuse_folders(e) }
  for problem in findings.problems { Log.line("sittings: couldn't read {problem.error}") }
  journal_file.record(path, findings) catch e {
    return match e {
      Refusal(refusal) => refuse_journal(path, refusal)
      io.Error(failure) => io.report(exit_output_lost, "sittings: the recording failed: {failure}")
    }
  }

  if findings.problems.is_empty() { 0 } else { exit_incomplete }
}

fn print_diary(options: Options) -> u8 {
  // The journal that she names adds to what was scanned.
  claim before journal_file.consult(path, findings) {
    identical(some(path), options.journal())
      and last scan.read_folders returned scanned
      and identical(scanned, findings)
  }

  // The survey has each file or save once, and is by her options, at a time read after the
  // evidence.
  claim before survey.conduct(found, _, settings) {
    (if options.journal() is none {
      evidence.are_distinct_versions(found)
    } else {
      sightings.are_distinct_saves(found)
    })
      and (after scan.read_folders returned _ {
        any Clock.now returned now { settings.rules.now == now }
      })
      and (after journal_file.consult returned _ {
        any Clock.now returned now { settings.rules.now == now }
      })
      and (any zone.local returned local { identical(settings.local, local) })
      and (any Options.settings(given, _, _, _) returned chosen {
        identical(given, options) and identical(settings, chosen)
      })
      and any Options.period(given, _) returned period {
        identical(given, options) and settings.period == period
      }
  }

  // What's printed is the report of a survey of all that was found.
  claim if options.journal() is none {
    after scan.read_folders returned _ { report.render returned _ }
  }

  claim after journal_file.consult returned _ { report.render returned _ }
  claim before report.render(gathered, settings, outcome, _) {
    (if options.journal() is none {
      last scan.read_folders returned scanned and identical(scanned.into_evidence(), gathered)
    } else {
      last journal_file.consult returned merged and identical(merged, gathered)
    })
      and any survey.conduct(found, repeats, used) returned surveyed {
        identical(found, gathered.files)
          and identical(repeats, gathered.repeats())
          and identical(used, settings)
          and identical(surveyed, outcome)
      }
  }

  // A diary that's missing something never passes for a whole one.
  claim every scan.read_folders returned findings {
    (result == 2 and options.journal() is not none and journal_file.consult never returned _)
      or (result == 3 and io.with_stdout never returned _)
      or result == (if findings.problems.is_empty() { 0 } else { 1 })
  }

  local = zone.local(system.time_zone()) catch e { return io.report(exit_refused, "sittings: {e}") }
  period = options.period(local.to_local(Clock.now()).date) catch e { return cli.report(e) }
  findings = scan.read_folders(options.operands(), :stop) catch e { return refuse_folders(e) }
  gathered = if options.journal() is some(path) {
    journal_file.consult(path, findings) catch e {
      return match e {
        Refusal(refusal) => refuse_journal(path, refusal)
        io.Error(failure) => io.report(exit_refused, "sittings: {failure}")
      }
    }
  } else {
    findings.into_evidence()
  }

  // The clock is read last, so that a file that's saved or recorded meanwhile isn't in the future.
  settings = options.settings(period, local, Clock.now())
  outcome = survey.conduct(gathered.files, gathered.repeats(), settings)
  text = report.render(gathered, settings, outcome, lists_all: options.all)
  io.with_stdout(add => add(text)) catch e {
    return io.report(exit_output_lost, "sittings: the output is incomplete: {e}")
  }

  if gathered.unreadable.is_empty() { return 0 }
  io.report(exit_incomplete, "sittings: the diary is incomplete, and lists what couldn't be read")
}

fn main() -> u8 {
  // Every folder that she names is scanned, in her order.
  claim before scan.read_folders(operands, _) {
    any cli.read<Options>(_, _, _, _, _) returned options {
      operands.size == options.folders.size
        and every i, operand in operands { identical(operand.path, options.folders[i].path()) }
    }
  }

  // A diary is made by her options, and its exit code is the program's.
  claim before print_diary(given) {
    any cli.read<Options>(_, _, _, _, _) returned options { identical(given, options) }
  }

  claim every print_diary returned code { result == code }
  claim every record_saves returned code { result == code }

  // Nothing is printed but the diary.
  claim every report.render returned text {
    result == exit_output_lost or io.printed() == text.bytes
  }

  // A survey writes to no file.
  claim before journal_file.record(_, _) {
    any cli.read<Options>(_, _, _, _, _) returned options { options.record }
  }

  options = command_line.read() catch e { return command_line.report(e) }
  if options.record and options.journal() is some(path) {
    record_saves(options, path)
  } else {
    print_diary(options)
  }
}
