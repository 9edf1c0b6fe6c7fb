// sittings [OPTIONS] FOLDER...
// sittings --record --journal FILE FOLDER...
//
// Reads the file times in each project folder, and prints a diary of the work that they show, or
// records them for a later diary.
import cli
import file_details
import file_trees
import io
import system
import time
import zone
import ./bursts { FileCount }
import ./credit { Minutes, Pace }
import ./evidence
import ./ignore { Pattern }
import ./journal_file
import ./journal_format { Refusal }
import ./report
import ./scan
import ./sift
import ./sightings
import ./survey { Period, Settings }

// None of her files is opened or changed. These calls only open folders and read metadata, apart
// from the one that reads the machine's time zone, and those on the journal.
claim never uses files except [
  io.Folder.open_to_read,
  io.real_path,
  file_details.metadata_of,
  file_details.metadata_in,
  file_trees.walk_in,
  file_trees.metadata_of,
  system.time_zone,
  journal_file.consult,
  journal_file.record,
]

type Folders = List<cli.File> where it.size > 0

// The command line would keep only the last of several, unless they're read as a list.
type Journals = List<cli.File> where it.size <= 1, "can be given only once"

type Patterns = List<cli.AnyText>

// Rebuilds a timesheet from the file times in project folders, without opening any file.
data Options {
  folders: Folders,        // one for each client or project
  month: time.YearMonth?,  // the month to survey, if not last month
  from: time.Date?,        // the first day to survey, in place of a month
  to: time.Date?,          // the last day to survey, if not today
  gap: Minutes?,           // the longest pause between two saves of one sitting (30 by default)
  lead: Minutes?,          // the work to assume before a sitting's first save (10 by default)
  burst: FileCount?,       // how many files within ten seconds make a machine burst (10 by default)
  trust_dates: Bool,       // count old dates on files that arrived together, as after a restore
  all: Bool,               // list every file that's set aside, and not just a few of each kind
  ignore: Patterns,        // leave out the files and folders with this name, where * is any text
  journal: Journals,       // the journal of saves that have been recorded
  record: Bool,            // add the saves on the disk to the journal, and print no diary
}
  where month is none or from is none, "give --month or --from, but not both",
    to is none or from is not none, "--to needs --from",
    not record or not journal.is_empty(), "--record needs --journal",
    not record
      or ((month, from, gap, lead, burst) is (none, none, none, none, none)
        and not trust_dates
        and not all
        and ignore.is_empty()), "--record takes no option but --journal",
    ignore.all(typed => not typed.text().is_empty()), "--ignore can't be given an empty pattern",
    ignore.all(typed => not typed.text().has('/')),
    "--ignore matches one name, so it can't have a /"

Options is cli.Cli {
  folders as "FOLDER",
  month as "--month YYYY-MM",
  from as "--from YYYY-MM-DD",
  to as "--to YYYY-MM-DD",
  gap as "--gap MINUTES",
  lead as "--lead MINUTES",
  burst as "--burst FILES",
  ignore as "--ignore PATTERN",
  journal as "--journal FILE"
}

// These aren't the fields' defaults, since --record has to know whether an option was given.
const default_pace = Pace { gap: 30, lead: 10 }
const default_burst: FileCount = 10

const burst_window = 10s

const exit_incomplete: u8 = 1
const exit_refused: u8 = 2
const exit_output_lost: u8 = 3

fn Options.period(self, today: time.Date) -> Period {
  claim fails == (@from is some(first) and (@to else today) < first)
  claim if succeeds {
    if @from is some(first) {
      result.first == first and result.last == (@to else today)
    } else {
      month = result.first.year_month()
      result.first == month.first_day()
        and result.last == month.last_day()
        and (if @month is some(chosen) {
          month == chosen
        } else {
          month.months_until(today.year_month()) == 1
        })
    }
  }

  if @from is some(first) {
    last = @to else today
    if last < first {
      fail cli.invalid("sittings", "--from is after the last day, {last}")
    }

    return Period { first, last }
  }

  Period.of_month(@month else today.year_month().plus_months(-1) else panic("it's past the year 0"))
}

fn Options.operands(self) -> List<scan.Operand> {
  @folders.map(folder => scan.Operand { path: folder.path(), text: folder.text() })
}

fn refuse_journal(path: Path, refusal: Refusal) -> u8 {
  io.report(exit_refused, "sittings: {path} {refusal.message}")
}

fn refuse_folders(unopened: scan.Unopened) -> u8 {
  for failure in unopened.failures { Log.line("sittings: {failure}") }
  exit_refused
}

fn record_saves(options: Options, path: Path) -> u8 {
  // What's recorded is what was found.
  claim before journal_file.record(to, findings) {
    identical(to, path) and last scan.read_folders returned scanned and identical(scanned, findings)
  }

  // A recording that's missing something never passes for a whole one.
  claim if result == 0 or result == 1 { journal_file.record returned _ }
  claim every journal_file.record(_, findings) returned _ {
    result == (if findings.problems.is_empty() { 0 } else { 1 })
  }

  findings = scan.read_folders(options.operands(), :go_on) catch e { return refuse_folders(e) }
  for problem in findings.problems { Log.line("sittings: couldn't read {problem.error}") }
  journal_file.record(path, findings) catch e {
    return match e {
      Refusal(refusal) => refuse_journal(path, refusal)
      io.Error(failure) => io.report(exit_output_lost, "sittings: the recording failed: {failure}")
    }
  }

  if findings.problems.is_empty() { 0 } else { exit_incomplete }
}

fn print_diary(options: Options) -> u8 {
  // The journal that she names adds to what was scanned.
  claim before journal_file.consult(path, findings) {
    identical(some(path), options.journal.first()?.path())
      and last scan.read_folders returned scanned
      and identical(scanned, findings)
  }

  // The survey has each file or save once, and is by her options, at a time read after the
  // evidence.
  claim before survey.conduct(found, _, settings) {
    (if options.journal.is_empty() {
      evidence.are_distinct_versions(found)
    } else {
      sightings.are_distinct_saves(found)
    })
      and (after scan.read_folders returned _ {
        any Clock.now returned now { settings.rules.now == now }
      })
      and (after journal_file.consult returned _ {
        any Clock.now returned now { settings.rules.now == now }
      })
      and settings.rules.burst.window == 10s
      and (any zone.local returned local { identical(settings.local, local) })
      and settings.rules.burst.files == (options.burst else 10)
      and settings.rules.trusts_dates == options.trust_dates
      and settings.pace.gap == (options.gap else 30)
      and settings.pace.lead == (options.lead else 10)
      and settings.ignored.size == options.ignore.size
      and (every i, typed in options.ignore { settings.ignored[i] == Pattern(typed.text()) })
      and any Options.period(given, _) returned period {
        identical(given, options) and settings.period == period
      }
  }

  // What's printed is the report of a survey of all that was found.
  claim if options.journal.is_empty() {
    after scan.read_folders returned _ { report.render returned _ }
  }

  claim after journal_file.consult returned _ { report.render returned _ }
  claim before report.render(gathered, settings, outcome, _) {
    (if options.journal.is_empty() {
      last scan.read_folders returned scanned and identical(scanned.into_evidence(), gathered)
    } else {
      last journal_file.consult returned merged and identical(merged, gathered)
    })
      and any survey.conduct(found, repeats, used) returned surveyed {
        identical(found, gathered.files)
          and identical(repeats, gathered.repeats())
          and identical(used, settings)
          and identical(surveyed, outcome)
      }
  }

  // A diary that's missing something never passes for a whole one.
  claim every scan.read_folders returned findings {
    (result == 2 and not options.journal.is_empty() and journal_file.consult never returned _)
      or (result == 3 and io.with_stdout never returned _)
      or result == (if findings.problems.is_empty() { 0 } else { 1 })
  }

  local = zone.local(system.time_zone()) catch e { return io.report(exit_refused, "sittings: {e}") }
  period = options.period(local.to_local(Clock.now()).date) catch e { return cli.report(e) }
  findings = scan.read_folders(options.operands(), :stop) catch e { return refuse_folders(e) }
  gathered = if options.journal.first() is some(file) {
    journal_file.consult(file.path(), findings) catch e {
      return match e {
        Refusal(refusal) => refuse_journal(file.path(), refusal)
        io.Error(failure) => io.report(exit_refused, "sittings: {failure}")
      }
    }
  } else {
    findings.into_evidence()
  }

  // The clock is read last, so that a file that's saved or recorded meanwhile isn't in the future.
  rules = sift.Rules {
    now: Clock.now(),
    burst: bursts.Threshold { files: options.burst else default_burst, window: burst_window },
    trusts_dates: options.trust_dates,
  }

  pace = Pace { gap: options.gap else default_pace.gap, lead: options.lead else default_pace.lead }
  ignored = options.ignore.map(typed => Pattern(typed.text()))
  settings = Settings { period, local, pace, rules, ignored }
  outcome = survey.conduct(gathered.files, gathered.repeats(), settings)
  text = report.render(gathered, settings, outcome, lists_all: options.all)
  io.with_stdout(add => add(text)) catch e {
    return io.report(exit_output_lost, "sittings: the output is incomplete: {e}")
  }

  if gathered.unreadable.is_empty() { return 0 }
  io.report(exit_incomplete, "sittings: the diary is incomplete, and lists what couldn't be read")
}

// The library says that every list can be repeated.
fn print_help(request: cli.Error) -> u8 {
  for line in request.help {
    text = "{line}"
    Console.print(
      if text.contains("--journal") { text.trim_suffix(" (can be repeated)") } else { text }
    )
  }

  0
}

fn main() -> u8 {
  // Every folder that she names is scanned, in her order.
  claim before scan.read_folders(operands, _) {
    any cli.read<Options>(_, _, _, _, _) returned options {
      operands.size == options.folders.size
        and every i, operand in operands { identical(operand.path, options.folders[i].path()) }
    }
  }

  // A diary is made by her options, and its exit code is the program's.
  claim before print_diary(given) {
    any cli.read<Options>(_, _, _, _, _) returned options { identical(given, options) }
  }

  claim every print_diary returned code { result == code }
  claim every record_saves returned code { result == code }

  // Nothing is printed but the diary.
  claim every report.render returned text {
    result == exit_output_lost or io.printed() == text.bytes
  }

  // A survey writes to no file.
  claim before journal_file.record(_, _) {
    any cli.read<Options>(_, _, _, _, _) returned options { options.record }
  }

  options = cli.read<Options>("sittings", prints_help: false) catch e {
    return if e.reason is :help { print_help(e) } else { cli.report(e) }
  }

  if options.record and options.journal.first() is some(file) {
    record_saves(options, file.path())
  } else {
    print_diary(options)
  }
}
