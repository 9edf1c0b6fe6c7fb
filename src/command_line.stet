// Reads the command line, and says what its options choose.
import cli
import time
import zone
import ./bursts { FileCount, Threshold }
import ./credit { Minutes, Pace }
import ./ignore { Pattern }
import ./scan
import ./sift { Rules }
import ./survey { Period, Settings }

type Folders = List<cli.File> where it.size > 0
type Patterns = List<cli.AnyText>

// The library would keep only the last of several journals, so they're read as a list, to refuse a
// second. Its help then says that the option can be repeated, which `correct_help` takes back.
type Journals = List<cli.File> where it.size <= 1, "can be given only once"

fn correct_help(line: Str) -> Text {
  if line.contains("--journal") { line.trim_suffix(" (can be repeated)") } else { line }
}

// Rebuilds a timesheet from the file times in project folders, without opening any file.
pub data Options {
  folders: Folders,        // one for each client or project
  month: time.YearMonth?,  // the month to survey, if not last month
  from: time.Date?,        // the first day to survey, in place of a month
  to: time.Date?,          // the last day to survey, if not today
  gap: Minutes?,           // the longest pause between two saves of one sitting (30 by default)
  lead: Minutes?,          // the work to assume before a sitting's first save (10 by default)
  burst: FileCount?,       // how many files within ten seconds make a machine burst (10 by default)
  trust_dates: Bool,       // count old dates on files that arrived together, as after a restore
  all: Bool,               // list every file that's set aside, and not just a few of each kind
  ignore: Patterns,        // leave out the files and folders with this name, where * is any text
  journals: Journals,      // the journal of saves that have been recorded
  record: Bool,            // add the saves on the disk to the journal, and print no diary
}
  where month is none or from is none, "give --month or --from, but not both",
    to is none or from is not none, "--to needs --from",
    not record or not journals.is_empty(), "--record needs --journal",
    not record
      or ((month, from, gap, lead, burst) is (none, none, none, none, none)
        and not trust_dates
        and not all
        and ignore.is_empty()), "--record takes no option but --journal",
    ignore.all(typed => not typed.text().is_empty()), "--ignore can't be given an empty pattern",
    ignore.all(typed => not typed.text().has('/')),
    "--ignore matches one name, so it can't have a /"

Options is cli.Cli {
  folders as "FOLDER",
  month as "--month YYYY-MM",
  from as "--from YYYY-MM-DD",
  to as "--to YYYY-MM-DD",
  gap as "--gap MINUTES",
  lead as "--lead MINUTES",
  burst as "--burst FILES",
  ignore as "--ignore PATTERN",
  journals as "--journal FILE"
}

// These aren't the fields' defaults, since --record has to know whether an option was given.
const default_pace = Pace { gap: 30, lead: 10 }
const default_burst: FileCount = 10

const burst_window = 10s

// This leaves the help to `report`.
pub fn read() -> Options { cli.read<Options>("sittings", prints_help: false) }

// Prints the help, or says what's wrong with the command line. Returns the exit code.
pub fn report(stop: cli.Error) -> u8 {
  if stop.reason is not :help { return cli.report(stop) }
  for line in stop.help { Console.print(correct_help("{line}")) }
  0
}

pub fn Options.journal(self) -> Path? {
  claim identical(result, @journals.first()?.path())

  @journals.first()?.path()
}

pub fn Options.period(self, today: time.Date) -> Period {
  claim fails == (@from is some(first) and (@to else today) < first)
  claim if succeeds {
    if @from is some(first) {
      result.first == first and result.last == (@to else today)
    } else {
      month = result.first.year_month()
      result.first == month.first_day()
        and result.last == month.last_day()
        and (if @month is some(chosen) {
          month == chosen
        } else {
          month.months_until(today.year_month()) == 1
        })
    }
  }

  if @from is some(first) {
    last = @to else today
    if last < first {
      fail cli.invalid("sittings", "--from is after the last day, {last}")
    }

    return Period { first, last }
  }

  Period.of_month(@month else today.year_month().plus_months(-1) else panic("it's past the year 0"))
}

pub fn Options.operands(self) -> List<scan.Operand> {
  @folders.map(folder => scan.Operand { path: folder.path(), text: folder.text() })
}

pub fn Options.settings(self, period: Period, local: zone.Zone, now: Moment) -> Settings {
  claim result.period == period and identical(result.local, local) and result.rules.now == now
  claim result.rules.burst.files == (@burst else 10) and result.rules.burst.window == 10s
  claim result.rules.trusts_dates == @trust_dates
  claim result.pace.gap == (@gap else 30) and result.pace.lead == (@lead else 10)
  claim result.ignored.size == @ignore.size
    and every i, typed in @ignore { result.ignored[i] == Pattern(typed.text()) }

  burst = Threshold { files: @burst else default_burst, window: burst_window }
  Settings {
    period,
    local,
    pace: Pace { gap: @gap else default_pace.gap, lead: @lead else default_pace.lead },
    rules: Rules { now, burst, trusts_dates: @trust_dates },
    ignored: @ignore.map(typed => Pattern(typed.text())),
  }
}
