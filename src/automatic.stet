// Recognizes what programs save by themselves, by its name or by its rhythm.
import ./evidence { File, Name }

// These are all in lower case. A name that begins with a dot is covered by `is_automatic_name`.
const folders: [Str] = [
  "__macosx", "__pycache__", "$recycle.bin", "autorecovery", "autosave", "autosaves",
  "node_modules",
]

const names: [Str] = ["desktop.ini", "thumbs.db"]
const prefixes: [Str] = ["~$", "autorecovery save of "]

const suffixes: [Str] = [
  "~", ".asd", ".autosave", ".bak", ".crdownload", ".lck", ".lock", ".part", ".swp", ".tmp", ".wbk",
  ".xlk",
]

// A timer shows itself in this many files, whose pauses differ by no more than the jitter.
const timer_run = 5
const timer_jitter = 2s
const shortest_timer = 10s  // Shorter pauses would look steady by chance.

// Other saves in the series may fall in a timer's pause. This limit keeps the search linear.
const most_dates_between = 10

// Whether this path, below a project's folder, is an autosave, a backup, a lock or a cache.
pub fn is_automatic_name(path: Str) -> Bool {
  lower = path.lower_ascii()
  if lower.split('/').any(part => part.starts_with(".")) { return true }

  (before, after) = lower.cut_last('/')
  if after is not none and before.split('/').any(part => folders.has(part)) { return true }

  name = after else before
  names.has(name)
    or prefixes.any(prefix => name.starts_with(prefix))
    or suffixes.any(suffix => name.ends_with(suffix))
    or (name.starts_with("#") and name.ends_with("#"))
}

spec fn stem_of(file: File) -> [u8] { file.name.path.bytes.filter(byte => not byte.is_digit()) }

spec fn is_in_series(file: File, project: Int, stem: [u8]) -> Bool {
  file.name.project == project and stem_of(file) == stem and stem.size < file.name.path.size
}

// Whether the file is one of five or more saves in its project whose paths are the same, or differ
// only in their digits.
pub spec fn is_in_long_series(files: [File], index: Int) -> Bool {
  file = files.get(index) else return false
  files.count(other => other.name == file.name) >= 5
    or (is_in_series(file, file.name.project, stem_of(file))
      and files.count(other => is_in_series(other, file.name.project, stem_of(file))) >= 5)
}

pub fn is_numbered(path: Str) -> Bool { path.bytes.any(byte => byte.is_digit()) }

// Returns the files of each series, such as bid-01.odt and bid-02.odt: those in one project whose
// paths differ only in their digits.
fn numbered_series(files: [File]) -> List<List<Size>> {
  claim every members in result {
    if members.size >= 5 {
      every index in members { is_in_long_series(files, index) }
    }
  }

  var series = Map<(Size, List<u8>), List<Size>>()
  for index, file in files {
    invariant every key, members in series {
      members.size <= files[..index].count(other => is_in_series(other, key.0, key.1))
    }

    invariant every key, members in series {
      every member in members { member < index and is_in_series(files[member], key.0, key.1) }
    }

    stem = file.name.path.bytes.filter(byte => not byte.is_digit())
    if stem.size < file.name.path.size {
      series.get_or_insert((file.name.project, stem), []).push(index)
    }
  }

  series.values()
}

// Returns the saves of each path. A numbered path needs this too, since the rest of its series can
// hide its rhythm.
fn series_by_path(files: [File]) -> List<List<Size>> {
  claim every members in result {
    if members.size >= 5 {
      every index in members { is_in_long_series(files, index) }
    }
  }

  // The disk alone has one save at each path.
  if not files.any(file => file.is_from_journal) { return [] }

  var series = Map<Name, List<Size>>()
  for index, file in files {
    invariant every name, members in series {
      members.size <= files[..index].count(other => other.name == name)
    }

    invariant every name, members in series {
      every member in members { member < index and files[member].name == name }
    }

    series.get_or_insert(file.name, []).push(index)
  }

  series.values()
}

// Some saves that may be a timer's: how many, and the range that the next pause has to be in.
data Run { size: Int = 1, shortest: Duration = shortest_timer, longest: Duration = forever }

fn Run.after(self, pause: Duration) -> Run {
  Run {
    size: @size + 1,
    shortest: max(@shortest, pause - timer_jitter),
    longest: min(@longest, pause + timer_jitter),
  }
}

// Returns whether the run that has reached `dates[last]` goes on to be a timer's. If so, it marks
// that date and the later ones in every such run.
fn follow(run: Run, dates: [Moment], last: Size, edit is_tick: [Bool]) -> Bool {
  var is_timer = run.size == timer_run
  if not is_timer {
    for next in last + 1..min(last + 2 + most_dates_between, dates.size) {
      pause = dates[next] - dates[last]
      if pause > run.longest { break }
      if pause >= run.shortest and follow(run.after(pause), dates, next, edit is_tick) {
        is_timer = true
      }
    }
  }

  if is_timer { is_tick[last] = true }
  is_timer
}

// Returns whether each file is part of a series that was saved too steadily for a person.
pub fn find_timed(files: [File]) -> List<Bool> {
  claim result.size == files.size
  claim every index, is_timed in result {
    if is_timed { is_in_long_series(files, index) }
  }

  var is_timed = List.filled(files.size, false)
  for series in numbered_series(files) + series_by_path(files) {
    if series.size < timer_run { continue }
    var dates = series.map(index => files[index].facts.modified).sorted()
    dates.dedup()  // A copy that kept its date isn't another save.
    var is_tick = List.filled(dates.size, false)
    for first in 0..dates.size { _ = follow(Run {}, dates, first, edit is_tick) }
    for index in series {
      at = dates.partition_point(date => date < files[index].facts.modified)
      if is_tick[at] { is_timed[index] = true }  // Either of a save's two series is enough.
    }
  }

  is_timed
}

test "autosaves, backups, locks and caches are known by name" {
  expect is_automatic_name(
    each(
      "~$bid.docx",
      "a/.~lock.bid.odt#",
      ".git/index",
      "a/#bid.txt#",
      "bid.txt~",
      "~WRL0001.TMP",
      "a/Thumbs.db",
      "AutoRecovery save of bid.asd",
      "a/Autosave/b/bid.odt",
    )
  )
}

test "no pattern is lost from the lists" {
  for folder in "__MACOSX __pycache__ $RECYCLE.BIN AutoRecovery autosaves node_modules".words() {
    expect is_automatic_name("{folder}/bid.odt")
  }

  for extension in "asd autosave bak crdownload lck lock part swp tmp wbk xlk".words() {
    expect is_automatic_name("bid.{extension}")
  }

  expect is_automatic_name("desktop.ini") and is_automatic_name("AutoRecovery save of bid.docx")
}

test "her own files aren't mistaken for them" {
  expect not is_automatic_name(
    each(
      "bid.docx",
      "#1 bid.odt",
      "autosave",
      "a.tmp/bid.odt",
      "~5 pages.txt",
      "backup plan.odt",
      "lock",
    )
  )
}
