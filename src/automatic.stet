// Recognizes what programs save by themselves, by its name or by its rhythm.
import ./evidence { File }

// These are all in lower case. A name that begins with a dot is covered by `is_automatic_name`.
const folders: [Str] = [
  "__macosx", "__pycache__", "$recycle.bin", "autorecovery", "autosave", "autosaves",
  "node_modules",
]

const names: [Str] = ["desktop.ini", "thumbs.db"]
const prefixes: [Str] = ["~$", "autorecovery save of "]

const suffixes: [Str] = [
  "~", ".asd", ".autosave", ".bak", ".crdownload", ".lck", ".lock", ".part", ".swp", ".tmp", ".wbk",
  ".xlk",
]

// A timer shows itself in this many files, whose pauses differ by no more than the jitter.
const timer_run = 5
const timer_jitter = 2s
const shortest_timer = 10s  // Shorter pauses would look steady by chance.

// Whether this path, below a project's folder, is an autosave, a backup, a lock or a cache.
pub fn is_automatic_name(path: Str) -> Bool {
  lower = path.lower_ascii()
  if lower.split('/').any(part => part.starts_with(".")) { return true }

  (before, after) = lower.cut_last('/')
  if after is not none and before.split('/').any(part => folders.has(part)) { return true }

  name = after else before
  names.has(name)
    or prefixes.any(prefix => name.starts_with(prefix))
    or suffixes.any(suffix => name.ends_with(suffix))
    or (name.starts_with("#") and name.ends_with("#"))
}

spec fn stem_of(file: File) -> [u8] { file.name.path.bytes.filter(byte => not byte.is_digit()) }

spec fn is_in_series(file: File, project: Int, stem: [u8]) -> Bool {
  file.name.project == project and stem_of(file) == stem and stem.size < file.name.path.size
}

// Whether the file is one of five or more in its project whose paths differ only in their digits.
pub spec fn is_in_long_series(files: [File], index: Int) -> Bool {
  file = files.get(index) else return false
  is_in_series(file, file.name.project, stem_of(file))
    and files.count(other => is_in_series(other, file.name.project, stem_of(file))) >= 5
}

// Returns the files of each series, such as bid-01.odt and bid-02.odt: those in one project whose
// paths differ only in their digits.
fn numbered_series(files: [File]) -> List<List<Size>> {
  claim every members in result {
    if members.size >= 5 {
      every index in members { is_in_long_series(files, index) }
    }
  }

  var series = Map<(Size, List<u8>), List<Size>>()
  for index, file in files {
    invariant every key, members in series {
      members.size <= files[..index].count(other => is_in_series(other, key.0, key.1))
    }

    invariant every key, members in series {
      every member in members { member < index and is_in_series(files[member], key.0, key.1) }
    }

    stem = file.name.path.bytes.filter(byte => not byte.is_digit())
    if stem.size < file.name.path.size {
      series.get_or_insert((file.name.project, stem), []).push(index)
    }
  }

  series.values()
}

fn is_steady(times: [Moment]) -> Bool {
  pauses = List.filled_by(times.size - 1, index => times[index + 1] - times[index])
  pauses.all(one => one >= shortest_timer and pauses.all(other => one - other <= timer_jitter))
}

// Returns whether each file is part of a series that was saved too steadily for a person.
pub fn find_timed(files: [File]) -> List<Bool> {
  claim every index, is_timed in result {
    if is_timed { is_in_long_series(files, index) }
  }

  var is_timed = List.filled(files.size, false)
  for series in numbered_series(files) {
    in_order = series.sorted_by(index => files[index].facts.modified)
    times = in_order.map(index => files[index].facts.modified)
    for from in 0..times.size - timer_run + 1 {
      if is_steady(times[from..from + timer_run]) {
        for index in in_order[from..from + timer_run] { is_timed[index] = true }
      }
    }
  }

  is_timed
}

test "autosaves, backups, locks and caches are known by name" {
  expect is_automatic_name(
    each(
      "~$bid.docx",
      "a/.~lock.bid.odt#",
      ".git/index",
      "a/#bid.txt#",
      "bid.txt~",
      "~WRL0001.TMP",
      "a/Thumbs.db",
      "AutoRecovery save of bid.asd",
      "a/Autosave/b/bid.odt",
    )
  )
}

test "no pattern is lost from the lists" {
  for folder in "__MACOSX __pycache__ $RECYCLE.BIN AutoRecovery autosaves node_modules".words() {
    expect is_automatic_name("{folder}/bid.odt")
  }

  for extension in "asd autosave bak crdownload lck lock part swp tmp wbk xlk".words() {
    expect is_automatic_name("bid.{extension}")
  }

  expect is_automatic_name("desktop.ini") and is_automatic_name("AutoRecovery save of bid.docx")
}

test "her own files aren't mistaken for them" {
  expect not is_automatic_name(
    each(
      "bid.docx",
      "#1 bid.odt",
      "autosave",
      "a.tmp/bid.odt",
      "~5 pages.txt",
      "backup plan.odt",
      "lock",
    )
  )
}
