import time
import zone
import ./evidence { Facts, File, FileId, Name }

// Reads a time in UTC, such as "2026-12-01 09:30:00".
pub fn at(text: Str) -> Moment { time.parse("{text}Z") else panic("a test's time is valid") }

pub fn date(text: Str) -> time.Date { time.Date.parse(text) else panic("a test's date is valid") }

pub fn zone_of(rule: Str) -> zone.Zone {
  zone.parse_posix(rule) else panic("a test's zone is valid")
}

// A file with these times in seconds, which by default is as a save leaves it. Each word of `paths`
// is one of its names, and `fraction` is added to both times.
pub fn file(
  modified: Int,
  changed: Int? = none,
  size: Int = 0,
  paths: Str = "draft.odt",
  project: Size = 0,
  inode: Int = 0,
  fraction: Duration = 0s,
) -> File {
  facts = Facts {
    id: FileId { device: 3, inode },
    size,
    modified: Moment.from_seconds(modified) + fraction,
    changed: Moment.from_seconds(changed else modified) + fraction,
  }

  names = paths.words().map(path => Name { project, path })
  File { facts, name: names[0], other_names: copy names[1..] }
}
