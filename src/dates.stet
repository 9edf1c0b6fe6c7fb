// Compares a file's date with its time of change, which are the same when it has just been saved.
import ./evidence { File }

// How far a save's two times may differ, as they do on a FAT disk or a network share.
const clock_slack = 1m

// The minute in these two terms is the one in README.md. It isn't `clock_slack`, so that a change
// to that can't loosen the claims.
pub spec fn is_over_a_minute_behind(date: Moment, changed: Moment) -> Bool { changed - date > 1m }

pub spec fn is_over_a_minute_ahead(date: Moment, changed: Moment) -> Bool { date - changed > 1m }

pub spec fn has_old_date(file: File) -> Bool {
  is_over_a_minute_behind(file.facts.modified, file.facts.changed)
}

// Whether the date is old, as it is once the file has been unpacked, copied or renamed.
pub fn is_old(date: Moment, changed: Moment) -> Bool {
  claim result == is_over_a_minute_behind(date, changed)

  changed - date > clock_slack
}

// Whether the date was in the future when it was set.
pub fn was_set_ahead(date: Moment, changed: Moment) -> Bool {
  claim result == is_over_a_minute_ahead(date, changed)

  date - changed > clock_slack
}
