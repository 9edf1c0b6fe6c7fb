// Tells saves by hand from the times that a machine left.
part sift_terms

import ./automatic
import ./bursts { Burst, Threshold, Touch }
import ./copies { is_copy, is_disputed }
import ./dates { has_old_date, is_over_a_minute_ahead }
import ./evidence { Facts, File, Times }
import ./small_archives { is_one_of_three }

pub data Rules {
  now: Moment,
  burst: Threshold,
  // Don't hold a late time of change against a file. A restore or a move to a new disk leaves one.
  trusts_dates: Bool = false,
}

// Why a file isn't evidence of work.
pub type Reason =
  | future
  | dated_ahead  // its date was in the future when it was set, and has passed since
  | written_in(Burst)
  | arrived_in(Burst)  // it was unpacked or copied with others, and kept its old date
  | automatic_name
  | timed
  | rewritten  // it's timed too, but its path has no digits
  | disputed   // it has copies in several projects, and none of them can be told for the original
  | duplicate

// Whether something happened to the file after its last save. A rename looks just like a copy that
// kept its date, so alone this is only worth a remark.
pub fn is_touched_since_save(facts: Facts, rules: Rules) -> Bool {
  not rules.trusts_dates and dates.is_old(facts.modified, facts.changed)
}

fn first_times(files: [File]) -> List<Times> {
  claim result == times_seen(files, [])

  List.filled_by(files.size, save => Times {
    save,
    modified: files[save].facts.modified,
    changed: files[save].facts.changed,
  })
}

// What a file's neighbors say about it.
data Signs {
  written_in: Burst?,
  arrived_in: Burst?,
  is_timed: Bool,
  is_disputed: Bool,
  is_duplicate: Bool,
}

fn verdict(file: File, signs: Signs, rules: Rules) -> Reason? {
  if file.facts.modified > rules.now { return :future }
  if signs.written_in is some(burst) { return :written_in(burst) }
  if not rules.trusts_dates and signs.arrived_in is some(burst) { return :arrived_in(burst) }
  if dates.was_set_ahead(file.facts.modified, file.facts.changed) { return :dated_ahead }
  if automatic.is_automatic_name(file.name.path) { return :automatic_name }
  if signs.is_timed {
    return if automatic.is_numbered(file.name.path) { :timed } else { :rewritten }
  }

  if signs.is_disputed { return :disputed }
  if signs.is_duplicate { :duplicate } else { none }
}

// Returns the reason to set each file aside, or none if it was saved by hand. Every file of every
// project helps to make a burst, even one that's set aside for another reason. So do the
// repeats, though each save is judged by the times that it was first seen with.
pub fn verdicts(files: [File], repeats: [Times], rules: Rules) -> List<Reason?> {
  claim result.size == files.size
  claim every index, reason in result {
    if reason is none { may_count(files, repeats, index, rules) }
  }

  // Nor does a copy or an automatic name count. Every other file does, unless it's in a series.
  claim every index, reason in result {
    if reason is none {
      looks_like_hers(files, repeats, index, rules)
    } else {
      not looks_like_hers(files, repeats, index, rules) or automatic.is_in_long_series(files, index)
    }
  }

  // No rule about old dates takes a file that doesn't have one.
  claim every index, file in files {
    if not has_old_date(file)
        and has_plausible_times(files, repeats, index, rules)
        and not automatic.is_automatic_name(file.name.path)
        and not is_copy(files, index) {
      result[index] is none or automatic.is_in_long_series(files, index)
    }
  }

  var seen = first_times(files)
  writes = bursts.find(seen.map(times => times.write()), rules.burst)
  seen.extend(repeats)
  prove seen == times_seen(files, repeats)
  arrivals = bursts.find(seen.map(times => times.arrival()), rules.burst)
  archives = small_archives.find(seen)
  is_timed = automatic.find_timed(files)
  copied = copies.find(files)
  List.filled_by(files.size, index => {
    facts = files[index].facts
    signs = Signs {
      written_in: bursts.containing(writes, facts.modified),
      arrived_in: bursts.containing(arrivals, facts.changed)
        else small_archives.containing(archives, facts),
      is_timed: is_timed[index],
      is_disputed: copied.has_no_original(files[index]),
      is_duplicate: copied.is_duplicate[index],
    }

    verdict(files[index], signs, rules)
  })
}
