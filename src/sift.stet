// Tells saves by hand from the times that a machine left.
import ./automatic
import ./bursts { Burst, Threshold, Touch }
import ./dates { is_over_a_minute_ahead, is_over_a_minute_behind }
import ./evidence { Facts, File, Times }

// So few files are a burst only if they all have old dates.
const small_archive = Threshold { files: 3, window: 2s }

pub data Rules {
  now: Moment,
  burst: Threshold,
  // Don't hold a late time of change against a file. A restore or a move to a new disk leaves one.
  trusts_dates: Bool = false,
}

// Why a file isn't evidence of work.
pub type Reason =
  | future
  | dated_ahead  // its date was in the future when it was set, and has passed since
  | written_in(Burst)
  | arrived_in(Burst)  // it was unpacked or copied with others, and kept its old date
  | automatic_name
  | timed
  | rewritten  // it's timed too, but its path has no digits
  | disputed   // it has copies in several projects, and none of them can be told for the original
  | duplicate

spec fn has_old_date(file: File) -> Bool {
  is_over_a_minute_behind(file.facts.modified, file.facts.changed)
}

// The times of every sighting: each file's own, and then the repeats'.
spec fn times_seen(files: [File], repeats: [Times]) -> [Times] {
  range_list(0, files.size).map(save => Times {
    save,
    modified: files[save].facts.modified,
    changed: files[save].facts.changed,
  }) + repeats
}

// Whether these are of two saves with old dates, and within two seconds.
spec fn are_close(one: Times, other: Times) -> Bool {
  one.save != other.save
    and is_over_a_minute_behind(one.modified, one.changed)
    and is_over_a_minute_behind(other.modified, other.changed)
    and -2s <= one.changed - other.changed <= 2s
}

spec fn is_one_of_three(first: Times, seen: [Times]) -> Bool {
  any second in seen {
    any third in seen {
      are_close(first, second) and are_close(first, third) and are_close(second, third)
    }
  }
}

// Whether the file was first seen as one of three saves that arrived together with old dates.
spec fn arrived_together(files: [File], repeats: [Times], index: Int) -> Bool {
  seen = times_seen(files, repeats)
  seen.get(index) is some(first) and is_one_of_three(first, seen)
}

// Whether the file's times are neither in the future nor in a burst.
spec fn has_plausible_times(files: [File], repeats: [Times], index: Int, rules: Rules) -> Bool {
  if index < 0 or index >= files.size { return false }
  facts = files[index].facts
  writes = times_seen(files, []).map(each => Touch { time: each.modified, save: each.save })
  arrivals = times_seen(files, repeats).map(each => Touch { time: each.changed, save: each.save })
  facts.modified <= rules.now
    and not is_over_a_minute_ahead(facts.modified, facts.changed)
    and not bursts.is_crowded(writes, facts.modified, rules.burst)
    and (rules.trusts_dates or not bursts.is_crowded(arrivals, facts.changed, rules.burst))
}

spec fn is_comparable(file: File) -> Bool {
  file.facts.size != 0 and not automatic.is_automatic_name(file.name.path)
}

// Archives keep a date only to the second, or to the even second.
spec fn have_same_date(one: File, other: File) -> Bool {
  one.facts.modified.micros().floor_div(2_000_000)
    == other.facts.modified.micros().floor_div(2_000_000)
}

spec fn are_alike(one: File, other: File) -> Bool {
  is_comparable(one)
    and is_comparable(other)
    and other.facts.size == one.facts.size
    and have_same_date(one, other)
}

// Whether the file at `other` has the same size and date as the one at `index`, and changed first.
spec fn is_copy_of(files: [File], index: Int, other: Int) -> Bool {
  if not (0 <= index < files.size and 0 <= other < files.size) { return false }
  are_alike(files[index], files[other])
    and (files[other].facts.changed < files[index].facts.changed
      or (files[other].facts.changed == files[index].facts.changed and other < index))
}

spec fn is_copy(files: [File], index: Int) -> Bool {
  any other in 0..files.size { is_copy_of(files, index, other) }
}

// Whether the file is among copies in several projects, and even the first has an old date.
spec fn is_disputed(files: [File], index: Int) -> Bool {
  file = files.get(index) else return false
  (any other in files {
    are_alike(file, other) and other.name.project != file.name.project
  })
    and every at, other in files {
      if are_alike(file, other) { has_old_date(other) or is_copy(files, at) }
    }
}

// The harm that `verdicts` rules out: counting a future date, a burst or an archive as work, or
// billing one client for what may be another's.
pub spec fn may_count(files: [File], repeats: [Times], index: Int, rules: Rules) -> Bool {
  has_plausible_times(files, repeats, index, rules)
    and (rules.trusts_dates or not arrived_together(files, repeats, index))
    and not is_disputed(files, index)
}

// Whether nothing but a timer could speak against the file.
spec fn looks_like_hers(files: [File], repeats: [Times], index: Int, rules: Rules) -> Bool {
  may_count(files, repeats, index, rules)
    and not automatic.is_automatic_name(files[index].name.path)
    and not is_copy(files, index)
}

// Whether something happened to the file after its last save. A rename looks just like a copy that
// kept its date, so alone this is only worth a remark.
pub fn is_touched_since_save(facts: Facts, rules: Rules) -> Bool {
  not rules.trusts_dates and dates.is_old(facts.modified, facts.changed)
}

fn first_times(files: [File]) -> List<Times> {
  claim result == times_seen(files, [])

  List.filled_by(files.size, save => Times {
    save,
    modified: files[save].facts.modified,
    changed: files[save].facts.changed,
  })
}

fn write_of(times: Times) -> Touch { Touch { time: times.modified, save: times.save } }

fn arrival_of(times: Times) -> Touch { Touch { time: times.changed, save: times.save } }

fn find_small_archives(seen: [Times]) -> List<Burst> {
  claim bursts.are_apart(result)
  claim every times in seen {
    is_one_of_three(times, seen)
      == (is_over_a_minute_behind(times.modified, times.changed)
        and bursts.covers(result, times.changed))
  }

  backdated = seen.filter(each => dates.is_old(each.modified, each.changed))
  arrivals = backdated.map(arrival_of)
  prove every times in backdated {
    is_one_of_three(times, seen) == bursts.is_crowded(arrivals, times.changed, small_archive)
  } by {
    bursts.crowd_of_three(arrivals, arrival_of(times), small_archive)
  }

  bursts.find(arrivals, small_archive)
}

// What copies have in common. The date is rounded down, as zip and tar round it.
fn date_and_size(file: File) -> (Moment, Int) {
  (file.facts.modified.round_down(2s), file.facts.size)
}

// `disputed` has the date and size of each set of copies that has no original.
data Copies { is_duplicate: List<Bool>, disputed: Set<(Moment, Int)> }

// Files with the same size and rounded date are copies of the one that changed first. An
// empty file's size says nothing, and an automatic backup is never the original.
fn find_copies(files: [File]) -> Copies {
  claim result.is_duplicate.size == files.size
  claim every index in 0..files.size { result.is_duplicate[index] == is_copy(files, index) }
  claim every index, file in files {
    if not automatic.is_automatic_name(file.name.path) {
      result.disputed.has(date_and_size(file)) == is_disputed(files, index)
    }
  }

  var originals = Map<(Moment, Int), Size>(), is_duplicate = List.filled(files.size, false)
  for index, file in files {
    invariant every key, first in originals {
      first < index
        and is_comparable(files[first])
        and key == date_and_size(files[first])
        and every other in 0..index { not is_copy_of(files, first, other) }
    }

    invariant every i in 0..index {
      if is_comparable(files[i]) {
        originals.get(date_and_size(files[i])) is some(first) and (is_duplicate[i] or first == i)
      }
    }

    if file.facts.size == 0 or automatic.is_automatic_name(file.name.path) { continue }
    edit original = originals.get_or_insert(date_and_size(file), index)
    if file.facts.changed < files[original].facts.changed {
      is_duplicate[original] = true
      original = index
    }

    is_duplicate[index] = original != index
  }

  disputed = find_disputed(files, originals, is_duplicate)
  Copies { is_duplicate, disputed }
}

// Whether the file at `first` is like the one at `index`, and isn't a copy of another.
spec fn is_first_of(files: [File], index: Int, first: Int) -> Bool {
  if not (0 <= index < files.size and 0 <= first < files.size) { return false }
  are_alike(files[index], files[first]) and not is_copy(files, first)
}

proof fn one_original(files: [File], index: Int, first: Int) {
  require is_first_of(files, index, first)
  claim every at, other in files {
    if are_alike(files[index], other) and at != first { is_copy_of(files, at, first) }
  }
}

// If even the first of some copies has an old date, its original may have been renamed since. That
// only matters if they're in several projects.
fn find_disputed(
  files: [File],
  originals: Map<(Moment, Int), Size>,
  is_duplicate: [Bool],
) -> Set<(Moment, Int)> {
  proved require is_duplicate.size == files.size
  proved require every index, file in files {
    if is_comparable(file) {
      originals.get(date_and_size(file)) is some(first)
        and is_first_of(files, index, first)
        and (is_duplicate[index] or first == index)
    } else {
      not is_duplicate[index]
    }
  }

  claim every index, file in files {
    if not automatic.is_automatic_name(file.name.path) {
      result.has(date_and_size(file)) == is_disputed(files, index)
    }
  }

  var disputed = Set<(Moment, Int)>()
  for index, file in files {
    invariant every key in disputed {
      any i in 0..index { key == date_and_size(files[i]) and is_disputed(files, i) }
    }

    invariant every i in 0..index {
      if is_comparable(files[i]) and originals.get(date_and_size(files[i])) is some(first) {
        disputed.has(date_and_size(files[i]))
          or not has_old_date(files[first])
          or files[first].name.project == files[i].name.project
      }
    }

    if not is_duplicate[index] { continue }
    first = files[originals[date_and_size(file)]]
    if first.name.project != file.name.project
        and dates.is_old(first.facts.modified, first.facts.changed) {
      proof one_original(files, index, originals[date_and_size(file)])
      prove is_disputed(files, index)
      _ = disputed.add(date_and_size(file))
    }
  }

  disputed
}

// What a file's neighbors say about it.
data Signs {
  written_in: Burst?,
  arrived_in: Burst?,
  is_timed: Bool,
  is_disputed: Bool,
  is_duplicate: Bool,
}

fn verdict(file: File, signs: Signs, rules: Rules) -> Reason? {
  if file.facts.modified > rules.now { return :future }
  if signs.written_in is some(burst) { return :written_in(burst) }
  if not rules.trusts_dates and signs.arrived_in is some(burst) { return :arrived_in(burst) }
  if dates.was_set_ahead(file.facts.modified, file.facts.changed) { return :dated_ahead }
  if automatic.is_automatic_name(file.name.path) { return :automatic_name }
  if signs.is_timed {
    return if automatic.is_numbered(file.name.path) { :timed } else { :rewritten }
  }

  if signs.is_disputed { return :disputed }
  if signs.is_duplicate { :duplicate } else { none }
}

// Returns the reason to set each file aside, or none if it was saved by hand. Every file of every
// project helps to make a burst, even one that's set aside for another reason. So do the
// repeats, though each save is judged by the times that it was first seen with.
pub fn verdicts(files: [File], repeats: [Times], rules: Rules) -> List<Reason?> {
  claim result.size == files.size
  claim every index, reason in result {
    if reason is none { may_count(files, repeats, index, rules) }
  }

  // Nor does a copy or an automatic name count. Every other file does, unless it's in a series.
  claim every index, reason in result {
    if reason is none {
      looks_like_hers(files, repeats, index, rules)
    } else {
      not looks_like_hers(files, repeats, index, rules) or automatic.is_in_long_series(files, index)
    }
  }

  // No rule about old dates takes a file that doesn't have one.
  claim every index, file in files {
    if not has_old_date(file)
        and has_plausible_times(files, repeats, index, rules)
        and not automatic.is_automatic_name(file.name.path)
        and not is_copy(files, index) {
      result[index] is none or automatic.is_in_long_series(files, index)
    }
  }

  var seen = first_times(files)
  writes = bursts.find(seen.map(write_of), rules.burst)
  seen.extend(repeats)
  prove seen == times_seen(files, repeats)
  arrivals = bursts.find(seen.map(arrival_of), rules.burst)
  archives = find_small_archives(seen)
  is_timed = automatic.find_timed(files)
  copies = find_copies(files)
  List.filled_by(files.size, index => {
    facts = files[index].facts
    signs = Signs {
      written_in: bursts.containing(writes, facts.modified),
      arrived_in: bursts.containing(arrivals, facts.changed)
        else (if dates.is_old(facts.modified, facts.changed) {
          bursts.containing(archives, facts.changed)
        } else {
          none
        }),
      is_timed: is_timed[index],
      is_disputed: copies.disputed.has(date_and_size(files[index])),
      is_duplicate: copies.is_duplicate[index],
    }

    verdict(files[index], signs, rules)
  })
}
