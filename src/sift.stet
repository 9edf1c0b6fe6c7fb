// Tells saves by hand from the times that a machine left.
import ./automatic
import ./bursts { Burst, Threshold, Touch }
import ./copies { is_copy, is_disputed }
import ./dates { has_old_date, is_over_a_minute_ahead, is_over_a_minute_behind }
import ./evidence { Facts, File, Times }

// So few files are a burst only if they all have old dates.
const small_archive = Threshold { files: 3, window: 2s }

pub data Rules {
  now: Moment,
  burst: Threshold,
  // Don't hold a late time of change against a file. A restore or a move to a new disk leaves one.
  trusts_dates: Bool = false,
}

// Why a file isn't evidence of work.
pub type Reason =
  | future
  | dated_ahead  // its date was in the future when it was set, and has passed since
  | written_in(Burst)
  | arrived_in(Burst)  // it was unpacked or copied with others, and kept its old date
  | automatic_name
  | timed
  | rewritten  // it's timed too, but its path has no digits
  | disputed   // it has copies in several projects, and none of them can be told for the original
  | duplicate

// The times of every sighting: each file's own, and then the repeats'.
spec fn times_seen(files: [File], repeats: [Times]) -> [Times] {
  range_list(0, files.size).map(save => Times {
    save,
    modified: files[save].facts.modified,
    changed: files[save].facts.changed,
  }) + repeats
}

// Whether these are of two saves with old dates, and within two seconds.
spec fn are_close(one: Times, other: Times) -> Bool {
  one.save != other.save
    and is_over_a_minute_behind(one.modified, one.changed)
    and is_over_a_minute_behind(other.modified, other.changed)
    and -2s <= one.changed - other.changed <= 2s
}

spec fn is_one_of_three(first: Times, seen: [Times]) -> Bool {
  any second in seen {
    any third in seen {
      are_close(first, second) and are_close(first, third) and are_close(second, third)
    }
  }
}

// Whether the file was first seen as one of three saves that arrived together with old dates.
spec fn arrived_together(files: [File], repeats: [Times], index: Int) -> Bool {
  seen = times_seen(files, repeats)
  seen.get(index) is some(first) and is_one_of_three(first, seen)
}

// Whether the file's times are neither in the future nor in a burst.
spec fn has_plausible_times(files: [File], repeats: [Times], index: Int, rules: Rules) -> Bool {
  if index < 0 or index >= files.size { return false }
  facts = files[index].facts
  writes = times_seen(files, []).map(each => Touch { time: each.modified, save: each.save })
  arrivals = times_seen(files, repeats).map(each => Touch { time: each.changed, save: each.save })
  facts.modified <= rules.now
    and not is_over_a_minute_ahead(facts.modified, facts.changed)
    and not bursts.is_crowded(writes, facts.modified, rules.burst)
    and (rules.trusts_dates or not bursts.is_crowded(arrivals, facts.changed, rules.burst))
}

// The harm that `verdicts` rules out: counting a future date, a burst or an archive as work, or
// billing one client for what may be another's.
pub spec fn may_count(files: [File], repeats: [Times], index: Int, rules: Rules) -> Bool {
  has_plausible_times(files, repeats, index, rules)
    and (rules.trusts_dates or not arrived_together(files, repeats, index))
    and not is_disputed(files, index)
}

// Whether nothing but a timer could speak against the file.
spec fn looks_like_hers(files: [File], repeats: [Times], index: Int, rules: Rules) -> Bool {
  may_count(files, repeats, index, rules)
    and not automatic.is_automatic_name(files[index].name.path)
    and not is_copy(files, index)
}

// Whether something happened to the file after its last save. A rename looks just like a copy that
// kept its date, so alone this is only worth a remark.
pub fn is_touched_since_save(facts: Facts, rules: Rules) -> Bool {
  not rules.trusts_dates and dates.is_old(facts.modified, facts.changed)
}

fn first_times(files: [File]) -> List<Times> {
  claim result == times_seen(files, [])

  List.filled_by(files.size, save => Times {
    save,
    modified: files[save].facts.modified,
    changed: files[save].facts.changed,
  })
}

fn write_of(times: Times) -> Touch { Touch { time: times.modified, save: times.save } }

fn arrival_of(times: Times) -> Touch { Touch { time: times.changed, save: times.save } }

fn find_small_archives(seen: [Times]) -> List<Burst> {
  claim bursts.are_apart(result)
  claim every times in seen {
    is_one_of_three(times, seen)
      == (is_over_a_minute_behind(times.modified, times.changed)
        and bursts.covers(result, times.changed))
  }

  backdated = seen.filter(each => dates.is_old(each.modified, each.changed))
  arrivals = backdated.map(arrival_of)
  prove every times in backdated {
    is_one_of_three(times, seen) == bursts.is_crowded(arrivals, times.changed, small_archive)
  } by {
    bursts.crowd_of_three(arrivals, arrival_of(times), small_archive)
  }

  bursts.find(arrivals, small_archive)
}

// What a file's neighbors say about it.
data Signs {
  written_in: Burst?,
  arrived_in: Burst?,
  is_timed: Bool,
  is_disputed: Bool,
  is_duplicate: Bool,
}

fn verdict(file: File, signs: Signs, rules: Rules) -> Reason? {
  if file.facts.modified > rules.now { return :future }
  if signs.written_in is some(burst) { return :written_in(burst) }
  if not rules.trusts_dates and signs.arrived_in is some(burst) { return :arrived_in(burst) }
  if dates.was_set_ahead(file.facts.modified, file.facts.changed) { return :dated_ahead }
  if automatic.is_automatic_name(file.name.path) { return :automatic_name }
  if signs.is_timed {
    return if automatic.is_numbered(file.name.path) { :timed } else { :rewritten }
  }

  if signs.is_disputed { return :disputed }
  if signs.is_duplicate { :duplicate } else { none }
}

// Returns the reason to set each file aside, or none if it was saved by hand. Every file of every
// project helps to make a burst, even one that's set aside for another reason. So do the
// repeats, though each save is judged by the times that it was first seen with.
pub fn verdicts(files: [File], repeats: [Times], rules: Rules) -> List<Reason?> {
  claim result.size == files.size
  claim every index, reason in result {
    if reason is none { may_count(files, repeats, index, rules) }
  }

  // Nor does a copy or an automatic name count. Every other file does, unless it's in a series.
  claim every index, reason in result {
    if reason is none {
      looks_like_hers(files, repeats, index, rules)
    } else {
      not looks_like_hers(files, repeats, index, rules) or automatic.is_in_long_series(files, index)
    }
  }

  // No rule about old dates takes a file that doesn't have one.
  claim every index, file in files {
    if not has_old_date(file)
        and has_plausible_times(files, repeats, index, rules)
        and not automatic.is_automatic_name(file.name.path)
        and not is_copy(files, index) {
      result[index] is none or automatic.is_in_long_series(files, index)
    }
  }

  var seen = first_times(files)
  writes = bursts.find(seen.map(write_of), rules.burst)
  seen.extend(repeats)
  prove seen == times_seen(files, repeats)
  arrivals = bursts.find(seen.map(arrival_of), rules.burst)
  archives = find_small_archives(seen)
  is_timed = automatic.find_timed(files)
  copied = copies.find(files)
  List.filled_by(files.size, index => {
    facts = files[index].facts
    signs = Signs {
      written_in: bursts.containing(writes, facts.modified),
      arrived_in: bursts.containing(arrivals, facts.changed)
        else (if dates.is_old(facts.modified, facts.changed) {
          bursts.containing(archives, facts.changed)
        } else {
          none
        }),
      is_timed: is_timed[index],
      is_disputed: copied.has_no_original(files[index]),
      is_duplicate: copied.is_duplicate[index],
    }

    verdict(files[index], signs, rules)
  })
}
