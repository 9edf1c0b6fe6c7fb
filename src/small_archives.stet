// Finds where three or more saves arrived together with old dates, as a small archive's do.
import ./bursts { Burst, Threshold }
import ./dates { is_over_a_minute_behind }
import ./evidence { Facts, Times }

// So few files are a burst only if they all have old dates.
const small_archive = Threshold { files: 3, window: 2s }

// Returns the times of change that each archive spans, in order.
pub fn find(seen: [Times]) -> List<Burst> {
  claim bursts.are_apart(result)
  claim every times in seen {
    is_one_of_three(times, seen)
      == (is_over_a_minute_behind(times.modified, times.changed)
        and bursts.covers(result, times.changed))
  }

  backdated = seen.filter(each => dates.is_old(each.modified, each.changed))
  arrivals = backdated.map(each => each.arrival())
  prove every times in backdated {
    is_one_of_three(times, seen) == bursts.is_crowded(arrivals, times.changed, small_archive)
  } by {
    bursts.crowd_of_three(arrivals, times.arrival(), small_archive)
  }

  bursts.find(arrivals, small_archive)
}

// A file without an old date is in no archive, even if it was saved as one arrived.
pub fn containing(archives: [Burst], facts: Facts) -> Burst? {
  proved require bursts.are_apart(archives)

  if not dates.is_old(facts.modified, facts.changed) { return none }
  bursts.containing(archives, facts.changed)
}

// Whether these are of two saves with old dates, and within two seconds.
spec fn are_close(one: Times, other: Times) -> Bool {
  one.save != other.save
    and is_over_a_minute_behind(one.modified, one.changed)
    and is_over_a_minute_behind(other.modified, other.changed)
    and -2s <= one.changed - other.changed <= 2s
}

pub spec fn is_one_of_three(first: Times, seen: [Times]) -> Bool {
  any second in seen {
    any third in seen {
      are_close(first, second) and are_close(first, third) and are_close(second, third)
    }
  }
}
