// Why the sliding window finds just the crowded times. None of this runs.
part of bursts

spec fn Tally.holds(self, touches: [Touch]) -> Bool {
  every save, count in @touches_of { count == touches.count(touch => touch.save == save) }
}

spec fn is_in_order(touches: [Touch]) -> Bool {
  every j in 0..touches.size {
    every i in 0..j { touches[i].time <= touches[j].time }
  }
}

proof fn same_crowds(one: [Touch], other: [Touch], threshold: Threshold) {
  require every touch in one { other.has(touch) }
  require every touch in other { one.has(touch) }
  claim every time: Moment {
    is_crowded(one, time, threshold) == is_crowded(other, time, threshold)
  }
}

// The bursts cover each window with a crowd whose first touch is before position `until`.
spec fn covers_crowds(bursts: [Burst], sorted: [Touch], until: Int, threshold: Threshold) -> Bool {
  every start: Moment {
    every saves: [Int] {
      every touch in sorted {
        if is_crowd(saves, sorted, start, threshold)
            and is_in_window(touch.time, start, threshold)
            and (any at in 0..min(until, sorted.size) { start <= sorted[at].time }) {
          covers(bursts, touch.time)
        }
      }
    }
  }
}

// The numbers of the saves that a tally has.
spec fn present(counts: [Int]) -> [Int] {
  claim result.size == counts.count(count => count > 0)
  claim result.all_distinct(save => save)
  claim every save in result { 0 <= save < counts.size and counts[save] > 0 }
  claim every save, count in counts {
    if count > 0 { result.has(save) }
  }

  last = counts.last() else return []
  present(counts[..counts.size - 1]) + (if last > 0 { [counts.size - 1] } else { [] })
}

// Whether the tally is of the touches from `from` on that are in the window that starts there.
spec fn Tally.is_window(self, sorted: [Touch], from: Int, end: Int, threshold: Threshold) -> Bool {
  0 <= from < end <= sorted.size
    and is_in_order(sorted)
    and (every touch in sorted { touch.save < @touches_of.size })
    and @holds(sorted[from..end])
    and sorted[end - 1].time - sorted[from].time <= threshold.window
    and (end == sorted.size or sorted[end].time - sorted[from].time > threshold.window)
}

proof fn tally_finds_crowd(
  tally: Tally,
  sorted: [Touch],
  from: Int,
  end: Int,
  threshold: Threshold,
) {
  require tally.is_window(sorted, from, end, threshold)
  claim if tally.saves >= threshold.files {
    every time: Moment {
      if sorted[from].time <= time <= sorted[end - 1].time { is_crowded(sorted, time, threshold) }
    }
  }

  prove if tally.saves >= threshold.files {
    is_crowd(present(tally.touches_of), sorted, sorted[from].time, threshold)
  }
}

proof fn crowd_is_tallied(
  tally: Tally,
  sorted: [Touch],
  from: Int,
  end: Int,
  threshold: Threshold,
  start: Moment,
  saves: [Int],
) {
  require tally.is_window(sorted, from, end, threshold)
  claim if is_crowd(saves, sorted, start, threshold) and begins_at(sorted, from, start) {
    tally.saves >= threshold.files
  }

  if is_crowd(saves, sorted, start, threshold) and begins_at(sorted, from, start) {
    pigeonhole(saves, save => save, present(tally.touches_of))
  }
}

proof fn one_more_window(
  tally: Tally,
  was: [Burst],
  now: [Burst],
  sorted: [Touch],
  from: Int,
  end: Int,
  threshold: Threshold,
) {
  require tally.is_window(sorted, from, end, threshold), covers_crowds(was, sorted, from, threshold)
  require every time: Moment {
    covers(now, time)
      == (covers(was, time)
        or (tally.saves >= threshold.files and sorted[from].time <= time <= sorted[end - 1].time))
  }

  claim covers_crowds(now, sorted, from + 1, threshold)

  prove every start: Moment {
    every saves: [Int] {
      if is_crowd(saves, sorted, start, threshold) and begins_at(sorted, from, start) {
        tally.saves >= threshold.files
      }
    }
  } by {
    crowd_is_tallied(tally, sorted, from, end, threshold, start, saves)
  }
}

// Whether the touch at `from` is the first at or after `start`.
spec fn begins_at(sorted: [Touch], from: Int, start: Moment) -> Bool {
  0 <= from < sorted.size
    and start <= sorted[from].time
    and (from == 0 or sorted[from - 1].time < start)
}

spec fn are_near(one: Touch, other: Touch, window: Duration) -> Bool {
  one.save != other.save and one.time - other.time <= window and other.time - one.time <= window
}

spec fn are_three(first: Touch, second: Touch, third: Touch, window: Duration) -> Bool {
  are_near(first, second, window)
    and are_near(first, third, window)
    and are_near(second, third, window)
}

// Says what a burst of three is without counting.
pub proof fn crowd_of_three(touches: [Touch], first: Touch, threshold: Threshold) {
  require threshold.files == 3, touches.has(first)
  claim is_crowded(touches, first.time, threshold) == any second in touches {
    any third in touches { are_three(first, second, third, threshold.window) }
  }

  prove every second in touches {
    every third in touches {
      if are_three(first, second, third, threshold.window) {
        start = min(first.time, min(second.time, third.time))
        is_in_window(first.time, start, threshold)
          and is_crowd(
            [Int(first.save), Int(second.save), Int(third.save)],
            touches,
            start,
            threshold,
          )
      }
    }
  }
}
