// Finds the moments at which more files were touched than a person could have saved by hand.

pub type FileCount = Int where 2 <= it <= 1 << 48, "must be at least 2"

// A burst is at least `files` files within `window`.
pub data Threshold { files: FileCount, window: Duration }

// The first and last times of a burst. Bursts that overlap are one.
pub data Burst { first: Moment, last: Moment }

spec fn is_in_window(time: Moment, start: Moment, threshold: Threshold) -> Bool {
  start <= time and time - start <= threshold.window
}

// Whether some window holds both `time` and enough of `times` to be a burst.
pub spec fn is_crowded(times: [Moment], time: Moment, threshold: Threshold) -> Bool {
  any start in times {
    is_in_window(time, start, threshold)
      and times.count(each => is_in_window(each, start, threshold)) >= threshold.files
  }
}

spec fn are_apart(bursts: [Burst]) -> Bool {
  (every burst in bursts { burst.first <= burst.last }) and every j in 0..bursts.size {
    every i in 0..j { bursts[i].last < bursts[j].first }
  }
}

// Whether the times from position `from` on come fast enough to be a burst.
spec fn starts_run(sorted: [Moment], from: Int, threshold: Threshold) -> Bool {
  0 <= from
    and from + threshold.files <= sorted.size
    and sorted[from + threshold.files - 1] - sorted[from] <= threshold.window
}

spec fn covers(bursts: [Burst], first: Moment, last: Moment) -> Bool {
  any burst in bursts { burst.first <= first and last <= burst.last }
}

// Every run that starts before position `until` is inside a burst.
spec fn covers_runs(bursts: [Burst], sorted: [Moment], until: Int, threshold: Threshold) -> Bool {
  every from in 0..until {
    if starts_run(sorted, from, threshold) {
      covers(bursts, sorted[from], sorted[from + threshold.files - 1])
    }
  }
}

spec fn is_in_run(sorted: [Moment], time: Moment, threshold: Threshold) -> Bool {
  any from in 0..sorted.size {
    starts_run(sorted, from, threshold)
      and sorted[from] <= time <= sorted[from + threshold.files - 1]
  }
}

// The bursts hold no moment that's outside every run.
spec fn covers_only_runs(bursts: [Burst], sorted: [Moment], threshold: Threshold) -> Bool {
  every burst in bursts {
    every time: Moment {
      if burst.first <= time <= burst.last { is_in_run(sorted, time, threshold) }
    }
  }
}

fn find(sorted: [Moment], threshold: Threshold) -> List<Burst> {
  proved require sorted.sorted((a, b) => a < b)
  claim are_apart(result)
  claim covers_runs(result, sorted, sorted.size, threshold)
  claim covers_only_runs(result, sorted, threshold)

  var found = List<Burst>()
  for from in 0..sorted.size - threshold.files + 1 {
    first = sorted[from]
    last = sorted[from + threshold.files - 1]
    if last - first > threshold.window { continue }
    if edit found.last() is some(previous) and first <= previous.last {
      previous.last = last
    } else {
      found.push(Burst { first, last })
    }
  }

  found
}

fn containing(bursts: [Burst], time: Moment) -> Burst? {
  proved require are_apart(bursts)
  claim (result is not none) == covers(bursts, time, time)

  burst = try bursts.get(bursts.partition_point(each => each.last < time))
  if burst.first <= time { burst } else { none }
}

// The times in a window are neighbors once they're sorted, so each of them is in a run.
proof fn window_is_covered(
  bursts: [Burst],
  sorted: [Moment],
  start: Moment,
  time: Moment,
  threshold: Threshold,
) {
  require sorted.sorted((a, b) => a < b), covers_runs(bursts, sorted, sorted.size, threshold)
  require sorted.has(time), is_in_window(time, start, threshold)
  require sorted.count(each => is_in_window(each, start, threshold)) >= threshold.files
  claim covers(bursts, time, time)

  low = sorted.find_where(each => each >= start) else sorted.size
  high = sorted.find_where(each => each - start > threshold.window) else sorted.size
  position = sorted.find(time) else 0
  prove low <= position < high
  prove sorted[..low].count(each => is_in_window(each, start, threshold)) == 0
  prove sorted == sorted[..low] + sorted[low..high] + sorted[high..]

  // This run is inside the window, and has `time` in it.
  prove starts_run(sorted, min(position, high - threshold.files), threshold)
}

proof fn crowd_is_covered(
  bursts: [Burst],
  times: [Moment],
  sorted: [Moment],
  time: Moment,
  threshold: Threshold,
) {
  require is_permutation(sorted, times), times.has(time)
  require sorted.sorted((a, b) => a < b), covers_runs(bursts, sorted, sorted.size, threshold)
  claim if is_crowded(times, time, threshold) { covers(bursts, time, time) }

  prove every start in times {
    if is_in_window(time, start, threshold)
        and times.count(each => is_in_window(each, start, threshold)) >= threshold.files {
      covers(bursts, time, time)
    }
  } by {
    if is_in_window(time, start, threshold)
        and times.count(each => is_in_window(each, start, threshold)) >= threshold.files {
      window_is_covered(bursts, sorted, start, time, threshold)
    }
  }
}

// The window that starts with a run holds all of it.
proof fn run_fills_window(sorted: [Moment], from: Int, threshold: Threshold) {
  require sorted.sorted((a, b) => a < b), starts_run(sorted, from, threshold)
  claim sorted.count(each => is_in_window(each, sorted[from], threshold)) >= threshold.files
}

proof fn run_is_crowded(times: [Moment], sorted: [Moment], time: Moment, threshold: Threshold) {
  require is_permutation(sorted, times), sorted.sorted((a, b) => a < b)
  claim if is_in_run(sorted, time, threshold) { is_crowded(times, time, threshold) }

  prove every from in 0..sorted.size {
    if starts_run(sorted, from, threshold)
        and sorted[from] <= time <= sorted[from + threshold.files - 1] {
      is_crowded(times, time, threshold)
    }
  } by {
    run_fills_window(sorted, from, threshold)
  }
}

// Returns the burst that each time is part of, if any.
pub fn of_each(times: [Moment], threshold: Threshold) -> List<Burst?> {
  claim result.size == times.size
  claim every index, time in times {
    (result[index] is not none) == is_crowded(times, time, threshold)
  }

  sorted = times.sorted()
  found = find(sorted, threshold)
  prove every time in times {
    is_crowded(times, time, threshold) == covers(found, time, time)
  } by {
    crowd_is_covered(found, times, sorted, time, threshold)
    run_is_crowded(times, sorted, time, threshold)
  }

  times.map(time => containing(found, time))
}

pub spec fn are_near(times: [Moment], one: Int, other: Int, window: Duration) -> Bool {
  if not (0 <= one < times.size and 0 <= other < times.size) { return false }
  one != other and times[one] - times[other] <= window and times[other] - times[one] <= window
}

pub spec fn is_one_of_three(times: [Moment], at: Int, window: Duration) -> Bool {
  any second in 0..times.size {
    any third in 0..times.size {
      are_near(times, at, second, window)
        and are_near(times, at, third, window)
        and are_near(times, second, third, window)
    }
  }
}

// The window that starts with the earliest of three near times holds them all.
proof fn three_fill_window(
  times: [Moment],
  at: Int,
  second: Int,
  third: Int,
  threshold: Threshold,
) {
  require threshold.files == 3, are_near(times, at, second, threshold.window)
  require are_near(times, at, third, threshold.window),
    are_near(times, second, third, threshold.window)
  claim is_crowded(times, times[at], threshold)

  start = min(times[at], min(times[second], times[third]))
  first = min(at, min(second, third))
  last = max(at, max(second, third))
  middle = at + second + third - first - last
  prove times[..middle].count(each => is_in_window(each, start, threshold)) >= 1
  prove times[middle + 1..].count(each => is_in_window(each, start, threshold)) >= 1
}

// Says what a burst of three is without counting.
pub proof fn crowd_of_three(times: [Moment], at: Int, threshold: Threshold) {
  require threshold.files == 3, 0 <= at < times.size
  claim is_crowded(times, times[at], threshold) == is_one_of_three(times, at, threshold.window)

  prove every start in times {
    if is_in_window(times[at], start, threshold)
        and times.count(each => is_in_window(each, start, threshold)) >= 3 {
      is_one_of_three(times, at, threshold.window)
    }
  }

  prove every second in 0..times.size {
    every third in 0..times.size {
      if are_near(times, at, second, threshold.window)
          and are_near(times, at, third, threshold.window)
          and are_near(times, second, third, threshold.window) {
        is_crowded(times, times[at], threshold)
      }
    }
  } by {
    if are_near(times, at, second, threshold.window)
        and are_near(times, at, third, threshold.window)
        and are_near(times, second, third, threshold.window) {
      three_fill_window(times, at, second, third, threshold)
    }
  }
}
