// Finds the moments at which more files were touched than a person could have saved by hand.
part bursts_proofs

pub type FileCount = Int where 2 <= it <= 1 << 48, "must be at least 2"

// A burst is at least `files` different saves within `window`.
pub data Threshold { files: FileCount, window: Duration } where window >= 0s

// A time at which a save was written or changed. All of one save's have the same number.
pub data Touch { time: Moment, save: Size }

// The first and last times of a burst. Bursts that overlap are one.
pub data Burst { first: Moment, last: Moment }

spec fn is_in_window(time: Moment, start: Moment, threshold: Threshold) -> Bool {
  start <= time and time - start <= threshold.window
}

spec fn is_touched(touches: [Touch], save: Int, start: Moment, threshold: Threshold) -> Bool {
  any touch in touches {
    touch.save == save and is_in_window(touch.time, start, threshold)
  }
}

// Whether these are enough different saves to be a burst, and the window has them all.
spec fn is_crowd(saves: [Int], touches: [Touch], start: Moment, threshold: Threshold) -> Bool {
  saves.size >= threshold.files
    and saves.all_distinct(save => save)
    and every save in saves { is_touched(touches, save, start, threshold) }
}

// Whether some window holds both `time` and a burst.
pub spec fn is_crowded(touches: [Touch], time: Moment, threshold: Threshold) -> Bool {
  any start: Moment {
    any saves: [Int] {
      is_in_window(time, start, threshold) and is_crowd(saves, touches, start, threshold)
    }
  }
}

pub spec fn are_apart(bursts: [Burst]) -> Bool {
  (every burst in bursts { burst.first <= burst.last }) and every j in 0..bursts.size {
    every i in 0..j { bursts[i].last < bursts[j].first }
  }
}

pub spec fn covers(bursts: [Burst], time: Moment) -> Bool {
  any burst in bursts { burst.first <= time <= burst.last }
}

// The touches in a window that slides, by how many each save has there.
type Tally { touches_of: List<Int>, saves: Int = 0 }
  claim @saves == @touches_of.count(count => count > 0)

fn Tally.add(edit self, save: Size, change: Int) {
  claim save < @touches_of.size
    and @touches_of == (old @touches_of).with_item_at(save, (old @touches_of)[save] + change)

  was = @touches_of[save]
  @touches_of[save] = was + change
  @saves += Int(was + change > 0) - Int(was > 0)
}

// Returns the bursts, in order.
pub fn find(take touches: List<Touch>, threshold: Threshold) -> List<Burst> {
  claim are_apart(result)
  claim every touch in old touches {
    covers(result, touch.time) == is_crowded(old touches, touch.time, threshold)
  }

  touches.sort_by_int(touch => touch.time.micros())
  proof same_crowds(touches, old touches, threshold)
  find_in_sorted(touches, threshold)
}

fn find_in_sorted(sorted: [Touch], threshold: Threshold) -> List<Burst> {
  proved require is_in_order(sorted)
  claim are_apart(result)
  claim every touch in sorted {
    covers(result, touch.time) == is_crowded(sorted, touch.time, threshold)
  }

  highest = sorted.max_by(touch => touch.save) else return []
  var found = List<Burst>(), end = 0
  var tally = Tally { touches_of: List.filled(highest.save + 1, 0) }
  for from, first in sorted {
    invariant from <= end <= sorted.size
      and tally.holds(sorted[from..end])
      and tally.touches_of.size == highest.save + 1
    invariant if from < end { sorted[end - 1].time - sorted[from].time <= threshold.window }
    invariant if found.last() is some(burst) {
      from > 0 and burst.first <= sorted[from - 1].time and burst.last <= sorted[end - 1].time
    }

    invariant every time: Moment {
      if covers(found, time) { is_crowded(sorted, time, threshold) }
    }

    // The prover can find this half by itself, but it's why no burst is missed.
    invariant covers_crowds(found, sorted, from, threshold)

    spec end_was = end
    while end < sorted.size and sorted[end].time - first.time <= threshold.window {
      invariant end_was <= end <= sorted.size
        and tally.holds(sorted[from..end])
        and tally.touches_of.size == highest.save + 1
      invariant if from < end { sorted[end - 1].time - first.time <= threshold.window }

      tally.add(sorted[end].save, 1)
      end += 1
    }

    proof tally_finds_crowd(tally, sorted, from, end, threshold)
    spec found_was = found
    if tally.saves >= threshold.files {
      add_burst(edit found, Burst { first: first.time, last: sorted[end - 1].time })
    }

    proof one_more_window(tally, found_was, found, sorted, from, end, threshold)
    tally.add(first.save, -1)
  }

  found
}

fn add_burst(edit found: List<Burst>, burst: Burst) {
  proved require are_apart(found), burst.first <= burst.last
  proved require if found.last() is some(last) {
    last.first <= burst.first and last.last <= burst.last
  }

  claim are_apart(found)
  claim found.last() is some(last) and last.first <= burst.first and last.last == burst.last
  claim every time: Moment {
    covers(found, time) == (covers(old found, time) or burst.first <= time <= burst.last)
  }

  if edit found.last() is some(previous) and burst.first <= previous.last {
    previous.last = burst.last
  } else {
    found.push(burst)
  }
}

pub fn containing(bursts: [Burst], time: Moment) -> Burst? {
  proved require are_apart(bursts)
  claim (result is not none) == covers(bursts, time)

  burst = try bursts.get(bursts.partition_point(each => each.last < time))
  if burst.first <= time { burst } else { none }
}
