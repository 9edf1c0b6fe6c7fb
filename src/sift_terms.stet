// The terms that the claims about verdicts use. None of this runs.
part of sift

// The times of every sighting: each file's own, and then the repeats'.
spec fn times_seen(files: [File], repeats: [Times]) -> [Times] {
  range_list(0, files.size).map(save => Times {
    save,
    modified: files[save].facts.modified,
    changed: files[save].facts.changed,
  }) + repeats
}

// Whether the file was first seen as one of three saves that arrived together with old dates.
spec fn arrived_together(files: [File], repeats: [Times], index: Int) -> Bool {
  seen = times_seen(files, repeats)
  seen.get(index) is some(first) and is_one_of_three(first, seen)
}

// Whether the file's times are neither in the future nor in a burst.
spec fn has_plausible_times(files: [File], repeats: [Times], index: Int, rules: Rules) -> Bool {
  if index < 0 or index >= files.size { return false }
  facts = files[index].facts
  writes = times_seen(files, []).map(each => Touch { time: each.modified, save: each.save })
  arrivals = times_seen(files, repeats).map(each => Touch { time: each.changed, save: each.save })
  facts.modified <= rules.now
    and not is_over_a_minute_ahead(facts.modified, facts.changed)
    and not bursts.is_crowded(writes, facts.modified, rules.burst)
    and (rules.trusts_dates or not bursts.is_crowded(arrivals, facts.changed, rules.burst))
}

// The harm that `verdicts` rules out: counting a future date, a burst or an archive as work, or
// billing one client for what may be another's.
pub spec fn may_count(files: [File], repeats: [Times], index: Int, rules: Rules) -> Bool {
  has_plausible_times(files, repeats, index, rules)
    and (rules.trusts_dates or not arrived_together(files, repeats, index))
    and not is_disputed(files, index)
}

// Whether nothing but a timer could speak against the file.
spec fn looks_like_hers(files: [File], repeats: [Times], index: Int, rules: Rules) -> Bool {
  may_count(files, repeats, index, rules)
    and not automatic.is_automatic_name(files[index].name.path)
    and not is_copy(files, index)
}
