// Tells the saves apart among all the times that files were seen, in the journal or on the disk.
//
// A sighting is a save as it was seen with one time of change. The first sighting stands for the
// save. Any other is a repeat, which only shows what else was arriving at its time of change.
part sightings_index, sightings_proofs, sightings_terms

import ./evidence { Times, Facts, File, FileId, Name, Stamp }

// Returns the first sighting of each save in `later` that `earlier` doesn't have.
pub fn new_saves(earlier: [File], later: [File]) -> List<File> {
  claim result == first_sightings(earlier, later)

  var seen = Index {}, saves = List<File>()
  for at, file in earlier {
    invariant every other: File { seen.has(other) == holds_save(earlier[..at], other) }

    seen.add(file, at)
  }

  for at, file in later {
    invariant every other: File {
      seen.has(other) == (holds_save(earlier, other) or holds_save(later[..at], other))
    }

    invariant saves == first_sightings(earlier, later[..at])

    if not seen.has(file) { saves.push(file) }
    seen.add(file, earlier.size + at)
  }

  saves
}

// Returns the sightings in `later` that have a save or a time of change that `earlier` doesn't.
pub fn new_sightings(earlier: [File], later: [File]) -> List<File> {
  claim result == sightings_not_in(earlier, later)

  // Most files haven't been touched, so only the rest are looked up by name.
  known = Set.of(earlier.map(file => file.facts))
  touched = later.filter(file => not known.has(file.facts))
  var by_change = Map.of(touched, file => (file.facts.changed, Index {}))
  for at, file in earlier {
    invariant every other in touched {
      by_change.get(other.facts.changed) is some(seen)
        and seen.has(other) == holds_sighting(earlier[..at], other)
    }

    if edit by_change.get(file.facts.changed) is some(seen) { seen.add(file, at) }
  }

  prove every file in later {
    if known.has(file.facts) { holds_sighting(earlier, file) }
  }

  found = touched.filter(file => not by_change[file.facts.changed].has(file))
  prove found == sightings_not_in(earlier, touched)
  proof skips_only_held(earlier, later, known)
  found
}

// Returns each repeat's times, with the number of the save that it's a sighting of.
pub fn times_of(saves: [File], repeats: [File]) -> List<Times> {
  claim result.size == repeats.size
  claim every at, times in result { are_times_of(times, repeats[at], saves) }

  if repeats.is_empty() { return [] }
  index = Index.of(saves)
  var unsurveyed = Map<(Stamp, FileId), Size>(), found = List<Times>()
  for done, repeat in repeats {
    invariant found.size == done
      and every at, times in found { are_times_of(times, repeats[at], saves) }

    Facts { id, modified, changed, .. } = repeat.facts
    save = index.find(repeat)
      else saves.size + unsurveyed.get_or_insert((repeat.stamp(), id), unsurveyed.size)
    found.push(Times { save, modified, changed })
  }

  found
}
