// Tells the saves apart among all the times that files were seen, in the journal or on the disk.
//
// A sighting is a save as it was seen with one time of change. The first sighting stands for the
// save. Any other is a repeat, which only shows what else was arriving at its time of change.
part sightings_proofs, sightings_terms

import ./evidence { Times, Facts, File, FileId, Name }

// Each sighting so far, by its date and size.
data Seen { ids: Set<(Moment, Int, FileId)> = Set(), names: Set<(Moment, Int, Name)> = Set() }

fn Seen.has(self, file: File) -> Bool {
  (date, size) = (file.facts.modified, file.facts.size)
  @ids.has((date, size, file.facts.id))
    or @names.has((date, size, file.name))
    or file.other_names.any(name => @names.has((date, size, name)))
}

fn Seen.add(edit self, file: File) {
  claim every other: File {
    @has(other) == ((old self).has(other) or is_same_save(file, other))
  }

  (date, size) = (file.facts.modified, file.facts.size)
  _ = @ids.add((date, size, file.facts.id))
  _ = @names.add((date, size, file.name))
  @names.extend(file.other_names.map(name => (date, size, name)))
}

// Returns the first sighting of each save in `later` that `earlier` doesn't have.
pub fn new_saves(earlier: [File], later: [File]) -> List<File> {
  claim result == first_sightings(earlier, later)

  var seen = Seen {}, saves = List<File>()
  for at, file in earlier {
    invariant every other: File { seen.has(other) == holds_save(earlier[..at], other) }

    seen.add(file)
  }

  for at, file in later {
    invariant every other: File {
      seen.has(other) == (holds_save(earlier, other) or holds_save(later[..at], other))
    }

    invariant saves == first_sightings(earlier, later[..at])

    if not seen.has(file) { saves.push(file) }
    seen.add(file)
  }

  saves
}

// Returns the sightings in `later` that have a save or a time of change that `earlier` doesn't.
pub fn new_sightings(earlier: [File], later: [File]) -> List<File> {
  claim result == sightings_not_in(earlier, later)

  // Most files haven't been touched, so only the rest are looked up by name.
  known = Set.of(earlier.map(file => file.facts))
  touched = later.filter(file => not known.has(file.facts))
  var by_change = Map.of(touched, file => (file.facts.changed, Seen {}))
  for at, file in earlier {
    invariant every other in touched {
      by_change.get(other.facts.changed) is some(seen)
        and seen.has(other) == holds_sighting(earlier[..at], other)
    }

    if edit by_change.get(file.facts.changed) is some(seen) { seen.add(file) }
  }

  prove every file in later {
    if known.has(file.facts) { holds_sighting(earlier, file) }
  }

  found = touched.filter(file => not by_change[file.facts.changed].has(file))
  prove found == sightings_not_in(earlier, touched)
  proof skips_only_held(earlier, later, known)
  found
}

// The saves' positions, by date and size.
data Positions {
  by_id: Map<(Moment, Int, FileId), Size> = Map(),
  by_name: Map<(Moment, Int, Name), Size> = Map(),
}

fn Positions.add(edit self, save: File, position: Size) {
  claim every key: (Moment, Int, FileId) {
    @by_id.get(key)
      == if key == (save.facts.modified, save.facts.size, save.facts.id) {
        some(position)
      } else {
        (old @by_id).get(key)
      }
  }

  claim every key: (Moment, Int, Name) {
    @by_name.get(key)
      == if key.0 == save.facts.modified and key.1 == save.facts.size and has_name(save, key.2) {
        some(position)
      } else {
        (old @by_name).get(key)
      }
  }

  (date, size) = (save.facts.modified, save.facts.size)
  @by_id[(date, size, save.facts.id)] = position
  @by_name[(date, size, save.name)] = position
  for at, name in save.other_names {
    invariant every key: (Moment, Int, Name) {
      @by_name.get(key)
        == if key.0 == date
            and key.1 == size
            and (key.2 == save.name or save.other_names[..at].has(key.2)) {
              some(position)
            } else {
              (old @by_name).get(key)
            }
    }

    @by_name[(date, size, name)] = position
  }
}

spec fn Positions.are_of(self, saves: [File]) -> Bool {
  (every key, position in @by_id {
    saves.get(position) is some(save)
      and key == (save.facts.modified, save.facts.size, save.facts.id)
  })
    and (every key, position in @by_name {
      saves.get(position) is some(save)
        and key.0 == save.facts.modified
        and key.1 == save.facts.size
        and has_name(save, key.2)
    })
    and every save in saves {
      @by_id.has((save.facts.modified, save.facts.size, save.facts.id)) and every name: Name {
        if has_name(save, name) { @by_name.has((save.facts.modified, save.facts.size, name)) }
      }
    }
}

fn positions_of(saves: [File]) -> Positions {
  claim result.are_of(saves)

  var positions = Positions {}
  for position, save in saves {
    invariant positions.are_of(saves[..position])

    positions.add(save, position)
  }

  positions
}

// A path comes first, since files that are unpacked again may be given each other's inodes.
fn Positions.find(self, file: File) -> Size? {
  claim every saves: [File] {
    if @are_of(saves) {
      if result is some(position) {
        saves.get(position) is some(save) and is_same_save(save, file)
      } else {
        not holds_save(saves, file)
      }
    }
  }

  (date, size) = (file.facts.modified, file.facts.size)
  if @by_name.get((date, size, file.name)) is some(position) { return position }
  for name in file.other_names {
    if @by_name.get((date, size, name)) is some(position) { return position }
  }

  @by_id.get((date, size, file.facts.id))
}

// Returns each repeat's times, with the number of the save that it's a sighting of.
pub fn times_of(saves: [File], repeats: [File]) -> List<Times> {
  claim result.size == repeats.size
  claim every at, times in result { are_times_of(times, repeats[at], saves) }

  if repeats.is_empty() { return [] }
  positions = positions_of(saves)
  var unsurveyed = Map<(Moment, Int, FileId), Size>(), found = List<Times>()
  for done, repeat in repeats {
    invariant found.size == done
      and every at, times in found { are_times_of(times, repeats[at], saves) }

    Facts { id, size, modified, changed } = repeat.facts
    save = positions.find(repeat)
      else saves.size + unsurveyed.get_or_insert((modified, size, id), unsurveyed.size)
    found.push(Times { save, modified, changed })
  }

  found
}
