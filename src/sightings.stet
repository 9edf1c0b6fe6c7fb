// Tells the saves apart among all the times that files were seen, in the journal or on the disk.
//
// A sighting is a save as it was seen with one time of change. The first sighting stands for the
// save. Any other is a repeat, which only shows what else was arriving at its time of change.
import ./evidence { Times, Facts, File, FileId, Name }

spec fn has_name(file: File, name: Name) -> Bool { file.name == name or file.other_names.has(name) }

// A rename keeps a file's identity, and a restore keeps its path.
pub spec fn is_same_save(one: File, other: File) -> Bool {
  one.facts.modified == other.facts.modified
    and one.facts.size == other.facts.size
    and (one.facts.id == other.facts.id
      or has_name(one, other.name)
      or any name in other.other_names { has_name(one, name) })
}

pub spec fn holds_save(sightings: [File], file: File) -> Bool {
  any sighting in sightings { is_same_save(sighting, file) }
}

pub spec fn are_distinct_saves(files: [File]) -> Bool {
  every j in 0..files.size {
    every i in 0..j { not is_same_save(files[i], files[j]) }
  }
}

// Those of `later` that are the first sighting of their save.
pub spec fn first_sightings(earlier: [File], later: [File]) -> [File] {
  last = later.last() else return []
  before = later[..later.size - 1]
  first_sightings(earlier, before)
    + (if holds_save(earlier, last) or holds_save(before, last) { [] } else { [last] })
}

// Each sighting so far, by its date and size.
data Seen { ids: Set<(Moment, Int, FileId)> = Set(), names: Set<(Moment, Int, Name)> = Set() }

fn Seen.has(self, file: File) -> Bool {
  (date, size) = (file.facts.modified, file.facts.size)
  @ids.has((date, size, file.facts.id))
    or @names.has((date, size, file.name))
    or file.other_names.any(name => @names.has((date, size, name)))
}

fn Seen.add(edit self, file: File) {
  claim every other: File {
    @has(other) == ((old self).has(other) or is_same_save(file, other))
  }

  (date, size) = (file.facts.modified, file.facts.size)
  _ = @ids.add((date, size, file.facts.id))
  _ = @names.add((date, size, file.name))
  @names.extend(file.other_names.map(name => (date, size, name)))
}

// Returns the first sighting of each save in `later` that `earlier` doesn't have.
pub fn new_saves(earlier: [File], later: [File]) -> List<File> {
  claim result == first_sightings(earlier, later)

  var seen = Seen {}, saves = List<File>()
  for at, file in earlier {
    invariant every other: File { seen.has(other) == holds_save(earlier[..at], other) }

    seen.add(file)
  }

  for at, file in later {
    invariant every other: File {
      seen.has(other) == (holds_save(earlier, other) or holds_save(later[..at], other))
    }

    invariant saves == first_sightings(earlier, later[..at])

    if not seen.has(file) { saves.push(file) }
    seen.add(file)
  }

  saves
}

// No save is there twice, or was seen earlier, and none is made up or left out.
pub proof fn each_save_once(earlier: [File], later: [File]) {
  spec saves = first_sightings(earlier, later)
  claim are_distinct_saves(saves)
  claim every save in saves { later.has(save) and not holds_save(earlier, save) }
  claim every at, file in later {
    holds_save(earlier, file) or holds_save(later[..at], file) or saves.has(file)
  }

  if later.size > 0 { each_save_once(earlier, later[..later.size - 1]) }
}

proof fn splits(earlier: [File], front: [File], back: [File]) {
  claim first_sightings(earlier, front + back)
    == first_sightings(earlier, front) + first_sightings(earlier + front, back)

  if back.size > 0 { splits(earlier, front, back[..back.size - 1]) }
}

proof fn all_are_new(earlier: [File], later: [File]) {
  require are_distinct_saves(later), every file in later { not holds_save(earlier, file) }
  claim first_sightings(earlier, later) == later

  if later.size > 0 { all_are_new(earlier, later[..later.size - 1]) }
}

proof fn none_is_new(earlier: [File], added: [File], later: [File]) {
  require every save in first_sightings(earlier, later) { added.has(save) }
  claim first_sightings(earlier + added, later).size == 0

  if later.size > 0 { none_is_new(earlier, added, later[..later.size - 1]) }
}

// Seeing the new saves one more time changes nothing.
pub proof fn seen_again(earlier: [File], later: [File]) {
  claim first_sightings([], earlier + first_sightings(earlier, later) + later)
    == first_sightings([], earlier + later)

  added = first_sightings(earlier, later)
  each_save_once(earlier, later)
  all_are_new(earlier, added)
  none_is_new(earlier, added, later)

  // Both sides come to the first sightings in `earlier`, and then `added`.
  splits([], earlier, later)
  splits([], earlier, added)
  splits([], earlier + added, later)  // The second look at `later` adds nothing.
}

// Whether the file's save has been seen with this time of change.
spec fn holds_sighting(sightings: [File], file: File) -> Bool {
  any sighting in sightings {
    is_same_save(sighting, file) and sighting.facts.changed == file.facts.changed
  }
}

// Those of `later` whose save isn't in `earlier` with the same time of change.
pub spec fn sightings_not_in(earlier: [File], later: [File]) -> [File] {
  later.filter(file => not holds_sighting(earlier, file))
}

// The repeats: those sightings, recorded or on the disk, whose time of change isn't the first.
pub spec fn repeats_among(saves: [File], recorded: [File], on_disk: [File]) -> [File] {
  sightings_not_in(saves, recorded + sightings_not_in(recorded, on_disk))
}

// Returns the sightings in `later` that have a save or a time of change that `earlier` doesn't.
pub fn new_sightings(earlier: [File], later: [File]) -> List<File> {
  claim result == sightings_not_in(earlier, later)

  // Most files haven't been touched, so only the rest are looked up by name.
  known = Set.of(earlier.map(file => file.facts))
  touched = later.filter(file => not known.has(file.facts))
  var by_change = Map.of(touched, file => (file.facts.changed, Seen {}))
  for at, file in earlier {
    invariant every other in touched {
      by_change.get(other.facts.changed) is some(seen)
        and seen.has(other) == holds_sighting(earlier[..at], other)
    }

    if edit by_change.get(file.facts.changed) is some(seen) { seen.add(file) }
  }

  prove every file in later {
    if known.has(file.facts) { holds_sighting(earlier, file) }
  }

  found = touched.filter(file => not by_change[file.facts.changed].has(file))
  prove found == sightings_not_in(earlier, touched)
  proof skips_only_held(earlier, later, known)
  found
}

proof fn skips_only_held(earlier: [File], later: [File], known: Set<Facts>) {
  require every file in later {
    if known.has(file.facts) { holds_sighting(earlier, file) }
  }

  claim sightings_not_in(earlier, later.filter(file => not known.has(file.facts)))
    == sightings_not_in(earlier, later)

  if later.size > 0 { skips_only_held(earlier, later[..later.size - 1], known) }
}

proof fn not_in_splits(earlier: [File], front: [File], back: [File]) {
  claim sightings_not_in(earlier, front + back)
    == sightings_not_in(earlier, front) + sightings_not_in(earlier, back)
}

proof fn same_not_in(saves: [File], one: [File], other: [File], later: [File]) {
  require every file in later {
    holds_sighting(saves, file) or holds_sighting(one, file) == holds_sighting(other, file)
  }

  claim sightings_not_in(saves, sightings_not_in(one, later))
    == sightings_not_in(saves, sightings_not_in(other, later))

  if later.size > 0 { same_not_in(saves, one, other, later[..later.size - 1]) }
}

// Recording what's on the disk, as new saves and as repeats, leaves a survey the same repeats.
pub proof fn repeated_again(saves: [File], firsts: [File], others: [File], on_disk: [File]) {
  spec seen = first_sightings([], firsts + on_disk)

  require saves.size == seen.size, every at, save in seen { is_marked(saves[at], save) }

  spec added = first_sightings(firsts, on_disk)
  spec recorded = firsts + added + others
  claim repeats_among(saves, recorded + sightings_not_in(recorded, on_disk), on_disk)
    == repeats_among(saves, firsts + others, on_disk)

  splits([], firsts, on_disk)
  prove every save in added {
    any kept in saves { is_marked(kept, save) }
  }

  prove every file: File {
    if holds_sighting(added, file) { holds_sighting(saves, file) }
  }

  prove every save in added { holds_sighting(added, save) }
  prove sightings_not_in(saves, added).size == 0
  prove every file in on_disk {
    holds_sighting(recorded + sightings_not_in(recorded, on_disk), file)
  }

  prove sightings_not_in(recorded + sightings_not_in(recorded, on_disk), on_disk).size == 0
  same_not_in(saves, recorded, firsts + others, on_disk)
  not_in_splits(saves, firsts + added, others)
  not_in_splits(saves, firsts, others)
}

// Whether these differ only in the mark "from the journal".
spec fn is_marked(kept: File, save: File) -> Bool {
  kept.facts == save.facts and kept.name == save.name and kept.other_names == save.other_names
}

// The saves' positions, by date and size.
data Positions {
  by_id: Map<(Moment, Int, FileId), Size> = Map(),
  by_name: Map<(Moment, Int, Name), Size> = Map(),
}

fn Positions.add(edit self, save: File, position: Size) {
  claim every key: (Moment, Int, FileId) {
    @by_id.get(key)
      == if key == (save.facts.modified, save.facts.size, save.facts.id) {
        some(position)
      } else {
        (old @by_id).get(key)
      }
  }

  claim every key: (Moment, Int, Name) {
    @by_name.get(key)
      == if key.0 == save.facts.modified and key.1 == save.facts.size and has_name(save, key.2) {
        some(position)
      } else {
        (old @by_name).get(key)
      }
  }

  (date, size) = (save.facts.modified, save.facts.size)
  @by_id[(date, size, save.facts.id)] = position
  @by_name[(date, size, save.name)] = position
  for at, name in save.other_names {
    invariant every key: (Moment, Int, Name) {
      @by_name.get(key)
        == if key.0 == date
            and key.1 == size
            and (key.2 == save.name or save.other_names[..at].has(key.2)) {
              some(position)
            } else {
              (old @by_name).get(key)
            }
    }

    @by_name[(date, size, name)] = position
  }
}

spec fn Positions.are_of(self, saves: [File]) -> Bool {
  (every key, position in @by_id {
    saves.get(position) is some(save)
      and key == (save.facts.modified, save.facts.size, save.facts.id)
  })
    and (every key, position in @by_name {
      saves.get(position) is some(save)
        and key.0 == save.facts.modified
        and key.1 == save.facts.size
        and has_name(save, key.2)
    })
    and every save in saves {
      @by_id.has((save.facts.modified, save.facts.size, save.facts.id)) and every name: Name {
        if has_name(save, name) { @by_name.has((save.facts.modified, save.facts.size, name)) }
      }
    }
}

fn positions_of(saves: [File]) -> Positions {
  claim result.are_of(saves)

  var positions = Positions {}
  for position, save in saves {
    invariant positions.are_of(saves[..position])

    positions.add(save, position)
  }

  positions
}

// A path comes first, since files that are unpacked again may be given each other's inodes.
fn Positions.find(self, file: File) -> Size? {
  claim every saves: [File] {
    if @are_of(saves) {
      if result is some(position) {
        saves.get(position) is some(save) and is_same_save(save, file)
      } else {
        not holds_save(saves, file)
      }
    }
  }

  (date, size) = (file.facts.modified, file.facts.size)
  if @by_name.get((date, size, file.name)) is some(position) { return position }
  for name in file.other_names {
    if @by_name.get((date, size, name)) is some(position) { return position }
  }

  @by_id.get((date, size, file.facts.id))
}

// Whether these are the repeat's times, with the number of its save if that's among `saves`.
pub spec fn are_times_of(times: Times, repeat: File, saves: [File]) -> Bool {
  times.modified == repeat.facts.modified
    and times.changed == repeat.facts.changed
    and (if saves.get(times.save) is some(save) {
      is_same_save(save, repeat)
    } else {
      not holds_save(saves, repeat)
    })
}

// Returns each repeat's times, with the number of the save that it's a sighting of.
pub fn times_of(saves: [File], repeats: [File]) -> List<Times> {
  claim result.size == repeats.size
  claim every at, times in result { are_times_of(times, repeats[at], saves) }

  if repeats.is_empty() { return [] }
  positions = positions_of(saves)
  var unsurveyed = Map<(Moment, Int, FileId), Size>(), found = List<Times>()
  for done, repeat in repeats {
    invariant found.size == done
      and every at, times in found { are_times_of(times, repeats[at], saves) }

    Facts { id, size, modified, changed } = repeat.facts
    save = positions.find(repeat)
      else saves.size + unsurveyed.get_or_insert((modified, size, id), unsurveyed.size)
    found.push(Times { save, modified, changed })
  }

  found
}
