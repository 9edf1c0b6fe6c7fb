// Tells the saves apart among all the times that files were seen, in the journal or on the disk.
import ./evidence { File, FileId, Name }

spec fn has_name(file: File, name: Name) -> Bool { file.name == name or file.other_names.has(name) }

// A rename keeps a file's identity, and a restore keeps its path.
pub spec fn is_same_save(one: File, other: File) -> Bool {
  one.facts.modified == other.facts.modified
    and one.facts.size == other.facts.size
    and (one.facts.id == other.facts.id
      or has_name(one, other.name)
      or any name in other.other_names { has_name(one, name) })
}

pub spec fn holds(sightings: [File], file: File) -> Bool {
  any sighting in sightings { is_same_save(sighting, file) }
}

pub spec fn are_distinct_saves(files: [File]) -> Bool {
  every j in 0..files.size {
    every i in 0..j { not is_same_save(files[i], files[j]) }
  }
}

// Those of `later` that are the first sighting of their save.
pub spec fn first_sightings(earlier: [File], later: [File]) -> [File] {
  last = later.last() else return []
  before = later[..later.size - 1]
  first_sightings(earlier, before)
    + (if holds(earlier, last) or holds(before, last) { [] } else { [last] })
}

// Each sighting so far, by its date and size.
data Seen { ids: Set<(Moment, Int, FileId)> = Set(), names: Set<(Moment, Int, Name)> = Set() }

fn Seen.has(self, file: File) -> Bool {
  (date, size) = (file.facts.modified, file.facts.size)
  @ids.has((date, size, file.facts.id))
    or @names.has((date, size, file.name))
    or file.other_names.any(name => @names.has((date, size, name)))
}

fn Seen.add(edit self, file: File) {
  claim every other: File {
    @has(other) == ((old self).has(other) or is_same_save(file, other))
  }

  (date, size) = (file.facts.modified, file.facts.size)
  _ = @ids.add((date, size, file.facts.id))
  _ = @names.add((date, size, file.name))
  @names.extend(file.other_names.map(name => (date, size, name)))
}

// Returns the first sighting of each save in `later` that `earlier` doesn't have.
pub fn new_saves(earlier: [File], later: [File]) -> List<File> {
  claim result == first_sightings(earlier, later)

  var seen = Seen {}, saves = List<File>()
  for at, file in earlier {
    invariant every other: File { seen.has(other) == holds(earlier[..at], other) }

    seen.add(file)
  }

  for at, file in later {
    invariant every other: File {
      seen.has(other) == (holds(earlier, other) or holds(later[..at], other))
    }

    invariant saves == first_sightings(earlier, later[..at])

    if not seen.has(file) { saves.push(file) }
    seen.add(file)
  }

  saves
}

// No save is there twice, or was seen earlier, and none is made up or left out.
pub proof fn each_save_once(earlier: [File], later: [File]) {
  spec saves = first_sightings(earlier, later)
  claim are_distinct_saves(saves)
  claim every save in saves { later.has(save) and not holds(earlier, save) }
  claim every at, file in later {
    holds(earlier, file) or holds(later[..at], file) or saves.has(file)
  }

  if later.size > 0 { each_save_once(earlier, later[..later.size - 1]) }
}

proof fn splits(earlier: [File], front: [File], back: [File]) {
  claim first_sightings(earlier, front + back)
    == first_sightings(earlier, front) + first_sightings(earlier + front, back)

  if back.size > 0 { splits(earlier, front, back[..back.size - 1]) }
}

proof fn all_are_new(earlier: [File], later: [File]) {
  require are_distinct_saves(later), every file in later { not holds(earlier, file) }
  claim first_sightings(earlier, later) == later

  if later.size > 0 { all_are_new(earlier, later[..later.size - 1]) }
}

proof fn none_is_new(earlier: [File], added: [File], later: [File]) {
  require every save in first_sightings(earlier, later) { added.has(save) }
  claim first_sightings(earlier + added, later).size == 0

  if later.size > 0 { none_is_new(earlier, added, later[..later.size - 1]) }
}

// Seeing the new saves one more time changes nothing.
pub proof fn seen_again(earlier: [File], later: [File]) {
  claim first_sightings([], earlier + first_sightings(earlier, later) + later)
    == first_sightings([], earlier + later)

  added = first_sightings(earlier, later)
  each_save_once(earlier, later)
  all_are_new(earlier, added)
  none_is_new(earlier, added, later)

  // Both sides come to the first sightings in `earlier`, and then `added`.
  splits([], earlier, later)
  splits([], earlier, added)
  splits([], earlier + added, later)  // The second look at `later` adds nothing.
}
