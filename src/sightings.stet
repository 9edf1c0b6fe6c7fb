// Tells the saves apart among all the times that files were seen, in the journal or on the disk.
import ./evidence { File, FileId, Name }

spec fn has_name(file: File, name: Name) -> Bool { file.name == name or file.other_names.has(name) }

// A rename keeps a file's identity, and a restore keeps its path.
pub spec fn is_same_save(one: File, other: File) -> Bool {
  one.facts.modified == other.facts.modified
    and one.facts.size == other.facts.size
    and (one.facts.id == other.facts.id
      or has_name(one, other.name)
      or any name in other.other_names { has_name(one, name) })
}

pub spec fn holds(sightings: [File], file: File) -> Bool {
  any sighting in sightings { is_same_save(sighting, file) }
}

pub spec fn are_distinct_saves(files: [File]) -> Bool {
  every j in 0..files.size {
    every i in 0..j { not is_same_save(files[i], files[j]) }
  }
}

// Those of `later` that are the first sighting of their save.
pub spec fn first_sightings(earlier: [File], later: [File]) -> [File] {
  last = later.last() else return []
  before = later[..later.size - 1]
  first_sightings(earlier, before)
    + (if holds(earlier, last) or holds(before, last) { [] } else { [last] })
}

// Each sighting so far, by its date and size.
data Seen { ids: Set<(Moment, Int, FileId)> = Set(), names: Set<(Moment, Int, Name)> = Set() }

fn Seen.has(self, file: File) -> Bool {
  (date, size) = (file.facts.modified, file.facts.size)
  @ids.has((date, size, file.facts.id))
    or @names.has((date, size, file.name))
    or file.other_names.any(name => @names.has((date, size, name)))
}

fn Seen.add(edit self, file: File) {
  (date, size) = (file.facts.modified, file.facts.size)
  _ = @ids.add((date, size, file.facts.id))
  _ = @names.add((date, size, file.name))
  for name in file.other_names { _ = @names.add((date, size, name)) }
}

// Returns the first sighting of each save in `later` that `earlier` doesn't have.
pub fn new_saves(earlier: [File], later: [File]) -> List<File> {
  claim result == first_sightings(earlier, later)

  var seen = Seen {}, saves = List<File>()
  for file in earlier { seen.add(file) }
  for file in later {
    if not seen.has(file) { saves.push(file) }
    seen.add(file)
  }

  saves
}
