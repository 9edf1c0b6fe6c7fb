// The terms that the claims about sightings use. None of this runs.
part of sightings

spec fn has_name(file: File, name: Name) -> Bool { file.name == name or file.other_names.has(name) }

// A rename keeps a file's identity, and a restore keeps its path.
pub spec fn is_same_save(one: File, other: File) -> Bool {
  one.facts.modified == other.facts.modified
    and one.facts.size == other.facts.size
    and (one.facts.id == other.facts.id
      or has_name(one, other.name)
      or any name in other.other_names { has_name(one, name) })
}

pub spec fn holds_save(sightings: [File], file: File) -> Bool {
  any sighting in sightings { is_same_save(sighting, file) }
}

pub spec fn are_distinct_saves(files: [File]) -> Bool {
  every j in 0..files.size {
    every i in 0..j { not is_same_save(files[i], files[j]) }
  }
}

// Those of `later` that are the first sighting of their save.
pub spec fn first_sightings(earlier: [File], later: [File]) -> [File] {
  last = later.last() else return []
  before = later[..later.size - 1]
  first_sightings(earlier, before)
    + (if holds_save(earlier, last) or holds_save(before, last) { [] } else { [last] })
}

// Whether the file's save has been seen with this time of change.
spec fn holds_sighting(sightings: [File], file: File) -> Bool {
  any sighting in sightings {
    is_same_save(sighting, file) and sighting.facts.changed == file.facts.changed
  }
}

// Those of `later` whose save isn't in `earlier` with the same time of change.
pub spec fn sightings_not_in(earlier: [File], later: [File]) -> [File] {
  later.filter(file => not holds_sighting(earlier, file))
}

// The repeats: those sightings, recorded or on the disk, whose time of change isn't the first.
pub spec fn repeats_among(saves: [File], recorded: [File], on_disk: [File]) -> [File] {
  sightings_not_in(saves, recorded + sightings_not_in(recorded, on_disk))
}

// Whether these are the repeat's times, with the number of its save if that's among `saves`.
pub spec fn are_times_of(times: Times, repeat: File, saves: [File]) -> Bool {
  times.modified == repeat.facts.modified
    and times.changed == repeat.facts.changed
    and (if saves.get(times.save) is some(save) {
      is_same_save(save, repeat)
    } else {
      not holds_save(saves, repeat)
    })
}

// Whether every key leads to a sighting that has it, and every sighting's keys are there.
spec fn Index.is_of(self, sightings: [File]) -> Bool {
  (every key, position in @by_id {
    sightings.get(position) is some(file) and key == (file.stamp(), file.facts.id)
  })
    and (every key, position in @by_name {
      sightings.get(position) is some(file) and key.0 == file.stamp() and has_name(file, key.1)
    })
    and every file in sightings {
      @by_id.has((file.stamp(), file.facts.id)) and every name: Name {
        if has_name(file, name) { @by_name.has((file.stamp(), name)) }
      }
    }
}
