// Finds a file's save among many sightings, without comparing it with each.
part of sightings

// The positions of the sightings, under each of the two things that can identify a save.
data Index { by_id: Map<(Stamp, FileId), Size> = Map(), by_name: Map<(Stamp, Name), Size> = Map() }

fn Index.of(sightings: [File]) -> Index {
  claim result.is_of(sightings)

  var index = Index {}
  for position, file in sightings {
    invariant index.is_of(sightings[..position])

    index.add(file, position)
  }

  index
}

fn Index.add(edit self, file: File, position: Size) {
  claim every other: File {
    @has(other) == ((old self).has(other) or is_same_save(file, other))
  }

  claim every key: (Stamp, FileId) {
    @by_id.get(key)
      == if key == (file.stamp(), file.facts.id) { some(position) } else { (old @by_id).get(key) }
  }

  claim every key: (Stamp, Name) {
    @by_name.get(key)
      == if key.0 == file.stamp() and has_name(file, key.1) {
        some(position)
      } else {
        (old @by_name).get(key)
      }
  }

  stamp = file.stamp()
  @by_id[(stamp, file.facts.id)] = position
  @by_name[(stamp, file.name)] = position
  for at, name in file.other_names {
    invariant every key: (Stamp, Name) {
      @by_name.get(key)
        == if key.0 == stamp and (key.1 == file.name or file.other_names[..at].has(key.1)) {
          some(position)
        } else {
          (old @by_name).get(key)
        }
    }

    @by_name[(stamp, name)] = position
  }
}

// Unlike `find`, this tries the id first, which is quicker.
fn Index.has(self, file: File) -> Bool {
  stamp = file.stamp()
  @by_id.has((stamp, file.facts.id))
    or @by_name.has((stamp, file.name))
    or file.other_names.any(name => @by_name.has((stamp, name)))
}

// A path comes first, since files that are unpacked again may be given each other's inodes.
fn Index.find(self, file: File) -> Size? {
  claim every saves: [File] {
    if @is_of(saves) {
      if result is some(position) {
        saves.get(position) is some(save) and is_same_save(save, file)
      } else {
        not holds_save(saves, file)
      }
    }
  }

  stamp = file.stamp()
  if @by_name.get((stamp, file.name)) is some(position) { return position }
  for name in file.other_names {
    if @by_name.get((stamp, name)) is some(position) { return position }
  }

  @by_id.get((stamp, file.facts.id))
}
