// Collects the names that a scan finds into files, with each kept once however many names it has.
import ./evidence { Facts, File, FileId, Name, are_distinct_files }

// What a name led to when it was looked at.
pub data Reading { facts: Facts, has_several_names: Bool }

// `files` has the first that was found with each id. `doubts` has those found later with the same
// id, which may be that file after a change, or a new one.
pub type Collector {
  files: List<File> = [],
  positions: Map<FileId, Size> = Map(),
  doubts: Map<FileId, List<File>> = Map(),
}
  claim every i, file in @files { @positions.get(file.facts.id) == i }
  claim every id, position in @positions {
    position < @files.size and @files[position].facts.id == id
  }

  claim every id, later in @doubts { all_have_id(later, id) }

pub fn Collector.new() -> Collector { Collector {} }

pub fn Collector.add(edit self, take name: Name, reading: Reading) {
  spec is_new = not (old @files).any(file => file.facts.id == reading.facts.id)
  claim @files.size == old @files.size + Int(is_new)
  claim every file in @files[old @files.size..] { file == File { facts: reading.facts, name } }

  // A file gains the name just if it has several, and nothing about it has changed.
  claim every i, was in old @files {
    file = @files[i]
    if was.facts != reading.facts or not reading.has_several_names {
      file == was
    } else {
      file.facts == was.facts
        and ((file.name == was.name and file.other_names == was.other_names + [name])
          or (file.name == name and file.other_names == was.other_names + [was.name]))
    }
  }

  // No name is lost, since any other is kept for a second look.
  claim is_new
    or (reading.has_several_names and (old @files).any(file => file.facts == reading.facts))
    or @doubts.get(reading.facts.id)
      == ((old @doubts).get(reading.facts.id) else []) + [File { facts: reading.facts, name }]

  facts = reading.facts
  if @positions.get(facts.id) is some(position) {
    if reading.has_several_names and @files[position].facts == facts {
      @files[position].add_name(name)
    } else {
      @doubts.get_or_insert(facts.id, []).push(File { facts, name })
    }
  } else {
    @positions[facts.id] = @files.size
    @files.push(File { facts, name })
  }
}

spec fn all_have_id(files: [File], id: FileId) -> Bool {
  every file in files { file.facts.id == id }
}

// Tells apart the files that were found with one id, by what `look` says that their names lead to
// now. The names that still have the id are one file, as it is. One that has lost all its names is
// kept as it was, unless it has the date and size of another, as it does if it was only renamed.
fn sort_out(id: FileId, found: [File], look: fn(Name) -> Reading?) -> List<File> {
  claim if all_have_id(found, id) { all_have_id(result, id) and are_distinct_files(result) }

  var files = Map<(Moment, Int), File>(), present = List<(Name, Reading)>()
  for file in found {
    invariant every key, kept in files {
      key == (kept.facts.modified, kept.facts.size)
        and (kept.facts.id == id or not all_have_id(found, id))
    }

    invariant every each in present { each.1.facts.id == id }

    names_before = present.size
    for name in file.names() {
      if look(name) is some(now) and now.facts.id == id { present.push((name, now)) }
    }

    if present.size == names_before {
      _ = files.get_or_insert((file.facts.modified, file.facts.size), file)
    }
  }

  if linked_file(present) is some(file) { files[(file.facts.modified, file.facts.size)] = file }
  files.values()
}

// An id can be passed on even between two of these looks, so names go together only if the file has
// several, or else is just the same, as one that's mounted in two places is.
fn linked_file(looks: [(Name, Reading)]) -> File? {
  claim if result is some(file) { looks.size > 0 and file.facts == looks[0].1.facts }

  (first_name, first) = try looks.first()
  var file = File { facts: first.facts, name: first_name }
  for (name, reading) in looks[1..] {
    if (first.has_several_names and reading.has_several_names) or reading.facts == first.facts {
      file.add_name(name)
    }
  }

  file
}

// Returns the files, after another look at the names of each that's in doubt.
pub fn Collector.into_files(take self, look: fn(Name) -> Reading?) -> List<File> {
  claim are_distinct_files(result)
  claim if old @doubts.is_empty() { result == old @files }

  if @doubts.is_empty() { return take @files }
  var files = List<File>(), replacements = Collector.new()
  for done, first in @files {
    invariant are_distinct_files(files)
    invariant every file in files { @positions.get(file.facts.id) is some(at) and at < done }
    invariant every file in replacements.files { not @positions.has(file.facts.id) }

    later = @doubts.get(first.facts.id) else {
      files.push(first)
      continue
    }

    found = [first] + later
    kept = sort_out(first.facts.id, found, look)

    // A name that those no longer have may have been given to a new file.
    kept_names = Set.of(kept.flat_map(file => file.names()))
    for name in found.flat_map(file => file.names()) {
      if not kept_names.has(name) and look(name) is some(now) and not @positions.has(now.facts.id) {
        replacements.add(name, now)
      }
    }

    files.append(kept)
  }

  files + replacements.files
}
