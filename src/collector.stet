// Collects the names that a scan finds into files, with each kept once however many names it has.
import ./evidence { Facts, File, FileId, Name, Stamp, are_distinct_versions }

// What a name led to when it was looked at.
pub data Reading { facts: Facts, has_several_names: Bool }

// `files` has the first that was found with each id. `doubts` has those found later with the same
// id, which may be that file after a change, or a new one.
pub type Collector {
  files: List<File> = [],
  positions: Map<FileId, Size> = Map(),
  doubts: Map<FileId, List<File>> = Map(),
}
  claim every i, file in @files { @positions.get(file.facts.id) == i }
  claim every id, position in @positions {
    position < @files.size and @files[position].facts.id == id
  }

  claim every id, later in @doubts { all_have_id(later, id) }

pub fn Collector.new() -> Collector { Collector {} }

pub fn Collector.add(edit self, take name: Name, reading: Reading) {
  spec is_new = not (old @files).any(file => file.facts.id == reading.facts.id)
  claim @files.size == old @files.size + Int(is_new)
  claim every file in @files[old @files.size..] { file == File { facts: reading.facts, name } }

  // A file gains the name just if it has several, and nothing about it has changed.
  claim every i, was in old @files {
    file = @files[i]
    if was.facts != reading.facts or not reading.has_several_names {
      file == was
    } else {
      file.facts == was.facts
        and ((file.name == was.name and file.other_names == was.other_names + [name])
          or (file.name == name and file.other_names == was.other_names + [was.name]))
    }
  }

  // No name is lost, since any other is kept for a second look.
  claim is_new
    or (reading.has_several_names and (old @files).any(file => file.facts == reading.facts))
    or @doubts.get(reading.facts.id)
      == ((old @doubts).get(reading.facts.id) else []) + [File { facts: reading.facts, name }]

  facts = reading.facts
  if @positions.get(facts.id) is some(position) {
    if reading.has_several_names and @files[position].facts == facts {
      @files[position].add_name(name)
    } else {
      @doubts.get_or_insert(facts.id, []).push(File { facts, name })
    }
  } else {
    @positions[facts.id] = @files.size
    @files.push(File { facts, name })
  }
}

spec fn all_have_id(files: [File], id: FileId) -> Bool {
  every file in files { file.facts.id == id }
}

// Returns the files, after a second look at the names of each that's in doubt. `look` says what a
// name leads to now.
pub fn Collector.into_files(take self, look: fn(Name) -> Reading?) -> List<File> {
  claim are_distinct_versions(result)
  claim if old @doubts.is_empty() { result == old @files }

  if @doubts.is_empty() { return take @files }
  var files = List<File>(), replacements = Collector.new()
  for done, first in @files {
    invariant are_distinct_versions(files)
    invariant every file in files { @positions.get(file.facts.id) is some(at) and at < done }
    invariant every file in replacements.files { not @positions.has(file.facts.id) }

    later = @doubts.get(first.facts.id) else {
      files.push(first)
      continue
    }

    found = [first] + later
    kept = tell_apart(first.facts.id, found, look)

    // A name that has left this id may now be that of a new file, which the walk never saw.
    for name in names_lost(found, kept) {
      if look(name) is some(now) and not @positions.has(now.facts.id) {
        replacements.add(name, now)
      }
    }

    files.append(kept)
  }

  // The replacements have doubts only if the disk changed again during this second look. A third
  // could meet the same, and a scan has to end. So the first reading of each id stands, and a name
  // that's in doubt is left for the next scan, since keeping it might count one file twice.
  files + replacements.files
}

// Returns the files that `found` really were, given that all had this id. The names that still have
// it are one file, which is taken as it is now. A file with no such name is kept as it was found.
fn tell_apart(id: FileId, found: [File], look: fn(Name) -> Reading?) -> List<File> {
  claim if all_have_id(found, id) { all_have_id(result, id) and are_distinct_versions(result) }

  // There's one file for each stamp, since two with the same id and stamp are one that was renamed.
  var files = Map<Stamp, File>(), remaining = List<Link>()
  for file in found {
    invariant every stamp, kept in files {
      stamp == kept.stamp() and (kept.facts.id == id or not all_have_id(found, id))
    }

    invariant every link in remaining { link.reading.facts.id == id }

    links = links_to(id, file.names(), look)
    if links.is_empty() { _ = files.get_or_insert(file.stamp(), file) }
    remaining.append(links)
  }

  if join_links(remaining) is some(current) { files[current.stamp()] = current }
  files.values()
}

// A name, and what it led to at the second look.
data Link { name: Name, reading: Reading }

// Returns those of the names that still lead to this id.
fn links_to(id: FileId, names: [Name], look: fn(Name) -> Reading?) -> List<Link> {
  claim every link in result { link.reading.facts.id == id }

  var links = List<Link>()
  for name in names {
    if look(name) is some(reading) and reading.facts.id == id { links.push(Link { name, reading }) }
  }

  links
}

// Returns the first link's file, with the names of the other links that are to that file.
fn join_links(links: [Link]) -> File? {
  claim if result is some(file) { links.size > 0 and file.facts == links[0].reading.facts }

  first = try links.first()
  var file = File { facts: first.reading.facts, name: first.name }
  for link in links[1..] {
    if are_one_file(first.reading, link.reading) { file.add_name(link.name) }
  }

  file
}

// An id can be passed on even between two readings. So two with the same id are of one file only if
// it has several names, or if they're just the same, as for a file that's mounted in two places.
fn are_one_file(one: Reading, other: Reading) -> Bool {
  (one.has_several_names and other.has_several_names) or one.facts == other.facts
}

fn names_lost(found: [File], kept: [File]) -> List<Name> {
  kept_names = Set.of(kept.flat_map(file => file.names()))
  found.flat_map(file => file.names()).filter(name => not kept_names.has(name))
}
