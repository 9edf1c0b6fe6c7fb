// The saves that have been recorded, and the bytes that keep them.
import bytes { Bytes }
import crc
import ./evidence { Facts, File, Name }
import ./sightings

// A name that outlasts one run. `folder` is the real path of the project's folder.
pub data Place { folder: Text, path: Text }

// A save, as it was first seen.
pub data Entry { facts: Facts, place: Place, other_places: List<Place> }

// The entries are in the order that they were recorded.
pub data Journal { entries: List<Entry> = [] }

Journal is Bytes { is_saved = true }

fn place_of(name: Name, folders: [Text]) -> Place {
  Place { folder: folders[name.project], path: name.path }
}

fn name_of(place: Place, folders: [Text]) -> Name? {
  Name { project: try folders.find(place.folder), path: place.path }
}

fn entry_of(file: File, folders: [Text]) -> Entry {
  Entry {
    facts: file.facts,
    place: place_of(file.name, folders),
    other_places: file.other_names.map(name => place_of(name, folders)),
  }
}

fn file_of(entry: Entry, folders: [Text]) -> File? {
  File {
    facts: entry.facts,
    name: try name_of(entry.place, folders),
    other_names: entry.other_places.filter_map(place => name_of(place, folders)),
  }
}

// Returns what was recorded for these folders. A project is a position in `folders`.
fn Journal.sightings_in(self, folders: [Text]) -> List<File> {
  @entries.filter_map(entry => file_of(entry, folders))
}

// Returns an entry for each save on the disk that isn't yet recorded for these folders.
fn Journal.missing_entries(self, folders: [Text], on_disk: [File]) -> List<Entry> {
  sightings.new_saves(@sightings_in(folders), on_disk).map(file => entry_of(file, folders))
}

// A folder inside another can be recorded as part of it and then surveyed by itself, so the same
// place on the disk may have two Names.
fn date_size_and_path(file: File, name: Name, folders: [Text]) -> (Moment, Int, Text) {
  (file.facts.modified, file.facts.size, "{folders[name.project]}/{name.path}")
}

fn mark_from_journal(take saves: List<File>, folders: [Text], on_disk: [File]) -> List<File> {
  var present = Set<(Moment, Int, Text)>()
  for file in on_disk {
    _ = present.add(date_size_and_path(file, file.name, folders))
    for name in file.other_names { _ = present.add(date_size_and_path(file, name, folders)) }
  }

  for edit save in saves {
    save.is_from_journal = not present.has(date_size_and_path(save, save.name, folders))
  }

  saves
}

// Returns a survey's evidence: each save that's recorded or on the disk, as it was first seen.
pub fn Journal.all_saves(self, folders: [Text], on_disk: [File]) -> List<File> {
  saves = sightings.new_saves([], @sightings_in(folders) + on_disk)
  mark_from_journal(saves, folders, on_disk)
}

// Returns the dates of the saves in each folder that isn't one of these.
pub fn Journal.dates_outside(self, folders: [Text]) -> Map<Text, List<Moment>> {
  var dates = Map<Text, List<Moment>>()
  for entry in @entries {
    if not folders.has(entry.place.folder) {
      dates.get_or_insert(entry.place.folder, []).push(entry.facts.modified)
    }
  }

  dates
}

// A journal's file is this line, the Journal's bytes, and their CRC-32.
pub const header = "sittings journal\n"
const checksum_size = 4

pub table Refusal | message: LogLine {
  in_project      | "is inside a project's folder, where a journal can't be kept"
  not_a_journal   | "isn't a journal"
  damaged         | "is a damaged journal"
}

fn encode(journal: Journal) -> List<u8> {
  body = bytes.encode(journal)
  header.bytes + body + crc.crc32(0, body).le_bytes()
}

pub fn decode(contents: [u8]) -> Journal {
  if contents.is_empty() { return Journal {} }
  rest = contents.strip_prefix(header) else fail Refusal.not_a_journal
  body = rest.slice(0, rest.size - checksum_size) else fail Refusal.damaged
  if rest.le32(body.size) != crc.crc32(0, body) { fail Refusal.damaged }
  bytes.try_decode<Journal>(body) else fail Refusal.damaged
}

// Returns what a journal's file holds once the saves on the disk have been recorded in it.
pub fn after_recording(contents: [u8], folders: [Text], on_disk: [File]) -> List<u8> {
  var journal = decode(contents)
  missing = journal.missing_entries(folders, on_disk)
  if missing.is_empty() { return copy contents }
  journal.entries.append(missing)
  encode(journal)
}
