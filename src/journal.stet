// The saves that have been recorded, and how they are merged with those on the disk.
part journal_proofs, journal_terms

import bytes { Bytes }
import ./evidence { Facts, File, Name, Stamp, Times }
import ./sightings

// A name that outlasts one run. `folder` is the real path of the project's folder.
pub data Place { folder: Text, path: Text }

// A sighting of a save.
pub data Entry { facts: Facts, place: Place, other_places: List<Place> }

// Both lists are in the order that they were recorded.
pub data Journal {
  entries: List<Entry> = [],  // each save, as it was first seen
  // Those saves, as they were seen again with new times of change. These only show what else was
  // arriving then, and are never saves themselves.
  repeats: List<Entry> = [],
}

Journal is Bytes { is_saved = true }

fn place_of(name: Name, folders: [Text]) -> Place {
  Place { folder: folders[name.project], path: name.path }
}

fn name_of(place: Place, folders: [Text]) -> Name? {
  Name { project: try folders.find(place.folder), path: place.path }
}

fn entry_of(file: File, folders: [Text]) -> Entry {
  claim if is_scan_of([file], folders) { file_of(result, folders) == file }

  Entry {
    facts: file.facts,
    place: place_of(file.name, folders),
    other_places: file.other_names.map(name => place_of(name, folders)),
  }
}

fn file_of(entry: Entry, folders: [Text]) -> File? {
  File {
    facts: entry.facts,
    name: try name_of(entry.place, folders),
    other_names: entry.other_places.filter_map(place => name_of(place, folders)),
  }
}

// Returns the first sightings that were recorded for these folders. A project is a position in
// `folders`.
fn Journal.firsts_in(self, folders: [Text]) -> List<File> {
  @entries.filter_map(entry => file_of(entry, folders))
}

fn Journal.repeats_in(self, folders: [Text]) -> List<File> {
  @repeats.filter_map(entry => file_of(entry, folders))
}

fn Journal.sightings_in(self, folders: [Text]) -> List<File> {
  claim result == @recorded_for(folders)

  @firsts_in(folders) + @repeats_in(folders)
}

// Returns an entry for each save on the disk that isn't yet recorded for these folders.
pub fn Journal.missing_entries(self, folders: [Text], on_disk: [File]) -> List<Entry> {
  claim if is_scan_of(on_disk, folders) {
    result.filter_map(entry => file_of(entry, folders))
      == sightings.first_sightings(@firsts_in(folders), on_disk)
  }

  proof sightings.each_save_once(@firsts_in(folders), on_disk)
  sightings.new_saves(@firsts_in(folders), on_disk).map(save => entry_of(save, folders))
}

// Returns an entry for each file on the disk whose times aren't yet recorded for these folders.
pub fn Journal.missing_repeats(self, folders: [Text], on_disk: [File]) -> List<Entry> {
  claim if is_scan_of(on_disk, folders) {
    result.filter_map(entry => file_of(entry, folders))
      == sightings.sightings_not_in(@recorded_for(folders), on_disk)
  }

  sightings.new_sightings(@sightings_in(folders), on_disk).map(repeat => entry_of(repeat, folders))
}

// A folder inside another can be recorded as part of it and then surveyed by itself, so the same
// place on the disk may have two Names.
fn stamp_and_path(file: File, name: Name, folders: [Text]) -> (Stamp, Text) {
  claim result.0 == file.stamp()
  claim result.1.bytes == full_path(name, folders)

  (file.stamp(), "{folders[name.project]}/{name.path}")
}

fn index_by_path(files: [File], folders: [Text]) -> Set<(Stamp, Text)> {
  claim every key: (Stamp, Text) {
    result.has(key) == any file in files { is_at(file, key.0, key.1.bytes, folders) }
  }

  var index = Set<(Stamp, Text)>()
  for at, file in files {
    invariant every key: (Stamp, Text) {
      index.has(key) == any each in files[..at] { is_at(each, key.0, key.1.bytes, folders) }
    }

    _ = index.add(stamp_and_path(file, file.name, folders))
    index.extend(file.other_names.map(name => stamp_and_path(file, name, folders)))
  }

  index
}

fn mark_from_journal(take saves: List<File>, folders: [Text], on_disk: [File]) -> List<File> {
  claim result.size == old saves.size
  claim every at, save in old saves {
    result[at] == File { ..save, is_from_journal: not is_on_disk(save, folders, on_disk) }
  }

  present = index_by_path(on_disk, folders)
  for edit save in saves {
    save.is_from_journal = not present.has(stamp_and_path(save, save.name, folders))
  }

  saves
}

// Returns a survey's evidence: each save that's recorded or on the disk, as it was first seen.
pub fn Journal.all_saves(self, folders: [Text], on_disk: [File]) -> List<File> {
  claim sightings.are_distinct_saves(result)

  spec firsts = sightings.first_sightings([], @firsts_in(folders) + on_disk)
  claim result.size == firsts.size
  claim every at, first in firsts {
    result[at] == File { ..first, is_from_journal: not is_on_disk(first, folders, on_disk) }
  }

  proof sightings.each_save_once([], @firsts_in(folders) + on_disk)
  saves = sightings.new_saves([], @firsts_in(folders) + on_disk)
  mark_from_journal(saves, folders, on_disk)
}

fn Journal.all_repeats(self, folders: [Text], on_disk: [File], saves: [File]) -> List<File> {
  claim result == sightings.repeats_among(saves, @recorded_for(folders), on_disk)

  recorded = @sightings_in(folders)
  sightings.new_sightings(saves, recorded + sightings.new_sightings(recorded, on_disk))
}

// Returns the times of those saves' repeats, here or on the disk.
pub fn Journal.repeat_times(self, folders: [Text], on_disk: [File], saves: [File]) -> List<Times> {
  spec repeats = sightings.repeats_among(saves, @recorded_for(folders), on_disk)
  claim result.size == repeats.size
  claim every at, times in result { sightings.are_times_of(times, repeats[at], saves) }

  sightings.times_of(saves, @all_repeats(folders, on_disk, saves))
}

// Returns the dates of the saves in each folder that isn't one of these.
pub fn Journal.dates_outside(self, folders: [Text]) -> Map<Text, List<Moment>> {
  var dates = Map<Text, List<Moment>>()
  for entry in @entries {
    if not folders.has(entry.place.folder) {
      dates.get_or_insert(entry.place.folder, []).push(entry.facts.modified)
    }
  }

  dates
}
