// The terms that the journal's claims use. None of this runs.
part of journal

spec fn is_found_in(file: File, folders: [Text]) -> Bool {
  not file.is_from_journal
    and file.name.project < folders.size
    and every name in file.other_names { name.project < folders.size }
}

spec fn is_scan_of(files: [File], folders: [Text]) -> Bool {
  folders.all_distinct(folder => folder) and every file in files { is_found_in(file, folders) }
}

// Every sighting that's recorded for these folders, with the first ones first.
spec fn Journal.recorded_for(self, folders: [Text]) -> [File] {
  @firsts_in(folders) + @repeats_in(folders)
}

spec fn full_path(name: Name, folders: [Text]) -> [u8] {
  folder = folders.get(name.project) else return []
  folder.bytes + "/".bytes + name.path.bytes
}

spec fn is_at(file: File, stamp: Stamp, path: [u8], folders: [Text]) -> Bool {
  file.stamp() == stamp
    and (full_path(file.name, folders) == path
      or any name in file.other_names { full_path(name, folders) == path })
}

spec fn is_on_disk(save: File, folders: [Text], on_disk: [File]) -> Bool {
  any file in on_disk {
    is_at(file, save.stamp(), full_path(save.name, folders), folders)
  }
}
