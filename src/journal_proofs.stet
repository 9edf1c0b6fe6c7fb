// Why a recording changes no survey. None of this runs.
part of journal

// Recording a survey's folders just before it doesn't change its evidence.
pub proof fn recording_changes_no_survey(
  was: Journal,
  now: Journal,
  folders: [Text],
  on_disk: [File],
) {
  require is_scan_of(on_disk, folders)
  claim if was.missing_entries(folders, on_disk) returns missing
      and now.entries == was.entries + missing
      and was.all_saves(folders, on_disk) returns before
      and now.all_saves(folders, on_disk) returns after {
    before == after
  }

  sightings.seen_again(was.firsts_in(folders), on_disk)
}

// Nor does it change the survey's repeats.
pub proof fn recording_changes_no_repeat(
  was: Journal,
  now: Journal,
  folders: [Text],
  on_disk: [File],
) {
  require is_scan_of(on_disk, folders)
  claim if was.missing_entries(folders, on_disk) returns missing
      and now.entries == was.entries + missing
      and Journal { ..was, entries: now.entries }.missing_repeats(folders, on_disk) returns repeats
      and now.repeats == was.repeats + repeats
      and was.all_saves(folders, on_disk) returns saves
      and was.all_repeats(folders, on_disk, saves) returns before
      and now.all_repeats(folders, on_disk, saves) returns after {
    before == after
  }

  if was.all_saves(folders, on_disk) returns saves {
    sightings.repeated_again(saves, was.firsts_in(folders), was.repeats_in(folders), on_disk)
  }
}
