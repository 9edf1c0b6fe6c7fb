// Reads and writes the journal, which is the only file that the program opens or changes.
import file_details
import io
import system
import ./evidence { Evidence, Recorded }
import ./journal
import ./journal_format { Refusal }
import ./scan { Findings }

// Fails unless the journal is outside every project, and is missing or begins as a journal does.
fn check(path: Path, findings: Findings) {
  claim never uses files except [
    file_details.resolve_link,
    io.is_within,
    file_details.metadata,
    io.open,
    io.File.size,
    io.File.read_exact,
  ]
  claim before lies_inside(tested, found) { identical(tested, path) and identical(found, findings) }
  claim before io.open(opened) { identical(opened, path) and lies_inside returned false }
  claim if succeeds { lies_inside returned false }

  if lies_inside(path, findings) { fail Refusal.in_project }
  metadata = file_details.metadata(path, follow: true) else return
  if metadata.kind is not :file { fail Refusal.not_a_journal }

  // A file that's named by mistake may be huge, or in a folder where no lock can be made.
  file = io.open(path)
  start =
    file.read_exact(0, min(file.size(), journal_format.header.size)) else fail file.error(:changed)
  if not journal_format.header.bytes.starts_with(start) { fail Refusal.not_a_journal }
}

// Whatever kept the folder from opening may keep its path from being followed. That mustn't stop
// the recording, so the two are then compared as they were typed.
fn lies_in_unopened(path: Path, folder: Path) -> Bool {
  io.is_within(file_details.resolve_link(path), folder) catch _ {
    typed = folder.display().trim_end_chars("/")
    "{path}/".starts_with("{typed}/")
  }
}

fn lies_inside(path: Path, findings: Findings) -> Bool {
  for problem in findings.problems {
    if problem.missed is :unopened(folder) and lies_in_unopened(path, folder) { return true }
  }

  // `is_within` doesn't follow a link to a file that's still to be made, but a recording would.
  target = file_details.resolve_link(path)
  if findings.projects.any(project => io.is_within(target, project.folder)) { return true }

  // A hard link in a project makes it one of her files too. The inode alone doesn't show that,
  // since another recording may have been given that of a file that was removed after the scan.
  metadata = file_details.metadata(path, follow: true) else return false
  metadata.links > 1 and findings.files.any(file => file.facts.id == scan.id_of(metadata))
}

// Returns what the scan found, with the recorded saves among its files.
pub fn consult(path: Path, take findings: Findings) -> Evidence {
  claim never uses files except [check, io.read]
  claim before io.read(opened, _) {
    any check(tested, found) returned _ {
      identical(tested, opened) and identical(found, old findings)
    }
  }

  claim before journal_format.decode(contents) {
    any io.read returned saved { saved == contents }
  }

  claim if succeeds {
    any journal.Journal.all_saves(recorded, named, on_disk) returned saves {
      (any journal_format.decode returned decoded { decoded == recorded })
        and on_disk == old findings.files
        and result.files == saves
        and result.recorded is not none
        and result.repeats() == recorded.repeat_times(named, on_disk, saves)
    }
  }

  claim if succeeds { result.unreadable.size == old findings.problems.size }

  check(path, findings)
  recorded = journal_format.decode(io.read(path))
  folders = findings.real_paths()
  saves = recorded.all_saves(folders, findings.files)
  added = Recorded {
    repeats: recorded.repeat_times(folders, findings.files, saves),
    unsurveyed: recorded.dates_outside(folders),
  }

  Evidence { ..findings.into_evidence(), files: saves, recorded: added }
}

// Adds the saves that were found. Recordings take turns, and each replaces the file whole, so a
// survey or a crash meets either the old journal or the new one.
pub fn record(path: Path, findings: Findings) {
  claim never uses files except [check, io.update]
  claim before io.update(changed, _, _, _) {
    any check(tested, found) returned _ {
      identical(tested, changed) and identical(found, findings)
    }
  }

  claim if succeeds { io.update returned _ }

  check(path, findings)
  folders = findings.real_paths()
  system.private_file_modes()
  io.update(
    path,
    contents => journal_format.after_recording(contents else [], folders, findings.files),
  )
}
