// Reads the times of the files in the project folders. It lists folders, and opens no file.
import file_details
import file_trees
import io
import system
import unix
import ./evidence { Change, Evidence, Facts, File, FileId, Name }

// A folder from the command line, and the text that named it.
pub data Operand { path: Path, text: Text }

pub data Findings {
  projects: List<Text>,       // each project's name
  folders: List<Text> = [],   // and its folder's real path
  opened: List<Path> = [],    // the same folders, as they were named
  unopened: List<Path> = [],  // and those that were named but couldn't be opened
  files: List<File>,
  unreadable: List<io.Error>,  // what's missing from the evidence
  has_journal: Bool = false,
  later_changes: List<Change> = [],  // those that a save has had since it was first seen
  // the journal's other folders, and their saves' dates
  unsurveyed: Map<Text, List<Moment>> = Map(),
}

// What a scan has found so far.
data Scan { projects: List<Text>, evidence: Evidence, unreadable: List<io.Error> = [] }

data Root { operand: Operand, name: Text, id: FileId, real_path: Text }

// What a scan does about a named folder that it can't open.
pub type IfUnopened = stop | go_on

// The folders that stopped a scan. One that goes on is stopped only if it can open none.
pub data Unopened { failures: List<io.Error> }

pub fn id_of(metadata: unix.Metadata) -> FileId {
  FileId { device: metadata.device, inode: metadata.inode }
}

fn facts_of(metadata: unix.Metadata) -> Facts {
  Facts {
    id: id_of(metadata),
    size: metadata.size,
    modified: metadata.modified.moment(),
    changed: metadata.changed.moment(),
  }
}

// Returns the last name in the operand, or the folder's real name for one such as "." or "..".
fn folder_name(operand: Str, real_path: Str) -> Text {
  typed = last_name(operand)
  if typed == "." or typed == ".." { last_name(real_path) } else { typed }
}

fn last_name(path: Str) -> Text {
  path.split('/').filter(name => not name.is_empty()).last() else "/"
}

fn root_of(operand: Operand) -> Root {
  id = id_of(file_details.metadata_of(io.Folder.open_to_read(operand.path)))
  real_path = io.real_path(operand.path)
  Root { operand, name: folder_name(operand.text, real_path), id, real_path }
}

// Returns the folders that open, and the others with the reasons. A folder that's named twice is
// one root.
fn find_roots(operands: [Operand]) -> (List<Root>, List<(Path, io.Error)>) {
  var roots = List<Root>(), unopened = List<(Path, io.Error)>(), seen = Set<FileId>()
  for operand in operands {
    root = root_of(operand) catch e {
      unopened.push((operand.path, e))
      continue
    }

    if seen.add(root.id) { roots.push(root) }
  }

  (roots, unopened)
}

// Folders that share a name, such as acme/bid and birch/bid, are shown as they were typed.
fn project_names(roots: [Root]) -> List<Text> {
  var uses_of = Map<Text, Int>()
  for root in roots { uses_of.increment(root.name) }
  roots.map(root => if uses_of.get(root.name) == 1 { root.name } else { root.operand.text })
}

// Records the entry if it's a regular file, and says whether to enter it if it's a folder.
// `claimed` has every project's folder, so that one inside another keeps its own files, and those
// entered so far, so that a folder that's mounted twice is read once.
fn Scan.visit(
  edit self,
  project: Size,
  entry: file_trees.WalkEntry,
  edit claimed: Set<FileId>,
) -> file_trees.WalkAction {
  metadata = file_trees.metadata_of(entry) else return :skip  // It was removed just now.
  if metadata.kind is :folder {
    return if claimed.add(id_of(metadata)) { :enter } else { :skip }
  }

  if metadata.kind is :file {
    path = system.decode_file_name(entry.relative_path)
    @evidence.add(Name { project, path }, facts_of(metadata))
  }

  :skip
}

fn Scan.add_unreadable(
  edit self,
  project: Size,
  entry: file_trees.WalkEntry,
  reason: system.FsError,
) {
  path = system.decode_file_name(entry.relative_path)
  @unreadable.push(io.Error { path: "{@projects[project]}/{path}", reason })
}

// Symbolic links below a folder aren't followed, and aren't evidence.
fn Scan.walk(edit self, project: Size, folder: Path, edit claimed: Set<FileId>) {
  file_trees.walk_in(io.Folder.open_to_read(folder), entry => match entry.event {
    :found(_) => @visit(project, entry, edit claimed) catch e {
      @add_unreadable(project, entry, e.reason)
      :skip
    }
    :failed(reason) => {
      @add_unreadable(project, entry, reason)
      :skip
    }
    :leaving(..) => :skip
  })
}

pub fn read_folders(operands: [Operand], if_unopened: IfUnopened = :stop) -> Findings {
  claim if succeeds {
    evidence.are_distinct_files(result.files) and result.later_changes.is_empty()
  }

  (roots, unopened) = find_roots(operands)
  var failures = unopened.map(each => each.1)
  var scan = Scan { projects: project_names(roots), evidence: Evidence.new() }
  var claimed = Set.of(roots.map(root => root.id)), walked = 0
  for project, root in roots {
    if if_unopened is :stop and not failures.is_empty() { break }

    // A folder may have gone since it was opened, or may open but not be listed.
    scan.walk(project, root.operand.path, edit claimed) catch e {
      failures.push(e)
      continue
    }

    walked += 1
  }

  if not failures.is_empty() and (if_unopened is :stop or walked == 0) {
    fail Unopened { failures }
  }

  Scan { projects, evidence: found, unreadable } = take scan
  Findings {
    projects,
    folders: roots.map(root => root.real_path),
    opened: roots.map(root => root.operand.path),
    unopened: unopened.map(each => each.0),
    files: found.into_files(),
    unreadable: failures + unreadable,
  }
}
