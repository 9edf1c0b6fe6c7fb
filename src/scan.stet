// Reads the times of the files in the project folders. It lists folders, and opens no file.
import file_details
import file_trees
import io
import system
import unix
import ./collector { Collector, Reading }
import ./evidence { Evidence, Facts, File, FileId, Name }

// A folder from the command line, and the text that named it.
pub data Operand { path: Path, text: Text }

// What a scan found on the disk.
pub data Findings {
  projects: List<Text>,  // each project's name
  folders: List<Text>,   // and its folder's real path
  opened: List<Path>,    // the same folders, as they were named
  unopened: List<Path>,  // and those that were named but couldn't be opened
  files: List<File>,
  unreadable: List<io.Error>,  // what the scan missed
}

// Returns the evidence for a survey that has no journal.
pub fn Findings.into_evidence(take self) -> Evidence {
  claim result.files == old @files and result.recorded is none
  claim result.unreadable.size == old @unreadable.size

  Evidence { projects: @projects, files: take @files, unreadable: @unreadable, recorded: none }
}

// What a scan has found so far.
data Scan {
  projects: List<Text>,
  folders: List<Path>,
  // Every project's folder, so that one inside another keeps its own files, and those entered so
  // far, so that a folder that's mounted twice is read once.
  claimed: Map<FileId, Name>,
  unreadable: List<io.Error> = [],
}

data Root { operand: Operand, name: Text, id: FileId, real_path: Text }

// What a scan does about a named folder that it can't open.
pub type IfUnopened = stop | go_on

// The folders that stopped a scan. One that goes on is stopped only if it can open none.
pub data Unopened { failures: List<io.Error> }

pub fn id_of(metadata: unix.Metadata) -> FileId {
  FileId { device: metadata.device, inode: metadata.inode }
}

fn facts_of(metadata: unix.Metadata) -> Facts {
  Facts {
    id: id_of(metadata),
    size: metadata.size,
    modified: metadata.modified.moment(),
    changed: metadata.changed.moment(),
  }
}

fn reading_of(metadata: unix.Metadata) -> Reading {
  Reading { facts: facts_of(metadata), has_several_names: metadata.links > 1 }
}

// Returns the last name in the operand, or the folder's real name for one such as "." or "..".
fn folder_name(operand: Str, real_path: Str) -> Text {
  typed = last_name(operand)
  if typed == "." or typed == ".." { last_name(real_path) } else { typed }
}

fn last_name(path: Str) -> Text {
  path.split('/').filter(name => not name.is_empty()).last() else "/"
}

fn root_of(operand: Operand) -> Root {
  id = id_of(file_details.metadata_of(io.Folder.open_to_read(operand.path)))
  real_path = io.real_path(operand.path)
  Root { operand, name: folder_name(operand.text, real_path), id, real_path }
}

// Returns the folders that open, and the others with the reasons. A folder that's named twice is
// one root.
fn find_roots(operands: [Operand]) -> (List<Root>, List<(Path, io.Error)>) {
  var roots = List<Root>(), unopened = List<(Path, io.Error)>(), seen = Set<FileId>()
  for operand in operands {
    root = root_of(operand) catch e {
      unopened.push((operand.path, e))
      continue
    }

    if seen.add(root.id) { roots.push(root) }
  }

  (roots, unopened)
}

// Folders that share a name, such as acme/bid and birch/bid, are shown as they were typed.
fn project_names(roots: [Root]) -> List<Text> {
  var uses_of = Map<Text, Int>()
  for root in roots { uses_of.increment(root.name) }
  roots.map(root => if uses_of.get(root.name) == 1 { root.name } else { root.operand.text })
}

// Returns what a name that was found earlier leads to now.
fn Scan.look_again(self, name: Name) -> unix.Metadata? {
  file_details.metadata_in(
    io.Folder.open_to_read(@folders[name.project]),
    name.path,
  ) catch io.Error { reason: :missing | :not_folder | :link, .. } {
    none
  }
}

// Whether this folder is read under another name. A new folder may have a removed one's id.
fn Scan.is_claimed(self, id: FileId) -> Bool {
  @claimed.get(id) is some(name) and @look_again(name) is some(now) and id_of(now) == id
}

// Adds the entry to `found` if it's a regular file, and says whether to enter it if it's a folder.
fn Scan.visit(
  edit self,
  name: Name,
  entry: file_trees.WalkEntry,
  edit found: Collector,
) -> file_trees.WalkAction {
  metadata = file_trees.metadata_of(entry) else return :skip  // It was removed just now.
  if metadata.kind is :file { found.add(name, reading_of(metadata)) }
  if metadata.kind is not :folder or @is_claimed(id_of(metadata)) { return :skip }
  @claimed[id_of(metadata)] = name
  :enter
}

fn Scan.add_unreadable(edit self, name: Name, reason: system.FsError) {
  @unreadable.push(io.Error { path: "{@projects[name.project]}/{name.path}", reason })
}

// Symbolic links below a folder aren't followed, and aren't evidence.
fn Scan.walk(edit self, project: Size, edit found: Collector) {
  file_trees.walk_in(io.Folder.open_to_read(@folders[project]), entry => {
    name = Name { project, path: system.decode_file_name(entry.relative_path) }
    match entry.event {
      :found(_) => @visit(name, entry, edit found) catch e {
        @add_unreadable(name, e.reason)
        :skip
      }
      :failed(reason) => {
        @add_unreadable(name, reason)
        :skip
      }
      :leaving(..) => :skip
    }
  })
}

fn Scan.file_at(edit self, name: Name) -> Reading? {
  metadata = try (@look_again(name) catch e {
    @add_unreadable(name, e.reason)
    none
  })

  if metadata.kind is :file { reading_of(metadata) } else { none }
}

pub fn read_folders(operands: [Operand], if_unopened: IfUnopened = :stop) -> Findings {
  claim if succeeds { evidence.are_distinct_versions(result.files) }

  (roots, unopened) = find_roots(operands)
  var failures = unopened.map(each => each.1)
  var found = Collector.new(), walked = 0
  var scan = Scan {
    projects: project_names(roots),
    folders: roots.map(root => root.operand.path),
    claimed: Map.of_pairs(
      List.filled_by(roots.size, project => (roots[project].id, Name { project, path: "" }))
    ),
  }

  for project in 0..roots.size {
    if if_unopened is :stop and not failures.is_empty() { break }

    // A folder may have gone since it was opened, or may open but not be listed.
    scan.walk(project, edit found) catch e {
      failures.push(e)
      continue
    }

    walked += 1
  }

  if not failures.is_empty() and (if_unopened is :stop or walked == 0) {
    fail Unopened { failures }
  }

  files = found.into_files(name => scan.file_at(name))
  Findings {
    projects: scan.projects,
    folders: roots.map(root => root.real_path),
    opened: scan.folders,
    unopened: unopened.map(each => each.0),
    files,
    unreadable: failures + scan.unreadable,
  }
}
