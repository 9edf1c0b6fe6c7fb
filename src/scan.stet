// Reads the times of the files in the project folders. It lists folders, and opens no file.
import file_details
import file_trees
import io
import system
import unix
import ./collector { Collector, Reading }
import ./evidence { Evidence, Facts, File, FileId, Name }

// A folder from the command line, and the text that named it.
pub data Operand { path: Path, text: Text }

// A named folder that could be opened.
pub data Project {
  name: Text,       // what the diary calls it
  folder: Path,     // as it was typed
  real_path: Text,  // what a journal knows it by
}

pub type Missed =
  | unopened(folder: Path)  // a named folder, which then isn't a project
  | unlisted                // a project's folder, which has gone since or can't be listed
  | inside                  // a file or a folder in a project

// Something that a scan couldn't read.
pub data Problem { missed: Missed, error: io.Error }

// What a scan found on the disk. The problems with named folders come before the others.
pub data Findings { projects: List<Project>, files: List<File>, problems: List<Problem> }

pub fn Findings.real_paths(self) -> List<Text> { @projects.map(project => project.real_path) }

// Returns the evidence for a survey that has no journal.
pub fn Findings.into_evidence(take self) -> Evidence {
  claim result.files == old @files and result.recorded is none
  claim result.projects.size == old @projects.size
    and every at, project in old @projects { result.projects[at] == project.name }
  claim result.unreadable.size == old @problems.size
    and every at, problem in old @problems { identical(result.unreadable[at], problem.error) }

  Evidence {
    projects: @projects.map(project => project.name),
    unreadable: @problems.map(problem => problem.error),
    files: take @files,
    recorded: none,
  }
}

// What a scan has found so far, apart from the files.
data Scan {
  projects: List<Project> = [],
  // Every project's folder, so that one inside another keeps its own files, and those entered so
  // far, so that a folder that's mounted twice is read once.
  claimed: Map<FileId, Name> = Map(),
  problems: List<Problem> = [],
}

// What a scan does about a named folder that it can't open.
pub type IfUnopened = stop | go_on

// The folders that stopped a scan. One that goes on is stopped only if it can open none.
pub data Unopened { failures: List<io.Error> }

pub fn id_of(metadata: unix.Metadata) -> FileId {
  FileId { device: metadata.device, inode: metadata.inode }
}

fn facts_of(metadata: unix.Metadata) -> Facts {
  Facts {
    id: id_of(metadata),
    size: metadata.size,
    modified: metadata.modified.moment(),
    changed: metadata.changed.moment(),
  }
}

fn reading_of(metadata: unix.Metadata) -> Reading {
  Reading { facts: facts_of(metadata), has_several_names: metadata.links > 1 }
}

// Returns the last name in the operand, or the folder's real name for one such as "." or "..".
fn folder_name(operand: Str, real_path: Str) -> Text {
  typed = last_name(operand)
  if typed == "." or typed == ".." { last_name(real_path) } else { typed }
}

fn last_name(path: Str) -> Text {
  path.split('/').filter(name => not name.is_empty()).last() else "/"
}

// Opens the named folders. One that's named twice is one project.
fn Scan.new(operands: [Operand]) -> Scan {
  var scan = Scan {}, typed = List<Text>()
  for operand in operands {
    (id, project) = open_project(operand) catch error {
      scan.problems.push(Problem { missed: :unopened(operand.path), error })
      continue
    }

    if scan.claimed.has(id) { continue }
    scan.claimed[id] = Name { project: scan.projects.size, path: "" }
    scan.projects.push(project)
    typed.push(operand.text)
  }

  rename_namesakes(edit scan.projects, typed)
  scan
}

fn open_project(operand: Operand) -> (FileId, Project) {
  id = id_of(file_details.metadata_of(io.Folder.open_to_read(operand.path)))
  real_path = io.real_path(operand.path)
  (id, Project { name: folder_name(operand.text, real_path), folder: operand.path, real_path })
}

// Folders that share a name, such as acme/bid and birch/bid, are shown as they were typed.
fn rename_namesakes(edit projects: [Project], typed: [Text]) {
  var uses_of = Map<Text, Int>()
  for project in projects { uses_of.increment(project.name) }
  for at, edit project in projects {
    if uses_of.get(project.name) != 1 { project.name = typed[at] }
  }
}

// Returns what a name that was found earlier leads to now.
fn Scan.look_again(self, name: Name) -> unix.Metadata? {
  file_details.metadata_in(
    io.Folder.open_to_read(@projects[name.project].folder),
    name.path,
  ) catch io.Error { reason: :missing | :not_folder | :link, .. } {
    none
  }
}

// Whether this folder is read under another name. A new folder may have a removed one's id.
fn Scan.is_claimed(self, id: FileId) -> Bool {
  @claimed.get(id) is some(name) and @look_again(name) is some(now) and id_of(now) == id
}

// Adds the entry to `found` if it's a regular file, and says whether to enter it if it's a folder.
fn Scan.visit(
  edit self,
  name: Name,
  entry: file_trees.WalkEntry,
  edit found: Collector,
) -> file_trees.WalkAction {
  metadata = file_trees.metadata_of(entry) else return :skip  // It was removed just now.
  if metadata.kind is :file { found.add(name, reading_of(metadata)) }
  if metadata.kind is not :folder or @is_claimed(id_of(metadata)) { return :skip }
  @claimed[id_of(metadata)] = name
  :enter
}

fn Scan.add_unreadable(edit self, name: Name, reason: system.FsError) {
  error = io.Error { path: "{@projects[name.project].name}/{name.path}", reason }
  @problems.push(Problem { missed: :inside, error })
}

// Symbolic links below a folder aren't followed, and aren't evidence.
fn Scan.walk(edit self, project: Size, edit found: Collector) {
  file_trees.walk_in(io.Folder.open_to_read(@projects[project].folder), entry => {
    name = Name { project, path: system.decode_file_name(entry.relative_path) }
    match entry.event {
      :found(_) => @visit(name, entry, edit found) catch e {
        @add_unreadable(name, e.reason)
        :skip
      }
      :failed(reason) => {
        @add_unreadable(name, reason)
        :skip
      }
      :leaving(..) => :skip
    }
  })
}

fn Scan.file_at(edit self, name: Name) -> Reading? {
  metadata = try (@look_again(name) catch e {
    @add_unreadable(name, e.reason)
    none
  })

  if metadata.kind is :file { reading_of(metadata) } else { none }
}

fn Scan.refusal(self) -> Unopened {
  named = @problems.filter(problem => problem.missed is not :inside)
  Unopened { failures: named.map(problem => problem.error) }
}

pub fn read_folders(operands: [Operand], if_unopened: IfUnopened = :stop) -> Findings {
  claim if succeeds { evidence.are_distinct_versions(result.files) }

  var scan = Scan(operands), found = Collector.new(), walked = 0
  if if_unopened is :stop and not scan.problems.is_empty() { fail scan.refusal() }
  for project in 0..scan.projects.size {
    scan.walk(project, edit found) catch error {
      scan.problems.push(Problem { missed: :unlisted, error })
      if if_unopened is :stop { fail scan.refusal() }
      continue
    }

    walked += 1
  }

  if walked == 0 and not scan.problems.is_empty() { fail scan.refusal() }
  files = found.into_files(name => scan.file_at(name))
  scan.problems.sort_by(problem => problem.missed is :inside)
  Findings { projects: scan.projects, files, problems: scan.problems }
}
