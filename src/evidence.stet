// The files that were found, with each kept once however many names it has.
import ./automatic { is_automatic_name }

// Two names are hard links to one file if they have the same FileId.
pub data FileId { device: Int, inode: Int }

// A path below a project's folder.
pub data Name { project: Size, path: Text }

pub data Facts {
  id: FileId,
  size: Int,
  modified: Moment,  // when its contents were written. A program can set this to any time
  changed: Moment,   // when it was last written, put here, renamed or given a mode. None can set it
}

// `name` decides which project the file counts for. It's the first that was found, unless that one
// is a program's, such as a backup's, and a later one is hers.
pub data File {
  facts: Facts,
  name: Name,
  other_names: List<Name> = [],
  is_from_journal: Bool = false,  // the disk no longer has this save under `name`
}

// A time of change that a save was seen with. `save` is its position among a survey's files, or a
// higher number if it was recorded for a folder that isn't surveyed.
pub data Change { save: Size, modified: Moment, changed: Moment }

pub spec fn are_distinct_files(files: [File]) -> Bool {
  every j in 0..files.size {
    every i in 0..j { files[i].facts.id != files[j].facts.id }
  }
}

pub type Evidence { pub readonly files: List<File> = [], positions: Map<FileId, Size> = Map() }
  // A file with several names is one piece of evidence.
  claim are_distinct_files(@files)
  claim every i, file in @files { @positions.get(file.facts.id) == i }
  claim every id, position in @positions {
    position < @files.size and @files[position].facts.id == id
  }

pub fn Evidence.new() -> Evidence { Evidence {} }

pub fn Evidence.into_files(take self) -> List<File> { take @files }

pub fn Evidence.add(edit self, take name: Name, facts: Facts) {
  claim @files.size
    == old @files.size + Int(not (old @files).any(file => file.facts.id == facts.id))
  claim @files.any(file => file.facts.id == facts.id)

  // A new name never changes a file's times, and a new file has the times that were read.
  claim every i, file in old @files { @files[i].facts == file.facts }
  claim every file in @files[old @files.size..] { file == File { facts, name } }

  // No other file is touched. This one gains the name, and loses none.
  claim every i, was in old @files {
    file = @files[i]
    if was.facts.id != facts.id {
      file == was
    } else {
      (file.name == was.name and file.other_names == was.other_names + [name])
        or (file.name == name and file.other_names == was.other_names + [was.name])
    }
  }

  if @positions.get(facts.id) is some(position) {
    edit file = @files[position]
    if is_automatic_name(file.name.path) and not is_automatic_name(name.path) {
      swap(edit file.name, edit name)
    }

    file.other_names.push(name)
  } else {
    @positions[facts.id] = @files.size
    @files.push(File { facts, name })
  }
}
