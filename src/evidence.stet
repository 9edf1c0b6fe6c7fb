// The types that the whole program uses, from one file's facts to all that a survey rests on.
import io
import ./automatic { is_automatic_name }
import ./bursts { Touch }

// No two files have the same FileId at once, but a new file may be given a removed one's.
pub data FileId { device: Int, inode: Int }

// A path below a project's folder.
pub data Name { project: Size, path: Text }

pub data Facts {
  id: FileId,
  size: Int,
  modified: Moment,  // when its contents were written. A program can set this to any time
  changed: Moment,   // when it was last written, put here, renamed or given a mode. None can set it
}

// `name` decides which project the file counts for. It's the first that was found, unless that one
// is a program's, such as a backup's, and a later one is hers.
pub data File {
  facts: Facts,
  name: Name,
  other_names: List<Name> = [],
  is_from_journal: Bool = false,  // the disk no longer has this save under `name`
}

// The times that a save had at one sighting. `save` is its position among a survey's files, or a
// higher number if it was recorded for a folder that isn't surveyed.
pub data Times { save: Size, modified: Moment, changed: Moment }

pub fn Times.write(self) -> Touch { Touch { time: @modified, save: @save } }

pub fn Times.arrival(self) -> Touch { Touch { time: @changed, save: @save } }

// A file's exact date and its size, which stay the same until it's saved again.
pub data Stamp { date: Moment, size: Int }

pub fn File.stamp(self) -> Stamp {
  claim result.date == @facts.modified and result.size == @facts.size

  Stamp { date: @facts.modified, size: @facts.size }
}

// A version is an inode with a date and a size. An inode alone may stand for several files in turn.
pub spec fn version_of(file: File) -> (FileId, Moment, Int) {
  (file.facts.id, file.facts.modified, file.facts.size)
}

pub spec fn are_distinct_versions(files: [File]) -> Bool {
  every j in 0..files.size {
    every i in 0..j { version_of(files[i]) != version_of(files[j]) }
  }
}

pub fn File.names(self) -> List<Name> { [@name] + @other_names }

pub fn File.add_name(edit self, take name: Name) {
  // The file gains the name, and loses none.
  claim @facts == old @facts
  claim (@name == old @name and @other_names == old @other_names + [old name])
    or (@name == old name and @other_names == old @other_names + [old @name])

  if is_automatic_name(@name.path) and not is_automatic_name(name.path) {
    swap(edit @name, edit name)
  }

  @other_names.push(name)
}

// All that a survey rests on.
pub data Evidence {
  projects: List<Text>,        // each project's name
  files: List<File>,           // with a journal, each save as it was first seen
  unreadable: List<io.Error>,  // what the scan missed
  recorded: Recorded?,         // none if there's no journal
}

// What a journal adds, apart from its saves.
pub data Recorded {
  repeats: List<Times>,
  unsurveyed: Map<Text, List<Moment>>,  // its other folders, and their saves' dates
}

pub fn Evidence.repeats(self) -> [Times] {
  claim if @recorded is some(recorded) { result == recorded.repeats } else { result.is_empty() }

  if @recorded is some(recorded) { recorded.repeats } else { [] }
}
