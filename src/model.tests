// A slow model of the survey, written from NOTES.md. It calls none of the code that it checks.
// Times are in seconds from the start of a scene. They're few, so that they often meet.

type Step = Int where 0 <= it <= 17
type Nudge = Int where 0 <= it <= 3
type Project = Int where 0 <= it <= 2
type ByteCount = Int where 0 <= it <= 2
type SeriesLength = Int where 4 <= it <= 6

pub data Time { step: Step, nudge: Nudge }

pub fn Time.seconds(self) -> Int { @step * 450 + @nudge * 5 }

// Names of the last two kinds are numbered.
pub type Kind = plain | backup | bid | scan

pub data Name { project: Project, kind: Kind }

table Rhythm | seconds: Int {
  slow       | 450
  quick      | 10
  too_quick  | 9
}

// `arrived` is none for a file that hasn't been touched since it was saved.
pub data Sample { name: Name, saved: Time, arrived: Time?, size: ByteCount }

// `of` chooses among the files that are there already. A series' third file is `late` by seconds.
pub type Event =
  | save(Sample)
  | link(of: u8, name: Name)
  | duplicate(of: u8, name: Name, arrived: Time)
  | series(first: Sample, length: SeriesLength, rhythm: Rhythm, late: Nudge)

pub data File { names: List<Name>, saved: Int, changed: Int, size: Int }

pub fn File.name(self) -> Name {
  @names.first_where(name => name.kind != :backup) else @names[0]
}

pub fn File.minute(self) -> Int { @saved / 60 }

fn Sample.file(self, delay: Int) -> File {
  saved = @saved.seconds() + delay
  File { names: [@name], saved, changed: @arrived?.seconds() else saved, size: @size }
}

pub fn files_after(events: [Event]) -> List<File> {
  var files = List<File>()
  for event in events {
    match event {
      :save(sample) => files.push(sample.file(0))
      :link(of, name) => if not files.is_empty() { files[of % files.size].names.push(name) }
      :duplicate(of, name, arrived) => if not files.is_empty() {
        files.push(File { ..files[of % files.size], names: [name], changed: arrived.seconds() })
      }
      :series(first, length, rhythm, late) => for n in 0..length {
        files.push(first.file(n * rhythm.seconds + (if n == 2 { late } else { 0 })))
      }
    }
  }

  files
}

pub type Verdict = work | future | written | arrived | ahead | backup | timed | duplicate

fn is_in_burst(time: Int, times: [Int]) -> Bool {
  times.any(
    start => start <= time <= start + 10 and times.count(each => start <= each <= start + 10) >= 3
  )
}

fn is_timed(index: Int, files: [File]) -> Bool {
  name = files[index].name()
  if name.kind is :plain | :backup { return false }

  series = List
    .filled_by(files.size, each => each)
    .filter(each => files[each].name() == name)
    .sorted_by(each => files[each].saved)
  for from in 0..series.size - 4 {
    run = series[from..from + 5]
    pauses = List.filled_by(4, n => files[run[n + 1]].saved - files[run[n]].saved).sorted()
    if run.any(each => each == index) and pauses[0] >= 10 and pauses[3] - pauses[0] <= 2 {
      return true
    }
  }

  false
}

fn is_duplicate(index: Int, files: [File]) -> Bool {
  file = files[index]
  for position, other in files {
    is_alike = file.size > 0 and other.size == file.size and other.saved == file.saved
    is_older = (other.changed, Int(position)) < (file.changed, index)
    if is_alike and is_older and other.name().kind != :backup { return true }
  }

  false
}

pub fn verdict(index: Int, files: [File], now: Int, trusts_dates: Bool) -> Verdict {
  file = files[index]
  if file.saved > now { return :future }
  if is_in_burst(file.saved, files.map(each => each.saved)) { return :written }
  if not trusts_dates {
    if is_in_burst(file.changed, files.map(each => each.changed)) { return :arrived }
    if file.saved > file.changed + 60 { return :ahead }
  }

  if file.names.all(name => name.kind == :backup) { return :backup }
  if is_timed(index, files) { return :timed }
  if is_duplicate(index, files) { :duplicate } else { :work }
}

// A minute goes to the next save, if that's near enough or follows another closely enough.
pub fn owner(minute: Int, work: [File], gap: Int, lead: Int) -> Int? {
  next = try work.filter(each => each.minute() > minute).min_by(each => each.saved)
  is_bridged = work.any(each => next.minute() - gap <= each.minute() <= minute)
  if is_bridged or next.minute() - minute <= lead { next.name().project } else { none }
}
