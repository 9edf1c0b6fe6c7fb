// A slow model of the survey, written from README.md and NOTES.md. It calls none of the code that
// it checks. Times are in seconds from the start of a scene. They're few, so that they often meet.

type Step = Int where 0 <= it <= 17
type Nudge = Int where 0 <= it <= 3
type Project = Int where 0 <= it <= 2
type ByteCount = Int where 0 <= it <= 2
type SeriesLength = Int where 4 <= it <= 6

pub data Time { step: Step, nudge: Nudge }

pub fn Time.seconds(self) -> Int { @step * 450 + @nudge * 5 }

// Names of the last two kinds are numbered.
pub type Kind = plain | backup | bid | scan

pub data Name { project: Project, kind: Kind }

pub table Rhythm | seconds: Int {
  slow           | 450
  quick          | 10
  too_quick      | 9
}

// `arrived` is none for a file that hasn't been touched since it was saved.
pub data Sample { name: Name, saved: Time, arrived: Time?, size: ByteCount }

pub data Member { name: Name, saved: Time, size: ByteCount, late: Nudge }

// `of` chooses among the files that are there already. A series' third file is `late` by seconds,
// and so is each member of an archive. A log is a series at one path, which only the journal has.
// A duplicate's date is `earlier` than its original's by seconds, as an archive may make it.
pub type Event =
  | save(Sample)
  | link(of: u8, name: Name)
  | duplicate(of: u8, name: Name, arrived: Time, earlier: Nudge)
  | series(first: Sample, length: SeriesLength, rhythm: Rhythm, late: Nudge)
  | log(first: Sample, length: SeriesLength, rhythm: Rhythm, late: Nudge)
  | archive(members: [Member; 3], arrived: Time)

// The saves of a log all have the position of its first in `log`.
pub data File { names: List<Name>, saved: Int, changed: Int, size: Int, log: Int? = none }

pub fn File.name(self) -> Name {
  @names.first_where(name => name.kind != :backup) else @names[0]
}

pub fn File.minute(self) -> Int { @saved / 60 }

fn File.has_old_date(self) -> Bool { @changed > @saved + 60 }

fn Sample.file(self, delay: Int) -> File {
  saved = @saved.seconds() + delay
  File { names: [@name], saved, changed: @arrived?.seconds() else saved, size: @size }
}

fn files_after(events: [Event]) -> List<File> {
  var files = List<File>()
  for event in events {
    match event {
      :save(sample) => files.push(sample.file(0))
      :link(of, name) => if not files.is_empty() { files[of % files.size].names.push(name) }
      :duplicate(of, name, arrived, earlier) => if not files.is_empty() {
        original = files[of % files.size]
        files.push(File {
          ..original,
          names: [name],
          saved: max(original.saved - earlier, 0),
          changed: arrived.seconds(),
          log: none,
        })
      }
      :series(first, length, rhythm, late) => for n in 0..length {
        files.push(first.file(n * rhythm.seconds + (if n == 2 { late } else { 0 })))
      }
      :log(first, length, rhythm, late) => for n in 0..length {
        save = first.file(n * rhythm.seconds + (if n == 2 { late } else { 0 }))
        files.push(File { ..save, log: files.size - n })
      }
      :archive(members, arrived) => for member in members {
        files.push(File {
          names: [member.name],
          saved: member.saved.seconds(),
          changed: arrived.seconds() + member.late,
          size: member.size,
        })
      }
    }
  }

  files
}

// With `few`, any three files that arrive together are a burst already.
pub table BurstSize | files: Int {
  few               | 3
  many              | 10
}

pub type Verdict =
  | work
  | future
  | written
  | arrived
  | ahead
  | backup
  | timed
  | rewritten
  | disputed
  | duplicate
  | left_out

fn is_in_burst(time: Int, times: [Int], burst: BurstSize) -> Bool {
  times.any(start => {
    start <= time <= start + 10 and times.count(each => start <= each <= start + 10) >= burst.files
  })
}

fn arrived_together(file: File, files: [File]) -> Bool {
  file.has_old_date() and [0, 1, 2].any(before => {
    first = file.changed - before
    files.count(each => each.has_old_date() and first <= each.changed <= first + 2) >= 3
  })
}

// Counts the ticks, up to `limit`, that follow `time` in one direction, which is 1 or -1. Each is
// from `pause` to two seconds more after the last.
fn ticks(times: [Int], time: Int, pause: Int, direction: Int, limit: Int = 4) -> Int {
  if limit == 0 { return 0 }
  distances = times.map(each => (each - time) * direction)
  distances
      .filter(far => pause <= far <= pause + 2 and distances.count(near => 0 < near < far) <= 10)
      .map(far => 1 + ticks(times, time + far * direction, pause, direction, limit - 1))
      .max()
    else 0
}

fn is_tick(time: Int, series: [File]) -> Bool {
  times = Set.of(series.map(each => each.saved)).keys()
  times.any(other => [0, 1, 2].any(late => {
    pause = (other - time).abs() - late
    pause >= 10 and ticks(times, time, pause, -1) + ticks(times, time, pause, 1) >= 4
  }))
}

fn is_timed(file: File, files: [File]) -> Bool {
  alike = files.filter(each => each.name() == file.name())
  (file.name().kind is :bid | :scan and is_tick(file.saved, alike))
    or (file.log is not none and is_tick(file.saved, alike.filter(each => each.log == file.log)))
}

fn are_copies(file: File, other: File) -> Bool {
  file.size > 0
    and other.size == file.size
    and other.saved / 2 == file.saved / 2
    and other.name().kind != :backup
}

fn is_duplicate(index: Int, files: [File]) -> Bool {
  file = files[index]
  for position, other in files {
    is_older = (other.changed, Int(position)) < (file.changed, index)
    if are_copies(file, other) and is_older { return true }
  }

  false
}

fn is_disputed(file: File, files: [File]) -> Bool {
  copies = files.filter(other => are_copies(file, other))
  earliest = copies.min_by(each => each.changed) else return false
  earliest.has_old_date() and Set.of(copies.map(each => each.name().project)).size > 1
}

fn verdict(index: Int, files: [File], now: Int, burst: BurstSize, trusts_dates: Bool) -> Verdict {
  file = files[index]
  if file.saved > now { return :future }
  if is_in_burst(file.saved, files.map(each => each.saved), burst) { return :written }
  if not trusts_dates and is_in_burst(file.changed, files.map(each => each.changed), burst) {
    return :arrived
  }

  if not trusts_dates and arrived_together(file, files) { return :arrived }
  if file.saved > file.changed + 60 { return :ahead }
  if file.names.all(name => name.kind == :backup) { return :backup }
  if is_timed(file, files) {
    return if file.name().kind is :plain { :rewritten } else { :timed }
  }

  if is_disputed(file, files) { return :disputed }
  if is_duplicate(index, files) { :duplicate } else { :work }
}

type QuarterHours = Int where -48 <= it <= 56
type TenMinutes = Int where 0 <= it <= 12

pub table Jump   | minutes: Int {
  no_change      | 0
  hour_forward   | 60
  hour_back      | -60
  half_hour_back | -30
  day_skipped    | 1440
}

// A zone whose clocks show 23:00 on day 0 as the scene starts, and may change around midnight.
pub data Clocks { offset: QuarterHours, jump: Jump, jumps_after: TenMinutes }

// Returns what the clocks show, in minutes from the start of day 0.
pub fn Clocks.shown(self, minute: Int) -> Int {
  23 * 60 + minute + (if minute >= @jumps_after * 10 { @jump.minutes } else { 0 })
}

pub fn Clocks.is_repeated(self, minute: Int) -> Bool {
  0 <= minute - @jumps_after * 10 < -@jump.minutes
}

// Once a day has begun it goes on, even if the clocks are put back past midnight.
pub fn Clocks.day_of(self, minute: Int) -> Int {
  max(@shown(minute), @shown(min(minute, @jumps_after * 10 - 1))) / 1440
}

pub table Period | first: Int | last: Int {
  all_days       | 0          | 2
  first_day      | 0          | 0
  later_days     | 1          | 2
}

type Pause = Int where 0 <= it <= 40

// The survey runs at `stopped`, or else two hours into the scene. It leaves out the names of the
// kinds in `ignored`.
pub data Scene {
  events: List<Event>,
  clocks: Clocks,
  period: Period,
  stopped: Time?,
  gap: Pause,
  lead: Pause,
  burst: BurstSize,
  trusts_dates: Bool,
  ignored: List<Kind> = [],
}

pub fn Scene.now(self) -> Int { @stopped?.seconds() else 7200 }

pub fn Scene.files(self) -> List<File> { files_after(@events) }

pub fn Scene.verdicts(self) -> List<Verdict> {
  files = @files()
  List.filled_by(files.size, index => if files[index].names.all(name => @ignored.has(name.kind)) {
    Verdict.left_out
  } else {
    verdict(index, files, @now(), @burst, @trusts_dates)
  })
}

pub fn Scene.has_day(self, day: Int) -> Bool { @period.first <= day <= @period.last }

pub fn Scene.left_out(self) -> Int {
  files = @files()
  var count = 0
  for index, found in @verdicts() {
    if found is :left_out and @has_day(@clocks.shown(files[index].minute()) / 1440) { count += 1 }
  }

  count
}

pub data Credit { minute: Int, day: Int, file: Size, project: Int }

// A minute goes to the next save, if that's near enough or follows another closely enough.
pub fn Scene.credits(self) -> List<Credit> {
  files = @files()
  verdicts = @verdicts()
  work = List.filled_by(files.size, index => index).filter(index => verdicts[index] is :work)
  var credits = List<Credit>()
  for minute in -60..180 {
    file = work.filter(each => files[each].minute() > minute).min_by(each => files[each].saved)
      else continue
    end = files[file].minute()
    is_bridged = work.any(each => end - @gap <= files[each].minute() <= minute)
    day = @clocks.day_of(minute)
    if @has_day(day) and (is_bridged or end - minute <= @lead) {
      credits.push(Credit { minute, day, file, project: files[file].name().project })
    }
  }

  credits
}
