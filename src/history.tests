// Follows what really happens to some files through recordings and surveys, to see which of their
// saves are taken for a burst. Times are in seconds, and they're few, so that they often meet.
import ./bursts { Threshold }
import ./evidence { Facts, File, FileId, Name }
import ./journal_format
import ./sift

type Slot = Int where 0 <= it <= 5
type Edition = Int where 0 <= it <= 1
type BurstSize = Int where 2 <= it <= 5

table Pause | seconds: Int {
  one       | 1
  two       | 2
  eight     | 8
  long      | 3600
}

// The files in even slots are Acme's, and the others are Birch's.
table Named | folders: List<Text> {
  both      | ["/acme", "/birch"]
  acme      | ["/acme"]
  birch     | ["/birch"]
}

type Step =
  | unpack(files: List<(Slot, Edition)>)  // each keeps its edition's old date
  | save(Slot)
  | chmod(slots: List<Slot>)
  | remove(slots: List<Slot>)

// A slot and a date are a save.
data Version { slot: Slot, date: Int, changed: Int, inode: Int }

fn Version.folder(self) -> Text { Named.both.folders[@slot % 2] }

fn Version.has_old_date(self) -> Bool { @changed > @date + 60 }

fn Version.file(self, named: Named) -> File {
  facts = Facts {
    id: FileId { device: 0, inode: @inode },
    size: @slot,
    modified: Moment.from_seconds(@date),
    changed: Moment.from_seconds(@changed),
  }

  project = named.folders.find(@folder()) else panic("its folder is named")
  File { facts, name: Name { project, path: "a".repeat(@slot + 1) } }
}

fn in_folders(versions: [Version], named: Named) -> List<Version> {
  versions.filter(version => named.folders.has(version.folder()))
}

// Whether `time` is within `seconds` that hold the `time_of` of enough different saves.
fn is_in_crowd(
  time: Int,
  seen: [Version],
  time_of: fn(Version) -> Int,
  saves: Int,
  seconds: Int,
) -> Bool {
  List.filled_by(seconds + 1, before => time - before).any(start => {
    crowd = seen.filter(each => start <= time_of(each) <= start + seconds)
    Set.of(crowd.map(each => (each.slot, each.date))).size >= saves
  })
}

// `seen` has all that the recordings and the survey found in the named folders.
fn came_in_burst(first: Version, seen: [Version], burst: Int, trusts_dates: Bool) -> Bool {
  if is_in_crowd(first.date, seen, each => each.date, burst, 10) { return true }
  if trusts_dates { return false }
  backdated = seen.filter(each => each.has_old_date())
  is_in_crowd(first.changed, seen, each => each.changed, burst, 10)
    or (first.has_old_date() and is_in_crowd(first.changed, backdated, each => each.changed, 3, 2))
}

data History {
  now: Int = 100_000,
  inodes: Int = 0,
  disk: Map<Slot, Version> = Map(),
  recorded: List<Version> = [],
  contents: List<u8> = [],
}

fn History.write(edit self, slot: Slot, date: Int) {
  @inodes += 1
  @disk[slot] = Version { slot, date, changed: @now, inode: @inodes }
}

fn History.scan(self, named: Named) -> List<File> {
  in_folders(@disk.values(), named).map(version => version.file(named))
}

fn History.apply(edit self, step: Step) {
  match step {
    :unpack(files) => for (slot, edition) in files { @write(slot, (slot * 2 + edition) * 1000) }
    :save(slot) => @write(slot, @now)
    :chmod(slots) => for slot in slots {
      if edit @disk.get(slot) is some(version) { version.changed = @now }
    }
    :remove(slots) => for slot in slots { _ = @disk.swap_remove(slot) }
  }
}

fn History.record(edit self, named: Named) {
  @recorded.append(in_folders(@disk.values(), named))
  @contents = journal_format.after_recording(@contents, named.folders, @scan(named))
}

fn History.survey(self, named: Named, rules: sift.Rules) -> (List<File>, List<sift.Reason?>) {
  recorded = journal_format.decode(@contents)
  saves = recorded.all_saves(named.folders, @scan(named))
  repeats = recorded.repeat_times(named.folders, @scan(named), saves)
  (saves, sift.verdicts(saves, repeats, rules))
}

fn History.check_survey(self, named: Named, burst: BurstSize, trusts_dates: Bool) {
  rules = sift.Rules {
    now: Moment.from_seconds(@now),
    burst: Threshold { files: burst, window: 10s },
    trusts_dates,
  }

  seen = in_folders(@recorded + @disk.values(), named)
  firsts = seen.group_by(each => (each.slot, each.date)).map((_, sightings) => sightings[0])
  (saves, verdicts) = @survey(named, rules)
  expect saves.map(save => save.facts) == firsts.map(first => first.file(named).facts)
  expect verdicts.map(reason => reason is some(:written_in(_) | :arrived_in(_)))
    == firsts.map(first => came_in_burst(first, seen, burst, trusts_dates))

  var after = copy self
  after.record(named)
  expect after.survey(named, rules) == (saves, verdicts)
}

data Round { steps: [Step; 2], surveyed: Named, trusts_dates: Bool, recorded: Named, pause: Pause }

test "a save is set aside just if it came in a burst, whatever was recorded before or since" (
  rounds: [Round; 6],
  burst: BurstSize,
) {
  var history = History {}
  for round in rounds {
    for step in round.steps { history.apply(step) }
    history.check_survey(round.surveyed, burst, round.trusts_dates)
    history.record(round.recorded)
    history.now += round.pause.seconds
  }
}
