import codec
import ./helpers
import ./journal_format { after_recording, decode }

const both: List<Text> = ["/acme", "/birch"]

// Its times aren't whole seconds, so that a journal has to keep them exactly.
fn save(inode: Int, path: Str, project: Size = 0, date: Int = 100) -> File {
  helpers.file(date, size: 7, paths: path, project: project, inode: inode, fraction: 1us)
}

pub fn two_saves() -> List<u8> {
  after_recording([], both, [save(1, "a"), save(2, "b", project: 1)])
}

test "a recording adds just the saves that are new, after the others" {
  added = after_recording(two_saves(), both, [save(1, "a", date: 200), save(2, "renamed")])
  expect decode(added).firsts_in(both)
    == [save(1, "a"), save(2, "b", project: 1), save(1, "a", date: 200)]
}

test "with nothing new, the bytes stay as they are" {
  expect after_recording(two_saves(), ["/birch", "/acme"], [save(9, "b")]) == two_saves()
  expect after_recording([], both, []).is_empty()
}

fn changed_at(second: Int, file: File) -> File {
  File { ..file, facts: Facts { ..file.facts, changed: Moment.from_seconds(second) } }
}

// Returns the number of the save and the second of each repeat's time of change.
fn repeats(contents: [u8], on_disk: [File], folders: [Text] = both) -> List<(Size, Int)> {
  journal = decode(contents)
  journal.repeat_times(folders, on_disk, journal.all_saves(folders, on_disk))
    .map(times => (times.save, times.changed.seconds()))
}

test "a new time of change is recorded once, and alters no save" {
  again = [changed_at(500, each(save(1, "a"), save(9, "a"), save(1, "renamed")))]
  contents = after_recording(two_saves(), both, again)
  expect decode(contents).entries == decode(two_saves()).entries
  expect repeats(two_saves(), again) == [(0, 500)] and repeats(contents, []) == [(0, 500)]
  expect after_recording(contents, both, again) == contents
}

test "twins that are unpacked again are two saves, even with each other's inodes" {
  contents = after_recording([], both, [save(1, "a"), save(2, "b")])
  expect repeats(contents, [changed_at(500, save(2, "a")), changed_at(500, save(1, "b"))])
    == [(0, 500), (1, 500)]
}

test "a restored file didn't arrive twice because its folder was renamed" {
  contents = after_recording(two_saves(), both, [changed_at(500, save(9, "a"))])
  expect repeats(contents, [changed_at(500, save(9, "old/a"))]).is_empty()
}

test "a later time of change belongs to the folder that it was seen in" {
  moved = save(1, "a", project: 1)
  var contents = after_recording(two_saves(), both, [changed_at(500, moved)])
  contents = after_recording(contents, both, [changed_at(501, moved)])
  expect repeats(contents, []) == [(0, 500), (0, 501)]
  expect repeats(contents, [], ["/acme"]).is_empty()

  // Birch alone has one save, so the number 1 stands for Acme's.
  expect repeats(contents, [], ["/birch"]) == [(1, 500), (1, 501)]
}

test "a journal that was written before there were repeats is read, and added to" {
  contents = codec.from_hex(
    "73697474696e6773206a6f75726e616c0a81abeda103ac8cece52afa84d85db2ae77defcfa82050783a61a3f409819"
      + "00fe1e051686dc8f64061e008a13e48e6106036082b36cb1c9492f746d702f41636d65476269642e6f647469be9f29"
  ) else panic("it's hex")
  [entry] = decode(contents).entries else panic("it has one save")
  expect entry.place.path == "bid.odt" and entry.facts.size == 3
  folders = [entry.place.folder]
  bid = decode(contents).firsts_in(folders)[0]
  expect after_recording(contents, folders, [bid]) == contents
  added = after_recording(contents, folders, [changed_at(500, bid)])
  expect decode(added).entries == [entry] and repeats(added, [], folders) == [(0, 500)]
}

test "what was recorded for another folder is kept, and plays no part" {
  added = decode(after_recording(two_saves(), ["/cedar"], [save(1, "a")]))
  expect added.entries.map(entry => entry.place.folder) == ["/acme", "/birch", "/cedar"]
  expect added.firsts_in(["/birch"]) == [save(2, "b")]
}

test "a hard-linked save has only its names in the folders that are named" {
  linked = File { ..save(1, "a"), other_names: [Name { project: 1, path: "b" }] }
  journal = decode(after_recording([], both, [linked]))
  expect journal.firsts_in(both) == [linked]
  expect journal.firsts_in(["/acme"]) == [save(1, "a")]
  expect journal.firsts_in(["/birch"]).is_empty()
}

// The rest is a slow model, written from README.md. Its values are few, so that they often meet.
type Few = Int where 0 <= it <= 2

// A name on the disk.
data Slot { folder: Few, file: Few }

// What a file holds. Slots with the same inode are hard links.
data Contents { inode: Few, is_later: Bool, is_empty: Bool }

// `write` saves the file with that inode, and gives it this name too.
type Step = write(Slot, Contents) | remove(Slot) | record(named: List<Few>)

data Sighting { contents: Contents, slots: List<Slot>, step: Int }

fn Sighting.is_same(self, other: Sighting) -> Bool {
  @contents.is_later == other.contents.is_later
    and @contents.is_empty == other.contents.is_empty
    and (@contents.inode == other.contents.inode or @slots.any(slot => other.slots.has(slot)))
}

fn in_folders(seen: [Sighting], named: [Few]) -> List<Sighting> {
  seen
    .filter(each => named.has(each.slots[0].folder))
    .map(each => Sighting { ..each, slots: each.slots.filter(slot => named.has(slot.folder)) })
}

fn look(disk: Map<Slot, Contents>, named: [Few], step: Int) -> List<Sighting> {
  slots = named.flat_map(folder => disk.keys().filter(slot => slot.folder == folder))
  slots
    .group_by(slot => disk[slot].inode)
    .map((_, links) => Sighting { contents: disk[links[0]], slots: links, step })
}

fn Sighting.file(self, named: [Few]) -> File {
  names = @slots.map(slot => Name {
    project: named.find(slot.folder) else panic("its folder is named"),
    path: "{slot.file}",
  })

  facts = Facts {
    id: evidence.FileId { device: 0, inode: @contents.inode },
    size: Int(not @contents.is_empty),
    modified: Moment.from_seconds(Int(@contents.is_later)),
    changed: Moment.from_seconds(@step),
  }

  File { facts, name: names[0], other_names: copy names[1..] }
}

fn expected_saves(recorded: [Sighting], now: [Sighting], named: [Few]) -> List<File> {
  seen = in_folders(recorded, named) + now
  var saves = List<File>()
  for at, sighting in seen {
    if seen[..at].any(earlier => earlier.is_same(sighting)) { continue }
    is_there = now.any(each => each.is_same(sighting) and each.slots.has(sighting.slots[0]))
    saves.push(File { ..sighting.file(named), is_from_journal: not is_there })
  }

  saves
}

test "a survey has the model's saves, just before a recording and just after" (steps: List<Step>) {
  var disk = Map<Slot, Contents>(), recorded = List<Sighting>(), saved = List<u8>()
  for at, step in steps {
    match step {
      :write(slot, contents) => {
        disk[slot] = contents
        for link in disk.keys() {
          if disk[link].inode == contents.inode { disk[link] = contents }
        }
      }
      :remove(slot) => _ = disk.swap_remove(slot)
      :record(typed) => {
        named = Set.of(typed).keys()
        folders = named.map(folder => "/{folder}")
        now = look(disk, named, at)
        on_disk = now.map(each => each.file(named))
        expected = expected_saves(recorded, now, named)
        before = decode(saved)
        expect before.all_saves(folders, on_disk) == expected

        held = in_folders(recorded, named)
        recorded.append(now.filter(each => not held.any(other => other.is_same(each))))
        saved = after_recording(saved, folders, on_disk)
        after = decode(saved)
        expect after.entries.size == recorded.size
        expect after.entries[..before.entries.size] == before.entries
        expect after.all_saves(folders, on_disk) == expected
      }
    }
  }
}
