const both: List<Text> = ["/acme", "/birch"]

fn save(inode: Int, path: Str, project: Size = 0, date: Int = 100) -> File {
  modified = Moment.from_seconds(date) + 1us
  facts = Facts { id: evidence.FileId { device: 3, inode }, size: 7, modified, changed: modified }
  File { facts, name: Name { project, path } }
}

fn two_saves() -> List<u8> {
  after_recording([], both, [save(1, "a"), save(2, "b", project: 1)])
}

test "a journal reads back as it was written" (journal: Journal) {
  expect decode(encode(journal)) == journal
}

test "a recording adds just the saves that are new, after the others" {
  later = after_recording(two_saves(), both, [save(1, "a", date: 200), save(2, "renamed")])
  expect decode(later).sightings_in(both)
    == [save(1, "a"), save(2, "b", project: 1), save(1, "a", date: 200)]
}

test "with nothing new, the bytes stay as they are" {
  expect after_recording(two_saves(), ["/birch", "/acme"], [save(9, "b")]) == two_saves()
  expect after_recording([], both, []).is_empty()
}

test "what was recorded for another folder is kept, and plays no part" {
  later = decode(after_recording(two_saves(), ["/cedar"], [save(1, "a")]))
  expect later.entries.map(entry => entry.place.folder) == ["/acme", "/birch", "/cedar"]
  expect later.sightings_in(["/birch"]) == [save(2, "b")]
}

test "a hard-linked save has only its names in the folders that are named" {
  linked = File { ..save(1, "a"), other_names: [Name { project: 1, path: "b" }] }
  journal = decode(after_recording([], both, [linked]))
  expect journal.sightings_in(both) == [linked]
  expect journal.sightings_in(["/acme"]) == [save(1, "a")]
  expect journal.sightings_in(["/birch"]).is_empty()
}

test "an empty file is a journal, and a letter isn't" {
  expect decode([]) == Journal {}
  expect decode("Dear Sir") fails :not_a_journal
}

test "a journal that's altered, cut short or added to is refused" {
  whole = two_saves()
  expect decode(whole + [0]) fails :damaged
  for at in 1..whole.size {
    var altered = copy whole
    altered[at] ^= 1
    for contents in [altered, copy whole[..at]] {
      if at < header.size {
        expect decode(contents) fails :not_a_journal
      } else {
        expect decode(contents) fails :damaged
      }
    }
  }
}
