// The bytes that keep a journal.
import bytes
import crc
import ./evidence { File }
import ./journal { Journal }

// A journal's file is this line, the Journal's bytes, and their CRC-32.
pub const header = "sittings journal\n"
const checksum_size = 4

pub table Refusal | message: LogLine {
  in_project      | "is inside a project's folder, where a journal can't be kept"
  not_a_journal   | "isn't a journal"
  damaged         | "is a damaged journal"
}

spec fn spells(contents: [u8], journal: Journal) -> Bool {
  if contents.size == 0 {
    return journal.entries.size == 0 and journal.repeats.size == 0
  }

  end = contents.size - checksum_size
  header.size <= end
    and contents[..header.size] == header.bytes
    and bytes.spells(contents[header.size..end], journal)
    and contents.le32(end) == crc.crc32_of(0, contents[header.size..end])
}

fn encode(journal: Journal) -> List<u8> {
  claim spells(result, journal)

  body = bytes.encode(journal)
  header.bytes + body + crc.crc32(0, body).le_bytes()
}

pub fn decode(contents: [u8]) -> Journal {
  claim every journal: Journal {
    if spells(contents, journal) { succeeds and result == journal }
  }

  if contents.is_empty() { return Journal {} }
  rest = contents.strip_prefix(header) else fail Refusal.not_a_journal
  body = rest.slice(0, rest.size - checksum_size) else fail Refusal.damaged
  if rest.le32(body.size) != crc.crc32(0, body) { fail Refusal.damaged }
  bytes.try_decode<Journal>(body) else fail Refusal.damaged
}

// Returns what a journal's file holds once the saves on the disk have been recorded in it.
pub fn after_recording(contents: [u8], folders: [Text], on_disk: [File]) -> List<u8> {
  // All that was recorded reads back as it was, and what was missing follows.
  // It says `decode` too, since an earlier version spelled its journals in another way.
  claim every was: Journal {
    if spells(contents, was) or (decode(contents) returns found and found == was) {
      succeeds and any now: Journal {
        (spells(result, now) or (result == contents and now == was))
          and now.entries == was.entries + was.missing_entries(folders, on_disk)
          and now.repeats
            == was.repeats
              + Journal { ..was, entries: now.entries }.missing_repeats(folders, on_disk)
      }
    }
  }

  var journal = decode(contents)
  held = journal.entries.size + journal.repeats.size
  journal.entries.append(journal.missing_entries(folders, on_disk))
  journal.repeats.append(journal.missing_repeats(folders, on_disk))
  if journal.entries.size + journal.repeats.size == held { return copy contents }
  encode(journal)
}
