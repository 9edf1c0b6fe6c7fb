// Finds the files that were copied from another with its date, and those whose original is unknown.
part copies_terms

import ./automatic
import ./dates { has_old_date }
import ./evidence { File }

// What copies have in common. Unlike a Stamp, it has a date that's rounded down to an even second,
// as zip and tar round it.
data Likeness { rounded_date: Moment, size: Int }

fn likeness_of(file: File) -> Likeness {
  Likeness { rounded_date: file.facts.modified.round_down(2s), size: file.facts.size }
}

pub type Copies {
  pub readonly is_duplicate: List<Bool>,  // whether each file is a copy of another
  disputed: Set<Likeness>,                // each set of copies that has no original
}

pub fn Copies.has_no_original(self, file: File) -> Bool { @disputed.has(likeness_of(file)) }

// Files with the same size and rounded date are copies of the one that changed first. An
// empty file's size says nothing, and an automatic backup is never the original.
pub fn find(files: [File]) -> Copies {
  claim result.is_duplicate.size == files.size
  claim every index in 0..files.size { result.is_duplicate[index] == is_copy(files, index) }
  claim every index, file in files {
    if not automatic.is_automatic_name(file.name.path) {
      result.has_no_original(file) == is_disputed(files, index)
    }
  }

  var originals = Map<Likeness, Size>(), is_duplicate = List.filled(files.size, false)
  for index, file in files {
    invariant every key, first in originals {
      first < index
        and is_comparable(files[first])
        and key == likeness_of(files[first])
        and every other in 0..index { not is_copy_of(files, first, other) }
    }

    invariant every i in 0..index {
      if is_comparable(files[i]) {
        originals.get(likeness_of(files[i])) is some(first) and (is_duplicate[i] or first == i)
      }
    }

    // The prover can find this by itself, but only by a long search.
    invariant every i, is_marked in is_duplicate {
      if is_marked { i < index and is_copy(files, i) }
    }

    if file.facts.size == 0 or automatic.is_automatic_name(file.name.path) { continue }
    edit original = originals.get_or_insert(likeness_of(file), index)
    if file.facts.changed < files[original].facts.changed {
      is_duplicate[original] = true
      original = index
    }

    is_duplicate[index] = original != index
  }

  disputed = find_disputed(files, originals, is_duplicate)
  Copies { is_duplicate, disputed }
}

// If even the first of some copies has an old date, its original may have been renamed since. That
// only matters if they're in several projects.
fn find_disputed(
  files: [File],
  originals: Map<Likeness, Size>,
  is_duplicate: [Bool],
) -> Set<Likeness> {
  proved require is_duplicate.size == files.size
  proved require every index, file in files {
    if is_comparable(file) {
      originals.get(likeness_of(file)) is some(first)
        and is_first_of(files, index, first)
        and (is_duplicate[index] or first == index)
    } else {
      not is_duplicate[index]
    }
  }

  claim every index, file in files {
    if not automatic.is_automatic_name(file.name.path) {
      result.has(likeness_of(file)) == is_disputed(files, index)
    }
  }

  var disputed = Set<Likeness>()
  for index, file in files {
    invariant every key in disputed {
      any i in 0..index { key == likeness_of(files[i]) and is_disputed(files, i) }
    }

    invariant every i in 0..index {
      if is_comparable(files[i]) and originals.get(likeness_of(files[i])) is some(first) {
        disputed.has(likeness_of(files[i]))
          or not has_old_date(files[first])
          or files[first].name.project == files[i].name.project
      }
    }

    if not is_duplicate[index] { continue }
    first = files[originals[likeness_of(file)]]
    if first.name.project != file.name.project
        and dates.is_old(first.facts.modified, first.facts.changed) {
      proof one_original(files, index, originals[likeness_of(file)])
      prove is_disputed(files, index)
      _ = disputed.add(likeness_of(file))
    }
  }

  disputed
}
