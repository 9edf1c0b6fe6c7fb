// The terms that the claims about copies use, and a fact about them. None of this runs.
part of copies

spec fn is_comparable(file: File) -> Bool {
  file.facts.size != 0 and not automatic.is_automatic_name(file.name.path)
}

// Archives keep a date only to the second, or to the even second.
spec fn have_same_date(one: File, other: File) -> Bool {
  one.facts.modified.micros().floor_div(2_000_000)
    == other.facts.modified.micros().floor_div(2_000_000)
}

spec fn are_alike(one: File, other: File) -> Bool {
  is_comparable(one)
    and is_comparable(other)
    and other.facts.size == one.facts.size
    and have_same_date(one, other)
}

// Whether the file at `other` has the same size and date as the one at `index`, and changed first.
spec fn is_copy_of(files: [File], index: Int, other: Int) -> Bool {
  if not (0 <= index < files.size and 0 <= other < files.size) { return false }
  are_alike(files[index], files[other])
    and (files[other].facts.changed < files[index].facts.changed
      or (files[other].facts.changed == files[index].facts.changed and other < index))
}

pub spec fn is_copy(files: [File], index: Int) -> Bool {
  any other in 0..files.size { is_copy_of(files, index, other) }
}

// Whether the file is among copies in several projects, and even the first has an old date.
pub spec fn is_disputed(files: [File], index: Int) -> Bool {
  file = files.get(index) else return false
  (any other in files {
    are_alike(file, other) and other.name.project != file.name.project
  })
    and every at, other in files {
      if are_alike(file, other) { has_old_date(other) or is_copy(files, at) }
    }
}

// Whether the file at `first` is like the one at `index`, and isn't a copy of another.
spec fn is_first_of(files: [File], index: Int, first: Int) -> Bool {
  if not (0 <= index < files.size and 0 <= first < files.size) { return false }
  are_alike(files[index], files[first]) and not is_copy(files, first)
}

proof fn one_original(files: [File], index: Int, first: Int) {
  require is_first_of(files, index, first)
  claim every at, other in files {
    if are_alike(files[index], other) and at != first { is_copy_of(files, at, first) }
  }
}
