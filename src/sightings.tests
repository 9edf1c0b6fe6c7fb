import ./helpers

// Each inode has its own time of change.
fn sighting(inode: Int, paths: Str, project: Size = 0, date: Int = 100, size: Int = 7) -> File {
  helpers.file(date, date + inode, size, paths, project, inode)
}

test "a file that's renamed, moved, restored or linked is the save that it was" {
  first = sighting(1, "a b")
  again = each(
    first,
    sighting(1, "c"),
    sighting(1, "a", project: 1),
    sighting(2, "a"),
    sighting(2, "b"),
    sighting(2, "c b"),
  )

  expect new_saves([], [first, again]) == [first]
  expect new_saves([], [again, first]) == [again]
  expect new_saves([first], [again]).is_empty()
}

test "another date or size is another save, and so is a copy" {
  first = sighting(1, "a")
  other = each(
    sighting(1, "a", date: 101),
    sighting(1, "a", size: 8),
    sighting(2, "b"),
    sighting(2, "a", project: 1),
  )

  expect new_saves([], [first, other]) == [first, other]
  expect new_saves([first], [other, first]) == [other]
}

test "a sighting that doesn't stand still identifies a later one" {
  first = sighting(1, "a")
  moved = sighting(1, "a", project: 1)
  restored = sighting(2, "a", project: 1)
  expect new_saves([], [first, moved, restored]) == [first]
}
