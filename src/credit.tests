// Returns the start and end of what saves at these minutes earn.
fn spans(minutes: [Int], pace: Pace = Pace { gap: 30, lead: 10 }) -> List<(Int, Int)> {
  var saves = List.filled_by(minutes.size, file => Save {
    at: moment_of(minutes[file]) + 59s,
    project: 0,
    file,
  })

  saves.sort_by(save => save.at)
  stretches(saves, pace).map(stretch => (Int(stretch.start), Int(stretch.end)))
}

test "a lone save earns the lead" {
  expect spans([]).is_empty()
  expect spans([100]) == [(90, 100)]
}

test "a pause counts up to the gap, and a longer one starts a new sitting" {
  expect spans([100, 130]) == [(90, 100), (100, 130)]
  expect spans([100, 131]) == [(90, 100), (121, 131)]
}

test "a second save in the same minute earns nothing" {
  expect spans([100, 100]) == [(90, 100), (100, 100)]
}

test "a lead that's longer than the gap stops at the save before" {
  expect spans([100, 108], Pace { gap: 5, lead: 20 }) == [(80, 100), (100, 108)]
}

test "a time before 1970 is rounded toward the past" { expect spans([-5]) == [(-15, -5)] }
