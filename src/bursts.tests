const three_in_ten = Threshold { files: 3, window: 10s }

fn bursts_at(seconds: [Int]) -> List<Text> {
  bursts_among(List.filled_by(seconds.size, save => (seconds[save], save)))
}

// Returns the burst that each second is in. Each comes with the number of its save.
fn bursts_among(seen: [(Int, Size)]) -> List<Text> {
  touches = seen.map(((second, save)) => Touch { time: Moment.from_seconds(second), save })
  found = find(touches, three_in_ten)
  touches.map(touch => {
    burst = containing(found, touch.time) else return "none"
    "{burst.first.seconds()}-{burst.last.seconds()}"
  })
}

test "a burst needs enough files, close enough together" {
  expect bursts_at([]).is_empty()
  expect bursts_at([5, 5]) == ["none", "none"]
  expect bursts_at([0, 5, 11]) == ["none", "none", "none"]
  expect bursts_at([10, 0, 5]) == ["0-10", "0-10", "0-10"]
  expect bursts_at([7, 7, 7]) == ["7-7", "7-7", "7-7"]
}

test "a long copy is one burst, and a save just after it is outside" {
  expect bursts_at([0, 4, 8, 12, 16, 25]) == ["0-16", "0-16", "0-16", "0-16", "0-16", "none"]
}

test "a save counts once toward a burst, but toward each that it's in" {
  expect bursts_among([(0, 0), (1, 0), (2, 1), (3, 1)]).all(found => found == "none")
  expect bursts_among([(0, 0), (8, 0), (15, 1), (18, 2)]) == ["none", "8-18", "8-18", "8-18"]
  expect bursts_among([(0, 0), (0, 1), (0, 2), (50, 0), (50, 1), (51, 3)])
    == ["0-0", "0-0", "0-0", "50-51", "50-51", "50-51"]
}

type Second = Int where 0 <= it <= 60

test "just the crowded times are in a burst" (seconds: List<Second>) {
  for index, found in bursts_at(seconds.map(second => Int(second))) {
    is_crowded = seconds.any(start => {
      start <= seconds[index] <= start + 10
        and seconds.count(each => start <= each <= start + 10) >= 3
    })

    expect (found != "none") == is_crowded
  }
}
