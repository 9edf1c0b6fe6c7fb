const three_in_ten = Threshold { files: 3, window: 10s }

fn bursts_at(seconds: [Int]) -> List<Text> {
  times = seconds.map(second => Moment.from_seconds(second))
  of_each(times, three_in_ten).map(found => {
    burst = found else return "none"
    "{burst.first.seconds()}-{burst.last.seconds()}"
  })
}

test "a burst needs enough files, close enough together" {
  expect bursts_at([]).is_empty()
  expect bursts_at([5, 5]) == ["none", "none"]
  expect bursts_at([0, 5, 11]) == ["none", "none", "none"]
  expect bursts_at([10, 0, 5]) == ["0-10", "0-10", "0-10"]
  expect bursts_at([7, 7, 7]) == ["7-7", "7-7", "7-7"]
}

test "a long copy is one burst, and a save just after it is outside" {
  expect bursts_at([0, 4, 8, 12, 16, 25]) == ["0-16", "0-16", "0-16", "0-16", "0-16", "none"]
}

type Second = Int where 0 <= it <= 60

test "just the crowded times are in a burst" (seconds: List<Second>) {
  for index, found in bursts_at(seconds.map(second => Int(second))) {
    is_crowded = seconds.any(start => {
      start <= seconds[index] <= start + 10
        and seconds.count(each => start <= each <= start + 10) >= 3
    })

    expect (found != "none") == is_crowded
  }
}
