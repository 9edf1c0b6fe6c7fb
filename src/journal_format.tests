import ./journal { two_saves }

test "a journal reads back as it was written" (journal: Journal) {
  expect decode(encode(journal)) == journal
}

test "an empty file is a journal, and a letter isn't" {
  expect decode([]) == Journal {}
  expect decode("Dear Sir") fails :not_a_journal
}

test "a journal that's altered, cut short or added to is refused" {
  whole = two_saves()
  expect decode(whole + [0]) fails :damaged
  for at in 1..whole.size {
    var altered = copy whole
    altered[at] ^= 1
    for contents in [altered, copy whole[..at]] {
      if at < header.size {
        expect decode(contents) fails :not_a_journal
      } else {
        expect decode(contents) fails :damaged
      }
    }
  }
}
