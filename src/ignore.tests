import ./helpers

// Both arguments are lists of words, and each path is one of the file's names.
fn leaves_out(patterns: Str, paths: Str) -> Bool {
  is_left_out(helpers.file(0, size: 1, paths: paths), patterns.words().map(typed => Pattern(typed)))
}

test "a pattern matches the whole of a file's name, or of a folder's" {
  expect leaves_out(each("sync.log", "*.log", "s*n*g", "*", "2026", "logs*"), "2026/logs/sync.log")
  expect not leaves_out(each("sync", "log", "*.LOG", "2026*log", "logs*log"), "2026/logs/sync.log")
  expect leaves_out("*.log", ".log")
}

test "no character but a star is special" {
  expect not leaves_out(each("a?", "[a]b", "\{ab,c}", `\ab`, "a.", "!c"), "ab")
  name = each("a?", "[a]b", "\{ab,c}", `\ab`, `ab\`, "!c", "café")
  expect leaves_out(name, name)
  expect leaves_out(`a\*`, `a\b`) and not leaves_out(`a\*`, "a*")
}

test "each of a file's names has to match, and any pattern will do" {
  paths = each("bid.odt old/first.odt", "old/first.odt bid.odt", "bid.odt old/a old/b")
  expect not leaves_out(each("", "old", "bid.odt"), paths)
  expect leaves_out("typo old bid.odt", paths)
  expect not leaves_out("old bid.odt", "{paths} new.odt")
}

test "many stars don't make a long name slow" {
  expect not leaves_out("{"*a".repeat(100)}*b*", "a".repeat(255))
}

// A slow model of README.md's rule for patterns, which takes one character at a time.
fn fits(pattern: [Char], name: [Char]) -> Bool {
  first = pattern.first() else return name.is_empty()
  if first == '*' {
    fits(pattern[1..], name) or (not name.is_empty() and fits(pattern, name[1..]))
  } else {
    name.first() == first and fits(pattern[1..], name[1..])
  }
}

// Returns every text of one to four of these characters.
fn short_texts() -> List<Text> {
  letters: List<Text> = ["a", "é", "*", "?", "\\"]
  var texts = copy letters
  for _ in 0..3 {
    texts = letters + texts.flat_map(text => letters.map(letter => text + letter))
  }

  texts
}

test "every short pattern matches just the names that a slow model says" {
  texts = short_texts()
  for typed in texts {
    pattern = Pattern(typed)
    for path in texts {
      expect pattern.matches(Name { project: 0, path }) == fits(typed.char_list(), path.char_list())
    }
  }
}
