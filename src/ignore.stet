// Tells which files she has left out of a survey by name.
import glob
import ./evidence { File, Name }

// Only `*` is special in what she types, so `wildcard` has the library's other marks escaped.
pub type Pattern { wildcard: Text }

pub fn Pattern.new(typed: Str) -> Pattern {
  Pattern { wildcard: typed.replace("\\", "\\\\").replace("?", "\\?") }
}

// Whether it matches the whole of the file's own name, or of a folder's below the project.
fn Pattern.matches(self, name: Name) -> Bool {
  name.path.split('/').any(part => glob.matches_wildcard(@wildcard, part))
}

fn is_matched(name: Name, patterns: [Pattern]) -> Bool {
  patterns.any(pattern => pattern.matches(name))
}

pub fn is_left_out(file: File, patterns: [Pattern]) -> Bool {
  claim never panics
  claim terminates
  claim if patterns.is_empty() { not result }

  is_matched(file.name, patterns) and file.other_names.all(name => is_matched(name, patterns))
}
