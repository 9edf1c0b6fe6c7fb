// Tells saves by hand from the times that a machine left.
import ./evidence { Facts, File }

pub data Rules { now: Moment }

// Why a file isn't evidence of work.
pub type Reason = future

// The harm that `verdicts` rules out.
pub spec fn may_count(files: [File], index: Int, rules: Rules) -> Bool {
  0 <= index < files.size and files[index].facts.modified <= rules.now
}

fn verdict(file: File, rules: Rules) -> Reason? {
  if file.facts.modified > rules.now { return :future }
  none
}

// Returns the reason to set each file aside, or none if it was saved by hand.
pub fn verdicts(files: [File], rules: Rules) -> List<Reason?> {
  claim result.size == files.size
  claim every index, reason in result {
    if reason is none { may_count(files, index, rules) }
  }

  files.map(file => verdict(file, rules))
}
