// Tells saves by hand from the times that a machine left.
import ./bursts { Burst, Threshold }
import ./evidence { File }

pub data Rules { now: Moment, burst: Threshold }

// Why a file isn't evidence of work.
pub type Reason = future | written_in(Burst)

// The harm that `verdicts` rules out: counting a future date or a burst as work.
pub spec fn may_count(files: [File], index: Int, rules: Rules) -> Bool {
  0 <= index < files.size
    and files[index].facts.modified <= rules.now
    and not bursts.is_crowded(
      files.map(file => file.facts.modified),
      files[index].facts.modified,
      rules.burst,
    )
}

fn verdict(file: File, written_in: Burst?, rules: Rules) -> Reason? {
  if file.facts.modified > rules.now { return :future }
  if written_in is some(burst) { return :written_in(burst) }
  none
}

// Returns the reason to set each file aside, or none if it was saved by hand. Every file of every
// project helps to make a burst, even one that's set aside for another reason.
pub fn verdicts(files: [File], rules: Rules) -> List<Reason?> {
  claim result.size == files.size
  claim every index, reason in result {
    if reason is none { may_count(files, index, rules) }
  }

  written_in = bursts.of_each(files.map(file => file.facts.modified), rules.burst)
  List.filled_by(files.size, index => verdict(files[index], written_in[index], rules))
}
