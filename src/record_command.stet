// The command that adds the saves on the disk to a journal.
import io
import ./command_line { Options }
import ./exits
import ./journal_file
import ./journal_format { Refusal }
import ./scan

pub fn run(options: Options, path: Path) -> u8 {
  // What's recorded is what was found.
  claim before journal_file.record(to, findings) {
    identical(to, path) and last scan.read_folders returned scanned and identical(scanned, findings)
  }

  // A recording that's missing something never passes for a whole one.
  claim if result == 0 or result == 1 { journal_file.record returned _ }
  claim every journal_file.record(_, findings) returned _ {
    result == (if findings.problems.is_empty() { 0 } else { 1 })
  }

  findings = scan.read_folders(options.operands(), :go_on) catch e {
    return exits.refuse_folders(e)
  }

  for problem in findings.problems { Log.line("sittings: couldn't read {problem.error}") }
  journal_file.record(path, findings) catch e {
    return match e {
      Refusal(refusal) => exits.refuse_journal(path, refusal)
      io.Error(failure) => io.report(exits.output_lost, "sittings: the recording failed: {failure}")
    }
  }

  if findings.problems.is_empty() { 0 } else { exits.incomplete }
}
