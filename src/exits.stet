// The exit codes, and the refusals that both commands make.
import io
import ./journal_format { Refusal }
import ./scan

pub const incomplete: u8 = 1
pub const refused: u8 = 2
pub const output_lost: u8 = 3

pub fn refuse_journal(path: Path, refusal: Refusal) -> u8 {
  io.report(refused, "sittings: {path} {refusal.message}")
}

pub fn refuse_folders(unopened: scan.Unopened) -> u8 {
  for failure in unopened.failures { Log.line("sittings: {failure}") }
  refused
}
