// What the tests in this folder share. They run the real main on a simulated machine, whose date is
// 1 March 2027. Times are in UTC.
import file_details
import io
import system
import server/scenarios { CommandResult, main_host, run_command, write_file }
import /src/helpers { at }
import /src/journal_format
import /src/main { with_tool }

// Runs the scene on a machine that has the empty folders Acme and Birch.
pub fn with_clients(scene: fn()) {
  with_tool(() => {
    main_host().run_function(() => {
      io.make_folders("Acme")
      io.make_folders("Birch")
    })

    scene()
  })
}

// A time in December, well after the saves that most scenes begin with.
pub const arrival = "2026-12-20 15:00:00"

// The next three write a file, and differ in its time of change. By default it holds its own path.

// As an editor would: `when` is both its date and its time of change.
pub fn save_at(path: Path, when: Str, contents: Str? = none) {
  arrive_at(path, when, when, contents)
}

// As an archive, a copy or a rename would: it changes at `when`, but brings its own date.
pub fn arrive_at(path: Path, when: Str, dated: Str, contents: Str? = none) {
  change_at(when, () => arrive_now(path, dated, contents))
  expect time_of_change(path) == at(when)
}

// The same, at whatever time the machine's clock shows.
pub fn arrive_now(path: Path, dated: Str, contents: Str? = none) {
  write_file("{path}", contents else "{path}")
  date = system.FileTime.of(at(dated))
  main_host().run_function(() => file_details.set_times(path, date, date))
}

// Makes a change at exactly that time, and then puts the clock back. The disk's clock ticks up to
// 10 ms behind the program's, so it's read from a new file.
pub fn change_at(when: Str, change: fn()) {
  write_file("clock", "")
  shift = at(when) - time_of_change("clock")
  scenarios.move_clock(shift)
  change()
  scenarios.move_clock(-shift)
}

fn time_of_change(path: Path) -> Moment {
  main_host().run_function(() => file_details.metadata_of(io.open(path)).changed.moment())
}

pub fn rename_at(when: Str, from: Path, to: Path) {
  change_at(when, () => main_host().run_function(() => io.rename(from, to)))
}

// Every name on the disk, with each file's size, date and identity.
pub fn disk_listing() -> List<(Text, io.Stat)> {
  main_host().run_function(() => io.walk(".", _ => true).map(entry => (entry.name, entry.stat)))
}

// Returns what a successful run prints before the warning, which has to be there.
pub fn diary(arguments: Str) -> Text {
  run = run_command(arguments)
  expect run.exit_code == 0 and run.stderr == ""
  (before, warning) = run.stdout.cut_text("\n\nWarning: ")
  expect warning is some(text) and text.contains("later saves erase earlier evidence")
  before
}

// The same, for December 2026.
pub fn december(arguments: Str) -> Text { diary("--month 2026-12 {arguments}") }

// The same again, with the journal that `record` writes.
pub fn with_journal(arguments: Str = "Acme Birch") -> Text {
  december("--journal journal {arguments}")
}

pub fn is_refused(arguments: Str, message: Str) -> Bool {
  run = run_command(arguments)
  run.exit_code == 2 and run.stdout == "" and run.stderr.contains(message)
}

pub const recording = "--record --journal journal Acme Birch"

pub fn record() { expect run_command(recording) == CommandResult {} }

// Returns the path of each save in the journal, in order.
pub fn recorded_paths() -> List<Text> {
  contents = scenarios.read_file_bytes("journal") else panic("there's no journal")
  journal_format.decode(contents).entries.map(entry => entry.place.path)
}

// The lines that give the period's totals.
pub fn totals(whole: Str, acme: Str, birch: Str = "0h00") -> Text {
  "Whole period  total {whole}\n  Acme  {acme}\n  Birch  {birch}"
}

pub fn left_out(count: Int) -> Text { "\n\nSaves left out by --ignore: {count}" }

pub const all_time = "--from 1970-01-01 --to 2099-12-31"

// What's printed for `all_time` when Acme has nothing left, as far as its total.
pub const nothing_left = """
  Work diary, 1970-01-01 to 2099-12-31

  No saves by hand were found in this period.

  Whole period  total 0h00
    Acme  0h00
  """

// Two files with old dates arrive together, which is one too few for a small archive.
pub fn unpack_two_files() {
  arrive_at("Acme/a.pdf", arrival, dated: "2026-12-01 09:10:00", contents: "a")
  arrive_at("Acme/b.pdf", arrival, dated: "2026-12-02 09:10:00", contents: "bb")
}

// She saves the bios, copies them with their date at `arrival`, and renames the original.
pub fn copy_bios(to: Path, renamed: Str) {
  arrive_at("Acme/bios-final.odt", renamed, dated: "2026-12-01 09:10:00", contents: "bios")
  arrive_at(to, arrival, dated: "2026-12-01 09:10:00", contents: "bios")
}

// Saves the bid three times, and records the first two.
pub fn save_bid(replaces: Bool) {
  for number, clock in ["09:10", "09:35", "09:58"] {
    when = "2026-12-01 {clock}:00"
    save_at(if replaces { "Acme/new" } else { "Acme/bid.odt" }, when, "x".repeat(number + 1))
    if replaces { rename_at(when, "Acme/new", "Acme/bid.odt") }
    if number < 2 { record() }
  }
}
