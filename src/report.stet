// Words the survey for the person who has to fill in the timesheet.
import printf
import ./bursts { Burst }
import ./credit
import ./diary { Day, Sitting }
import ./evidence { File, Name }
import ./scan { Findings }
import ./sift { Reason }
import ./survey { Settings, Survey }

const warning = """
  Warning: a file keeps only the time of its last save, so later saves erase earlier evidence.
  Work on a file that you saved again, even after this period, is missing here, and so are
  reading, calls and meetings. File times don't say who saved, either. Check this against your
  calendar before you bill it.
  """

const arrival_advice = """
  Files that arrive together with old dates usually hold someone else's work. If these are your
  own, as after a restore or a move to a new disk, run this again with --trust-dates.
  """

const examples_per_group = 3

type Page { findings: read Findings, settings: read Settings, text: Text = "" }

// Names come from the disk, so one mustn't be able to forge a line or control the terminal.
fn Page.line(edit self, line: Str) { @text.add("{printf.replace_control_chars(line)}\n") }

fn Page.file(self, index: Size) -> read File { @findings.evidence.files[index] }

fn Page.full_name(self, name: Name) -> Text { "{@findings.projects[name.project]}/{name.path}" }

fn Page.date_and_time(self, moment: Moment) -> Text { @settings.local.format("%F %R", moment) }

fn Page.clock(self, moment: Moment) -> Text { @settings.local.format("%R", moment) }

fn hours(minutes: Int) -> Text { "{minutes / 60}h{(minutes % 60).zero_pad(2)}" }

fn Page.add_save(edit self, day: Day, index: Size) {
  file = @file(index)
  var line = "      {@clock(file.facts.modified)}  {file.name.path}"
  saved_on = @settings.date_of(file.facts.modified)
  if saved_on != day.date { line.add(" (saved on {saved_on})") }
  for name in file.other_names { line.add(" (also named {@full_name(name)})") }
  if sift.is_touched_since_save(file.facts, @settings.rules) {
    line.add(" (perhaps moved or copied on {@settings.date_of(file.facts.changed)})")
  }

  @line(line)
}

fn Page.add_sitting(edit self, day: Day, sitting: Sitting) {
  start = @time_in(day, sitting.start)
  @line("    {start}-{@time_in(day, sitting.end)}  {hours(sitting.minutes())}")
  for index in sitting.files { @add_save(day, index) }
}

fn Page.time_in(self, day: Day, minute: credit.Minute) -> Text {
  if minute == day.end { "24:00" } else { @clock(credit.moment_of(minute)) }
}

fn Page.add_day(edit self, day: Day) {
  weekday = @settings.local.format("%a", credit.moment_of(day.start))
  @heading("{weekday} {day.date}  total {hours(day.total)}")
  for project, minutes in day.entries {
    @line("  {@findings.projects[project]}  {hours(minutes)}")
    for sitting in day.sittings {
      if sitting.project == project { @add_sitting(day, sitting) }
    }
  }
}

fn Page.add_totals(edit self, days: [Day]) {
  var totals = List.filled(@findings.projects.size, 0)
  for day in days {
    for project, minutes in day.entries { totals[project] += minutes }
  }

  @heading("Whole period  total {hours(days.sum(day => day.total))}")
  for project, minutes in totals { @line("  {@findings.projects[project]}  {hours(minutes)}") }
}

fn Page.heading(edit self, line: Str) {
  @text.add("\n")
  @line(line)
}

fn Page.burst_time(self, burst: Burst) -> Text {
  "within {(burst.last - burst.first).seconds() + 1} s, at {@date_and_time(burst.first)}"
}

fn Page.explanation(self, reason: Reason) -> Text {
  match reason {
    :future => "dated in the future"
    :written_in(burst) => "written in a machine burst {@burst_time(burst)}"
    :arrived_in(burst) => "unpacked, copied or moved in a machine burst {@burst_time(burst)}"
    :dated_ahead => "given a date that was then in the future"
    :automatic_name => "with the name of an autosave, a backup, a lock or a hidden file"
    :timed => "in a numbered series that was saved on a timer"
    :duplicate => "copied from another, with the same date and size"
  }
}

fn Page.add_set_aside(edit self, set_aside: [survey.SetAside], lists_all: Bool) {
  if set_aside.is_empty() { return }
  @heading("Set aside, and not counted")
  for reason, group in set_aside.group_by(each => each.reason) {
    @line("  {group.size.with_noun("file", "files")} {@explanation(reason)}")
    shown = if lists_all { group.size } else { min(group.size, examples_per_group) }
    for each in group[..shown] {
      file = @file(each.file)
      @line("    {@date_and_time(file.facts.modified)}  {@full_name(file.name)}")
    }

    if shown < group.size {
      @line("    and {group.size - shown} more, which --all lists")
    }
  }

  if set_aside.any(each => each.reason is :arrived_in(_)) { @text.add("\n{arrival_advice}\n") }
}

fn Page.add_unreadable(edit self) {
  if @findings.unreadable.is_empty() { return }
  @heading("Incomplete, because these couldn't be read")
  for failure in @findings.unreadable { @line("  {failure.unquoted()}") }
}

pub fn render(findings: Findings, settings: Settings, outcome: Survey, lists_all: Bool) -> Text {
  claim result.ends_with("\n{warning}\n")

  var page = Page { findings, settings }
  page.line("Work diary, {settings.period.first} to {settings.period.last}")
  if outcome.days.is_empty() { page.heading("No saves by hand were found in this period.") }
  for day in outcome.days { page.add_day(day) }
  page.add_totals(outcome.days)
  page.add_set_aside(outcome.set_aside, lists_all)
  page.add_unreadable()
  page.text + "\n{warning}\n"
}
