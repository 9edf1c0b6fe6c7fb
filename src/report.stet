// Words the survey for the person who has to fill in the timesheet.
part report_terms

import printf
import zone
import ./bursts { Burst }
import ./credit
import ./diary { Day, Sitting }
import ./evidence { Evidence, File, Name }
import ./sift { Reason }
import ./survey { Settings, Survey }

const warning = """
  Warning: a file keeps only the time of its last save, so later saves erase earlier evidence.
  Work on a file that you saved again, even after this period, is missing here, and so are
  reading, calls and meetings. File times don't say who saved, either. Check this against your
  calendar before you bill it.
  """

const journal_warning = """
  Warning: later saves erase earlier evidence unless it was recorded first.
  Work on a file that you saved again before a recording saw it is missing here, and so are
  reading, calls and meetings. File times don't say who saved, either. Check this against your
  calendar before you bill it.
  """

const arrival_advice = """
  Files that arrive together with old dates usually hold someone else's work. If these are your
  own, as after a restore or a move to a new disk, run this again with --trust-dates.
  """

const no_work = "\nNo saves by hand were found in this period.\n"
const examples_per_group = 3

// Names come from the disk, so one mustn't be able to forge a line or control the terminal.
fn safe(line: Str) -> Text {
  claim not result.bytes.has('\n')

  printf.replace_control_chars(line)
}

fn hours(minutes: Int) -> Text {
  claim result.bytes == figure(minutes)

  "{minutes / 60}h{(minutes % 60).zero_pad(2)}"
}

// The names and clock times that stand beside the figures.
type Labels { evidence: read Evidence, settings: read Settings }

fn Labels.file(self, index: Size) -> read File { @evidence.files[index] }

fn Labels.full_name(self, name: Name) -> Text { "{@evidence.projects[name.project]}/{name.path}" }

fn Labels.date_and_time(self, moment: Moment) -> Text {
  "{@settings.date_of(moment)} {@clock(moment)}"
}

// When the clocks go back they show some times twice, and those mustn't read as the same minute.
fn Labels.clock(self, moment: Moment) -> Text {
  local = @settings.local
  var shown = local.format("%R", moment)
  if local.to_moment(local.to_local(moment)) is :ambiguous(_, again) and again <= moment {
    shown.add(" (repeated)")
  }

  shown
}

fn Labels.time_in(self, day: Day, minute: credit.Minute) -> Text {
  if minute == day.end { "24:00" } else { @clock(credit.moment_of(minute)) }
}

fn Labels.title(self) -> Text {
  "Work diary, {@settings.period.first} to {@settings.period.last}"
}

fn Labels.day(self, day: Day) -> Text { "{zone.format("%a", day.date.start_of_day())} {day.date}" }

fn Labels.project(self, project: Int) -> Text { safe(@evidence.projects[project]) }

fn Labels.sitting(self, day: Day, sitting: Sitting) -> Text {
  "{@time_in(day, sitting.start)}-{@time_in(day, sitting.end)}"
}

fn Labels.save(self, day: Day, index: Size) -> Text {
  file = @file(index)
  var line = "{@clock(file.facts.modified)}  {file.name.path}"
  saved_on = @settings.date_of(file.facts.modified)
  if saved_on != day.date { line.add(" (saved on {saved_on})") }
  for name in file.other_names { line.add(" (also named {@full_name(name)})") }
  if sift.is_touched_since_save(file.facts, @settings.rules) {
    line.add(" (perhaps moved or copied on {@settings.date_of(file.facts.changed)})")
  }

  if file.is_from_journal { line.add(" (from the journal)") }
  safe(line)
}

fn Labels.burst_time(self, burst: Burst) -> Text {
  "within {(burst.last - burst.first).seconds() + 1} s, at {@date_and_time(burst.first)}"
}

fn Labels.explanation(self, reason: Reason) -> Text {
  match reason {
    :future => "dated in the future"
    :written_in(burst) => "written in a machine burst {@burst_time(burst)}"
    :arrived_in(burst) => "unpacked, copied or moved in a machine burst {@burst_time(burst)}"
    :dated_ahead => "given a date that was then in the future"
    :automatic_name => "with the name of an autosave, a backup, a lock or a hidden file"
    :timed => "in a numbered series that was saved on a timer"
    :rewritten => "rewritten on a timer"
    :disputed => "in several projects with the same date and size, so whose they are is unknown"
    :duplicate => "copied from another, with the same date and size"
  }
}

type Page { labels: Labels, text: Text = "" }

fn Page.line(edit self, line: Str) { @text.add("{safe(line)}\n") }

fn Page.add_sitting(edit self, day: Day, sitting: Sitting) {
  claim @text.bytes == old @text.bytes + sitting_lines(@labels, day, sitting)

  @text.add("    {@labels.sitting(day, sitting)}  {hours(sitting.minutes())}\n")
  for index in sitting.files { @text.add("      {@labels.save(day, index)}\n") }
}

fn Page.add_entry(edit self, day: Day, project: Size) {
  proved require day.entries.has(project)
  claim @text.bytes == old @text.bytes + entry_lines(@labels, day, project)

  @text.add("  {@labels.project(project)}  {hours(day.entries[project])}\n")
  spec start = @text.bytes
  for at, sitting in day.sittings {
    invariant @text.bytes
      == start + day.sittings[..at]
        .filter(each => each.project == project)
        .flat_map(each => sitting_lines(@labels, day, each))

    if sitting.project == project { @add_sitting(day, sitting) }
  }
}

fn Page.add_day(edit self, day: Day) {
  claim @text.bytes == old @text.bytes + day_lines(@labels, day)

  proof total_is_sum_of_entries(day)
  @text.add("\n{@labels.day(day)}  total {hours(day.total)}\n")
  spec start = @text.bytes
  projects = day.entries.keys()
  for at, project in projects {
    invariant @text.bytes
      == start + projects[..at].flat_map(each => entry_lines(@labels, day, each))

    @add_entry(day, project)
  }
}

fn add_entries(edit totals: List<Int>, day: Day) {
  claim totals.size == old totals.size and totals.sum() == (old totals).sum() + day.total
  claim every project, minutes in totals {
    minutes == (old totals)[project] + entry_minutes(day, project)
  }

  entries = day.entries.entry_list()
  for at, entry in entries {
    invariant totals.size == old totals.size
    invariant totals.sum() == (old totals).sum() + entries[..at].sum(each => each.value)
    invariant every project, minutes in totals {
      minutes
        == (old totals)[project]
          + (if entries[..at].any(each => each.key == project) {
            day.entries.get(project) else 0
          } else {
            0
          })
    }

    totals[entry.key] += entry.value
  }
}

fn project_totals(days: [Day], count: Size) -> List<Int> {
  claim result.size == count
  claim every project, minutes in result { minutes == project_minutes(days, project) }
  claim result.sum() == days.sum(day => day.total)

  var totals = List.filled(count, 0)
  for day in days { add_entries(edit totals, day) }

  totals
}

fn Page.add_totals(edit self, days: [Day]) {
  claim @text.bytes == old @text.bytes + period_lines(@labels, days)
  claim projects_add_up(days, @labels.evidence.projects.size)

  totals = project_totals(days, @labels.evidence.projects.size)
  prove every day in days { day.total == day_minutes(day) } by { total_is_sum_of_entries(day) }
  @text.add("\nWhole period  total {hours(days.sum(day => day.total))}\n")
  for project, minutes in totals {
    @text.add("  {@labels.project(project)}  {hours(minutes)}\n")
  }
}

fn Page.heading(edit self, line: Str) {
  @text.add("\n")
  @line(line)
}

// The line is there even for none, so that she notices a mistyped pattern.
fn Page.add_left_out(edit self, count: Size) {
  claim @text.bytes == old @text.bytes + left_out_lines(@labels.settings, count)

  if @labels.settings.ignored.is_empty() { return }
  @text.add("\nSaves left out by --ignore: {count}\n")
}

fn Page.add_unsurveyed(edit self) {
  claim (old @text.bytes).is_prefix_of(@text.bytes)

  recorded = @labels.evidence.recorded else return
  var folders = List<Text>()
  for folder, dates in recorded.unsurveyed {
    if dates.any(date => @labels.settings.is_in_period(date)) { folders.push(folder) }
  }

  if folders.is_empty() { return }
  @heading("In the journal, but not surveyed")
  for folder in folders.sorted() { @line("  {folder}") }
}

fn Page.add_set_aside(edit self, set_aside: [survey.SetAside], lists_all: Bool) {
  claim (old @text.bytes).is_prefix_of(@text.bytes)

  if set_aside.is_empty() { return }
  @heading("Set aside, and not counted")
  for reason, group in set_aside.group_by(each => each.reason) {
    @line("  {group.size.with_noun("file", "files")} {@labels.explanation(reason)}")
    shown = if lists_all { group.size } else { min(group.size, examples_per_group) }
    for each in group[..shown] {
      file = @labels.file(each.file)
      @line("    {@labels.date_and_time(file.facts.modified)}  {@labels.full_name(file.name)}")
    }

    if shown < group.size {
      @line("    and {group.size - shown} more, which --all lists")
    }
  }

  if set_aside.any(each => each.reason is :arrived_in(_)) { @text.add("\n{arrival_advice}\n") }
}

fn Page.add_unreadable(edit self) {
  claim (old @text.bytes).is_prefix_of(@text.bytes)

  if @labels.evidence.unreadable.is_empty() { return }
  @heading("Incomplete, because these couldn't be read")
  for failure in @labels.evidence.unreadable { @line("  {failure.unquoted()}") }
}

fn diary_text(labels: Labels, days: [Day]) -> Text {
  claim result.bytes == diary_lines(labels, days)
  claim projects_add_up(days, labels.evidence.projects.size)

  var page = Page { labels, text: "{labels.title()}\n" }
  if days.is_empty() { page.text.add(no_work) }
  spec start = page.text.bytes
  for at, day in days {
    invariant page.text.bytes == start + days[..at].flat_map(each => day_lines(labels, each))

    page.add_day(day)
  }

  page.add_totals(days)
  take page.text
}

pub fn render(evidence: Evidence, settings: Settings, outcome: Survey, lists_all: Bool) -> Text {
  claim (
    diary_lines(Labels { evidence, settings }, outcome.days)
      + left_out_lines(settings, outcome.left_out)
  ).is_prefix_of(result.bytes)
  claim projects_add_up(outcome.days, evidence.projects.size)
  claim result.ends_with("\n{if evidence.recorded is none { warning } else { journal_warning }}\n")

  labels = Labels { evidence, settings }
  var page = Page { labels, text: diary_text(labels, outcome.days) }
  page.add_left_out(outcome.left_out)
  page.add_unsurveyed()
  page.add_set_aside(outcome.set_aside, lists_all)
  page.add_unreadable()
  page.text + "\n{if evidence.recorded is none { warning } else { journal_warning }}\n"
}
