// The diary as a bookkeeper would write it, for the report's claims. It reads none of the totals
// that a Day keeps: each figure here is the sum of the figures that are printed under it.
part of report

spec fn figure(minutes: Int) -> [u8] {
  signed_decimal(minutes / 60) + "h".bytes + zero_padded(minutes % 60, 2)
}

// A figure means what it says: whole hours, an h, and two digits for the minutes left over.
pub proof fn figure_reads_back(minutes: Size) {
  spec text = hours(minutes).bytes
  claim text.size >= 4
    and text[text.size - 3] == 'h'
    and text[..text.size - 3].parse_digits(10) is some(whole)
    and text[text.size - 2..].parse_digits(10) is some(rest)
    and rest < 60
    and whole * 60 + rest == minutes
}

spec fn sittings_of(day: Day, project: Int) -> [Sitting] {
  day.sittings.filter(sitting => sitting.project == project)
}

spec fn entry_minutes(day: Day, project: Int) -> Int {
  sittings_of(day, project).sum(sitting => sitting.end - sitting.start)
}

spec fn day_minutes(day: Day) -> Int {
  day.entries.keys().sum(project => entry_minutes(day, project))
}

spec fn project_minutes(days: [Day], project: Int) -> Int {
  days.sum(day => entry_minutes(day, project))
}

spec fn period_minutes(days: [Day]) -> Int { days.sum(day => day_minutes(day)) }

// The period's total is the sum of the days', and this says that it's also that of the projects'.
spec fn projects_add_up(days: [Day], count: Int) -> Bool {
  range_list(0, count).sum(project => project_minutes(days, project)) == period_minutes(days)
}

spec fn sitting_lines(labels: Labels, day: Day, sitting: Sitting) -> [u8] {
  "    ".bytes
    + labels.sitting(day, sitting).bytes
    + "  ".bytes
    + figure(sitting.end - sitting.start)
    + "\n".bytes
    + sitting.files.flat_map(index => "      ".bytes + labels.save(day, index).bytes + "\n".bytes)
}

spec fn project_line(labels: Labels, project: Int, minutes: Int) -> [u8] {
  "  ".bytes + labels.project(project).bytes + "  ".bytes + figure(minutes) + "\n".bytes
}

spec fn entry_lines(labels: Labels, day: Day, project: Int) -> [u8] {
  project_line(labels, project, entry_minutes(day, project))
    + sittings_of(day, project).flat_map(sitting => sitting_lines(labels, day, sitting))
}

spec fn total_line(label: [u8], minutes: Int) -> [u8] {
  "\n".bytes + label + "  total ".bytes + figure(minutes) + "\n".bytes
}

spec fn day_lines(labels: Labels, day: Day) -> [u8] {
  total_line(labels.day(day).bytes, day_minutes(day))
    + day.entries.keys().flat_map(project => entry_lines(labels, day, project))
}

spec fn period_lines(labels: Labels, days: [Day]) -> [u8] {
  total_line("Whole period".bytes, period_minutes(days))
    + range_list(0, labels.evidence.projects.size)
      .flat_map(project => project_line(labels, project, project_minutes(days, project)))
}

spec fn diary_lines(labels: Labels, days: [Day]) -> [u8] {
  body = if days.size == 0 { no_work.bytes } else { days.flat_map(day => day_lines(labels, day)) }
  labels.title().bytes + "\n".bytes + body + period_lines(labels, days)
}

spec fn left_out_lines(settings: Settings, count: Int) -> [u8] {
  if settings.ignored.size == 0 { return [] }
  "\nSaves left out by --ignore: ".bytes + signed_decimal(count) + "\n".bytes
}

proof fn total_is_sum_of_entries(day: Day) {
  claim day.total == day_minutes(day)

  entries = day.entries.entry_list()
  prove every entry in entries { entry.value == entry_minutes(day, entry.key) }
  prove day.total == entries.sum(entry => entry.value)
  sum_same(entries, entry => entry.value, entry => entry_minutes(day, entry.key))
  prove day_minutes(day) == entries.sum(entry => entry_minutes(day, entry.key))
}
