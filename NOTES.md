# Notes

## Rules that must always hold
1. No minute is credited to two projects.
2. Each day's entries add up to its total.
3. A machine burst never counts as work, with a journal or without.
4. A future date never counts as work.
5. A file with several hard-linked names is one piece of evidence, and two different files are never
   taken for one.
6. No file in a project's folder is opened or changed.
7. Every entry shows the files behind it, and every diary warns that later saves erase evidence.
8. Without `--trust-dates`, three or more files that arrived together with old dates never count as
   work. When copies in several projects all have old dates, no project gets time for them, even
   with that option. Neither rule takes away a file that doesn't have an old date.
9. Once a save is recorded, no later recording loses or alters it, even one that fails.
10. A save is one piece of evidence however often it's seen, so recording a survey's folders, in its
    order, just before it never changes its diary.
11. A save that's left out never earns a minute. Only `--ignore` leaves one out, and without that
    option the diary doesn't mention it.

## Other rules
README.md gives the main rules, and all the limits that follow from them.

### Which files count
- Only regular files are evidence. A symbolic link is followed only if the command line names it.
  Disks that are mounted inside a folder are read.
- Bursts and small archives are judged across all the folders and all their files, hidden ones and
  copies too, and a file with several names is one. Exactly two seconds is within two seconds.
- A date is "set ahead" if it's over a minute later than the file's time of change. It never
  counts, even with `--trust-dates`.
- A timer's files are in one project, and their paths differ only in digits. Its pauses are at least
  ten seconds, and up to ten other dates of that series may fall in each.
- A file is automatic if its name or a folder's below the project begins with a dot, or is among the
  patterns in src/automatic.stet, in upper or lower case.
- A file that's hard-linked into two projects goes to the one that's named first, and is in no other
  for the rule about copies. One ordinary name is enough to make it hers, and the first such name
  decides its project and its series. The diary shows its other names.
- If a scan finds a file under a second name after it's been saved, linked or moved, it takes the
  file as it is at the end of the scan, under the names that it still has.

### Minutes and days
- A save earns the whole minutes before the one that it's in. If two projects are saved in one
  minute, the earlier save gets the time, and the other is listed with none. In an exact tie, the
  file that was found first gets it.
- A sitting ends at a change of project and at local midnight. A save outside the period can earn
  minutes inside it.
- A save that earns nothing is shown with the minute before it, so one at 00:00 is in the day
  before.
- A day begins at its first midnight, even if the clocks then go back past it. A day that the clocks
  skip isn't shown, and a time that they show twice is marked "(repeated)" the second time.
- In a zone whose offset has seconds, as some had until 1972, a day is cut at the whole minute of
  UTC before its midnight.

### What's listed
- Set-aside files are listed if their date is in the period, or in the future.
- Files that arrived together are listed as a burst, with the advice about `--trust-dates`.
- Copies that have no original are listed as "in several projects with the same date and size, so
  whose they are is unknown", unless there's another reason to set one aside, such as that they
  arrived together.
- A file is marked "perhaps moved or copied" whenever it has an old date, as after a new hard link
  or mode. `--trust-dates` turns the mark off.
- The count of saves that are left out has each once, however many names or patterns match, and even
  if it would have been set aside. It goes by the save's local date, and has only the named
  folders'.

### Folders and options
- A named folder inside another keeps its own files, and one that's named twice counts once. Folders
  with the same name are separate projects, shown as they were typed.
- Listing a folder may update that folder's access time, as `ls` does. No file's times change.
- `--gap` and `--lead` are from 0 to 1,440 minutes, and `--burst` is at least 2.
- The argument after `--ignore` is the pattern, even if it begins with a dash.
- `--record` refuses another option even if it's given its default, as in `--gap 30`.

### With a journal
- A later time of change plays a part only if the folder that it was seen in is named, whichever
  project its save was recorded for. It helps to make a small archive if the save's date was old by
  that time.
- The saves of a path with digits are a series by themselves, as well as part of their numbered
  series. Either way they're listed as a numbered series.
- A file with several names is at the same path as another sighting if any of their names agree.
- A hard-linked save is recorded for the project that it goes to. It plays no part unless that
  folder is named. Its names in folders that aren't named aren't shown.
- "(from the journal)" goes by the name that begins the line, and not by the file's other names.
- The folders under "In the journal, but not surveyed" are in order of their paths. A save that
  would be set aside or left out is enough to list one.
- A journal that has a hard link in a named folder lies inside that folder, and is refused. One
  that only has a symbolic link to it there doesn't.
- A recording treats a folder that it can't open as one that wasn't named. So a new save that's
  hard-linked into it is recorded for another project that has a name for it.
- If the journal's path or such a folder's can't be followed, they're compared as they were typed.
- A folder, a pipe or a device isn't a journal. A journal that's been cut short or added to is
  damaged.
- A journal that can't be read ends a recording with 3, and a survey with 2.
- A recording keeps the permissions of a journal that's there already.
