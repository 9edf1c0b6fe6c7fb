# sittings

`sittings` is a Linux program that helps you fill in a timesheet that you forgot to keep. You give
it one folder for each client, and it reads when their files were saved. It sets aside what machines
did, groups your own saves into sittings, and prints a diary by day and client, with the files
behind each entry. It opens no file in those folders, and changes none.

A file keeps only the time of its last save, so a whole week on one document can show as ten
minutes. **A journal finds far more of your work,** since it records each save before a later one
erases it. It can only help from the day that you start it, so see "Keeping a journal" soon. Either
way, the diary is an aid to memory, and "Limits" says what it gets wrong.

## A first diary
In this project's folder, build the program and put it on your PATH:

    stet build
    install -D tmp/main ~/bin/sittings
    export PATH="$HOME/bin:$PATH"

Then make up three saves and an unpacked archive in an empty folder, and survey them. `touch`
backdates the files as a restore would, which is why this example needs `--trust-dates`.

    cd "$(mktemp -d)"
    mkdir Acme Birch
    touch -d '2026-12-01 09:10' Acme/outline.odt
    touch -d '2026-12-01 09:35' Acme/budget.ods
    touch -d '2026-12-01 09:50' Birch/letter.odt
    touch -d '2026-12-01 14:00' $(seq -f Acme/rfp-%03g.pdf 300)
    sittings --month 2026-12 --trust-dates Acme Birch

That prints this, and then a warning that later saves erase earlier evidence:

    Work diary, 2026-12-01 to 2026-12-31

    Tue 2026-12-01  total 0h50
      Acme  0h35
        09:00-09:35  0h35
          09:10  outline.odt
          09:35  budget.ods
      Birch  0h15
        09:35-09:50  0h15
          09:50  letter.odt

    Whole period  total 0h50
      Acme  0h35
      Birch  0h15

    Set aside, and not counted
      300 files written in a machine burst within 1 s, at 2026-12-01 14:00
        2026-12-01 14:00  Acme/rfp-001.pdf
        2026-12-01 14:00  Acme/rfp-002.pdf
        2026-12-01 14:00  Acme/rfp-003.pdf
        and 297 more, which --all lists

For last month's diary of your real work, just name your clients' folders:

    sittings ~/Clients/*/

## Options
| Option | What it does |
|-|-|
| `--month 2026-12` | It surveys that month in place of last month. |
| `--from 2026-12-07 --to 2026-12-13` | It surveys those days. Without `--to`, it goes up to today. |
| `--gap 30` | It sets the longest pause within a sitting, in minutes. The default is 30. |
| `--lead 10` | It sets the minutes to assume before a sitting's first save. The default is 10. |
| `--burst 10` | It sets how many files within ten seconds make a machine burst. The default is 10. |
| `--trust-dates` | It counts old dates on files that arrived together. Use it if the folders were restored, moved to another disk or given new permissions. |
| `--all` | It lists every file that's set aside. |
| `--ignore '*.log'` | It leaves out the files that match, and can be given several times. See "Leaving files out". |
| `--journal FILE` | It adds the saves that were recorded in that journal, and can be given only once. |
| `--record` | It records the saves in the journal, and prints no diary. |

Times are local, and `TZ` chooses another zone. A survey exits with 0 if it printed the diary, 1 if
something inside a folder couldn't be read, 2 for a wrong option or folder, 3 if the output was
lost, and 141 if its reader went away, as with `| head`. A million files take about three seconds
and 300 MB, once the system has their times cached.

## Keeping a journal
`sittings --record --journal FILE FOLDER...` adds the saves that FILE doesn't yet hold, so that
later saves can't erase them. To record every ten minutes, add this line with `crontab -e`:

    */10 * * * * "$HOME/bin/sittings" --record --journal "$HOME/.sittings-journal" "$HOME"/Clients/*/

Then name the journal when you survey:

    sittings --journal ~/.sittings-journal ~/Clients/*/

A recording takes no other option, and prints nothing if all goes well. It creates a missing
journal, readable only by you. If a folder that you name is missing, isn't a folder or can't be
opened, or something inside one can't be read, it names that on standard error, records the rest and
exits with 1. If no folder can be opened, it exits with 2 and changes nothing. It exits with 3 if
the journal can't be written. It replaces the journal whole, so it needs to write in the journal's
folder, and room there for a second copy. A kill or a full disk leaves the old one. Recordings take
turns, and a survey needn't wait for them.

Both commands exit with 2 if there's a second `--journal`, or if the journal is inside a folder that
you name, isn't a journal or is damaged. So does a survey if it's missing. With 300,000 saves, each
takes a second or two and 300 MB, and the journal is 20 MB or more, depending on the paths.

A file has a *date*, which is when it was saved, and which a copy or an archive can carry along. It
also has a *time of change*, which is when it was last written, put there, renamed or given new
permissions. The journal keeps both.

Two sightings of files are one save if they have the same date and size, and are of the same file or
at the same path in the same project. The first stands, with its project, names and time of change.
A save that the disk no longer has under that name is marked "(from the journal)". A project is
known by its folder's real path. One that you don't name plays no part, but is listed under "In the
journal, but not surveyed" if it has a save in the period.

A recording also keeps each new time of change that it finds on a recorded save. So if an archive is
unpacked over its earlier edition, its new files are still seen to have come in a burst, even after
the others are gone. The saves that were recorded before are judged as they were first seen.

## Leaving files out
Name the files that aren't your work with `--ignore`, in quotes so that the shell leaves `*` alone:

    sittings --ignore '*.log' --ignore Private ~/Clients/*/

A pattern has to match the whole of the file's own name, or of a folder's between the project's
folder and the file. `*` stands for any run of characters, or none. Every other character stands for
itself, and case matters. An empty pattern, or one with a `/`, is refused. A file with several names
is left out only if they all match, and a recorded save goes by the names that it was recorded
under.

A save that's left out earns nothing, doesn't hold a sitting together, and isn't listed even with
`--all`. After the period's totals, `Saves left out by --ignore: N` counts those that are dated in
the period, so a 0 may mean a mistyped pattern. Such a save still helps to show that others are a
burst, an archive, a timer's or copies. A recording keeps every save, so you can change your mind.

## What counts
A save earns its project the minutes since the save before it, in any project. After a pause longer
than `--gap`, it earns just `--lead`. Each save in a journal is judged as a file is, here and below.
These files earn nothing:

- Those dated in the future, or given a date that was in the future then.
- Those written in a burst, or unpacked or copied in one with their old dates.
- Three or more that arrived together with old dates, as a small archive does. A file has an *old
  date* if its time of change is over a minute later than its date, and files *arrived together* if
  their times of change are within two seconds, first to last. `--trust-dates` turns this rule off,
  and `--burst` doesn't alter it.
- Copies, which have the same date and size as a file that changed before them. Here alone, dates
  are the same if they agree when rounded down to an even second, since zip and tar keep no more. If
  copies are in several projects and even the first has an old date, none of them counts, whatever
  the options.
- Those with the name of an autosave, a backup, a lock or a hidden file.
- Those that look like a timer's: five or more saves of one path, or of a numbered series, with
  pauses that are steady to within two seconds. This misses some timers, and can take your own
  saves.
- Those that you leave out with `--ignore`.

NOTES.md has the details. These rules are guesses, and the next section says where they go wrong.

## Limits
File times can't always tell your work from a machine's or someone else's, so check the diary
against your calendar before you bill it. Each limit here comes with its way round, if it has one.

**Work that leaves no trace**
- Reading, calls and meetings aren't seen.
- A later save erases the one before it, unless that was recorded. Keep a journal, and record often.
- A folder that's renamed during a scan can be missed, and the program still exits with 0. Run it
  again once the folders are still.
- A new file that has the inode, date and size of a recorded one, or of one that was removed during
  the scan, is taken for that file under a new name.

**Work that's set aside by mistake**

`--all` lists every save that's set aside, so you can add these by hand.
- With a journal, an editor that saves as you type can look like a timer, since each recording finds
  a save from just before it. If you never pause, a whole sitting can be lost, and no option brings
  it back. A few of your files can also look timed by chance, if you save into one numbered series
  every minute or two for hours.
- A save within ten seconds of a burst is lost with it. A git commit just after your save can write
  enough files to make one. Wait over ten seconds before you commit, or raise `--burst`.
- Nine backups that kept a save's date make a burst with it, even with `--trust-dates`. With a
  journal, so do rotating backups, though the disk never holds more than one. Keep backups outside
  the project folders, or raise `--burst`.
- Files that you leave out can still take a real save. Nine logs that are written just after it make
  a burst, which a higher `--burst` undoes. And if you rename a file after it's been copied, the
  copy is taken for the original, so don't leave out the folder that has the copy.
- Three or more of your own files that are moved at once, restored or given new permissions don't
  count, unless they were recorded first. Give `--trust-dates`.

**Time that's counted by mistake**

`--ignore` leaves out any of these files that has a name or a folder of its own.
- File times don't say who saved a file, so a colleague's save in your folder counts as yours.
- A plain `cp` gives the copy a new date, so it counts as work, with no mark. `cp -p` keeps the
  date, and that copy is set aside.
- Up to nine files that a machine writes at once with new dates count, unless you lower `--burst`.
  So can a slow, uneven download, or a large last file that ends over ten seconds after the rest.
- One or two files that arrive with old dates count, since a rename looks the same. They're marked
  "perhaps moved or copied".
- A file that a program rewrites unevenly counts. Even a real timer can look uneven once it's
  recorded, since the recordings see only some of its saves.
- A download or a copy that a recording catches half written can count.
- A date that was set in the future counts if, after it has passed, the file is renamed, linked or
  given new permissions. A journal that recorded the file before that keeps it set aside.
- A hard-linked file can count as two saves if, in the middle of one scan, it's saved and also loses
  the names that it was found under.

**Time that goes to the wrong client**
- A copy can get the time, even in another client's folder, if its original is gone, was saved
  again, or was renamed within a minute of the save. So can a copy that was itself made within a
  minute of the save, however much later the original is renamed. A journal that recorded the
  original before it changed prevents this.
- A copy whose date was rounded up or shifted may be missed, and can then get the time.

**The journal**
- Renaming a project's folder leaves its history under the old path. To survey that history, make an
  empty folder at the old path, and name it too.
- A recorded project can't be split later, since each save stays with the folder that it was
  recorded for. Name the inner folders when you record, or survey without the journal.
- Whether a recorded hard link is left out can depend on which folders you name, since its names in
  the others aren't matched. Name them all.
- Each new time of change takes as much room as a save. A backup that hard-links your files, or
  anything else that touches them all, makes the journal grow each time.
- A wrong "also named" that an earlier version recorded stays, since no recording alters a save.

## What's proved
The compiler proves the statements in this section. They hold for any files that the scan finds, any
journal and any options, unless the program is stopped first.

**What's surveyed**
- The scan is given every folder that you name. The period is the one that the options choose, or
  else the month before today's.

**The journal**
- A recording keeps every save that was in the journal, unaltered and in order, and adds the first
  sighting of each that was missing. It keeps and adds later times of change in the same way. That's
  proved of the bytes that it makes. Getting them onto the disk is only tested.
- A survey uses each save once, as it was first seen, whether in the journal or on the disk.
  Recording its folders just before it doesn't change which saves it uses, or which later
  sightings of them.
- The journal is opened or written only after a check has found it outside the named folders, and is
  written only with `--record`. That the check is right is only tested.

**Which files count**

With a journal, each save is judged by the time of change that it had when it was first seen. Every
time of change that a save has been seen with helps to make a burst or a three, but no save is in
one twice. That's only tested for a save that was recorded under a folder that you don't name.

- No file counts if it's dated after now, or over a minute later than its time of change.
- No file counts if it's in a burst: `--burst` files whose dates are within ten seconds or, without
  `--trust-dates`, whose times of change are. A file that a machine left can still count, if it came
  in a smaller batch or was renamed before it was seen.
- Without `--trust-dates`, no file counts if it's one of three that arrived together with old dates.
- No copy counts. A copy here has the same size as a file that changed before it, and the same date
  when both are rounded down to an even second. So one that got a new date, as plain `cp` gives it,
  can count. When copies are in several projects and even the first has an old date, none of them
  counts. Empty files and those with automatic names aren't compared.
- No file with an automatic name counts. Which names are automatic is only tested.
- A save that's left out earns no minute, and isn't listed in a sitting. The survey gets every
  pattern that you give, and with none, it leaves nothing out. The rules above still look at all the
  files. Which files a pattern matches is only tested.
- Every other file counts, unless it's in a series of five or more: numbered files, or the recorded
  saves of one path. Which of those count is only tested, and with a journal, that includes any
  document that you save often. Outside such a series, the rules about old dates take no file that
  doesn't have one.
- No two of the files that the scan keeps, or that a day lists, have the same inode, date and size.
  While the folders are walked, a name joins a file only if that has several names, and has the same
  inode, size and times. Sorting out the files that changed during the scan is only tested.

**Which minutes they earn**
- No minute is in two sittings, so none is credited to two projects or two days.
- Every sitting lists files of its own project. Each was saved during it, or else earned the day's
  last minute and was saved after midnight.
- The sittings hold exactly the minutes that the saves earn in the period, by the rule under "What
  counts", each with the file that earned it. No minute is after now, or longer before that file's
  save than `--gap` or `--lead`, whichever is more.
- A save that counts is listed even if it earns no minute, as when it's the second in one minute.
- Each day is a date in the period, comes once and in order, and has only minutes that are between
  its local midnights. The midnights are taken from Stet's zone library, to the minute.

**What's printed**
- A sitting's printed figure is its length, and it has a line for each of its files. An entry's
  figure is the sum of its sittings', and a day's total is the sum of its entries.
- A client's figure for the period is the sum of its entries. The period's total is the sum of the
  days' totals, and also of the clients' figures.
- With `--ignore`, the totals are followed by the number of saves that are left out and dated in the
  period.
- A figure such as 1h05 reads back as its minutes.
- Once the folders and any journal are read, a survey prints that diary, or exits with 3. It ends
  with the warning. Neither command exits with 0 if the scan has reported something that it couldn't
  read.

The compiler checks that the only file calls are those that list folders and read metadata or the
time zone, and those that read and replace the journal.

## What's checked as it runs
- The runtime denies any write to a file but the journal.
- An index or a sum that's out of range would stop the program. That none can be isn't proved.

## What's only tested
Tests try these jobs on examples and on generated cases, but nothing proves them.

- The scan walks the folders, reads the times, tells which names are hard links to one file, and
  chooses the name that it goes by. src/races.tests changes the files in the middle of a scan.
- Today's date and the zone are read rightly, and a right command gets as far as the scan.
- A recording goes on without a folder that can't be opened, and a survey refuses one.
- Automatic names and timers are recognized by the rules under "What counts".
- Names are matched against `--ignore`'s patterns, and a wrong pattern is refused.
- The right names, dates and clock times are printed beside the figures. So are the lists of what
  was set aside, with the reasons, and of what couldn't be read.
- A journal survives a kill, a power cut, a failing disk and another run at the same time, and a
  damaged one is refused. Its checksum is checked whenever it's read.
- A survey picks out the recorded saves of the folders that you name, lists the other folders, and
  prints "(from the journal)" beside the right saves.
- The kernel sees no file in a project opened or changed.

The survey and its printed diary are also compared with a slow model, src/model.tests. Its scenes
mix bursts, small archives, hard links, copies, timed series and files that are left out, in zones
whose clocks change around midnight. Another, in src/journal.tests, follows histories of saves,
links, removals and recordings, and src/history.tests follows bursts through them.

## Working on it
`stet prove --thorough` proves the claims, and `stet test --thorough --scripts` runs the tests.
NOTES.md has the rules that must always hold.

src/main.stet reads the options with `command_line`, and runs `survey_command` or `record_command`.
Both begin with `scan`. A recording hands its findings to `journal_file`, which keeps a `journal` in
the bytes of `journal_format`. A survey turns them into `evidence`, with the journal's saves if
there is one. Then `sift` sets aside what machines did, `credit` gives out the minutes, `diary` cuts
them into days, and `report` words the result.

Nothing in a file that ends in _terms or _proofs runs. The tests in src/end_to_end/ run the whole
program on a simulated machine, and the scripts in test/ run the built program on a real disk.
