# sittings

Rebuilds a forgotten timesheet from the file times in your project folders, on Linux. It sets aside
what machines did, groups your own saves into sittings, and prints a diary by day and client, with
the files behind each entry. It opens no file and changes none.

A file keeps only the time of its last save, so the diary misses work. It's an aid to memory.

## Running it
`stet build` writes the program to tmp/main. Put that on your PATH as `sittings`, and name one
folder for each client:

    sittings ~/Clients/*/

| Option | What it does |
|-|-|
| `--month 2026-12` | Surveys that month, and not last month |
| `--from 2026-12-07 --to 2026-12-13` | Surveys those days. Without `--to`, it goes up to today |
| `--gap 30` | The longest pause within a sitting, in minutes |
| `--lead 10` | The minutes to assume before a sitting's first save |
| `--burst 10` | How many files within ten seconds make a machine burst |
| `--trust-dates` | Counts old dates on files that arrived together. Use it if the folders were restored, moved to another disk or given new permissions |
| `--all` | Lists every file that's set aside |

Times are local, and `TZ` chooses another zone. It exits with 0 for a whole diary, 1 if something
inside a folder couldn't be read, 2 for a wrong option or folder, and 3 if the output was lost. A
million files take about two seconds and 300 MB, once the system has their times cached.

To try it, make up some files. `touch` backdates them as a restore would, hence `--trust-dates`.

    mkdir Acme Birch
    touch -d '2026-12-01 09:10' Acme/outline.odt
    touch -d '2026-12-01 09:35' Acme/budget.ods
    touch -d '2026-12-01 09:50' Birch/letter.odt
    touch -d '2026-12-01 14:00' $(seq -f Acme/rfp-%03g.pdf 300)
    sittings --month 2026-12 --trust-dates Acme Birch

That prints this, and then a warning that later saves erase earlier evidence:

    Work diary, 2026-12-01 to 2026-12-31

    Tue 2026-12-01  total 0h50
      Acme  0h35
        09:00-09:35  0h35
          09:10  outline.odt
          09:35  budget.ods
      Birch  0h15
        09:35-09:50  0h15
          09:50  letter.odt

    Whole period  total 0h50
      Acme  0h35
      Birch  0h15

    Set aside, and not counted
      300 files written in a machine burst within 1 s, at 2026-12-01 14:00
        2026-12-01 14:00  Acme/rfp-001.pdf
        2026-12-01 14:00  Acme/rfp-002.pdf
        2026-12-01 14:00  Acme/rfp-003.pdf
        and 297 more, which --all lists

## What counts
A save earns its project the minutes since the save before it, in any project. After a pause longer
than `--gap`, it earns just `--lead`. These files earn nothing:

- Those dated in the future, or given a date that was in the future then.
- Those written in a burst, or unpacked or copied in one with their old dates.
- Copies with the same date and size as another file.
- Autosaves, backups, locks and hidden files, and numbered series that were saved on a timer.

NOTES.md has the details.

## What's proved
- No minute is in two sittings, so none is credited to two projects or two days.
- Each day's entries add up to its total, and each entry's sittings add up to the entry.
- Every sitting has files of its own project behind it. None of them is dated after now, or was
  written in a burst, or (without `--trust-dates`) arrived in one.
- The evidence holds each file once, however many hard-linked names it has.
- Every diary ends with the warning.

The compiler checks that the only file calls are those that list folders and read metadata or the
time zone, and the runtime denies any write to a file.

## What's only tested
- That your own saves do count, and just which minutes they earn, against a slow model.
- Reading the times from the disk, and printing the diary's figures, including the period's totals.
- Local midnights and clock changes.
- Recognizing copies, automatic saves and dates that were set ahead. These are guesses from names
  and times, and can be wrong either way.
- That the kernel sees no file opened or changed.
