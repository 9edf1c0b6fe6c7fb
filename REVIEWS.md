# Reviews

## 2027-01-08, at c453ee4
I ran the built program on real files. Two bugs turned up. All times are in UTC.

These held: patterns with odd characters and leading dashes; journals that are linked, cut short,
inside a project or a pipe; ten recordings at once, and killed ones; dates from 1601 to past 9999;
ways of writing `TZ`; the options' limits; folders 3,000 deep; and 500,000 files in 1,000 projects
(2 s, 4 s with a journal, and 8 s with 50 patterns too). I didn't try a folder that can't be read, or
a wrong system clock.

### Bug 1. With a journal, an archive that's unpacked over its earlier edition is billed
A client sends a package of 300 files, and later sends it again with one revised and one added.

    mkdir Acme rfp
    for i in $(seq 300); do head -c $i /dev/zero > rfp/p$i.pdf; done
    touch -d '2026-11-02 03:00' rfp/*
    tar cf v1.tar rfp; tar xf v1.tar -C Acme
    sittings --record --journal j Acme

    echo new > rfp/addendum.pdf; touch -d '2026-12-03 03:11' rfp/addendum.pdf
    echo revised >> rfp/p7.pdf;  touch -d '2026-12-04 03:12' rfp/p7.pdf
    tar cf v2.tar rfp; sleep 12; tar xf v2.tar -C Acme
    sittings --record --journal j Acme
    sittings --month 2026-12 --journal j Acme

**Right:** 0h00, with both files set aside, as the same survey gives without `--journal`. They came
among 301 files that were unpacked in a second. SPEC.md says that a machine burst never counts as
work, and so do rules 3 and 8 of NOTES.md.

**Seen:** Acme has 0h20, at 03:01-03:11 on 3 December and 03:02-03:12 on the 4th. The files are marked
"perhaps moved or copied", and nothing is set aside. A folder of three files that's copied in again
by `cp -a`, with one of them revised, likewise earns 0h10 with the journal and 0h00 without.

### Bug 2. Two files that are saved during a scan can be taken for one hard-linked file
One file is saved by replacing it, as many programs do, and then another is created, both while a
scan runs. To make the scan last over a second, I put 500,000 files in Acme/m. The disk was ext4.

    mkdir Birch; echo log > Acme/a.log; touch -d '2026-12-01 09:10' Acme/a.log
    sittings --record --journal j Acme Birch &
    sleep 0.4
    echo logg > Acme/t; mv Acme/t Acme/a.log
    echo 'her letter' > Birch/letter.odt
    wait
    sittings --record --journal j Acme Birch
    sittings --journal j --month 2026-12 --trust-dates --ignore '*.log' --ignore m Acme Birch

**Right:** 0h00, and N is 1. The log never had another name, so it's left out, and by rule 13 it never
earns a minute.

**Seen,** three times out of three: Acme has 0h10, N is 0, and the line is
`09:10  a.log (also named Birch/letter.odt) (from the journal)`. The false name is in the journal for
good, and a later recording doesn't mend it.

It happens without a journal too. With Acme/bid.odt in place of the log, and the two saves made during
a survey up to today, the diary showed `bid.odt (also named Birch/letter.odt)`, and Birch had 0h00
where its letter should earn 0h10.

### For the owner to decide
README.md or NOTES.md allows each of these, but each can put a wrong figure on a bill. I saw them all.

Time that's billed and wasn't worked:
1. **A steady timer can look uneven once it's recorded.** With README.md's crontab line, a log that's
   rewritten exactly every 8 minutes for two hours has 13 recorded saves, and earns 2h10. Every 3
   minutes, it earns 1h49. Over eight hours, each of the 14 timers that I tried was caught. "What
   counts" promises more than the timer rule in NOTES.md gives. `--ignore` gets round it.
2. **A plain `cp` is work.** Copying Acme/bios.odt to Birch earns Birch 0h10, with no mark. Nine files
   that are written at once with new dates earn 0h10 too.
3. **A copy takes the time** if it's made within a minute of the save and the original is then
   renamed. Birch got 0h10, and Acme 0h00.
4. **A download that's recorded half written** earns 0h10, though it ends up with an old date.

Work that's lost, and listed as set aside:

5. **Rotating backups erase a recorded save.** Acme/bid.odt is copied with its date to a new folder in
   Acme/Backups nine times, and each older copy is deleted, with a recording after each. The disk
   never keeps more than one backup, but with the journal her save is "written in a machine burst",
   and has 0h00. Without the journal it has 0h10. `--ignore Backups` doesn't help.
6. **Files that are left out still take her saves** (the open question in NOTES.md). Nine logs that
   are written just after her save make it a burst, even with `--ignore '*.log'`. And if she renames
   bid.odt after it's been copied to Backups, Acme has 0h10, but 0h00 with `--ignore Backups`.

Also:

7. **A renamed project's history can't be surveyed** until she makes an empty folder at the old path.
   Naming that path exits with 2, and README.md doesn't give this way round.
8. **A recorded hard link is left out or not by which folders are named.** Acme/sync.log is also
   Birch/letter.odt, and both are recorded. With `--ignore '*.log'`, Acme has 0h10 if Birch is named,
   and 0h00 if not. The ticket says that a recorded save goes by the names it was recorded under.

## 2027-01-08, again, at f332052
The code is the same as in the review above, so I looked where that didn't, and my numbers go on from
its own. I ran the built program on real files, in UTC unless I say otherwise. One more bug turned up.

These held:
- Errors that `strace` injected into the scan's calls, as from a folder that can't be read. No file
  was ever missed with exit 0. Errors in a recording always left the old journal or the new one.
- A journal named through `..`, /proc or /dev/fd, or by a link inside a project; closed standard
  streams; folders whose names differ only in a byte that isn't UTF-8; 3,000 projects with a limit of
  64 open files.
- Each day's figures around the clock changes of one year, in each of 598 zones, against Python's.
- 300,000 files in 30,000 bursts or in dense timed series, and one file with 60,000 names. Each run
  took under 3 s.

I didn't try a wrong system clock, or a FAT disk or a network share.

### Bug 3. A copy that's made through zip or tar takes her time, and bills it to the other client
She writes a document for Acme, and later reuses it for Birch by way of an archive.

    mkdir Acme Birch
    echo 'staff bios' > Acme/bios.odt
    sleep 65
    zip -qj bios.zip Acme/bios.odt; unzip -q bios.zip -d Birch
    sittings --from $(date +%F) Acme Birch

**Right:** Acme has 0h10 and Birch 0h00, with Birch's file set aside as a copy, as when it's made by
`cp -p`. The two have the same size, and the same date to the second, which is all that these
archives keep. She did nothing for Birch. The original is untouched and the copy came over a minute
later, so this is none of the cases in which README.md says that a copy can get the time. README.md
does allow a lone file with an old date to count, but not that it takes its original's minutes.

**Seen:** Birch has 0h10 and Acme 0h00, and nothing is set aside.

      Birch  0h10
        14:00-14:10  0h10
          14:10  bios.odt (perhaps moved or copied on 2027-01-08)
      Acme  0h00
        14:10-14:10  0h00
          14:10  bios.odt

It's the same with `tar cf - -C Acme bios.odt | tar xf - -C Birch`, with `--trust-dates`, and with a
journal that recorded the original before the copy was made. If she then renames the original, both
have old dates, so by rule 9 of NOTES.md neither client should get the time. Birch still has 0h10.

### For the owner to decide
The documents allow these or don't speak of them, but each can alter a bill. I saw them all.

Work that's lost, and listed as set aside:

9. **An editor that saves as she types looks like a timer,** since each recording finds a save from
   just before it. I made up 80 hours on one document, saved every 2 s while she types, with pauses
   to think for about half the time, and recorded every ten minutes. The diary gave 70h15, with 93
   saves "rewritten on a timer". With no pauses it gave 0h00. No option brings them back. Saving at
   random, from every few seconds to every five minutes, lost at most 12 minutes of the 80 hours.
10. **Committing her save to git can make it a burst.** She saves Acme/bid/a.md, and runs `git add`
    and `git commit` four seconds later. Git's nine files and hers make ten, and Acme has 0h00.

Work that's lost or moved, with no word of it in the diary:

11. **A folder that's renamed during a scan can be missed,** and the survey still exits with 0, which
    README.md gives for a whole diary. With 300,000 files in Acme/m, I renamed Acme/rfp to Acme/sent a
    quarter of a second in. Its save was missing three times out of three. Another survey finds it.
12. **Of two `--journal` options, the first is dropped.** A save that's only in `old` earns 0h10 with
    `--journal old`, and 0h00 with `--journal old --journal new`. The exit code is 0.
13. **A recorded project can't be split later.** Acme is recorded, and then she surveys
    `Acme/Bid Acme`. Without the journal, Bid has 0h10 for its own file, as NOTES.md says of a named
    folder inside another. With it, Bid has 0h00 and Acme 0h10, since the first sighting stands.

Also:

14. **One client's folder that can't be opened stops the recording for all of them.** It exits with 2
    and records nothing, whereas an unreadable folder one level down costs only its own files. Under
    README.md's crontab line, that goes on until she notices cron's mail.
