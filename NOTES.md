# Notes

## Open questions
- **Is a folder that was restored or moved to a new disk still her work?** Its file times look just
  like those of an archive that a client sent: old dates, on files that all arrived at once. SPEC.md
  says that a burst never counts, so both are set aside. The diary says so, and `--trust-dates`
  counts them.
- **Is a client the same as a project?** SPEC.md uses both words. Each folder on the command line is
  one project, and its name stands for the client.
- **Whose is a file that's hard-linked into two projects?** Its times can't say. It goes to the
  folder that's named first, and the diary shows its other names.

## Rules that must always hold
1. No minute is credited to two projects.
2. Each day's entries add up to its total.
3. A machine burst never counts as work.
4. A future date never counts as work.
5. A file with several hard-linked names is one piece of evidence.
6. None of my files is opened or changed.
7. Every entry shows the files behind it, and every diary warns that later saves erase evidence.
