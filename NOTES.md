# Notes

## Open questions about the spec

None.

## Rules that must always hold

1. Drift alone never makes a fish seem to turn around: between clock checks, each detection gets
   the time that a steady drift gives it, before order or speed is judged.
2. The histories are the same whichever log is read first, and however often a detection is repeated.
3. A detection is only discarded if it's isolated, and the fish couldn't have swum between it and a
   detection that was kept. The reason names that detection. So none is ever discarded if its
   station has another detection of that tag within the visit gap.
4. No isolated detection that needs an impossible speed is left in a history, and the good
   detections on either side of it survive, within the limits that README.md gives.
5. No detection vanishes: each is in exactly one visit, or in the list of discards.
6. A run never overwrites or removes one of its inputs, or leaves histories beside another run's
   discards. The list of tags is an input, and unlisted.csv holds histories if it's a file that begins
   with their heading line. A run without `--tags` removes no other unlisted.csv.
7. A visit is marked `disputed` exactly when the discards whose reasons name one of its detections
   number at least two, and at least as many as its own detections.
8. If, by the corrected times, a fish never exceeds the top speed and is only heard within range, none
   of its detections is discarded and no visit is `too_fast`.
9. A fish's visits only run at once if their stations overlap.
10. With every range 0, ranges change no result: no stations overlap, even at one km, no visit is
    `enclosed`, and the summary has no line for enclosed visits.
11. With `--tags`, each row that histories.csv would have without it appears once, unchanged: in
    histories.csv if its tag is listed, and otherwise in unlisted.csv.
12. The list of tags never changes discards.csv.
13. No input is accepted with a line break in a cell, and no log is accepted as the list.
14. A run that can't write its results leaves the old ones as they were, with no stray files.
15. A result that replaces an old one has that one's permissions, and is never more open on the way.

## Other rules

- One bad row stops the run before anything is saved, and the message names its file and line. That
  includes a receiver that isn't in the stations file, whether it's in a log or in a clock check.
- A row is bad unless it has a cell for each heading, even in the columns that are ignored.
- In any input, a CR or an LF in a cell or a heading makes a bad row. The message gives the line
  where that row begins and suggests a stray quote, as it does for a quote that isn't closed.
- An empty line isn't a row, so even in a list with one column it's skipped, and isn't a blank tag.
- A list with a `receiver` and a `time` column is said to look like a log, even if it has no `tag`
  column or has a bad row below its headings.
- The list is read after the clock checks and before the logs, so a mistake in it is found promptly.
- An option that's given twice is refused, so all the clock checks have to be in one file.
- A receiver's checks are refused unless its time and the true time both rise from each to the next.
- Clock warnings come once the clock file is accepted, so they're given even if a log is then refused.
- Names and tags are compared exactly, apart from ASCII spaces around them. Headings may be in any case.
- Times are kept to the millisecond, distances to the meter, and speeds to 0.001 m/s, rounded up.
- Exactly the top speed is possible, and a silence of exactly the gap doesn't end a visit.
- A blank `range_m` takes the value of `--range` before it's compared with the station's other rows.
- A range is written as an integer, so `300.0` and `3e2` are refused.
- The summary counts enclosed visits if any station's range is above 0, even one that heard nothing.
- Two receivers at one station that hear the same ping give two detections, so neither is isolated.
- Detections at the same instant are ordered by km, then station name, then receiver name.
- A discard's reason names the kept detection before it if that's out of reach, or else the one after.
- `speed_m_s` is blank for a first visit, a move between stations that overlap, and a move of some
  distance that took no time. It's 0 for a return to the same station, or if two ranges just touch.
- A visit is marked `outside_clock_checks` if any of its times is an estimate, or that of the fish's
  last kept detection before it is, since its speed is measured from then.
- A cell that a spreadsheet would run as a formula is written with a `'` before it.
- A cell in the list that has such a `'` names its tag both with the mark and without, so that old
  histories list the fish that they hold. It counts as one listed tag, which is heard if either is.
- A run replaces the folder's last results. If it's cut short once they're all written, histories.csv
  may be missing, and then unlisted.csv may be too.
- A failure's message says that the old histories are gone if this run removed a histories.csv or an
  unlisted.csv. It says that they may be gone if a removal failed and the disk won't tell.
- An input that's one of the `--out` folder's drafts is refused with exit 2, as a result would be.
- Histories take the place of a link, a pipe or an empty folder by their name, and get the permissions
  of the file that a link led to. discards.csv only replaces a file that the user may write. Anything
  that can't be replaced by these rules is exit 3, with nothing changed.
- A run without `--tags` leaves an unlisted.csv that's a link, a folder or a pipe, or that the user may
  not read, with the same warning as for a file of the user's own. Any other failure to read it is exit 3.
- That warning comes once the results are saved, so a run that fails doesn't give it.
