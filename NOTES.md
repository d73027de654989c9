# Notes

## Open questions about the spec

None.

## Rules that must always hold

1. Drift alone never makes a fish seem to turn around: between clock checks, each detection gets
   the time that a steady drift gives it, before order or speed is judged.
2. The histories are the same whichever log is read first, and however often a detection is repeated.
3. A detection is only discarded if it's isolated, and the fish couldn't have swum between it and a
   kept detection, which the reason names. No isolated detection that needs an impossible speed is left
   in a history, and the good ones on either side survive, within the limits that README.md gives.
4. If, by the corrected times, a fish never exceeds the top speed and is only heard within range, none
   of its detections is discarded and no visit is `too_fast`.
5. No detection vanishes: each is in exactly one visit, or in the list of discards.
6. A visit is marked `disputed` exactly when the discards whose reasons name one of its detections
   number at least two, and at least as many as its own detections.
7. A fish's visits only run at once if their stations overlap. Stations with no range never overlap
   each other, even at one km.
8. The list of tags only chooses the file for each row of the histories: histories.csv if its tag is
   listed, and otherwise unlisted.csv. It never changes, drops or repeats a row, or changes discards.csv.
9. No input is accepted with a line break in a cell, and no log is accepted as the list.
10. A run never overwrites or removes one of its inputs, which include the list. Without `--tags`, it only
    removes an unlisted.csv that holds histories, which is a file that begins with their heading line.
11. A run never leaves histories, listed or not, beside another run's discards. If it can't write its
    results, it leaves the old ones as they were, with no stray files.
12. A result that replaces an old one has that one's permissions, and is never more open on the way.

## Other rules

### Reading

- An option that's given twice is refused, so all the clock checks have to be in one file.
- The stations are read first, then the clock checks, the list and the logs. Clock warnings come as soon
  as the checks are accepted, so they're given even if a later file is refused.
- One bad row stops the run before anything is saved, and the message names its file and the line where
  it begins. A line break in a cell, or a quote that isn't closed, gets a hint about stray quotes.
- A row is bad unless it has a cell for each heading, even in the columns that are ignored. So is a row
  of a log or a clock check whose receiver isn't in the stations file.
- An empty line isn't a row, so even in a list with one column it's skipped, and isn't a blank tag.
- Names and tags are compared exactly, apart from ASCII spaces around them. Headings may be in any case.
- A list is said to look like a log even if it has no `tag` column, or has a bad row below its headings.
- A receiver's checks are refused unless its time and the true time both rise from each to the next.
- A range is written as an integer, so `300.0` and `3e2` are refused. A blank one takes the value of
  `--range` before it's compared with the station's other rows.

### Histories

- Times are kept to the millisecond, distances to the meter, and speeds to 0.001 m/s, rounded up.
  Exactly the top speed is possible.
- Detections at the same instant are ordered by km, then station name, then receiver name.
- A discard's reason names the kept detection before it if that's out of reach, or else the one after.
- `speed_m_s` is also blank for a first visit, and for a move of some distance that took no time. It's 0
  for a return to the same station, or if two ranges just touch.
- A visit is marked `outside_clock_checks` if any of its times is an estimate, or that of the fish's
  last kept detection before it is, since its speed is measured from then.
- A cell that a spreadsheet would run as a formula is written with a `'` before it. In the list, such a
  cell names its tag both with the mark and without, so that old histories list the fish that they
  hold. It counts as one listed tag, which is heard if either is.

### Saving

- An input that's one of the `--out` folder's drafts is refused with exit 2, as a result would be.
- Histories take the place of a link, a pipe or an empty folder by their name, and get the permissions
  of the file that a link led to. discards.csv only replaces a file that the user may write. Anything
  that can't be replaced by these rules is exit 3, with nothing changed.
- A failure's message says that the old histories are gone if this run removed a histories.csv or an
  unlisted.csv. It says that they may be gone if a removal failed and the disk won't tell.
- Without `--tags`, an unlisted.csv that the user may not read stays, with the usual warning. Any other
  failure to read it is exit 3. The warning comes once the results are saved, so a run that fails
  doesn't give it.
