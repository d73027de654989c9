# Notes

## Open questions about the spec

None.

## Rules that must always hold

1. Drift alone never makes a fish seem to turn around: between clock checks, each detection gets
   the time that a steady drift gives it, before order or speed is judged.
2. The histories are the same whichever log is read first, and however often a detection is repeated.
3. A detection is only discarded if it's isolated, and the fish couldn't have swum between it and a
   detection that was kept. The reason names that detection. So none is ever discarded if its
   station has another detection of that tag within the visit gap.
4. No isolated detection that needs an impossible speed is left in a history, and the good
   detections on either side of it survive, within the limits that README.md gives.
5. No detection vanishes: each is in exactly one visit, or in the list of discards.
6. A run never overwrites one of its inputs, or leaves histories beside another run's discards.
7. A visit is marked `disputed` exactly when the discards whose reasons name one of its detections
   number at least two, and at least as many as its own detections.

## Other rules

- One bad row stops the run before anything is saved, and the message names its file and line. That
  includes a receiver that isn't in the stations file, whether it's in a log or in a clock check.
- A row is bad unless it has a cell for each heading, even in the columns that are ignored.
- In a log or a clock file, a CR or an LF in any cell or heading makes a bad row. The message gives
  the line where that row begins and suggests a stray quote, as it does for a quote that isn't closed.
- An option that's given twice is refused, so all the clock checks have to be in one file.
- A receiver's checks are refused unless its time and the true time both rise from each to the next.
- Clock warnings come once the clock file is accepted, so they're given even if a log is then refused.
- Names and tags are compared exactly, apart from ASCII spaces around them. Headings may be in any case.
- Times are kept to the millisecond, distances to the meter, and speeds to 0.001 m/s, rounded up.
- Exactly the top speed is possible, and a silence of exactly the gap doesn't end a visit.
- Speed is judged between the stations themselves, with no allowance for how far a receiver hears.
- Two receivers at one station that hear the same ping give two detections, so neither is isolated.
- Detections at the same instant are ordered by km, then station name, then receiver name.
- A discard's reason names the kept detection before it if that's out of reach, or else the one after.
- `speed_m_s` is blank for a first visit, and for a move to another km that took no time.
- A visit is marked `outside_clock_checks` if any of its times is an estimate, or the time that the
  fish left the last visit is, since its speed is measured from then.
- A cell that a spreadsheet would run as a formula is written with a `'` before it.
- A run replaces the folder's last results. If it's cut short, histories.csv may be missing.
