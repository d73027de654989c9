# Reviews

## 2027-01-06, at 0ec28a5, after `--tags`

One small bug. I found no wrong history, lost detection, panic or slow case.

### The bug

**An input is refused if its path goes through a symbolic link that leads out of the `--out` folder.**
That happens with `--out .` in a study's folder whose logs or tagging sheet are links to another
disk. From the project's top, after `stet build`:

    mkdir tmp/study && cp example/*.csv tmp/study && cd tmp/study
    ln -s ../../example/logs logs
    ../main --stations stations.csv --clocks clocks.csv --top-speed 2 --out . logs/*.csv

- The right answer is exit 0 and the example's two fish, as the same command gives with
  `--out results`. The logs are sound and readable, and no result would replace one. README.md keeps
  exit 2 for a wrong option or a file that can't be read, and `--out .` works without the link.
- The program exits 2 with `logs/bridge.csv: access is denied`, after telling the user to edit
  package.stet. A linked `--tags` file is refused the same way. Nothing is saved or lost.

### Gaps for the owner to decide

I saw each of these, with exit 0 and no warning. README.md or NOTES.md gives 1 to 7, so they aren't
counted as bugs. The top speed is 2 m/s throughout.

1. **A run without `--tags` deletes any unlisted.csv in `--out`, and doesn't say so.** A file of the
   user's own by that name, which held no histories, was gone afterwards.
2. **False detections can displace a good one, with no note in histories.csv.** A fish at km 0 at 00:00
   loses that detection to two at km 60, at 01:00 and 01:50. It also loses it to a single ping at
   01:00 that two receivers there heard.
3. **Of two lone detections that rule each other out, the earlier is kept, with no note.** So a false
   one at km 60 at 00:00 displaces a good one at km 0 at 01:00.
4. **A range can hide an impossible move.** Km 0, 1 and 2, a second apart, with a range of 1000 at the
   middle one, give three visits with speeds of 0 and no note.
5. **A false detection at a station that overlaps stays.** Just after the fish's last good one it isn't
   even `enclosed`, so the fish seems to have gone on to that station, as if it had passed a dam.
6. **A damaged tag is another fish.** A log that's cut inside `A69-101` gives a fish `A69-1`. A list
   has the same gap: a no-break space after a tag, or a cut inside the last one, sends the study's own
   fish to unlisted.csv. Only the summary's counts show it.
7. **An old discards.csv is accepted as a log.** With a clock 30 s fast, a discard that's read again
   confirms itself and becomes a `too_fast` visit.
8. **A log is accepted as the list.** If the list's name is forgotten, as in `--tags logs/*.csv`, the
   first log becomes the list and its detections aren't read. The example loses its visit to Bridge.

README.md's last tie-break, "the one with the earlier detections", turns out to mean the journey that
ends earlier. Km 60 at 02:00 and 04:00 is kept over km 0 at 00:00 and 05:00.

### What I tried

- 12,000 random seasons against a separate model that tries every choice of discards, with drift,
  ranges, ties, repeats and lists. With ties broken as above, the histories, the discards, what
  their reasons name, the summary and the number of warnings all agreed.
- 40 odd tags, such as formulas, quotes, control characters and byte-order marks, with each run's
  histories given back as its list. Empty, damaged and wrongly encoded lists. The edges of times, km,
  speeds and gaps. A reset clock, and ditto marks in the stations file, which were both refused.
- Results given as inputs by name, by a link and on standard input. Pipes, a log given twice, logs
  joined together, and links or folders with the results' names. No input was harmed.
- 400 runs killed at random, and 50 rounds of three runs at once. Two runs' files were never mixed.
- Ten million detections took 3.7 s. With all of them in one log they took 1.3 GB, where README.md
  says 900 MB. Two million tags took 5.4 s, a million isolated detections of one tag at 500 stations
  5.6 s, and 20,000 logs 0.4 s.

## 2027-01-06, at 5403376, a second look at the same code

One more small bug, and a way for the stations file to give a wrong history, which is gap 1 below.
I found no panic or slow case.

### The bug

**Running again makes private histories readable by everyone.** From the project's top, after
`stet build`, with the usual umask of 022:

    run() { tmp/main --stations example/stations.csv --clocks example/clocks.csv --top-speed 2 \
      --tags example/logs/bridge.csv --out tmp/results example/logs/*.csv; }
    run; chmod 600 tmp/results/*; run; ls -l tmp/results

- The right answer is that all three files stay private. No page gives a rule for this, but the user
  chose who may see where the fish are, and only asked for new results.
- The program exits 0 with no warning. discards.csv is still `-rw-------`, but histories.csv and
  unlisted.csv are now `-rw-r--r--`. It only matters if other users can reach the folder.

### Gaps for the owner to decide

Each follows from a rule that's written down, so they aren't counted as bugs. All but the last give
exit 0 and no warning. The top speed is 2 m/s, and dates are in 2026.

1. **Ditto marks in the stations file can put a receiver at the wrong station.** With this file, a
   fish that R3 heard at Lake is reported at Bridge, 56 km away, with no note:

       station,km,model,receiver
       Estuary,0,VR2W,R1
       Bridge,4,",R2
       Lake,60,",R3

   It needs R2 to have no clock check and no detections, as when it was lost. Otherwise the run is
   refused, as the first review saw. The ticket on ditto marks left the stations file as it was.
2. **A check that's an hour out gets no warning if the checks are over 41 days apart.** A fish passes
   km 0, 4 and 4.5 on May 1, at 00:00, 01:00 and 01:10. The clock at km 4 is right, and is checked on
   March 1 and June 1, but June's true time is written in summer time. The history goes 0, 4.5, 4, with
   no note, so the fish seems to turn around.
3. **Two checks close together set the rate for the whole season.** If that clock's only checks are five
   minutes apart on April 1, and it's read one second low at the second, the same detection moves by
   2 h 25 min and the fish turns around again. If its only check has the wrong month, the detection
   moves by 30 days. Both get just `outside_clock_checks`, as a good estimate does.
4. **One ping in two exports can confirm itself.** A false one at km 60 at 00:30:00.400 is discarded,
   between good ones at km 0 at 00:00 and km 4 at 01:00. Add a log that has it in whole seconds, and it
   stays, as `disputed`, while both good ones are discarded.
5. **A longer `--visit-gap` can discard a good journey.** Km 0, 4 and 4.5 at 00:00, 02:00 and 03:00 survive
   false ones at km 60 at 01:00 and 06:00. With `24h`, only the false two are kept, as `disputed`.
   `--help` only says that the gap ends a visit.
6. **A save that fails has already deleted the last histories.** With writes refused by a limit on file
   size, the run exits 3 and only the old discards.csv is left. The message says that the results
   weren't saved, but not that the old ones are gone.

### What I tried

- 23 ways to write a time, with offsets, leap seconds and long fractions, and 16 ways to write a km.
  Dates decades outside the checks. CR and mixed line ends, NULs, Ctrl-Z, Latin-1 and spaces by quotes.
- Paths with dashes, `..`, `=` or bytes that aren't UTF-8. A linked `--out`, one results folder inside
  another, hard-linked backups, a held lock, a log that goes away during the run, and a full output.
- Ten million detections in one log of over 4 GB took 7.5 s and 4.8 GB. Five million of one tag at 300
  stations that all overlap took 4.8 s, and a million clock checks 3.5 s. Each of these took under 2 s:
  50,000 stations, 20,000 detections at one instant, 16,384 columns, and tags of several megabytes.
