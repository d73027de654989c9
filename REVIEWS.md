# Reviews

## 2027-01-06, at 0ec28a5, after `--tags`

One small bug. I found no wrong history, lost detection, panic or slow case.

### The bug

**An input is refused if its path goes through a symbolic link that leads out of the `--out` folder.**
That happens with `--out .` in a study's folder whose logs or tagging sheet are links to another
disk. From the project's top, after `stet build`:

    mkdir tmp/study && cp example/*.csv tmp/study && cd tmp/study
    ln -s ../../example/logs logs
    ../main --stations stations.csv --clocks clocks.csv --top-speed 2 --out . logs/*.csv

- The right answer is exit 0 and the example's two fish, as the same command gives with
  `--out results`. The logs are sound and readable, and no result would replace one. README.md keeps
  exit 2 for a wrong option or a file that can't be read, and `--out .` works without the link.
- The program exits 2 with `logs/bridge.csv: access is denied`, after telling the user to edit
  package.stet. A linked `--tags` file is refused the same way. Nothing is saved or lost.

### Gaps for the owner to decide

I saw each of these, with exit 0 and no warning. README.md or NOTES.md gives 1 to 7, so they aren't
counted as bugs. The top speed is 2 m/s throughout.

1. **A run without `--tags` deletes any unlisted.csv in `--out`, and doesn't say so.** A file of the
   user's own by that name, which held no histories, was gone afterwards.
2. **False detections can displace a good one, with no note in histories.csv.** A fish at km 0 at 00:00
   loses that detection to two at km 60, at 01:00 and 01:50. It also loses it to a single ping at
   01:00 that two receivers there heard.
3. **Of two lone detections that rule each other out, the earlier is kept, with no note.** So a false
   one at km 60 at 00:00 displaces a good one at km 0 at 01:00.
4. **A range can hide an impossible move.** Km 0, 1 and 2, a second apart, with a range of 1000 at the
   middle one, give three visits with speeds of 0 and no note.
5. **A false detection at a station that overlaps stays.** Just after the fish's last good one it isn't
   even `enclosed`, so the fish seems to have gone on to that station, as if it had passed a dam.
6. **A damaged tag is another fish.** A log that's cut inside `A69-101` gives a fish `A69-1`. A list
   has the same gap: a no-break space after a tag, or a cut inside the last one, sends the study's own
   fish to unlisted.csv. Only the summary's counts show it.
7. **An old discards.csv is accepted as a log.** With a clock 30 s fast, a discard that's read again
   confirms itself and becomes a `too_fast` visit.
8. **A log is accepted as the list.** If the list's name is forgotten, as in `--tags logs/*.csv`, the
   first log becomes the list and its detections aren't read. The example loses its visit to Bridge.

README.md's last tie-break, "the one with the earlier detections", turns out to mean the journey that
ends earlier. Km 60 at 02:00 and 04:00 is kept over km 0 at 00:00 and 05:00.

### What I tried

- 12,000 random seasons against a separate model that tries every choice of discards, with drift,
  ranges, ties, repeats and lists. With ties broken as above, the histories, the discards, what
  their reasons name, the summary and the number of warnings all agreed.
- 40 odd tags, such as formulas, quotes, control characters and byte-order marks, with each run's
  histories given back as its list. Empty, damaged and wrongly encoded lists. The edges of times, km,
  speeds and gaps. A reset clock, and ditto marks in the stations file, which were both refused.
- Results given as inputs by name, by a link and on standard input. Pipes, a log given twice, logs
  joined together, and links or folders with the results' names. No input was harmed.
- 400 runs killed at random, and 50 rounds of three runs at once. Two runs' files were never mixed.
- Ten million detections took 3.7 s. With all of them in one log they took 1.3 GB, where README.md
  says 900 MB. Two million tags took 5.4 s, a million isolated detections of one tag at 500 stations
  5.6 s, and 20,000 logs 0.4 s.
