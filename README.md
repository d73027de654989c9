# Fish Passage History Builder

`fish-passage` merges river receiver logs into a travel history for each tagged fish. It corrects
each receiver's clock, discards isolated detections that would need an impossible speed, and lists
which stations each fish passed and when.

## Build and run

    stet release -o out/fish-passage
    out/fish-passage --stations example/stations.csv --clocks example/clocks.csv \
      --top-speed 2 --out tmp/results example/logs/*.csv

`--top-speed` is in meters per second over the ground, so allow for the current. `--visit-gap` is the
longest silence within a visit, such as `30m`, and is `1h` unless you give it.

The exit code is 1 for a mistake in an input, 2 for a wrong option or a file that can't be read, and
3 if the results can't be saved. Ten million detections take about 3 seconds and 800 MB.

## What goes in

Each input is a UTF-8 CSV file with these headings, in any order. Other columns are ignored.

| File | Columns | A row for each |
|-|-|-|
| `--stations` | `station`, `km`, `receiver` | receiver. A station may have several |
| `--clocks` | `receiver`, `receiver_time`, `true_time` | clock check. A receiver that heard anything needs at least one |
| the logs | `receiver`, `time`, `tag` | detection, in any order and in any of the logs |

Times look like `2026-05-01 06:30:00`. They may have a fraction and an offset such as `-08:00`, and
are in UTC without one. `km` is the distance along the river from any one point.

## What comes out

The `--out` folder gets two files, sorted by tag and then by time, with times in UTC.

**histories.csv** has a row for each visit. `speed_m_s` is the speed since the last visit ended.

    tag,visit,station,km,arrived,departed,detections,speed_m_s,notes
    A69-101,1,Estuary,0,2026-05-10T20:00:00.000Z,2026-05-10T20:02:00.000Z,2,,
    A69-101,2,Bridge,4,2026-05-11T00:00:00.000Z,2026-05-11T00:00:00.000Z,1,0.281,
    A69-101,3,Weir,4.5,2026-05-11T00:12:00.500Z,2026-05-11T00:12:00.500Z,1,0.694,
    A69-101,4,Lake,60,2026-05-13T06:00:00.000Z,2026-05-13T06:30:00.000Z,2,0.287,
    A69-102,1,Estuary,0,2026-05-12T08:00:00.000Z,2026-05-12T08:00:00.000Z,1,,

**discards.csv** has a row for each discarded detection, with its receiver, its logged and corrected
times, and a reason such as this one:

    isolated: 56 km from Bridge at 2026-05-11T00:00:00.000Z in 300 s needs 186.667 m/s (top speed 2 m/s)

`notes` says `too_fast` if the move to a visit is impossible but has no isolated detection to blame,
and `outside_clock_checks` if the row depends on a time that's only an estimate.

## The rules

- **Clocks** are corrected first. Drift is steady from each check to the next. Before the first check
  and after the last, a clock keeps its average rate between those two, and with only one check it
  keeps that check's offset. Such times are estimates.
- **Repeats** of the same tag, receiver and time count once, so downloads may overlap.
- **A visit** ends when the fish is heard at another station, or after a silence longer than the gap.
- **A detection is isolated** if, before anything is discarded, it would make a visit all by itself.
- **Discards** are the fewest isolated detections that leave no impossible move to or from an
  isolated one. If there's a choice, the journey with the least effort is kept, where each move
  counts its distance times its speed. Visits are then made from what's left.

## What's proved, and what's tested

Proved, for every input:

- Between two clock checks, a corrected time is the nearest millisecond to what steady drift gives.
  Correcting a clock never swaps two of its detections, even outside the checks.
- A fish's history depends only on which detections it has, and not on their order or repeats.
- Each of those detections is in exactly one visit or one discard, and visits end just as the rule says.
- Only isolated detections are discarded, as few as possible, and each with a kept detection that the
  fish couldn't have swum to or from. No impossible move is left with an isolated detection at either end.
- If a possible journey has isolated false detections scattered through it, each out of reach of a
  good detection on both sides, then all the false ones are discarded and all the good ones survive.

Those proofs take as given the program's own tests of "isolated" and, for "as few as possible", of
which moves may stand. Those two are only checked against a model that tries every choice of
discards, as is the choice by least effort. These are also only tested: reading the files, giving
each detection its receiver's clock and place, filing it by tag, the wording and order of the
output, and saving it safely. test/season.py checks that the built program recovers a simulated
season from 800,000 detections.
