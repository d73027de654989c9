# Fish Passage History Builder

Fisheries biologists put coded tags in fish, and moor receivers along a river to log each tag that they
hear. After the season, `fish-passage` merges those logs into a travel history for each fish, which shows
the stations that it passed and when. It first corrects each receiver's clock for drift. Then it discards
the isolated detections that would need an impossible speed, and records the reason for each.

## Try it

The folder example/ has a small season, with two fish and four stations. Run these commands from the top
of the project to build the program and make the histories:

    stet release -o out/fish-passage
    out/fish-passage --stations example/stations.csv --clocks example/clocks.csv \
      --top-speed 2 --out tmp/results example/logs/*.csv

The program prints this summary:

    Fish: 2
    Detections: 7 kept, 1 discarded, 0 repeated
    Visits: 5, with 0 marked too_fast, 0 marked disputed and 0 marked outside_clock_checks

It writes a row for each visit to a station in tmp/results/histories.csv:

    tag,visit,station,km,arrived,departed,detections,speed_m_s,notes
    A69-101,1,Estuary,0,2026-05-10T20:00:00.000Z,2026-05-10T20:02:00.000Z,2,,
    A69-101,2,Bridge,4,2026-05-11T00:00:00.000Z,2026-05-11T00:00:00.000Z,1,0.281,
    A69-101,3,Weir,4.5,2026-05-11T00:12:00.500Z,2026-05-11T00:12:00.500Z,1,0.694,
    A69-101,4,Lake,60,2026-05-13T06:00:00.000Z,2026-05-13T06:30:00.000Z,2,0.287,
    A69-102,1,Estuary,0,2026-05-12T08:00:00.000Z,2026-05-12T08:00:00.000Z,1,,

By the receivers' own clocks, A69-101 reached Weir before Bridge, so it seemed to turn around. The
corrected times show that it didn't. The receiver at Lake also logged it between those two stations, which
is impossible, so that detection is in tmp/results/discards.csv with this reason:

    isolated: 56 km from Bridge at 2026-05-11T00:00:00.000Z in 300 s needs 186.667 m/s (top speed 2 m/s)

## Run it on your own season

Name your logs on the command line, with these options. The first four are required.

| Option | What it gives |
|-|-|
| `--stations FILE` | This file says where each station and its receivers are. |
| `--clocks FILE` | This file pairs each receiver's time with the true time. |
| `--top-speed M/S` | This is the fastest that a fish can travel, in meters per second over the ground, so allow for the current. |
| `--out FOLDER` | The results go in this folder, and replace its last ones. |
| `--visit-gap TIME` | This is the longest silence within a visit, such as `30m`. It's `1h` unless you give it. It also decides which detections are isolated. |
| `--range METERS` | This is how far a station hears, in whole meters from 0 to 100000. It's 0 unless you give it. |
| `--tags FILE` | This file lists the study's own tags, to keep their histories apart from garbled codes and other studies' fish. |

The exit code is 1 for a mistake in an input, 2 for a wrong option or a file that can't be read, and
3 if the results can't be saved.

Ten million detections take 3 to 4 seconds, or about 10 if they're all isolated. It takes longer if
hundreds of stations hear one tag by turns. Memory grows with the largest log. Ten million detections in
one log took 1.0 to 1.3 GB, and 2.7 GB when each was a visit by itself.

### What goes in

Each input is a UTF-8 CSV file with these headings, in any order. Other columns are ignored.

| File | Columns | A row for each |
|-|-|-|
| `--stations` | `station`, `km`, `receiver` and, if you like, `range_m` | receiver. A station may have several |
| `--clocks` | `receiver`, `receiver_time`, `true_time` | clock check. A receiver that heard anything needs at least one |
| `--tags`, if you like | `tag` | tag of the study's. A tag may be repeated, and there may be no rows |
| the logs | `receiver`, `time`, `tag` | detection, in any order and in any of the logs |

Times look like `2026-05-01 06:30:00`. They may have a fraction and an offset such as `-08:00`, and
are in UTC without one. `km` is the distance along the river from any one point. `range_m`
overrides `--range` unless it's blank, and all of a station's rows have to give it the same range.

The tagging sheet will do as the list of tags, and so will last season's histories, as long as this
run's results won't replace them. A list that has both a `receiver` and a `time` column is refused,
since it looks like a log, as when the list's name is left out of `--tags logs/*.csv`. If your tagging
sheet has both, rename one.

An input is refused if any cell or heading has a line break in it, since a stray `"`, such as a ditto
mark, would hide the rows down to the next one.

### What comes out

The `--out` folder gets two files, or three with `--tags`. They're sorted by tag and then by time,
with times in UTC.

**histories.csv** has a row for each visit, in order of their first detections. The move to a visit
is measured from the fish's last kept detection before it, whichever visit that's in. `speed_m_s` is
that move's speed, and is blank if the two stations overlap.

With `--tags`, histories.csv has only the listed tags, and **unlisted.csv** has the other tags'
histories, with the same columns, to pass on to their owners. Either may have only its headings.

**discards.csv** has a row for each discarded detection of any tag, listed or not, with its receiver,
its logged and corrected times, and the reason.

The column `notes` may have these words, in this order. A discard can only have the last.

- `too_fast` means that the move to this visit is impossible, but has no isolated detection to blame.
- `disputed` means that the discards whose reasons name one of this visit's detections number at least
  two, and at least as many as its own detections. The visit may be what's false, so look at those discards.
- `enclosed` means that another visit of this fish arrived strictly earlier and departed strictly later.
  The fish may only have been heard from there, and never have passed this station.
- `outside_clock_checks` means that the row depends on a time that's only an estimate.

If any station's range is above 0, the summary has a fourth line, such as `Enclosed visits: 1`.

With `--tags`, `Detections` counts every tag, while `Fish`, `Visits` and `Enclosed visits` count only
what's in histories.csv. One more line comes last:

    Tags: 2 listed but not heard, 1 heard but not listed

## The rules

- **Clocks** are corrected first. Drift is steady from each check to the next. Before the first check
  and after the last, a clock keeps its average rate between those two, and with only one check it
  keeps that check's offset. Such times are estimates.
- **A warning** goes to standard error if a clock gains or loses, from one check to the next, more
  than 60 seconds plus a thousandth of the true time between them, as when a check has the wrong
  month. There's a line for each such pair, by receiver name and then time, with both true times and
  the seconds gained or lost. The checks are still used, and the exit code is the same.
- **Repeats** of the same tag, receiver and time count once, so downloads may overlap.
- **The distance** between two stations is the difference in km less both ranges, and never below 0.
  Every speed, effort and reason uses it. The `km` columns give the stations' own places.
- **Two different stations overlap** if they're less than their two ranges apart.
- **A visit** ends after a silence at its own station that's longer than the gap, or at a kept
  detection at another station that doesn't overlap its own. So visits may run at once.
- **A detection is isolated** if, before anything is discarded, its station has no other detection of
  that tag within the gap, whatever other stations heard in between. Exactly the gap is within it.
- **Discards** are the fewest isolated detections that leave no impossible move to or from an
  isolated one. If there's a choice, the journey with the least effort is kept, where each move
  counts its distance times its speed. Visits are then made from what's left.

## Limits

### False detections

- **Between two lone detections that rule each other out, the choice is a guess.** The journey with
  the most detections is kept, then the one with the least effort, and then the one that ends earlier,
  even if the other began earlier. The discard names the detection that was kept in its place.
- **False detections can confirm each other.** Two at one station within the gap aren't isolated,
  even if they're one ping that two receivers heard. They stay, and outweigh any number of isolated
  good ones that are out of their reach. Isolated false ones that agree with each other can also
  displace good ones, if there are as many of them. `disputed` shows some of these cases, but a visit
  that only one discard names has no such note.
- **One ping in two exports can confirm itself,** if one has its fraction of a second and the other
  doesn't. The times differ, so they count as two detections, and neither is isolated.
- **A longer `--visit-gap` can discard a good journey,** since it makes fewer detections isolated. Two
  false ones at one station, five hours apart, confirm each other with `--visit-gap 5h`. They then
  outweigh the isolated good ones that are out of their reach.
- **An impossible move stands if neither end is isolated,** and is marked `too_fast`. Two stations
  that hear a fish by turns give a run of such visits, if their ranges are set too short.
- **Only moves between consecutive kept detections are judged.** So a detection at a station with a
  range can link two that are out of each other's reach, as if the fish had crossed that range in no
  time. All three are then kept with no `too_fast`, even if one of them is false.
- **A false detection can stay because its station overlaps the one where the fish is.** The distance
  between the two is 0, so no move between them is impossible.

### Clocks

- **A receiver has one station, and one clock that only runs forward.** If it's moved or its clock is
  reset, give it a new name from then on.
- **A wrong clock check may get no warning.** One that's an hour out, as with summer time, gets none if
  the checks are 41 days or more apart. A lone check never gets one, however wrong it is.
- **If a receiver's only checks are close together, they set its rate for the season.** So a clock that's
  misread by a second can move a later detection by hours, with no sign but `outside_clock_checks`.

### Inputs

- **There's no warning** for a log that's cut short inside its last tag, or for a no-break space
  beside a tag. Each makes a new fish. Nor is there one for an old discards.csv that's given as a log.
  Its times are corrected twice, so a false detection can confirm itself.
- **A no-break space or a cut in the list of tags sends a study's fish to unlisted.csv,** since the
  damaged tag no longer matches. Only the summary's counts show it.
- **An input is refused, with exit 2, if its path goes through a symbolic link that leads out of the
  `--out` folder.** That can happen with `--out .`, if the logs are linked from another disk. Another
  folder works, such as `--out results`.

## How the results are saved

A run replaces the folder's last results, and each new one keeps the permissions of the old one. They're
first written as hidden drafts, such as `.fish-passage-draft-histories.csv`, which are never more open
than that. So the disk needs room for the old results and the new at once. If a draft can't be written,
the exit code is 3, and the old results stay as they were.

If a run is killed, or fails as it puts the drafts in place, histories may be missing, but they never
lie beside another run's discards. A failure's message then says that the old histories are gone. The
next run removes any drafts that were left.

A run with `--tags` replaces any unlisted.csv in the folder. A run without removes it only if it begins
with the histories' heading line, byte for byte, since old histories wouldn't belong with the new
results. Anything else by that name stays, including any symbolic link, with a warning on standard
error, or with none if it's one of the run's inputs.

Saving has two limits:

- **An old unlisted.csv is only known by its heading line.** So without `--tags`, old histories stay if
  their headings were edited, even by a spreadsheet that only changed the line's end. And a file of your
  own with those very headings is removed.
- **A result with no old file gets the usual permissions,** even if that file was private until a run
  without `--tags`, or one that was cut short, removed it. To be sure, make the folder private. And if
  you may not give a new result the old one's group or access list, its permissions are narrowed.

## What's proved, and what's tested

The compiler proves these statements for every input, as long as the run doesn't crash or run out of
memory. What's only tested comes after them.

**Reading**

- Every row of every log that's named becomes a detection of its own tag, with the station, km and
  range of its own receiver, and timed by that receiver's checks and no others. No detection is made up.
- A log is accepted, whatever was read before it, if it's valid CSV with its three columns and no line
  break in a cell, and each row has a tag, a receiver with a clock check, and a time that can be read
  and corrected.
- No input is accepted with a line break in any cell, even in a heading.
- histories.csv, unlisted.csv and discards.csv are the same to the byte whichever log is read first,
  whichever log a row is in, and however often it's repeated.

**Clocks**

- Between two checks, a corrected time is the nearest millisecond to what steady drift gives. Outside
  them, it's the estimate that the rules describe. A receiver's checks only count as contradicting
  each other if no clock that runs forward could give them.
- Correcting a clock never swaps two of its detections, even outside the checks. Nor are two
  receivers' detections swapped, if both are within their checks, both clocks drift steadily, and a
  whole millisecond of true time lies between them. That takes the logged times and the checks as
  exact, so logs in whole seconds can't be trusted to order detections less than a second apart.

**Histories**

- Each of a fish's detections is in exactly one visit or one discard, and visits end just as the rule says.
  They're in order of their first detections, and each one's move is from the kept detection before that.
- A fish's visits only run at once if their stations overlap.
- If, by the corrected times, a fish never exceeds the top speed and is only heard within range, none
  of its detections is discarded, and no visit is found to be `too_fast`.
- A detection is never discarded if its station has another detection of that tag within the gap.
  Each discard has a kept detection that the fish couldn't have swum to or from. No smaller set of
  discards would keep the rules.
- No impossible move is left with an isolated detection at either end.
- A visit is found to be `too_fast` exactly when the move to it is impossible, and `disputed` or
  `enclosed` exactly when its rule above says.

**Good detections survive**

Two detections are *in reach* if the fish could have swum from one to the other. Suppose that a fish's
good detections are all in reach of each other, and its false ones are all isolated. Then every false
one is discarded and every good one survives, in either of these cases:

- Each false one comes directly between two good ones, and is out of reach of both.
- The good ones outvote the false ones, wherever those fall. That is, every group of one or more false
  ones that are in reach of each other has more good detections against it than it has members, or has
  one against it that isn't isolated. A good one is against a group if it's out of reach of any member.
  So if a fish has one false detection, two good ones against it are enough. If it has two, three
  against each are enough.

With ranges, two detections also count as in reach, for this vote, if possible moves lead from one to
the other by way of detections in between.

**The list of tags**

- A list is accepted if it's valid CSV with one `tag` column, no line break in a cell and no blank
  tag, unless it has both a `receiver` and a `time` column. One with a blank tag never is.
- No list is accepted with both of those columns, so no file that would be accepted as a log is
  accepted as the list.
- A tag is listed if a row of the file that `--tags` names has it, either as it was logged or in its
  form for spreadsheets, and no other tag is. It's only tested that this form is what histories.csv
  has: the same tag, with a `'` if a spreadsheet would run it.
- Each row that histories.csv would have without `--tags` appears once, unchanged and in the same
  order: in histories.csv if its tag is listed, and otherwise in unlisted.csv. They have no other rows.
- The list never changes discards.csv.

**Saving**

- Nothing is saved until each input, including the list, has been found not to be a result that the
  run will write, or a draft.
- No old result is removed or replaced until every new one has been written in full as a draft, and synced.
- Without `--tags`, unlisted.csv is only removed if it was found not to be an input, and to begin with
  the histories' heading line.
- The old histories.csv is removed first, and then unlisted.csv, if there's a list or it was found to be
  such a file. Then the drafts become discards.csv, unlisted.csv (only if there's a list) and
  histories.csv, in that order. Apart from the drafts, no other file is saved or removed.

### What's only tested

Good detections that are isolated may be discarded if they don't outvote the false ones, if a false
one isn't isolated, or if the good ones themselves need more than the top speed. The proofs take the
CSV library's claims as given. These statements are tested, but not proved:

- The named files can be opened, and a run with sound inputs goes on to save its results in the `--out`
  folder, under those three names.
- A cell's text is turned into the right time, km or range, including a blank range, and the options
  into the right top speed, gap and range.
- With every range 0, no visit is `enclosed`, and the results are as if no range had been given.
- Sound stations and clock checks are accepted, and each mistake gets the right message and exit code.
- Clock checks get a warning just when the rule says.
- The journey with the least effort is chosen, and ties are settled as the limits say. Each reason names
  the right kept detection, and detections at one instant are put in a fixed order.
- An impossible move that stands always begins a visit, so it's always marked `too_fast`.
- The visits and discards are written as the right rows, with their times, speeds, notes and reasons,
  and the summary counts them correctly. That includes finding which rows are `outside_clock_checks`.
- A long run of isolated detections is judged promptly.
- A run without `--tags` does find an old unlisted.csv, and warns of one that it leaves.
- The order of saving is enough when a run is killed, the disk fails or two runs overlap.
- A failed save leaves no drafts, and says when the old histories are gone.
- The results and their drafts have the right permissions.

src/model.tests compares the files and the summary, whole, with a model that tries every choice of
discards. It draws receivers with one to four checks, times outside the checks, drifts that need
rounding, logs that overlap and lists of tags, each with ranges and without. test/season.py checks
that the built program recovers a simulated season from 800,000 detections, and divides it by a
tagging sheet. test/dam.py checks that it recovers 300 fish that pass stations which overlap.
The tests in src/command/ run the whole command on a simulated machine, whose disk can fail.

To check all of this yourself, run `stet prove --thorough`, and then `stet test --thorough --scripts`.
