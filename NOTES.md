# Notes

## Open questions about the spec

- **Which of two isolated detections is the false one?** When they rule each other out, the spec
  doesn't say. The program keeps the route with the most detections, then the one with the least
  swimming effort, and then the one with the earlier detections. For a fish that was heard only
  twice, that's a guess, so the discard names the detection that was kept in its place.
- **What if an impossible move has no isolated detection at either end?** The spec only discards
  isolated ones, so both ends are kept and the visit is marked `too_fast`.
- **Can a receiver be moved, or its clock be set back, during the season?** The spec mentions
  neither, so a receiver has one station and one clock that only runs forward. Give it a new name
  from that point on.

## Rules that must always hold

1. Drift alone never makes a fish seem to turn around: between clock checks, each detection gets
   the time that a steady drift gives it, before order or speed is judged.
2. The histories are the same whichever log is read first, and however often a detection is repeated.
3. A detection is only discarded if it's isolated, and the fish couldn't have swum between it and a
   detection that was kept. The reason names that detection.
4. No isolated detection that needs an impossible speed is left in a history, and the good
   detections on either side of it survive.
5. No detection vanishes: each is in exactly one visit, or in the list of discards.
6. A run never overwrites one of its inputs, or leaves histories beside another run's discards.
