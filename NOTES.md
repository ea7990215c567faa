# Notes
There are no open questions.

## What must always hold
1. A strip where we saw nothing still counts as ground that we searched.
2. Time when an observer couldn't see adds no ground on that side, and no animals either.
3. A photographed count replaces my guess. It's never added to it, and never corrected again.
4. A photograph of nothing never counts as a herd seen, and such photographs can't by themselves
   correct a guess.
5. A block with too few strips gets no error range, and the report tells me why.
6. An error range doesn't claim more certainty than the strips and photographs give, so it always
   allows for herds missed in a zone with few sightings. Where it's likely to be too narrow, the
   report says so.
7. A strip gets into an estimate only when both sides have been signed off since they last changed,
   and a closed block stays as it is until someone reopens it.
8. Nothing that the server has confirmed is lost.
9. No line that was waiting behind a refused one changes anything.
10. A total counts each of its blocks exactly once, and never disagrees with their own reports. Its
    figure is the sum of theirs, and neither end of its range is below that end of any of theirs.
11. A rise or fall is declared only when its printed range excludes 0%.
12. A census never lists a name that doesn't exist, and a whole always follows its parts' current
    lists.

## Other rules that a caller would notice
### Calls and limits
- Capitals and extra spaces make no difference. A name is 1 to 40 of a-z, 0-9, `-`, `_` and `.`.
- A height is 10 to 10,000 ft, a width up to 5,000 m, a strip up to 1,000 km and 360:00, a zone up to
  1,000,000 km2, and a herd up to 1,000,000. A photograph may show 0 inside the markers.
- The server holds 10,000 blocks, and never removes one. A block holds 50 zones, 200 flights, 1,000
  strips and 200 species, counting those whose sightings were removed. A strip holds 100 blind
  periods and 1,000 sightings. One more of any of these is `full`, and so is the 1,001st census.
- The server hangs up in each of these cases, with a `BYE` and no `ERR`, whether or not other lines
  are waiting:
  - on something that isn't a command, if it hasn't yet accepted a line of that call;
  - on a line of over 4,096 bytes;
  - after 30 minutes of silence;
  - 5 minutes into a line that has no ending yet, even if it's one space, with the same `BYE` as for
    silence, and without taking that line;
  - when it can't save a line; and
  - when it's stopping, or has no room for another call.

### Strips and zones
- A blind period includes its first second and not its end. A sighting at the strip's very end is in
  its last second. Whichever of a clashing sighting and blind period comes second is refused.
- A track or heights undo both sign-offs even if they're typed as they were, though `done` keeps
  them. A blind period that's already there undoes nothing, and nor does fixing a zone or a flight.
- Any caller may sign off either side by naming it. Another call's photograph, track or heights don't
  get a plain `done` refused. If other calls have changed both sides, the refusal names both.
- A strip that was saved before sides were signed off has both if it was finished, or else neither.
- A strip that's dropped and entered again is a new one, whose sightings count from 1.
- If a strip is dropped while someone is entering it, their answers are refused until they `leave`,
  even if another strip has taken its name.
- A zone that has strips can't be dropped, and a block with no zones can't be closed.

### Reports
- A strip with both sides blind throughout is reported as left out. It's in neither its zone's first
  line nor the number that were "too blind to count toward the five".
- A zone with no searched ground is left out of the estimates, and the report says so.
- A zone may have more ground searched than it has, as when it's flown again. The report points it out.
- Warnings about zones with few sightings come in zone order, after the one on the largest herds and
  before the observers' lines, with or without a range. The allowance isn't rounded for them.
- A strip's own lines number and count all of its sightings, even those photographed as 0. A guess
  that a correction brings down to no animals is still a sighting everywhere.
- Among zones with too few strips, the next flight goes to the one with the least share of its ground
  searched, and then to the largest. So it does among all zones if nothing was seen.
- For the thirty, a zone's largest strip is the one that searched most ground, even if it was too
  blind to count. The line on strips that were too small counts only clear ones. It's the last of its
  zone's cautions, and is there with or without ranges, in totals and comparisons too.

### Censuses, totals and comparisons
- A census keeps its blocks in the order given, and replies name them in that order, the old census's
  first.
- A list is refused for the first of these: more than 50 names, a name that's typed twice, a name that
  doesn't exist, a second level, more than 50 blocks with any repeats counted, and a shared block.
  The last three name every census at fault, alphabetically, and the last names the block too.
- `fix census` can't make a census list itself, since it would be both a part and a whole. A new
  census that lists itself is `missing`.
- A block where nothing was seen gets the caution about a gathering in a total that has ranges, though
  its own report has no range and so no such caution.
- A block whose only herds of a species were photographed as 0 did use that name, so a total gives it
  `about 0` and not `none seen`. `compare` names it in `see the warnings in`, for its `only 0
  sightings`, and doesn't ask about the species' names there.
- A total leaves out a report's line on an observer's correction unless it's a warning.
- `uncorrected guesses in` names every block that has any of that species, in both censuses, even if
  only one census is over its fifth. Those guesses are scaled up without rounding, and compared with
  their own census's printed total.
- A change of exactly -12.5% prints as -12%, and a density's halves are rounded up too.
