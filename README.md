# Wildlife flight count debrief
Wildlife counters fly straight strips over a survey area, and call out the animals that they see
between markers on each side of the plane. This server takes them through their strips after they
land, as a dialogue over TCP. It works out the ground that they searched, corrects their guesses of
large herds from photographs, and estimates each species with a 95% range. It also says where another
flight would help most, adds several areas into a census, and says whether numbers have changed.

- To use it, read [Your first report](#your-first-report), [Censuses](#censuses),
  [Commands](#commands) and [Keeping the data](#keeping-the-data).
- To judge its figures, read [What it can't know](#what-it-cant-know),
  [How it estimates](#how-it-estimates) and [Where the 95 holds](#where-the-95-holds).
- To judge the program, read [What's proved](#whats-proved) and
  [What's only tested](#whats-only-tested).
- NOTES.md has the limits and the finer rules, and AGENTS.md is for whoever changes the code.

## Your first report
Build the server and start it. It makes its data folder if there isn't one.

    stet build
    tmp/main --listen 127.0.0.1:7070 --data data

There's no sign-in and no encryption, so listen only where you trust everyone who can connect. In
another terminal, call it with any line client, such as `nc 127.0.0.1 7070`.

A *block* is an area that gets one report, and it's divided into *zones*. A *flight* names the two
observers, and the width of ground between each one's markers at a known height. A *strip* is one
straight run over a zone, and its times count from its start. Type the lines that are marked with
`>`, without the mark.

```dialogue
OK Wildlife flight count debrief.
? start Which block? (new NAME, use NAME, blocks, help)
> new seronera
OK Started block seronera.
? zone What zones make up seronera? (zone NAME KM2)
> zone plains 800
OK Zone plains is 800 km2.
? flight Who flew? (flight NAME FEET LEFT-OBSERVER METERS RIGHT-OBSERVER METERS)
> flight am 300 asha 150 juma 150
OK Flight am: at 300 ft, asha sees 150 m on the left and juma 150 m on the right.
? block What next in seronera? (strip NAME, photo, show, close, help)
> strip 1
OK Starting strip 1.
? track Where was strip 1 flown? (ZONE FLIGHT KM M:SS)
> plains am 24 8:00
OK Noted zone plains, flight am, 24 km in 8:00 (180 km/h).
? heights What did the altimeter read, at even intervals? (FEET FEET ...)
> 300 320 310 290
OK Noted 4 heights.
? blind When couldn't an observer see? (left|right M:SS M:SS, or done)
> left 2:00 2:45
OK Noted left blind from 2:00 to 2:45.
? blind When couldn't an observer see? (left|right M:SS M:SS, or done)
> done
OK Next question.
? sighting What was seen? (left|right M:SS SPECIES COUNT [photo COUNT], or done)
> left 0:40 zebra 40 photo 52
OK Noted sighting 1: left at 0:40, 52 zebra by photograph, in place of 40.
  That's the first zebra in this block.
? sighting What was seen? (left|right M:SS SPECIES COUNT [photo COUNT], or done)
> done
OK Finished strip 1: zone plains, 6.96 km2 searched, 1 sighting.
? block What next in seronera? (strip NAME, photo, show, close, help)
```

It takes five clear strips in every zone to get a range, so paste in four more. Strip 4 is empty, and
still counts as ground that was searched.

```paste
strip 2
plains am 24 8:00
300
done
left 1:10 zebra 8
right 5:30 zebra 30 photo 36
done
strip 3
plains am 24 8:00
310
done
left 3:05 zebra 25 photo 31
left 6:20 zebra 40
done
strip 4
plains am 24 8:00
290
done
done
strip 5
plains am 24 8:00
300
done
right 2:15 zebra 9
done
```

Now close the block to get its report.

```dialogue
> close
OK Block seronera is closed.
  zone plains: 5 strips searched 35.76 km2 of 800 km2 (4.5%)
  zebra: about 3937, 95% range 1446 to 11001
    plains: about 3937, from 176 on the strips
    only 6 sightings, so there may be more than these figures show
    asha: 1 large guess uncorrected (2 of 3 photographs), and no range covers that error
  No range covers a gathering that every strip missed. That's a real risk with under 30 strips, as in plains.
  Next flight: plains, where searching another 35.76 km2 should narrow the ranges by about 47%.
? closed What next in seronera? (report, reopen, show, help)
```

The range is wide, since it rests on six sightings. The lines under a species say what its range may
not cover. Here asha's guess of 40 stands as it was spoken, since it takes three of an observer's
photographed herds to correct the others.

## Censuses
A *census* is a list of blocks that are counted together. A block may be in several, and a census and
a block can't share a name. To have some to work with, run this in a shell. It enters and closes four
more blocks, each with five strips that have the given numbers of groups of ten zebra.

```sh
count() {
  printf '%s\n' "new $1" "zone plains 800" "flight am 300 asha 150 juma 150"
  shift
  strip=0
  for groups in "$@"; do
    strip=$((strip + 1))
    printf '%s\n' "strip $strip" "plains am 24 8:00" 300 done
    yes "left 1:00 zebra 10" | head -n "$groups"
    echo done
  done
  echo close
}

{
  count ndutu 8 10 12 9 11
  count maswa 4 6 5 7 3
  count seronera-26 2 4 3 3 3
  count ndutu-26 4 5 6 5 5
  echo quit
} | nc 127.0.0.1 7070
```

Then go back to your call, add up the first year, and compare it with the second. From here on, the
examples leave out the question that ends each reply.

```dialogue
> census y25 seronera ndutu
OK Census y25: seronera ndutu.
> total y25
OK Total of y25: 2 blocks, covering 1600 km2.
  No range covers a gathering that every strip missed. That's a real risk with under 30 strips, as in plains of seronera, plains of ndutu.
  zebra: about 15048, 95% range 11078 to 22112, 9.405 per km2
    seronera: about 3937
      only 6 sightings, so there may be more than these figures show
      asha: 1 large guess uncorrected (2 of 3 photographs), and no range covers that error
    ndutu: about 11111
> census y26 seronera-26 ndutu-26
OK Census y26: seronera-26 ndutu-26.
> compare y25 y26
OK From y25, covering 1600 km2, to y26, covering 1600 km2.
  No range covers a gathering that every strip missed. That's a real risk with under 30 strips, as in plains of seronera, plains of ndutu, plains of seronera-26, plains of ndutu-26.
  zebra: 15048 to 8889, -41%, 95% range -61% to -16%: fell
    see the warnings in seronera, seronera-26
```

`total` and `compare` use the blocks as they all stand at one moment, and are refused while any is
open. The area covered is that of the zones with searched ground. `compare` is also refused if the two
share a block, or if their areas differ by more than 2% of the larger.

### A census of censuses
A list may name censuses as well as blocks, in any mix. A census that's listed is a *part*, and one
that lists it is a *whole*.

```dialogue
> census eco y25
OK Census eco: y25.
> fix census y25 seronera ndutu maswa
OK Census y25: seronera ndutu maswa.
> drop census y25
ERR conflict Census y25 is a part of these: eco
```

A part stands for the blocks that it lists now, so eco has maswa at once. It may be in several wholes,
and stays when they're dropped. `total` and `compare` treat a whole as a census of each name's blocks
in turn, with no lines for parts. A `census` or `fix census`, even of a part, is refused if:
- a census would be both a part and a whole (`conflict`);
- any census would have more than 50 blocks (`invalid`); or
- a whole would have the same block twice (`conflict`). So to move a block between two of its parts,
  take it out of one before you add it to the other.

## Commands
A reply is a line that begins with `OK`, or with `ERR` and a kind (src/refusal.stet), then any
indented details, and then the next question, which begins with `?` and its name. A line that begins
with `BYE` ends the call. `OK` means that any change is on disk, and `ERR` that nothing was changed.

| Where | Line | What it does |
|-|-|-|
| Anywhere | `help`, `blocks`, `quit` | Lists the commands, lists the blocks, or ends the call |
| Outside a strip | `new BLOCK`, `use BLOCK` | Starts a block, or goes on with one |
| | `census NAME BLOCK\|CENSUS …`, `fix census …` | Saves a list of 1 to 50 blocks and censuses, or replaces it |
| | `drop census NAME`, `censuses` | Removes a census but not what it lists, or lists them all (up to 1,000) |
| | `total NAME`, `compare OLD NEW` | Adds up a census, or compares two. A block is a census of one |
| In a block | `zone …`, `flight …`, `strip NAME` | Adds one |
| | `fix zone …`, `fix flight …` | Corrects one, for all of its strips |
| | `fix strip NAME` | Shows a strip and asks its questions again, to correct or finish it |
| | `drop zone NAME`, `drop strip NAME` | Removes one |
| | `photo STRIP SIGHTING COUNT` | Gives a photograph's count later. `none` takes it back |
| | `show`, `show STRIP` | Lists what has been entered |
| | `close`, `report`, `reopen` | Closes the block and reports, reports again, or opens it again |
| In a strip | `done` | Moves on, keeping what's there. After the sightings, signs off both sides |
| | `done left`, `done right` | After the sightings, signs off that side and goes back to the block |
| | `remove SIDE M:SS M:SS`, `remove SIGHTING` | Takes back a blind period or a sighting, at that question |
| | `show`, `leave` | Lists the strip, or goes back to the block |

A strip is finished when both sides are signed off, and until then its block can't be closed. Adding
or removing a sighting or a blind period undoes its own side's sign-off. Changing the track or heights
undoes both, and a photograph neither. If one side is awaited, `show` and `close` say which.

Two observers can enter one strip on two calls, and each sign off their own side. Plain `done` is
refused if a side isn't signed off and another call has changed its sightings or blind periods since
you last went in by `strip` or `fix strip`. So an observer who has entered nothing can't be waited
for, and nor can one whose entries were all there when you went in. To be safe, name your side.

If you're cut off, call again and send `use BLOCK` and `fix strip NAME`. Check the listing before you
repeat a sighting, since one that's sent twice is two herds.

You can paste many lines at once. If one is refused and anything but blank space has arrived behind
it, you get the `ERR` and then `BYE Line 9 was refused, and nothing after it was taken.` Blank lines
count toward that number. A line that arrives after the refusal can't be stopped, as when a terminal
or a slow link sends a paste a line at a time. So it's safest to read each reply before you go on.

## Keeping the data
Everything is in the data folder, and only one server can use a folder at a time. Don't move or
replace it while the server runs, or it will refuse every change.

**To take a backup,** stop the server with SIGTERM, wait for it to exit, and copy the whole folder, as
in `cp -a data data-backup`. Then start it again. To restore a backup, stop the server, and start it
on a copy of that folder.

**A data folder that has lost its end after a crash may open with blocks missing.** A crash or a power
failure alone loses nothing that was confirmed. But if the folder's files are then cut short, as by a
bad disk or an unfinished copy, the server can take that for a line that it was still writing. It
starts with what's left, and says so only in its log. So after a crash, check `blocks` and your latest
entries, and restore a backup if any are gone. After a clean stop, the same damage keeps it from
starting.

**Take a backup before you upgrade.** Once this version has opened a data folder, going back to a
version from before sign-offs takes one. So does going back to before censuses, once one has been
saved. A version from before wholes starts, but can't total them and lets their parts be dropped, so
drop the wholes before going back to it. Otherwise a whole can be left listing a name that's gone, and
will count any new block of that name. `fix census` mends it.

**The server keeps all of its data in memory,** and held 390 MB with 900,000 sightings. A large total or
comparison needs more while it runs, and twelve of the largest at once took 1.3 GB. When memory is
full, a new entry ends its call with a `BYE`, and a `close` or `show` of a large block can end its call
without one. Nothing confirmed is lost, so start the server again with more memory.

## What it can't know
**A range covers only some kinds of error.** It doesn't cover animals that observers overlooked,
guesses that couldn't be corrected, or strips that weren't placed fairly across their zone.

**Rare herds among lone animals can be missed with no caution,** as with buffalo. If the strips meet
only the lone ones, the estimate and its range are both too low, and nothing in the report shows it.

**The server doesn't know where or when a block was flown.** So it can't detect blocks that overlap,
whose animals a total counts twice. Nor can it detect that two censuses are of different ground or
different seasons, when animals that have only moved look like a rise or a fall.

**Nor can it detect that one species has two names,** such as gnu and wildebeest. So if a species gets
`rose` or `fell`, and some blocks have `none seen` for it, its last line names them:
`none seen in d, so check the species' names there`. The verdict stays.

## How it estimates
- **Ground.** For each second in which an observer could see: the distance flown, times their width,
  times the height over the calibration height. The speed is taken as steady, and each height
  reading stands for an equal share of the time. A second takes the reading that it begins in, so
  with more readings than seconds, some aren't used.
- **Herds.** A photographed count replaces what was spoken. Any other herd of more than 10 is
  multiplied by k = Σ photographed / Σ guessed, over that observer's photographed large herds of that
  species in the block, if at least three of those photographs show an animal. A herd that was
  photographed as 0 goes into the correction and its number of photographs, and its species is
  listed. But no range or warning counts it as a sighting, a group or a photographed size.
- **Population.** Jolly's ratio method. In each zone, the animals on its n strips (Σy) are multiplied
  by e = area / Σz, where z is a strip's ground. The zones add up to Y.
- **Enough strips.** There are ranges only if every zone has five strips that were clear enough: both
  sides' clear seconds, added together, are at least a tenth of twice the strip's duration, however
  short it is. A blinder strip's ground and animals still go into the estimate, and into any range.
- **A zone's variance** is e² × max(Σ((y − h Σy)² / (1 − h)), Σy), where h = z / Σz. Its degrees of
  freedom are 1 / (Σh² + (Σw)² − Σw²), rounded, where w = h² / (1 − h). For equal strips, that's
  Jolly's variance with n − 1 degrees. If one or two strips have most of the ground, the range is
  far wider.
- **A correction's variance,** from m photographs p of guesses g, applied to guesses u, is
  c × ((Σeu)² Σg² / (Σg)² + Σ(eu)²), where c = Σ(p / g − k)² / (m − 1), with m − 1 degrees of freedom.
- **The range** is Y / C to Y × C, where C = exp(t √ln(1 + V / Y²)). V is the sum of those variances,
  and t² is the mean of their Student's t², weighted by variance. The bottom is at least the animals
  that were counted or photographed (times e, if that's under 1). Each zone with under 20 sightings of
  the species, or none of its animals, has an *allowance* for missed herds of 3 × e × the block's mean
  group size (at least 1). These raise the top, added in quadrature. Each zone's estimate is rounded,
  and if their sum then falls outside the range, the range is widened to it.
- **The next flight** goes to a zone with too few strips, if there is one. Otherwise it goes where an
  average flight's ground would narrow the ranges most, with each species having an equal say.
  With r times the ground, a zone's variance and any allowance are divided by r, and its
  d degrees of freedom become r (d + 1) − 1.
- **A total** is the sum of its blocks' printed figures, and corrections stay within their own block.
  Its range is worked out as if all their zones and corrections were one block's, with the census's
  mean group size. Its bottom is then raised, if need be, to the sum of its blocks' printed bottoms,
  and its top to the most that one block's printed top and the others' figures add up to. A block
  with `none seen` counts as 0 in those. If any block has too few strips, there's no range.
- **A change** from a printed total A to B has a range from B/A ÷ exp(√(ln²(B / B's bottom) +
  ln²(A's top / A))) to B/A × exp(√(ln²(B's top / B) + ln²(A / A's bottom))), using the printed ends.
  In whole percent, the bottom is rounded down, the top up and the middle to the nearest. The verdict
  is `rose` if the printed bottom is above 0, `fell` if the printed top is below 0, and otherwise
  `no clear change`, which doesn't show that there was none.
- **A change can't be judged** if a block has too few strips, or else if either range's bottom is 0,
  or else if uncorrected guesses, scaled up by their zones, are more than a fifth of either total.

## Where the 95 holds
It holds where there are enough sightings in the zones that matter to the figure, the herds are spread
over their zone, none is huge, and the photographed ones are like the guessed ones. Otherwise it can
fall far short.

Each row is 1,000 made-up surveys of a known population (src/coverage.tests), with two observers and
400 possible strips in a zone. Unless the row says otherwise, there's one zone of equal strips with
four herds on each on average, herd sizes are log-normal with sigma 1, and a third of the large
herds are photographed. The figures are in every 100 surveys, give or take 1 to 3.

| Ground | Strips | The range held the truth | The species got a warning | It missed, with no warning |
|-|-|-|-|-|
| **It holds, or nearly** | | | | |
| Even | 5, 10, 40 | 94, 96, 97 | 95, 74, 13 | 0, 1, 3 |
| Strips of 2 to 30 km | 5, 10, 40 | 95, 97, 96 | 83, 54, 4 | 1, 2, 4 |
| 40 herds a strip, but fog hid 90% of all but one or two strips | 5 | 98, 98 | 57, 37 | 1, 2 |
| Three zones of unlike density | 5 + 10 + 15 | 98 | 27 | 2 |
| Four zones, with strips of 2 to 30 km | 5 in each | 98 | 22 | 2 |
| Bigger herds guessed lower | 40 | 95 | 5 | 5 |
| **It doesn't hold** | | | | |
| About ten sightings | 10 | 90 | 100 | 0 |
| About five sightings in a zone of 3,000 possible strips, beside a busy one of 100 | 30 in each | 91 | 96 | 2 |
| Some big herds (sigma 1.5) | 20 | 92 | 85 | 3 |
| A few huge herds (sigma 2) | 20 | 84 | 99 | 1 |
| 20 herds a strip, four fifths of them on a tenth of the strips | 10, 20, 30 | 63, 86, 94 | 28, 6, 2 | 13, 9, 5 |
| Bigger herds guessed lower, and only those over 100 photographed | 40 | 79 | 100 | 0 |
| 20 herds a strip, bigger ones guessed lower, and only guesses under 50 photographed | 40 | 81 | 100 | 0 |

The report warns about a species, and leaves its range as it is, if:
- it has fewer than 20 sightings;
- the largest tenth of its herds hold more than half of its animals;
- it has 20 sightings or more, but a zone has 1 to 19 and an allowance of over a fifth of its figure;
- an observer has too few photographs for a correction;
- most of an observer's guesses are smaller than every herd that they photographed; or
- most of the animals that an observer guessed are in herds larger than any that they photographed.

A gathering that every strip missed leaves no sign, so the ranges come with a caution whenever a zone
has under 30 strips that were clear enough and searched at least a tenth as much ground as its
largest. If it falls short only because some were too small, the report says how many. The table
doesn't count the caution as a warning. Even 30 can miss a gathering on less than a tenth of the
strips. If you know where the herds are, make that ground a zone of its own.

Rare herds among lone animals were measured once, by hand. There were 30 strips with one sighting on
each on average, of which 19 in 20 were of 1 to 4 animals and the rest were herds of about 90. The
range held the truth 74 times in 100, and missed with no warning or caution 22 times.

The range of a total of four blocks, each with 10 strips on even ground, held the truth 97 times in 100.

### How often an unchanged population gets `rose` or `fell`
Each row is 1,000 made-up populations, each flown twice on different strips. The rest of the 1,000
couldn't be judged. Each species is judged by itself, so among many, expect some false verdicts.

| Ground | Strips in each census | Got a verdict | Got `rose` or `fell` |
|-|-|-|-|
| Even | 5, 10, 40 | 143, 605, 1,000 | 1, 15, 32 |
| Four even blocks | 10 in each | 830 | 21 |
| About five sightings in a large zone, beside a busy one | 30 in each | 1,000 | 65 |
| A few huge herds (sigma 2) | 20 | 968 | 99 |
| 20 herds a strip, four fifths of them on a tenth of the strips | 10, 30 | 894, 1,000 | 230, 79 |

So on even ground it's 1 to 3 verdicts in 100. With few sightings in a large zone it's 6 or 7, with
huge herds 10, and with a gathering and few strips about 26, so heed the warnings and the caution.

## What's proved
`stet prove` shows that everything in this section holds for every input. The proofs start from a line
that has been understood, and end at the reply that's worked out for it. They don't rule out a panic,
and those about saved data rely on the store's own claims. [What's only tested](#whats-only-tested)
has the rest, under the same headings.

**From the strips to the figure**
- Each species that was seen gets a line in the report. Its estimate is exactly what the formulas for
  ground, herds and population give for all of that block's strips. src/method.stet has them, written
  plainly over the strips as they were saved.
- Only a closed block gets a report.
- A side's ground is the formula above, rounded up to a square meter. Blind seconds add none, even
  where periods overlap, and sightings make no difference to it.
- Every strip counts once in its own zone, empty or not. Every sighting is one herd, with its own
  photograph and its side's observer, and is added once.
- A photographed herd counts as exactly its photograph. A small group is never corrected, and a large
  guess is scaled only by the same observer's photographed large herds of that species. It takes
  three photographs that show an animal, so those of nothing can't by themselves correct a guess.
- The sightings that are counted for a block, and for each zone, are its herds that weren't
  photographed as 0.
- A species' line has a range exactly when every zone has five strips that were clear enough. If one
  hasn't, the report has a line that begins `No error ranges:`.
- If a zone has too few strips, such a zone is chosen for the next flight.
- A zone is found to risk missing a gathering exactly when under 30 of its strips were clear enough
  and searched a tenth as much as its largest.

**Totals and comparisons**
- Each species that was seen in any of a census's blocks gets a line in its total. The figure is the
  sum of the figures in those blocks' own reports, with each block counted once, and it has a range
  exactly when every block has enough strips.
- Neither end of the range that's worked out for a total is below that end of the range that's worked
  out for any of its blocks.
- A whole's blocks are those that each of its names stands for at that moment, so its figure is the
  sum of those names' figures.
- Only closed blocks are totaled or compared, and no block is on both sides of a comparison.
- A change is worded `rose` if its range is above 0%, `fell` if it's below, and `no clear change` if
  it includes 0%.

**Entering a strip**
- No strip ever holds a sighting from a time when that side was blind.
- A sighting that's accepted is added to its strip once. Its number never passes to another herd,
  unless the strip is dropped and entered again.
- A photograph goes to the sighting that it names. The rest of the strip stays as it was, and so do
  its sign-offs.
- Any other change to a side undoes its sign-off, and a change to the track or heights undoes both.
- A side is signed off only after the sightings, by name or by a plain `done`. A plain `done` can't
  sign off a side whose sightings or blind periods another call has changed, going by your call's
  record of how the strip stood when you went in.
- No command changes a strip that it doesn't name, and an answer is accepted only for a strip with
  the name and the serial number of the one that you went into.

**Saved data**
- Nothing in a closed block changes until it's reopened.
- A block can't be closed while the store's index lists an unfinished strip in it.
- A strip is saved only with a zone and a flight that its block has. A flight is never removed, and
  nor is a zone in which the store's index lists a strip.
- A census lists only names that exist, and has no block's name.
- No census is both a part and a whole, and none has more than 50 blocks or any block twice.
- A list that's accepted is saved as you gave it, and no command changes a census that it doesn't name.
- A command that writes succeeds only after the store has reported a save.

## What's checked as it runs
- The first five rules on saved data above are also checked at every change, and nothing is saved if
  one is broken.
- Working out the ground of an unfinished strip panics, which ends that call. So a strip that nobody
  finished can't get into an estimate even from data that broke the rules above.
- Each number and name is checked against its limits as it's read, and a list for a name that's
  there twice.
- A total or a comparison panics if a census has a block twice. So even data that broke the rules
  above can't get one counted twice.

## What's only tested
Nothing in this section is proved. `stet test --scripts` runs the tests.

**From the strips to the figure**
- The ends of a range, with its allowances, are compared with a separate plain version (test/plain.py).
  How often they hold the truth is only measured, as above.
- Tests cover the rest of a report: its lines on zones, its warnings and cautions, the rest of the
  reason for having no range, and the next flight. That includes naming the zone that was chosen for
  the next flight, and those that were found to risk missing a gathering.
- They show that ranges and warnings go by the counts of sightings, and that herds photographed as 0
  are left out of the largest tenth and the photographed sizes.
- test/reference.py compares every line with the plain version's, in 100 random blocks, before and
  after corrections. They include zones with too few strips or none, blind strips, and blocks where
  nothing was seen.

**Totals and comparisons**
- Tests show that a total and its blocks' reports print the ends that were worked out for them. They
  cover all else about those ends, the areas and densities, and the other lines of either reply.
- They show that a comparison prints a change's words for the right two totals, when a change can't
  be judged, and that a good `total` or `compare` is accepted.
- test/reference.py compares 200 totals and 100 comparisons with test/plain_census.py, and each has to
  read the same when it's asked of wholes.

**Entering a strip**
- Tests show that a zone, a flight, a track, heights or a blind period is saved as you gave it, and
  that `remove` takes back the right thing.
- They show that a good sign-off is accepted, that a side keeps its sign-off when only the other
  changes, and that your call records how a strip stood when you went in.
- They show that a strip gets a different serial number from a dropped one of the same name.

**Saved data**
- Tests show that the store's indexes list a block's unfinished strips, and a zone's strips.
- They show that a good list is accepted, and which refusal a bad one gets.
- They show that a save holds its command's change, and that confirmed lines survive crashes, power
  failures and a full disk.
- They show that a backup gives the same replies (test/backup.py), and that strips saved before there
  were sign-offs are read rightly.

**The dialogue and the limits**
- Tests cover reading a line's words and numbers, handing its change to the store and sending the
  reply. They run the examples on this page too (test/readme.py).
- They show that a refused line changes nothing, that nor do those waiting behind it, and that several
  callers can work on one block at once.
- test/largest.py fills a block to its quotas. Measured by hand, one with the full million sightings
  closed in 0.5 s.
- test/largest_census.py does the same for censuses. By hand, with 50 zones and 10,000 sightings in
  each of 100 blocks, a total of 520,000 lines took 0.5 s and a comparison 0.9 s, and the server held
  300 MB. Both work out each block's findings afresh, so with 1,000 six-hour strips in each block they
  took 7 s and 13 s. Fixing a part of 949 wholes, each of 50 parts, took 45 ms.
