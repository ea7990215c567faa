# Reviews

## 2027-01-09, of 57047c4
**One bug found.** This review looked where the one below didn't. All of it went through the built
server. A strip below is `am 24 8:00` with heights `300`, on `flight am 300 asha 150 juma 150`.

### Bug: a range that rests on a zone's few sightings is too narrow, with no warning
**Input.** A block has `zone plains 720` and `zone woods 21600`, with 30 strips in each. Each plains
strip has four `left 1:00 gnu 30 photo 30`. The woods strips are empty, and then one of them is given
`left 1:00 gnu 1`.

**What it did.** Neither report has a warning or a caution.

| Seen in woods | gnu | Next flight |
|-|-|-|
| Nothing | about 12000, 95% range 11597 to 21010 | woods |
| One animal | about 12100, 95% range 11651 to 12566 | plains |

So one more animal takes 8444 off the top, and sends the next flight away from the zone of which 1%
was searched. Enter the second case as two blocks, and `total` gives the same range with `only 1
sighting, so there may be more than these figures show`.

It isn't only that case. Made-up surveys of those two zones had herds as in README.md's table (evenly
spread, sigma 1, a third of the large ones photographed), with 0.15 on a woods strip on average. That
puts about half or a third of the animals in woods. Each row is 1,000 surveys, given in every 100.

| Herds on a plains strip | The range held the truth | Got a warning | Missed, with no warning or caution |
|-|-|-|-|
| 4 | 83 | 22 | 13 |
| 8 | 85 | 4 | 15 |

Flown twice, the first row's unchanged population got `rose` or `fell` 94 times in 1,000, 58 of them
with no warning. With woods a third of the size, the range held 93 times in 100.

**The right answer** is a wider range, or a warning under gnu. Rule 5 in NOTES.md says that where a
range is likely to be too narrow, the report says so. The program does follow README.md's formulas
and its list of warnings. But README.md says that the 95 holds with enough sightings, evenly spread
herds and none huge, and these blocks have over 100 sightings. It also tells callers to make the
ground where the herds are a zone of its own, which gives just this kind of block.

### What else was tried, and was right
- The ends of about 10,000 ranges, against a separate version written from README.md. About 900 had
  very unequal strips, empty zones or photographs of 0. Three rows of README.md's table of how often
  the range holds were measured again, and agree to within 1 in 100.
- 200,000 random lines from three callers on the same strips, against a model of sign-offs, blind
  periods, removals, photographs and dropped strips, with 431 kills and restarts.
- Data saved by the versions before sign-offs and before wholes, stopped or killed, and then opened by
  this one. Going back to three earlier versions does what README.md says.
- Writes that fail at a limit on file size, and full memory. Each gets its `BYE`, with no confirmed
  sighting lost. Eleven kinds of odd blank line at the heights question.
- 100 blocks of 50 unequal zones, 400 observers and 200 species, with no guess corrected. A comparison
  took 1.2 s. Twelve at once took 4 s and 1.3 GB, while another caller's writes took under 20 ms.
  A caller who never reads held nobody up, and a stop during a comparison let it finish.

### For the owner to decide
Each of these was seen, and is allowed by a ticket, README.md or NOTES.md, or is the server library's
way. The eight in the review below are still open.

1. **Rare herds among lone animals can be missed with no caution.** With 30 strips and one sighting on
   each on average, 19 in 20 were of 1 to 4 animals and the rest were herds of about 90, as with
   buffalo. The range held the truth 74 times in 100, and missed with no warning or caution 22 times.
   That's more than any row of README.md's table, though it says that 30 strips can miss a gathering.
2. **One photograph of 0 can halve an estimate and lift its warning.** Thirty strips in `zone plains
   720` each have five `gnu 200` and one `gnu 20 photo 20`. That gives about 102000, and warns that
   the guesses are `mostly larger than any` photographed. Add one `gnu 500 photo 0`, and it gives about
   56500 with no warning, though with a range of 26243 to 121642. Should a herd that was outside the
   markers count as a photographed size?
3. **After going back a version, a whole can list a name that's gone.** With `census eco park reserve`
   saved, the version before wholes dropped park. Back on this one, `total eco` got `ERR missing`. After
   `new park`, that block was counted in eco in place of park's two. README.md says to drop the wholes
   first. `fix census eco` mends it.
4. **With memory full, a large block can't be read.** Under a limit of 64 MB, entries were refused
   after 407,000 sightings. Then `close` on that block, and `show` after a restart, cut the call off
   with no `BYE`. A small block could still be totaled.

## 2027-01-09, of b4735f4
**No bug found.** All of this was tried through the built server:
- 20,000 random census lines against a model of the ticket, with odd names, lists at the limit and
  restarts. Totals of a whole while two callers fixed its parts.
- 400 random blocks with values at their limits, against exact arithmetic for ground, herds and
  population. Their totals, 6,000 requests to compare them, and the same reports after a restart.
- Odd spaces and numbers, capitals, an HTTP request, a half-sent line, lines of 4,096 and 4,097 bytes,
  and a refusal with 300,000 blank lines between it and the next command.
- Eight callers on one strip while the server was killed or stopped. No confirmed line was lost.
- A data folder that was removed or replaced while in use (writes are refused), reached through a
  link, opened by a second server (refused), or cut short (see 7).
- 100 blocks of 1,000 six-hour strips and 200 species. A total took 7 s and a comparison 13 s, and
  another caller was served meanwhile.

### For the owner to decide
Each of these was seen, and could hurt a user. None is called a bug, since a ticket, README.md or
NOTES.md allows it, or it's the server library's way. Unless one says otherwise, a block has
`zone plains 720` and five strips as in the tickets' cases, and a herd is `left 1:00 gnu 10`.

1. **A species under two names reads as a fall.** Four blocks each have 8, 10, 12, 9 and 11 herds, but
   one of the later two calls them `wildebeest`. `compare` gives `gnu: 20000 to 10000, -50%, 95% range
   -61% to -36%: fell`, with no warning under it. The only sign is a separate line for wildebeest.
   Should it name a block where none of the species was seen?
2. **A slow paste still loses a herd.** `left 1:00 gnu 5`, `left 2:0o gnu 400`, `done` and `close`
   went to a block's only strip, 20 ms apart. After the `ERR`, the strip was finished and the block
   closed with about 500 gnu, where 405 on the strip would give 40500. README.md names this gap.
3. **One observer can still finish the other's side.** Juma is cut off after one sighting, and Asha's
   `done` is refused. She sends `leave`, `fix strip 1` and four `done`s, and the strip is finished.
   Her plain `done` is also accepted after another call changes the heights from 300 to 600, which
   doubles the ground. README.md allows both.
4. **A total's range can be at odds with its blocks' own.** One block has only `gnu 1000 photo 1000`,
   and reports 1982 to 201725. Another has 100, 101, 99, 100 and 100 herds, and reports 96150 to
   104004. Their total's range is 75706 to 190210. So its top is below the first block's top, and its
   bottom is below the second's bottom. That's the ticket's formula, but rule 11 says that a total
   "never disagrees with their own reports". Is that meant only of the figures?
5. **Entries that add nothing can lift a warning.** A block with one herd on each strip warns of `only
   5 sightings`. With three `gnu 5 photo 0` on each as well, it has the same range and no such
   warning. Likewise, 25 empty strips of 50 m and one second each lift the caution about a gathering
   from a block of five real strips, though they add only 1% to its ground.
6. **Parts that share a block can't make a whole.** If census old lists s3, `census eco old s3` gets
   `ERR conflict`. That seems the safe answer, and is the first open question in NOTES.md.
7. **A log that's cut short after a crash is accepted.** After 50 confirmed `new`s and a `kill -9`,
   half of state.1 was cut off by hand. The server started with 4 blocks, and said only in its log
   that it had removed an incomplete line. After a clean stop, the same cut keeps it from starting.
   README.md doesn't say how to take a backup.
8. **An unfinished line ends the call after 5 minutes,** even if it's one space. NOTES.md gives only
   the 30 minutes of silence. Nothing confirmed is lost.

The ranges that fall short for huge or gathered herds weren't measured again. They're in README.md,
and are an open question in NOTES.md.

### What's called proved
In a scratch copy, `stet prove` passed with all of these slips made at once. None is in the program.
README.md now says that each of these jobs is only tested.
- A strip counts as finished for `close` once its left side is signed off.
- `drop zone` looks for strips under the wrong name, so a zone that has some can be dropped.
- A command is run on a copy of the state, and is confirmed with nothing saved. (This got a warning.)
- A zone is saved with half its area, and `remove N` always removes sighting 1.
- A comparison prints `fell` in place of `no clear change`.
- The next flight's line names the first zone, whichever was chosen.
