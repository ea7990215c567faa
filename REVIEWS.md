# Reviews

## 2027-01-09, of b4735f4
**No bug found.** All of this was tried through the built server:
- 20,000 random census lines against a model of the ticket, with odd names, lists at the limit and
  restarts. Totals of a whole while two callers fixed its parts.
- 400 random blocks with values at their limits, against exact arithmetic for ground, herds and
  population. Their totals, 6,000 requests to compare them, and the same reports after a restart.
- Odd spaces and numbers, capitals, an HTTP request, a half-sent line, lines of 4,096 and 4,097 bytes,
  and a refusal with 300,000 blank lines between it and the next command.
- Eight callers on one strip while the server was killed or stopped. No confirmed line was lost.
- A data folder that was removed or replaced while in use (writes are refused), reached through a
  link, opened by a second server (refused), or cut short (see 7).
- 100 blocks of 1,000 six-hour strips and 200 species. A total took 7 s and a comparison 13 s, and
  another caller was served meanwhile.

### For the owner to decide
Each of these was seen, and could hurt a user. None is called a bug, since a ticket, README.md or
NOTES.md allows it, or it's the server library's way. Unless one says otherwise, a block has
`zone plains 720` and five strips as in the tickets' cases, and a herd is `left 1:00 gnu 10`.

1. **A species under two names reads as a fall.** Four blocks each have 8, 10, 12, 9 and 11 herds, but
   one of the later two calls them `wildebeest`. `compare` gives `gnu: 20000 to 10000, -50%, 95% range
   -61% to -36%: fell`, with no warning under it. The only sign is a separate line for wildebeest.
   Should it name a block where none of the species was seen?
2. **A slow paste still loses a herd.** `left 1:00 gnu 5`, `left 2:0o gnu 400`, `done` and `close`
   went to a block's only strip, 20 ms apart. After the `ERR`, the strip was finished and the block
   closed with about 500 gnu, where 405 on the strip would give 40500. README.md names this gap.
3. **One observer can still finish the other's side.** Juma is cut off after one sighting, and Asha's
   `done` is refused. She sends `leave`, `fix strip 1` and four `done`s, and the strip is finished.
   Her plain `done` is also accepted after another call changes the heights from 300 to 600, which
   doubles the ground. README.md allows both.
4. **A total's range can be at odds with its blocks' own.** One block has only `gnu 1000 photo 1000`,
   and reports 1982 to 201725. Another has 100, 101, 99, 100 and 100 herds, and reports 96150 to
   104004. Their total's range is 75706 to 190210. So its top is below the first block's top, and its
   bottom is below the second's bottom. That's the ticket's formula, but rule 11 says that a total
   "never disagrees with their own reports". Is that meant only of the figures?
5. **Entries that add nothing can lift a warning.** A block with one herd on each strip warns of `only
   5 sightings`. With three `gnu 5 photo 0` on each as well, it has the same range and no such
   warning. Likewise, 25 empty strips of 50 m and one second each lift the caution about a gathering
   from a block of five real strips, though they add only 1% to its ground.
6. **Parts that share a block can't make a whole.** If census old lists s3, `census eco old s3` gets
   `ERR conflict`. That seems the safe answer, and is the first open question in NOTES.md.
7. **A log that's cut short after a crash is accepted.** After 50 confirmed `new`s and a `kill -9`,
   half of state.1 was cut off by hand. The server started with 4 blocks, and said only in its log
   that it had removed an incomplete line. After a clean stop, the same cut keeps it from starting.
   README.md doesn't say how to take a backup.
8. **An unfinished line ends the call after 5 minutes,** even if it's one space. NOTES.md gives only
   the 30 minutes of silence. Nothing confirmed is lost.

The ranges that fall short for huge or gathered herds weren't measured again. They're in README.md,
and are an open question in NOTES.md.

### What's called proved
In a scratch copy, `stet prove` passed with all of these slips made at once. None is in the program.
README.md now says that each of these jobs is only tested.
- A strip counts as finished for `close` once its left side is signed off.
- `drop zone` looks for strips under the wrong name, so a zone that has some can be dropped.
- A command is run on a copy of the state, and is confirmed with nothing saved. (This got a warning.)
- A zone is saved with half its area, and `remove N` always removes sighting 1.
- A comparison prints `fell` in place of `no clear change`.
- The next flight's line names the first zone, whichever was chosen.
