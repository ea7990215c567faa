// A caller with a State of its own, who is answered as talk.stet would answer, but with no network
// and no disk.
import random { Rng }
import ./commands
import ./dialogue { Place, Reply }
import ./protocol
import ./queries
import ./state { State }

pub data Caller {
  state: State = State.new(),
  place: Place = :lobby,
  ground: Ground = :plains_720_strips_7_2,  // That of the block that it last started.
  entered: List<Text> = [],                 // The lines that were given to `enter`.
}

// Returns the reply, without its prompt or its last line ending.
pub fn Caller.send(edit self, line: Str) -> Text {
  var draft = copy @state
  reply = respond(edit draft, @place, line) catch e { return "ERR {e.kind.name} {e.explanation}" }
  @state = draft
  if reply.next is some(next) { @place = next }
  reply.lines().trim_end()
}

fn respond(edit state: State, place: Place, line: Str) -> Reply {
  match protocol.parse(place, line) {
    :quit => Reply { summary: "Only a connection can quit." }
    :query(query) => queries.run(state, query)
    :command(command) => commands.run(edit state, command)
    :close(block) => {
      state.close_block(block)
      queries.run(state, :report(block))
    }
  }
}

// Sends lines that all have to be accepted.
pub fn Caller.enter(edit self, lines: [Str]) {
  for line in lines {
    reply = @send(line)
    if not reply.starts_with("OK ") { panic("{line} got {reply}") }
    @entered.push(line)
  }
}

// Returns the kind of refusal that a line gets, or none if it's accepted.
pub fn Caller.refusal(edit self, line: Str) -> Text? {
  reply = @send(line)
  try (try reply.strip_prefix("ERR ")).words().first()
}

// The name of the question that the caller is being asked.
pub fn Caller.question(self) -> Text {
  dialogue.prompt(@state, @place).words().get(1) else panic("every question has a name")
}

// ## Blocks and strips

// Each is named for the km2 of its one zone, and those that a clear strip searches. The first is
// the ground of the tickets' cases.
pub table Ground        | plains_km2: Int | meters_a_side: Int | strip_km: Str | strip_time: Str {
  plains_720_strips_7_2 | 720             | 150                | "24"          | "8:00"
  plains_800_strips_7_2 | 800             | 150                | "24"          | "8:00"
  plains_800_strips_4   | 800             | 200                | "10"          | "3:20"
}

// It has the zone plains and the flight am, with asha on the left and juma on the right.
pub fn Caller.start_block(edit self, name: Str, ground: Ground) {
  @ground = ground
  meters = ground.meters_a_side
  @enter([
    "new {name}",
    "zone plains {ground.plains_km2}",
    "flight am 300 asha {meters} juma {meters}",
  ])
}

// Enters and finishes a strip on the caller's ground, or several that are alike. A block's strips
// are named 1, 2, 3 and so on. With `km`, they have that length and take the same time.
pub fn Caller.fly(
  edit self,
  zone: Str,
  sightings: [Str],
  blind: [Str] = [],
  km: Str? = none,
  times: Int = 1,
) {
  :block(block) = copy @place else panic("the caller isn't in a block")
  track = "{zone} am {km else @ground.strip_km} {@ground.strip_time}"
  for _ in 0..times {
    @enter(["strip {@state.block(block).strips_begun + 1}", track, "300"])
    for answers in [blind, sightings] {
      @enter(answers)
      @enter(["done"])
    }
  }
}

// Starts, flies and closes a block on the tickets' ground, with a strip for each count. That strip
// has that many groups of 10, and the first has the extra sightings too.
pub fn Caller.count_block(
  edit self,
  name: Str,
  counts: [Int],
  extra: [Str] = [],
  species: Str = "gnu",
) {
  @start_block(name, :plains_720_strips_7_2)
  group = "left 1:00 {species} 10"
  for i, count in counts {
    var sightings = List.filled(count, group[..])
    if i == 0 { sightings.extend(extra) }
    @fly("plains", sightings)
  }

  @enter(["close"])
}

// Takes a caller from the start of a call to the sightings of strip 1, which searches 7.2 km2.
pub const lines_to_sightings: List<Text> = [
  "new mara",
  "zone plains 800",
  "flight am 300 asha 150 juma 150",
  "strip 1",
  "plains am 24 8:00",
  "300",
  "done",
]

// A caller at the first question, on a server with two years' censuses and some odd blocks.
pub fn with_censuses() -> Caller {
  var caller = Caller {}
  caller.count_block("n25", [8, 10, 12, 9, 11], ["left 1:00 eland 6"])
  caller.count_block("s25", [4, 6, 5, 7, 3])
  caller.count_block("n26", [4, 5, 6, 5, 5])
  caller.count_block("s26", [2, 4, 3, 3, 3])
  caller.count_block("thin", [5, 5, 5, 5])
  caller.count_block("p", [4, 4, 4, 4, 4], List.filled(3, "left 1:00 gnu 40 photo 60"))
  caller.count_block("u", [4, 4, 4, 4, 4], ["left 1:00 gnu 50"])
  caller.enter(["census y25 n25 s25", "census y26 n26 s26"])
  Caller { state: caller.state }
}

// ## Reports

// What the report on the caller's block would say if it were closed now, without its indent.
pub fn Caller.report(self) -> Text {
  var closer = Caller { state: copy @state, place: @place }
  reply = closer.send("close")
  if not reply.starts_with("OK ") { panic("close got {reply}") }
  reply.lines()[1..].map(line => line.trim_prefix("  ")).join("\n")
}

pub data Printed { figure: Int, bottom: Int, top: Int }

// Reads a species' first line in a report or a total, which has to have a range.
pub fn printed_range(reply: Str, species: Str) -> Printed {
  line =
    reply.lines().first_where(line => line.trim().starts_with("{species}: ")) else panic("{reply}")
  [_, "about", figure, "95%", "range", bottom, "to", top, ..] =
    line.words().list()[..] else panic("no range: {line}")
  Printed { figure: number(figure), bottom: number(bottom), top: number(top) }
}

fn number(word: Str) -> Int {
  word.trim_suffix(",").to_int() else panic("{word} isn't a number")
}

// ## Made-up surveys

// How many herds happen to be on ground that has this many on average.
pub fn poisson(edit rng: Rng, mean: F64) -> Int {
  var count = 0, left = mean + (1.0 - rng.float()).ln()
  while left > 0.0 {
    count += 1
    left += (1.0 - rng.float()).ln()
  }

  count
}
