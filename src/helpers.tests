// A caller with a State of its own, who is answered as talk.stet would answer, but with no network
// and no disk.
import random { Rng }
import ./commands
import ./dialogue { Place, Reply }
import ./protocol
import ./queries
import ./state { State }

pub data Caller { state: State = State.new(), place: Place = :lobby, strips_flown: Int = 0 }

// Returns the reply, without its prompt or its last line ending.
pub fn Caller.send(edit self, line: Str) -> Text {
  var draft = copy @state
  reply = respond(edit draft, @place, line) catch e { return "ERR {e.kind.name} {e.explanation}" }
  @state = draft
  if reply.next is some(next) { @place = next }
  reply.lines().trim_end()
}

fn respond(edit state: State, place: Place, line: Str) -> Reply {
  match protocol.parse(place, line) {
    :quit => Reply { summary: "Only a connection can quit." }
    :query(query) => queries.run(state, query)
    :command(command) => commands.run(edit state, command)
    :close(block) => {
      state.close_block(block)
      queries.run(state, :report(block))
    }
  }
}

// Sends lines that all have to be accepted.
pub fn Caller.enter(edit self, lines: [Str]) {
  for line in lines {
    reply = @send(line)
    if not reply.starts_with("OK ") { panic("{line} got {reply}") }
  }
}

// Returns the kind of refusal that a line gets, or none if it's accepted.
pub fn Caller.refusal(edit self, line: Str) -> Text? {
  reply = @send(line)
  try (try reply.strip_prefix("ERR ")).words().first()
}

// The name of the question that the caller is being asked.
pub fn Caller.question(self) -> Text {
  dialogue.prompt(@state, @place).words().get(1) else panic("every question has a name")
}

// A caller in a block with one zone and one flight. At 300 ft, each km flown searches 0.4 km2.
pub fn in_block() -> Caller {
  var caller = Caller {}
  caller.enter(["new seronera", "zone plains 800", "flight am 300 asha 200 juma 200"])
  caller
}

// Takes a caller from the start of a call to the sightings of strip 1, which searches 7.2 km2.
pub const lines_to_sightings: List<Text> = [
  "new mara",
  "zone plains 800",
  "flight am 300 asha 150 juma 150",
  "strip 1",
  "plains am 24 8:00",
  "300",
  "done",
]

// Enters a strip of 10 km at 300 ft. On flight am, it searches 4 km2 unless an observer was blind.
pub fn Caller.fly(edit self, zone: Str, sightings: [Str], blind: [Str] = []) {
  @strips_flown += 1
  @enter(["strip {@strips_flown}", "{zone} am 10 3:20", "300"])
  @enter(blind)
  @enter(["done"])
  @enter(sightings)
  @enter(["done"])
}

// Enters and closes a block of 720 km2, with a strip of 7.2 km2 for each count. It has that many
// sightings of 10 gnu, and the first strip has the extra ones too.
pub fn block_lines(name: Str, counts: [Int], extra: [Str] = []) -> List<Text> {
  var lines: List<Text> = ["new {name}", "zone plains 720", "flight am 300 asha 150 juma 150"]
  for i, count in counts {
    lines.extend(["strip {i + 1}", "plains am 24 8:00", "300", "done"])
    lines.grow_by(count, "left 1:00 gnu 10")
    if i == 0 { lines.append(extra.map(line => "{line}")) }
    lines.push("done")
  }

  lines + ["close"]
}

pub fn Caller.count_block(edit self, name: Str, counts: [Int], extra: [Str] = []) {
  @enter(block_lines(name, counts, extra))
}

// Starts a block like those of `block_lines`, with no strips yet.
pub fn Caller.start_block(edit self, name: Str) {
  @enter(["new {name}", "zone plains 720", "flight am 300 asha 150 juma 150"])
}

// Enters several strips with the same sightings. In such a block, 24 km searches 7.2 km2.
pub fn Caller.fly_alike(edit self, count: Int, zone: Str, sightings: [Str], km: Str = "24") {
  for _ in 0..count {
    @strips_flown += 1
    @enter(["strip s{@strips_flown}", "{zone} am {km} 8:00", "300", "done"])
    @enter(sightings)
    @enter(["done"])
  }
}

// A caller at the first question, on a server with two years' censuses and some odd blocks.
pub fn with_censuses() -> Caller {
  var caller = Caller {}
  caller.count_block("n25", [8, 10, 12, 9, 11], ["left 1:00 eland 6"])
  caller.count_block("s25", [4, 6, 5, 7, 3])
  caller.count_block("n26", [4, 5, 6, 5, 5])
  caller.count_block("s26", [2, 4, 3, 3, 3])
  caller.count_block("thin", [5, 5, 5, 5])
  caller.count_block("p", [4, 4, 4, 4, 4], List.filled(3, "left 1:00 gnu 40 photo 60"))
  caller.count_block("u", [4, 4, 4, 4, 4], ["left 1:00 gnu 50"])
  caller.enter(["census y25 n25 s25", "census y26 n26 s26"])
  Caller { state: caller.state }
}

// The figure, the bottom and the top on the line for gnu in a report or a total.
pub fn gnu_range(reply: Str) -> (Int, Int, Int) {
  line = reply.lines().first_where(line => line.starts_with("  gnu: ")) else panic("{reply}")
  [figure, low, high, ..] = line.words().filter_map(word => word.trim_suffix(",").to_int())[..]
    else panic("no range: {line}")
  (figure, low, high)
}

// How many herds happen to be on ground that has this many on average.
pub fn poisson(edit rng: Rng, mean: F64) -> Int {
  var count = 0, left = mean + (1.0 - rng.float()).ln()
  while left > 0.0 {
    count += 1
    left += (1.0 - rng.float()).ln()
  }

  count
}
