import random
import ./helpers { Caller }

// ## Zones and flights

test "a new block asks for a zone and then a flight" {
  var caller = Caller {}
  expect caller.question() == "start"
  expect caller.refusal("zone plains 800") == "unknown"
  caller.enter(["new seronera"])
  expect caller.refusal("close") == "missing"
  expect caller.question() == "zone"
  expect caller.send("zone plains 812.5") == "OK Zone plains is 812.5 km2."
  expect caller.question() == "flight"
  caller.enter(["flight am 300 Asha 150 Juma 160"])
  expect caller.question() == "block"
  expect caller.send("show") == """
    OK Block seronera is open.
      zone plains: 812.5 km2
      flight am: at 300 ft, asha sees 150 m on the left and juma 160 m on the right
    """
}

test "a zone or a flight is replaced only on purpose" {
  var caller = Caller {}
  caller.start_block("seronera", :plains_800_strips_4)
  expect caller.refusal("zone plains 5") == "conflict"
  expect caller.refusal("flight am 350 neema 100 juma 100") == "conflict"
  expect caller.refusal("fix zone hills 5") == "missing"
  expect caller.refusal("fix flight pm 350 neema 100 juma 100") == "missing"
  expect caller.refusal("drop zone hills") == "missing"

  caller.enter(["zone hills 5", "fix zone hills 50", "drop zone plains"])
  caller.enter(["fix flight am 350 neema 100 juma 110"])
  expect caller.send("show") == """
    OK Block seronera is open.
      zone hills: 50 km2
      flight am: at 350 ft, neema sees 100 m on the left and juma 110 m on the right
    """
}

test "a malformed zone or flight is refused" {
  var caller = Caller {}
  caller.start_block("seronera", :plains_800_strips_4)
  line = each(
    "zone hills",
    "zone hills 0",
    "zone hills -5",
    "zone hills 1.2345",
    "zone hills 1000000.001",
    "zone hills 9223372036854775",
    "zone h/lls 5",
    "flight pm 300 asha 150",
    "flight pm 0 asha 150 juma 150",
    "flight pm 300 asha 0 juma 150",
    "flight pm 300 asha 150 juma 5001",
  )
  expect caller.refusal(line) == "invalid"
}

test "a block holds 50 zones and 200 flights, which can still be fixed" {
  var caller = Caller {}
  caller.start_block("seronera", :plains_800_strips_4)
  for i in 1..50 { caller.enter(["zone z{i} 1"]) }
  for i in 1..200 { caller.enter(["flight f{i} 300 a 1 b 1"]) }
  expect caller.refusal("zone more 1") == "full"
  expect caller.refusal("flight more 300 a 1 b 1") == "full"
  caller.enter(["fix zone plains 1", "fix flight am 300 a 1 b 1"])
}

test "the server holds 10,000 blocks" {
  var caller = Caller {}
  for i in 1..10_000 { caller.state.add_block("b{i}") }
  caller.enter(["new last"])
  expect caller.refusal("new more") == "full"
}

// ## Tracks and heights

test "a strip is entered a question at a time" {
  var caller = Caller {}
  caller.start_block("seronera", :plains_800_strips_4)
  caller.enter(["strip 1"])
  expect caller.question() == "track"
  expect caller.send("plains am 24 8:00")
    == "OK Noted zone plains, flight am, 24 km in 8:00 (180 km/h)."
  expect caller.question() == "heights"
  expect caller.refusal("done") == "missing"
  expect caller.refusal("300 0") == "invalid"
  expect caller.send("300 360") == "OK Noted 2 heights."
  expect caller.question() == "blind"
  caller.enter(["done"])
  expect caller.question() == "sighting"
  expect caller.send("done") == "OK Finished strip 1: zone plains, 10.56 km2 searched, 0 sightings."
  expect caller.question() == "block"
  expect caller.refusal("strip 1") == "conflict"
}

test "a bad track is refused, and asked for again" {
  var caller = Caller {}
  caller.start_block("seronera", :plains_800_strips_4)
  caller.enter(["strip 1"])
  (line, kind) = each(
    ("done", "invalid"),
    ("plains am 24", "invalid"),
    ("plains am 0 8:00", "invalid"),
    ("plains am 1000.001 8:00", "invalid"),
    ("plains am 24 0:00", "invalid"),
    ("plains am 24 8:60", "invalid"),
    ("plains am 24 8:5", "invalid"),
    ("plains am 24 360:01", "invalid"),
    ("plains am 24 999999999999999999:00", "invalid"),
    ("hills am 24 8:00", "missing"),
    ("plains pm 24 8:00", "missing"),
  )
  expect caller.refusal(line) == "{kind}"
  expect caller.question() == "track"
}

test "a strip that was left can be finished, and follows a fix to its flight" {
  var caller = Caller {}
  caller.start_block("seronera", :plains_800_strips_4)
  caller.enter(["strip 1", "plains am 10 3:20", "leave"])
  expect caller.send("show").ends_with("strip 1: zone plains, unfinished")

  caller.enter([
    "fix strip 1",
    "done",
    "300",
    "done",
    "done",
    "fix flight am 300 asha 100 juma 200",
  ])
  expect caller.send("show 1") == """
    OK Here is strip 1: zone plains, 3 km2 searched, 0 sightings.
      zone plains, flight am, 10 km in 3:20 (180 km/h)
      heights 300 ft
    """
}

test "the offer to keep a strip's heights is made only if it has some" {
  var caller = Caller {}
  caller.start_block("seronera", :plains_800_strips_4)
  caller.enter(["strip 1", "plains am 10 3:20"])
  expect not dialogue.prompt(caller.state, caller.place).contains("done")
  caller.enter(["300", "leave", "fix strip 1", "done"])
  expect dialogue.prompt(caller.state, caller.place).contains("or done to keep them")
}

test "a zone can't be dropped while it has strips" {
  var caller = Caller {}
  caller.start_block("seronera", :plains_800_strips_4)
  caller.enter(["strip 1", "plains am 10 3:20", "leave"])
  expect caller.refusal("drop zone plains") == "conflict"
  caller.enter(["drop strip 1", "drop zone plains"])
  expect caller.refusal("drop strip 1") == "missing"
  expect caller.refusal("strip 1") == "missing"
}

// ## Blind periods

// A caller who is being asked for the blind periods of a strip of 4 km2, flown in 3:20.
fn at_blind_periods() -> Caller {
  var caller = Caller {}
  caller.start_block("seronera", :plains_800_strips_4)
  caller.enter(["strip 1", "plains am 10 3:20", "300"])
  caller
}

test "blind periods add no ground, and can be taken back" {
  var caller = at_blind_periods()
  expect caller.send("left 0:00 1:40") == "OK Noted left blind from 0:00 to 1:40."
  caller.enter(["left 0:00 1:40", "right 0:00 3:20", "remove right 0:00 3:20", "right 2:30 3:20"])
  caller.enter(["done", "done"])
  expect caller.send("show 1") == """
    OK Here is strip 1: zone plains, 2.5 km2 searched, 0 sightings.
      zone plains, flight am, 10 km in 3:20 (180 km/h)
      heights 300 ft
      left blind from 0:00 to 1:40
      right blind from 2:30 to 3:20
    """
}

test "a blind period has to lie within its strip" {
  var caller = at_blind_periods()
  expect caller.refusal("left 3:00 3:21") == "conflict"
  expect caller.refusal("left 1:00 1:00") == "invalid"
  expect caller.refusal("left 2:00 1:00") == "invalid"
  expect caller.refusal("port 1:00 2:00") == "invalid"
  expect caller.refusal("remove left 1:00 2:00") == "missing"

  caller.enter(["left 3:00 3:20", "leave", "fix strip 1"])
  expect caller.refusal("plains am 10 3:19") == "conflict"
}

// ## Sightings and photographs

test "a photograph can come with its sighting or later, and a recount replaces it" {
  var caller = at_blind_periods()
  caller.enter(["done"])
  expect caller.send("left 0:10 Zebra 40") == """
    OK Noted sighting 1: left at 0:10, 40 zebra.
      That's the first zebra in this block.
    """
  caller.enter(["right 0:20 zebra 30 photo 36", "left 3:20 zebra 12 photo 0", "done"])
  caller.enter(["photo 1 1 50", "photo 1 2 none"])
  expect caller.send("photo 1 1 52")
    == "OK Noted sighting 1: left at 0:10, 52 zebra by photograph, in place of 40."
  expect caller.send("show 1") == """
    OK Here is strip 1: zone plains, 4 km2 searched, 3 sightings.
      zone plains, flight am, 10 km in 3:20 (180 km/h)
      heights 300 ft
      sighting 1: left at 0:10, 52 zebra by photograph, in place of 40
      sighting 2: right at 0:20, 30 zebra
      sighting 3: left at 3:20, 0 zebra by photograph, in place of 12
    """
}

test "nothing is seen while blind, whichever is entered first" {
  var caller = at_blind_periods()
  caller.enter(["left 1:00 2:00", "left 3:00 3:20", "done"])
  for time in ["1:00", "1:59", "3:20", "3:21"] {
    expect caller.refusal("left {time} topi 1") == "conflict"
  }

  caller.enter(["left 0:59 topi 1", "left 2:00 topi 1", "right 1:30 topi 1", "right 3:20 topi 1"])
  caller.enter(["done", "fix strip 1", "plains am 10 4:00", "done"])
  expect caller.send("right 1:30 1:31") == "ERR conflict That would rule out sighting 3, at 1:30."
  caller.enter(["right 0:00 1:30", "remove left 3:00 3:20", "leave", "fix strip 1"])
  expect caller.send("plains am 10 3:19") == "ERR conflict That would rule out sighting 4, at 3:20."
}

test "a removed sighting's number isn't used again" {
  var caller = at_blind_periods()
  caller.enter(["done", "left 0:10 topi 1", "left 0:10 topi 1", "remove 2"])
  expect caller.refusal("remove 2") == "missing"
  expect caller.send("left 0:30 topi 3") == "OK Noted sighting 3: left at 0:30, 3 topi."
  caller.enter(["done"])
  expect caller.refusal("photo 1 2 5") == "missing"
  expect caller.refusal("photo 2 1 5") == "missing"
}

test "a malformed sighting is refused" {
  var caller = at_blind_periods()
  caller.enter(["done"])
  line = each(
    "left 0:10 zebra",
    "left 0:10 zebra 0",
    "left 0:10 zebra 1000001",
    "left 0:10 14 zebra",
    "left 0:10 zebra 14 17",
    "left 0:10 zebra 14 photo -1",
    "remove last",
  )
  expect caller.refusal(line) == "invalid"
}

test "a sighting of one species too many is refused whole" {
  var caller = at_blind_periods()
  caller.enter(["done"])
  for i in 0..200 { caller.enter(["left 0:10 bird-{i} 1"]) }
  expect caller.refusal("left 0:10 dodo 1") == "full"
  expect caller.send("left 0:10 bird-0 1").starts_with("OK Noted sighting 201:")
}

// ## Closing

test "a closed block stays as it is until it's reopened" {
  var caller = Caller {}
  caller.start_block("seronera", :plains_800_strips_4)
  caller.enter(["zone hills 5"])
  caller.fly("plains", ["left 0:10 topi 80"])
  report = caller.send("close")
  for line in [
    "zone woods 5",
    "fix zone plains 5",
    "drop zone hills",
    "flight pm 300 asha 200 juma 200",
    "fix flight am 300 asha 100 juma 100",
    "strip 2",
    "fix strip 1",
    "drop strip 1",
    "photo 1 1 90",
  ] {
    expect caller.refusal(line) == "closed"
  }

  expect caller.send("report") == report
  expect caller.send("close") == report
  caller.enter(["reopen", "photo 1 1 90"])
  expect caller.send("close").contains("topi: about 18000")
}

test "blocks don't share strips, even if one's name begins another's" {
  var caller = Caller {}
  caller.start_block("seronera", :plains_800_strips_4)
  caller.fly("plains", ["left 0:10 topi 8"])
  caller.enter(["new sero", "zone plains 800", "flight am 300 asha 200 juma 200"])
  caller.enter(["strip 1", "plains am 10 3:20", "leave", "use seronera"])
  expect caller.send("close").contains("topi: about 1600")
  caller.enter(["use sero", "drop strip 1"])
  expect not caller.send("close").contains("topi")
}

// ## Any order of lines

// Few enough that random ones meet each other.
const likely_lines: List<Text> = [
  "done",
  "done",
  "done",
  "leave",
  "show",
  "show 1",
  "close",
  "report",
  "reopen",
  "strip 1",
  "strip 2",
  "fix strip 1",
  "fix strip 2",
  "drop strip 1",
  "zone woods 1",
  "drop zone woods",
  "drop zone plains",
  "fix flight am 10 asha 1 juma 5000",
  "plains am 10 3:20",
  "woods am 0.001 0:01",
  "300",
  "10 10000",
  "left 0:00 3:20",
  "right 0:00 0:01",
  "remove left 0:00 3:20",
  "remove 1",
  "left 0:00 topi 1",
  "right 3:20 topi 1000000",
  "right 0:01 topi 11 photo 0",
  "photo 1 1 7",
]

test "two callers can't get the server into a state that it can't show or report on" (seed: u64) {
  var rng = random.new(seed), caller = Caller {}
  caller.start_block("seronera", :plains_800_strips_4)
  var other_place = copy caller.place
  for _ in 0..300 {
    if rng.below(8) == 0 { swap(edit caller.place, edit other_place) }
    _ = caller.send(likely_lines[rng.below(likely_lines.size)])
    expect not caller.question().is_empty()
  }

  caller.place = :block("seronera")
  caller.enter(["show"])
  for (name, _) in caller.state.strips_of("seronera") { caller.enter(["show {name}"]) }
}

// Takes the caller, from the block, to one of the questions about strip 1. It begins that strip if
// there's none.
fn go_into_strip(edit caller: Caller, questions_answered: Int) {
  is_new = caller.refusal("strip 1") is none
  if not is_new { caller.enter(["fix strip 1"]) }
  answers = ["plains am 10 3:20", "300", "done"]
  caller.enter(answers[..max(questions_answered, if is_new { 1 } else { 0 })])
}

// An answer that the question takes, and that changes the strip.
table answer_to(question: Str) -> Str {
  "track"   => "plains am 11 3:20"
  "heights" => "310"
  "blind"   => "right 1:00 2:00"
  else      => "left 0:10 topi 1"
}

test "an answer changes only the strip that its caller went into, whatever others do" (seed: u64) {
  var rng = random.new(seed), caller = Caller {}
  caller.start_block("seronera", :plains_800_strips_4)
  in_the_block = copy caller.place
  var places = List.filled(3, in_the_block), has_strip = [false; 3]
  for _ in 0..100 {
    who = rng.below(3)
    caller.place = in_the_block
    if rng.below(5) == 0 {
      _ = caller.send("drop strip 1")
      has_strip = [false; 3]
    } else if places[who] == in_the_block or rng.below(5) == 0 {
      go_into_strip(edit caller, rng.below(4))
      places[who] = caller.place
      has_strip[who] = true
    } else {
      before = caller.send("show 1")
      caller.place = places[who]
      if rng.below(3) == 0 {
        _ = caller.send("done")
      } else {
        expect (caller.refusal(answer_to(caller.question())) is none) == has_strip[who]
      }

      places[who] = replace(edit caller.place, in_the_block)
      expect has_strip[who] or caller.send("show 1") == before
    }
  }
}

test "no line makes the server panic" (words: List<Text>) {
  var caller = Caller {}
  caller.start_block("seronera", :plains_800_strips_4)
  for next in ["strip 1", "plains am 10 3:20", "300", "done", "done"] {
    var trial = copy caller
    _ = trial.send(words.join(" "))
    caller.enter([next])
  }
}
