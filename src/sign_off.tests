// What signs off a side, what undoes that, and how it holds up a close.
import random { Rng }
import ./helpers { Caller, lines_to_sightings }
import ./values { Side }

const lines_to_fix_sightings: List<Text> = ["fix strip 1", "done", "done", "done"]

test "a sighting undoes its own side's sign-off, and a photograph doesn't" {
  var caller = Caller {}
  caller.enter(lines_to_sightings + ["left 1:00 gnu 5", "done", "photo 1 1 6"])
  expect caller.send("show").ends_with("strip 1: zone plains, 7.2 km2 searched, 1 sighting")

  caller.enter(lines_to_fix_sightings + ["right 1:00 gnu 3", "leave"])
  awaiting = "strip 1: zone plains, unfinished, awaiting the right side (juma)"
  expect caller.send("show").ends_with(awaiting)
  expect caller.send("show 1").starts_with("OK Here is {awaiting}.\n")

  caller.enter(lines_to_fix_sightings + ["done right"])
  expect caller.send("close").contains("gnu: about 1000, no error range")
}

test "a track undoes the sign-offs even as it was, but a repeated blind period or a flight doesn't" {
  var caller = Caller {}
  caller.start_block("a", :plains_720_strips_7_2)
  caller.fly("plains", [], blind: ["left 2:00 3:00"])
  caller.enter(["fix strip 1", "done", "done", "left 2:00 3:00", "leave"])
  caller.enter(["fix flight am 300 asha 100 juma 150"])
  expect caller.send("show").ends_with("strip 1: zone plains, 5.7 km2 searched, 0 sightings")

  caller.enter(["fix strip 1", "plains am 24 8:00", "leave"])
  expect caller.send("show").ends_with("strip 1: zone plains, unfinished")
  expect caller.send("close") == "ERR conflict Finish or drop these strips first: 1"
}

test "plain done names each side that another call has changed, and how to sign off one" {
  var caller = Caller {}
  caller.enter(lines_to_sightings)
  (changes, refusal) = each(
    (
      ["left 1:00 gnu 5"][..],
      "the left side (asha), which isn't signed off. To sign off just the right: done right",
    ),
    (
      ["left 1:00 gnu 5", "right 1:00 gnu 5"][..],
      "the left side (asha) and the right side (juma), which aren't signed off."
        + " To sign off just one: done left, or done right",
    ),
  )
  first_call = copy caller.place
  caller.enter(changes)
  caller.place = first_call
  expect caller.send("done") == "ERR conflict Another call has changed {refusal}"

  caller.enter(["leave"] + lines_to_fix_sightings)
  expect caller.send("done").starts_with("OK Finished strip 1: ")
}

test "a side is signed off only at the sightings" {
  var caller = Caller {}
  caller.start_block("seronera", :plains_800_strips_4)
  caller.enter(["strip 1"])
  for answer in ["plains am 10 3:20", "300", "done"] {
    expect caller.refusal("done left") == "invalid"
    caller.enter([answer])
  }

  expect caller.refusal("done port") == "invalid"
  expect caller.send("done right") == "OK Signed off. Strip 1 is awaiting the left side (asha)."
}

// ## Closing

test "a block can't be closed while a strip is half entered" {
  var caller = Caller {}
  caller.start_block("seronera", :plains_800_strips_4)
  caller.fly("plains", ["left 0:10 topi 8"])
  caller.enter(["strip 2", "plains am 10 3:20", "300", "done", "leave"])
  caller.enter(["fix strip 1", "done", "310", "leave"])
  expect caller.send("close") == "ERR conflict Finish or drop these strips first: 1 2"
  expect caller.refusal("report") == "open"

  caller.enter(["drop strip 2", "fix strip 1", "done", "300", "done", "done"])
  expect caller.send("close").contains("topi: about 1600")
  expect caller.question() == "closed"
}

test "each change to a finished strip but a photograph holds up the close" {
  var caller = Caller {}
  caller.start_block("seronera", :plains_800_strips_4)
  caller.fly("plains", ["left 0:10 topi 8"], blind: ["right 1:00 2:00"])
  (questions_skipped, change) = each(
    (0, "plains am 11 3:20"),
    (1, "310"),
    (2, "left 1:00 2:00"),
    (2, "remove right 1:00 2:00"),
    (3, "left 0:20 topi 1"),
    (3, "remove 1"),
  )
  caller.enter(["fix strip 1"])
  for _ in 0..questions_skipped { caller.enter(["done"]) }
  caller.enter([change, "leave"])
  expect caller.refusal("close") == "conflict"
}

test "a photograph changes one line of its strip, and doesn't finish it" {
  var caller = Caller {}
  caller.start_block("seronera", :plains_800_strips_4)
  caller.fly("plains", ["left 0:10 topi 80", "left 0:10 topi 80"], blind: ["right 1:00 2:00"])
  if each(true, false) { caller.enter(["fix strip 1", "done", "310", "leave"]) }
  before = caller.send("show 1")
  caller.enter(["photo 1 2 95"])
  expect caller.send("show 1") == before.replace(
    "2: left at 0:10, 80 topi",
    "2: left at 0:10, 95 topi by photograph, in place of 80",
  )
  caller.enter(["photo 1 2 none"])
  expect caller.send("show 1") == before
}

// ## A plain model
// Three callers change one strip and sign it off in a random order, beside a plain model of which
// sides have been signed off.

const callers = 3

data Model {
  signed_off: Set<Side> = Set(),
  // A caller, and a side that someone else has changed since that caller went into the strip.
  unseen: Set<(Int, Side)> = Set(),
  blind: Set<Side> = Set(),
  sightings: List<Side> = [],  // Every one that was entered, even if it was then removed.
}

fn Model.change(edit self, who: Int, side: Side) {
  @signed_off.swap_remove(side)
  for other in 0..callers {
    if other != who { @unseen.add((other, side)) }
  }
}

fn Model.awaited(self) -> List<Side> { Side.all.filter(side => not @signed_off.has(side)) }

fn Model.draw_number(self, edit rng: Rng) -> Int { 1 + rng.below(@sightings.size + 1) }

// Sends a line that suits the caller's question, and does the same to the model.
fn Model.act(edit self, edit rng: Rng, edit caller: Caller, who: Int) {
  side = Side.all[rng.below(2)]
  match (caller.question()[..], rng.below(8)) {
    ("block", 0..=1) => _ = caller.send("photo 1 {@draw_number(edit rng)} 7")
    ("block", _) => {
      caller.enter(["fix strip 1"])
      @unseen.retain(((other, _)) => other != who)
    }
    ("track", 0) => {
      caller.enter(["plains am {rng.between(1, 99)} 8:00"])
      @signed_off.clear()
    }
    ("heights", 0) => {
      caller.enter(["{rng.between(200, 400)}"])
      @signed_off.clear()
    }
    ("blind", 0..=1) => {
      caller.enter(["{side.name} 2:00 3:00"])
      if @blind.add(side) { @change(who, side) }
    }
    ("blind", 2) => {
      if caller.refusal("remove {side.name} 2:00 3:00") is none {
        @blind.swap_remove(side)
        @change(who, side)
      }
    }
    ("sighting", 0) => {
      caller.enter(["{side.name} 1:00 gnu 5"])
      @sightings.push(side)
      @change(who, side)
    }
    ("sighting", 1) => {
      number = @draw_number(edit rng)
      if caller.refusal("remove {number}") is none { @change(who, @sightings[number - 1]) }
    }
    ("sighting", 2) => caller.enter([if side is :left { "show" } else { "leave" }])
    ("sighting", 3..=4) => {
      caller.enter(["done {side.name}"])
      expect caller.question() == "block"
      @signed_off.add(side)
    }
    ("sighting", _) => {
      in_doubt = @awaited().filter(each => @unseen.has((who, each)))
      reply = caller.send("done")
      expect reply.starts_with(if in_doubt.is_empty() { "OK Finished " } else { "ERR conflict " })
      expect Side.all.filter(each => reply.contains("the {each.name} side")) == in_doubt
      if in_doubt.is_empty() { @signed_off.extend(Side.all) }
    }
    else => caller.enter(["done"])
  }
}

test "a block closes exactly when both sides were signed off since they last changed" (seed: u64) {
  var rng = random.new(seed), model = Model {}, caller = Caller {}
  caller.enter(lines_to_sightings)
  var places = List.filled(callers, copy caller.place)
  for who in 1..callers { places[who] = :block("mara") }

  for _ in 0..200 {
    who = rng.below(callers)
    caller.place = places[who]
    model.act(edit rng, edit caller, who)
    places[who] = caller.place

    var chief = Caller { state: copy caller.state, place: :block("mara") }
    (listing, closing) = (chief.send("show"), chief.send("close"))
    expect closing.starts_with("OK ") == model.awaited().is_empty()
    for side in Side.all {
      for reply in [listing, closing] {
        expect reply.contains("awaiting the {side.name} side") == (model.awaited() == [side])
      }
    }
  }
}
