// Three callers change one strip and sign it off in a random order, beside a plain model of which
// sides have been signed off.
import random { Rng }
import ./helpers { Caller, lines_to_sightings }
import ./values { Side }

const callers = 3

data Model {
  signed_off: Set<Side> = Set(),
  // A caller, and a side that someone else has changed since that caller went into the strip.
  unseen: Set<(Int, Side)> = Set(),
  blind: Set<Side> = Set(),
  sightings: List<Side> = [],  // Every one that was entered, even if it was then removed.
}

fn Model.change(edit self, who: Int, side: Side) {
  @signed_off.swap_remove(side)
  for other in 0..callers {
    if other != who { @unseen.add((other, side)) }
  }
}

fn Model.awaited(self) -> List<Side> { Side.all.filter(side => not @signed_off.has(side)) }

fn Model.draw_number(self, edit rng: Rng) -> Int { 1 + rng.below(@sightings.size + 1) }

// Sends a line that suits the caller's question, and does the same to the model.
fn Model.act(edit self, edit rng: Rng, edit caller: Caller, who: Int) {
  side = Side.all[rng.below(2)]
  match (caller.question()[..], rng.below(8)) {
    ("block", 0..=1) => _ = caller.send("photo 1 {@draw_number(edit rng)} 7")
    ("block", _) => {
      caller.enter(["fix strip 1"])
      @unseen.retain(((other, _)) => other != who)
    }
    ("track", 0) => {
      caller.enter(["plains am {rng.between(1, 99)} 8:00"])
      @signed_off.clear()
    }
    ("heights", 0) => {
      caller.enter(["{rng.between(200, 400)}"])
      @signed_off.clear()
    }
    ("blind", 0..=1) => {
      caller.enter(["{side.name} 2:00 3:00"])
      if @blind.add(side) { @change(who, side) }
    }
    ("blind", 2) => {
      if caller.refusal("remove {side.name} 2:00 3:00") is none {
        @blind.swap_remove(side)
        @change(who, side)
      }
    }
    ("sighting", 0) => {
      caller.enter(["{side.name} 1:00 gnu 5"])
      @sightings.push(side)
      @change(who, side)
    }
    ("sighting", 1) => {
      number = @draw_number(edit rng)
      if caller.refusal("remove {number}") is none { @change(who, @sightings[number - 1]) }
    }
    ("sighting", 2) => caller.enter([if side is :left { "show" } else { "leave" }])
    ("sighting", 3..=4) => {
      caller.enter(["done {side.name}"])
      expect caller.question() == "block"
      @signed_off.add(side)
    }
    ("sighting", _) => {
      in_doubt = @awaited().filter(each => @unseen.has((who, each)))
      reply = caller.send("done")
      expect reply.starts_with(if in_doubt.is_empty() { "OK Finished " } else { "ERR conflict " })
      expect Side.all.filter(each => reply.contains("the {each.name} side")) == in_doubt
      if in_doubt.is_empty() { @signed_off.extend(Side.all) }
    }
    else => caller.enter(["done"])
  }
}

test "a block closes exactly when both sides were signed off since they last changed" (seed: u64) {
  var rng = random.new(seed), model = Model {}, caller = Caller {}
  caller.enter(lines_to_sightings)
  var places = List.filled(callers, copy caller.place)
  for who in 1..callers { places[who] = :block("mara") }

  for _ in 0..200 {
    who = rng.below(callers)
    caller.place = places[who]
    model.act(edit rng, edit caller, who)
    places[who] = caller.place

    var chief = Caller { state: copy caller.state, place: :block("mara") }
    (listing, closing) = (chief.send("show"), chief.send("close"))
    expect closing.starts_with("OK ") == model.awaited().is_empty()
    for side in Side.all {
      for reply in [listing, closing] {
        expect reply.contains("awaiting the {side.name} side") == (model.awaited() == [side])
      }
    }
  }
}
