// The requests that write. Each edits a draft of the State, which is discarded if it's refused.
import ./dialogue { Reply, Step }
import ./listing
import ./protocol { Answer, BlockCommand, Command }
import ./state { State, StripId, StripKey }
import ./strip { Sighting }
import ./values { Name, Side, show_area }

pub fn run(edit state: State, command: Command) -> Reply {
  // A sighting that's accepted is added to its strip once, as it was given.
  claim if succeeds and command is :answer(id, _, :sighting(sighting)) {
    (old state).saved_strip(id.key) is some(was)
      and state.saved_strip(id.key) is some(now)
      and now.sightings.values() == was.sightings.values() + [sighting]
  }

  // An answer is accepted only for the strip that its question was about.
  claim if succeeds and command is :answer(id, _, _) {
    (old state).saved_strip(id.key) is some(was) and was.serial == id.serial
  }

  // A photograph goes to the sighting that it names, and leaves the rest of the strip as it was.
  claim if succeeds and command is :in_block(block, :photo(name, number, count)) {
    (old state).saved_strip((block, name)) is some(was)
      and state.saved_strip((block, name)) is some(now)
      and strip.differs_only_in_photos(was, now)
      and now.is_signed_off == was.is_signed_off
      and every other, sighting in now.sightings {
        sighting.photo == if other == number { count } else { was.sightings.get(other)?.photo }
      }
  }

  // A side that's signed off afterward has changed only in its photographs, and if it wasn't signed
  // off before, the caller did that after its sightings. `parse` claims that every answer is in
  // turn.
  claim every key: StripKey {
    every side: Side {
      if is_in_turn(command)
          and state.saved_strip(key) is some(now)
          and now.is_signed_off.on(side) {
        (old state).saved_strip(key) is some(was)
          and strip.is_side_unchanged(was, now, side)
          and (was.is_signed_off.on(side)
            or signs_off(command, StripId { key, serial: was.serial }, side))
      }
    }
  }

  // A strip that's finished afterward has changed only in its photographs.
  claim every key: StripKey {
    if state.saved_strip(key) is some(now) and now.is_finished() {
      (old state).saved_strip(key) is some(was) and strip.differs_only_in_photos(was, now)
    }
  }

  // No command touches a strip that it doesn't name.
  claim every key: StripKey {
    strip_named(command) == key or identical(state.saved_strip(key), (old state).saved_strip(key))
  }

  match command {
    :new_block(name) => {
      state.add_block(name)
      Reply { summary: "Started block {name}.", next: :block(name) }
    }
    :in_block(block, block_command) => run_in_block(edit state, block, block_command)
    :new_strip(key, track) => {
      state.add_strip(key, track)
      Reply {
        summary: "Noted {listing.track(state.strip(key))}.",
        next: :strip(state.strip_id(key), :heights),
      }
    }
    :answer(id, step, answer) => {
      state.check_not_dropped(id)
      take_answer(edit state, id.key, step, answer)
    }
  }
}

spec fn is_in_turn(command: Command) -> Bool {
  if command is :answer(_, step, answer) { protocol.is_in_turn(step, answer) } else { true }
}

spec fn signs_off(command: Command, id: StripId, side: Side) -> Bool {
  command == :answer(id, :sightings, :done) or command == :answer(id, :sightings, :sign_off(side))
}

spec fn strip_named(command: Command) -> StripKey? {
  match command {
    :new_strip(key, _) => key
    :answer(id, _, _) => id.key
    :in_block(block, :drop_strip(name)) | :in_block(block, :photo(name, _, _)) => (block, name)
    else => none
  }
}

fn run_in_block(edit state: State, block: Name, command: BlockCommand) -> Reply {
  match command {
    :zone(intent, name, area) => {
      state.edit_block(block, row => row.set_zone(intent, name, area))
      Reply { summary: "Zone {name} is {show_area(area)}." }
    }
    :drop_zone(name) => {
      state.remove_zone(block, name)
      Reply { summary: "Dropped zone {name}." }
    }
    :flight(intent, name, flight) => {
      state.edit_block(block, row => row.set_flight(intent, name, flight))
      Reply { summary: "Flight {name}: {flight.describe()}." }
    }
    :drop_strip(name) => {
      state.remove_strip((block, name))
      Reply { summary: "Dropped strip {name}." }
    }
    :reopen => {
      state.reopen_block(block)
      Reply { summary: "Block {block} is open." }
    }
    :photo(name, number, count) => {
      state.edit_strip((block, name), strip => strip.set_photo(number, count))
      Reply {
        summary: "Noted {listing.sighting(number, state.strip((block, name)).sighting(number))}.",
      }
    }
  }
}

fn take_answer(edit state: State, key: StripKey, step: Step, answer: Answer) -> Reply {
  match answer {
    :track(track) => {
      state.edit_strip(key, strip => strip.set_track(track))
      move_on(edit state, key, step, "Noted {listing.track(state.strip(key))}.")
    }
    :heights(heights) => {
      state.edit_strip(key, strip => strip.set_heights(heights))
      move_on(edit state, key, step, "Noted {heights.size.with_noun("height", "heights")}.")
    }
    :blind(period) => {
      state.edit_strip(key, strip => strip.add_blind_period(period))
      Reply { summary: "Noted {listing.blind_period(period)}." }
    }
    :remove_blind(period) => {
      state.edit_strip(key, strip => strip.remove_blind_period(period))
      Reply { summary: "Removed {listing.blind_period(period)}." }
    }
    :sighting(sighting) => add_sighting(edit state, key, sighting)
    :remove_sighting(number) => {
      sighting = state.strip(key).sighting(number)
      state.edit_strip(key, strip => strip.remove_sighting(number))
      Reply { summary: "Removed {listing.sighting(number, sighting)}." }
    }
    :sign_off(side) => sign_off(edit state, key, [side])
    :done => {
      if step is :heights { state.strip(key).check_has_heights() }
      move_on(edit state, key, step, "Next question.")
    }
  }
}

fn add_sighting(edit state: State, key: StripKey, sighting: Sighting) -> Reply {
  var number = 0, details = List<Text>()
  state.edit_strip(key, strip => { number = strip.add_sighting(sighting) })

  // A misspelled species would be estimated apart from the rest of its kind.
  if not state.block(key.0).species.has(sighting.species) {
    state.edit_block(key.0, block => block.add_species(sighting.species))
    details.push("That's the first {sighting.species} in this block.")
  }

  Reply { summary: "Noted {listing.sighting(number, sighting)}.", details }
}

// Goes to the next question, or signs off both sides if that was the last.
fn move_on(edit state: State, key: StripKey, step: Step, summary: Str) -> Reply {
  if dialogue.step_after(step) is some(next) {
    return Reply { summary, next: :strip(state.strip_id(key), next) }
  }

  sign_off(edit state, key, Side.all)
}

fn sign_off(edit state: State, key: StripKey, sides: [Side]) -> Reply {
  state.edit_strip(key, strip => {
    for side in sides { strip.sign_off(side) }
  })

  (strip, block) = (state.strip(key), state.block(key.0))
  summary = if strip.awaited_side() is some(side) {
    "Signed off. Strip {key.1} is awaiting {listing.side(side, block.flight(strip.flight))}."
  } else {
    "Finished {listing.strip_summary(key.1, strip, block)}."
  }

  Reply { summary, next: :block(key.0) }
}
