// The requests that write. Each edits a draft of the State, which is discarded if it's refused.
import ./block { Flight }
import ./dialogue { Place, Reply, Step, Visit }
import ./listing
import ./protocol { Answer, BlockCommand, Command }
import ./refusal { Refusal }
import ./state { State, StripKey }
import ./strip { Sighting, Strip }
import ./values { Name, Side, other_side, show_area }

pub fn run(edit state: State, command: Command) -> Reply {
  // A sighting that's accepted is added to its strip once, as it was given.
  claim if succeeds and command is :answer(visit, _, :sighting(sighting)) {
    (old state).saved_strip(visit.id.key) is some(was)
      and state.saved_strip(visit.id.key) is some(now)
      and now.sightings.values() == was.sightings.values() + [sighting]
  }

  // An answer is accepted only for the strip that its question was about.
  claim if succeeds and command is :answer(visit, _, _) {
    (old state).saved_strip(visit.id.key) is some(was) and was.serial == visit.id.serial
  }

  // A caller stays in the same strip, and their own answers neither hide nor add to the changes
  // that other calls have made to it.
  claim if succeeds and command is :answer(visit, _, _) and result.next is some(:strip(next, _)) {
    next.id == visit.id
      and (old state).saved_strip(visit.id.key) is some(was)
      and state.saved_strip(visit.id.key) is some(now)
      and every side: Side {
        others_changes(next, now, side) == others_changes(visit, was, side)
      }
  }

  // A photograph goes to the sighting that it names, and leaves the rest of the strip as it was.
  claim if succeeds and command is :in_block(block, :photo(name, number, count)) {
    (old state).saved_strip((block, name)) is some(was)
      and state.saved_strip((block, name)) is some(now)
      and strip.differs_only_in_photos(was, now)
      and now.is_signed_off == was.is_signed_off
      and every other, sighting in now.sightings {
        sighting.photo == if other == number { count } else { was.sightings.get(other)?.photo }
      }
  }

  // A side that's signed off afterward has changed only in its photographs, and if it wasn't signed
  // off before, the caller did that after its sightings. `parse` claims that every answer is in
  // turn.
  claim every key: StripKey {
    every side: Side {
      if is_in_turn(command)
          and state.saved_strip(key) is some(now)
          and now.is_signed_off.on(side) {
        (old state).saved_strip(key) is some(was)
          and strip.is_side_unchanged(was, now, side)
          and (was.is_signed_off.on(side) or signs_off(command, key, was, side))
      }
    }
  }

  // A strip that's finished afterward has changed only in its photographs.
  claim every key: StripKey {
    if is_in_turn(command) and state.saved_strip(key) is some(now) and now.is_finished() {
      (old state).saved_strip(key) is some(was) and strip.differs_only_in_photos(was, now)
    }
  }

  // No command touches a strip that it doesn't name.
  claim every key: StripKey {
    strip_named(command) == key or identical(state.saved_strip(key), (old state).saved_strip(key))
  }

  // A list that's accepted is saved as it was given, and no command touches a census that it
  // doesn't name.
  claim every name: Name {
    if succeeds {
      state.censuses.row(name) == match command {
        :census(_, named, census) if named == name => some(census)
        :drop_census(named) if named == name => none
        else => (old state).censuses.row(name)
      }
    }
  }

  match command {
    :new_block(name) => {
      state.add_block(name)
      Reply { summary: "Started block {name}.", next: :block(name) }
    }
    :in_block(block, block_command) => run_in_block(edit state, block, block_command)
    :new_strip(key, track) => {
      state.add_strip(key, track)
      Reply {
        summary: "Noted {listing.track(state.strip(key))}.",
        next: :strip(Visit(state, key), :heights),
      }
    }
    :answer(visit, step, answer) => {
      state.check_not_dropped(visit.id)
      before = state.changes_to(visit.id.key)
      reply = take_answer(edit state, visit, step, answer)
      same_question = Place.strip(visit.after_answer(before, state.changes_to(visit.id.key)), step)
      Reply { ..reply, next: reply.next else same_question }
    }
    :census(intent, name, census) => {
      state.set_census(intent, name, census)
      Reply { summary: "Census {name}: {census.describe()}." }
    }
    :drop_census(name) => {
      state.remove_census(name)
      Reply { summary: "Dropped census {name}." }
    }
  }
}

spec fn is_in_turn(command: Command) -> Bool {
  if command is :answer(_, step, answer) { protocol.is_in_turn(step, answer) } else { true }
}

spec fn others_changes(visit: Visit, strip: Strip, side: Side) -> Int {
  strip.changes.on(side) - visit.known_changes.on(side)
}

// It names that side, or it's a plain `done` and no other call has changed that side.
spec fn signs_off(command: Command, key: StripKey, strip: Strip, side: Side) -> Bool {
  command is :answer(visit, :sightings, answer)
    and visit.id.key == key
    and visit.id.serial == strip.serial
    and (answer == :sign_off(side) or (answer is :done and others_changes(visit, strip, side) == 0))
}

spec fn strip_named(command: Command) -> StripKey? {
  match command {
    :new_strip(key, _) => key
    :answer(visit, _, _) => visit.id.key
    :in_block(block, :drop_strip(name)) | :in_block(block, :photo(name, _, _)) => (block, name)
    else => none
  }
}

fn run_in_block(edit state: State, block: Name, command: BlockCommand) -> Reply {
  match command {
    :zone(intent, name, area) => {
      state.edit_block(block, row => row.set_zone(intent, name, area))
      Reply { summary: "Zone {name} is {show_area(area)}." }
    }
    :drop_zone(name) => {
      state.remove_zone(block, name)
      Reply { summary: "Dropped zone {name}." }
    }
    :flight(intent, name, flight) => {
      state.edit_block(block, row => row.set_flight(intent, name, flight))
      Reply { summary: "Flight {name}: {flight.describe()}." }
    }
    :drop_strip(name) => {
      state.remove_strip((block, name))
      Reply { summary: "Dropped strip {name}." }
    }
    :reopen => {
      state.reopen_block(block)
      Reply { summary: "Block {block} is open." }
    }
    :photo(name, number, count) => {
      state.edit_strip((block, name), strip => strip.set_photo(number, count))
      Reply {
        summary: "Noted {listing.sighting(number, state.strip((block, name)).sighting(number))}.",
      }
    }
  }
}

fn take_answer(edit state: State, visit: Visit, step: Step, answer: Answer) -> Reply {
  key = visit.id.key
  match answer {
    :track(track) => {
      state.edit_strip(key, strip => strip.set_track(track))
      move_on(edit state, visit, step, "Noted {listing.track(state.strip(key))}.")
    }
    :heights(heights) => {
      state.edit_strip(key, strip => strip.set_heights(heights))
      move_on(edit state, visit, step, "Noted {heights.size.with_noun("height", "heights")}.")
    }
    :blind(period) => {
      state.edit_strip(key, strip => strip.add_blind_period(period))
      Reply { summary: "Noted {listing.blind_period(period)}." }
    }
    :remove_blind(period) => {
      state.edit_strip(key, strip => strip.remove_blind_period(period))
      Reply { summary: "Removed {listing.blind_period(period)}." }
    }
    :sighting(sighting) => add_sighting(edit state, key, sighting)
    :remove_sighting(number) => {
      sighting = state.strip(key).sighting(number)
      state.edit_strip(key, strip => strip.remove_sighting(number))
      Reply { summary: "Removed {listing.sighting(number, sighting)}." }
    }
    :sign_off(side) => sign_off(edit state, key, [side])
    :done => {
      if step is :heights { state.strip(key).check_has_heights() }
      move_on(edit state, visit, step, "Next question.")
    }
  }
}

fn add_sighting(edit state: State, key: StripKey, sighting: Sighting) -> Reply {
  var number = 0, details = List<Text>()
  state.edit_strip(key, strip => { number = strip.add_sighting(sighting) })

  // A misspelled species would be estimated apart from the rest of its kind.
  if not state.block(key.0).species.has(sighting.species) {
    state.edit_block(key.0, block => block.add_species(sighting.species))
    details.push("That's the first {sighting.species} in this block.")
  }

  Reply { summary: "Noted {listing.sighting(number, sighting)}.", details }
}

// Goes to the next question, or signs off both sides if that was the last.
fn move_on(edit state: State, visit: Visit, step: Step, summary: Str) -> Reply {
  if dialogue.step_after(step) is some(next) { return Reply { summary, next: :strip(visit, next) } }

  check_can_sign_off_both(state, visit)
  sign_off(edit state, visit.id.key, Side.all)
}

fn check_can_sign_off_both(state: State, visit: Visit) {
  strip = state.strip(visit.id.key)
  flight = state.block(visit.id.key.0).flight(strip.flight)
  explanation = match (visit.is_in_doubt(strip, :left), visit.is_in_doubt(strip, :right)) {
    (false, false) => return
    (true, false) => one_side_in_doubt(:left, flight)
    (false, true) => one_side_in_doubt(:right, flight)
    (true, true) =>
      "Another call has changed {listing.side(:left, flight)} and {listing.side(:right, flight)},"
        + " which aren't signed off. To sign off just one: done left, or done right"
  }

  fail Refusal(:conflict, explanation)
}

fn one_side_in_doubt(side: Side, flight: Flight) -> Text {
  other = other_side(side).name
  "Another call has changed {listing.side(side, flight)}, which isn't signed off."
    + " To sign off just the {other}: done {other}"
}

fn sign_off(edit state: State, key: StripKey, sides: [Side]) -> Reply {
  state.edit_strip(key, strip => {
    for side in sides { strip.sign_off(side) }
  })

  (strip, block) = (state.strip(key), state.block(key.0))
  summary = if strip.awaited_side() is some(side) {
    "Signed off. Strip {key.1} is awaiting {listing.side(side, block.flight(strip.flight))}."
  } else {
    "Finished {listing.strip_summary(key.1, strip, block)}."
  }

  Reply { summary, next: :block(key.0) }
}
