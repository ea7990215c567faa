// The requests that write. Each edits a draft of the State, which is discarded if it's refused.
import ./dialogue { Reply, Step }
import ./listing
import ./protocol { Answer, BlockCommand, Command }
import ./state { State, StripKey }
import ./strip { Strip }
import ./values { Name, show_area }

pub fn run(edit state: State, command: Command) -> Reply {
  match command {
    :new_block(name) => {
      state.add_block(name)
      Reply { summary: "Started block {name}.", next: :block(name) }
    }
    :in_block(block, block_command) => run_in_block(edit state, block, block_command)
    :answer(key, step, answer) => take_answer(edit state, key, step, answer)
  }
}

fn run_in_block(edit state: State, block: Name, command: BlockCommand) -> Reply {
  match command {
    :zone(intent, name, area) => {
      state.edit_block(block, row => row.set_zone(intent, name, area))
      Reply { summary: "Zone {name} is {show_area(area)}." }
    }
    :drop_zone(name) => {
      state.remove_zone(block, name)
      Reply { summary: "Dropped zone {name}." }
    }
    :flight(intent, name, flight) => {
      state.edit_block(block, row => row.set_flight(intent, name, flight))
      Reply { summary: "Flight {name}: {flight.describe()}." }
    }
    :drop_strip(name) => {
      state.remove_strip((block, name))
      Reply { summary: "Dropped strip {name}." }
    }
  }
}

fn take_answer(edit state: State, key: StripKey, step: Step, answer: Answer) -> Reply {
  match answer {
    :new_track(track) => {
      state.add_strip(key, Strip(track))
      move_on(edit state, key, step, "Noted {listing.track(state.strip(key))}.")
    }
    :track(track) => {
      state.edit_strip(key, strip => strip.set_track(track))
      move_on(edit state, key, step, "Noted {listing.track(state.strip(key))}.")
    }
    :heights(heights) => {
      state.edit_strip(key, strip => strip.set_heights(heights))
      move_on(edit state, key, step, "Noted {heights.size.with_noun("height", "heights")}.")
    }
    :blind(period) => {
      state.edit_strip(key, strip => strip.add_blind_period(period))
      Reply { summary: "Noted {listing.blind_period(period)}." }
    }
    :remove_blind(period) => {
      state.edit_strip(key, strip => strip.remove_blind_period(period))
      Reply { summary: "Removed {listing.blind_period(period)}." }
    }
    :done => {
      if step is :heights { state.strip(key).check_has_heights() }
      move_on(edit state, key, step, "Next question.")
    }
  }
}

// Goes to the next question, or finishes the strip if that was the last.
fn move_on(edit state: State, key: StripKey, step: Step, summary: Str) -> Reply {
  if dialogue.step_after(step) is some(next) { return Reply { summary, next: :strip(key, next) } }

  state.edit_strip(key, strip => strip.finish())
  Reply {
    summary: "Finished {listing.strip_summary(key.1, state.strip(key), state.block(key.0))}.",
    next: :block(key.0),
  }
}
