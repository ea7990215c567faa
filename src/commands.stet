// The requests that write. Each edits a draft of the State, which is discarded if it's refused.
import ./dialogue { Reply }
import ./protocol { BlockCommand, Command }
import ./state { State }
import ./values { Name, show_area }

pub fn run(edit state: State, command: Command) -> Reply {
  match command {
    :new_block(name) => {
      state.add_block(name)
      Reply { summary: "Started block {name}.", next: :block(name) }
    }
    :in_block(block, block_command) => run_in_block(edit state, block, block_command)
  }
}

fn run_in_block(edit state: State, block: Name, command: BlockCommand) -> Reply {
  match command {
    :zone(intent, name, area) => {
      state.edit_block(block, row => row.set_zone(intent, name, area))
      Reply { summary: "Zone {name} is {show_area(area)}." }
    }
    :drop_zone(name) => {
      state.edit_block(block, row => row.remove_zone(name))
      Reply { summary: "Dropped zone {name}." }
    }
    :flight(intent, name, flight) => {
      state.edit_block(block, row => row.set_flight(intent, name, flight))
      Reply { summary: "Flight {name}: {flight.describe()}." }
    }
  }
}
