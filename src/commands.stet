// The requests that write. Each edits a draft of the State, which is discarded if it's refused.
import ./dialogue { Reply }
import ./protocol { Command }
import ./state { State }

pub fn run(edit state: State, command: Command) -> Reply {
  match command {
    :new_block(name) => {
      state.add_block(name)
      Reply { summary: "Started block {name}.", next: :block(name) }
    }
  }
}
