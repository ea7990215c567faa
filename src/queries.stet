// The requests that only read.
import ./dialogue { Reply }
import ./protocol { Query }
import ./state { State }
import ./values { Name, show_area }

pub fn run(state: State, query: Query) -> Reply {
  match query {
    :help => Reply { summary: "Commands:", details: protocol.help.lines().map(line => "{line}") }
    :blocks => list_blocks(state)
    :show_block(name) => show_block(state, name)
    :use_block(name) => Reply {
      summary: "Block {name} is {state.block(name).status()}.",
      next: :block(name),
    }
  }
}

fn list_blocks(state: State) -> Reply {
  var details = List<Text>()
  for row in state.blocks.all() { details.push("{row.key()} {row.value().status()}") }
  Reply { summary: "{details.size.with_noun("block", "blocks")}.", details }
}

fn show_block(state: State, name: Name) -> Reply {
  block = state.block(name)
  var details = List<Text>()
  for zone, area in block.zones { details.push("zone {zone}: {show_area(area)}") }
  for flight_name, flight in block.flights {
    details.push("flight {flight_name}: {flight.describe()}")
  }

  Reply { summary: "Block {name} is {block.status()}.", details }
}
