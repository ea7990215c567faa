// The requests that only read.
import ./dialogue { Reply }
import ./protocol { Query }
import ./state { State }

pub fn run(state: State, query: Query) -> Reply {
  match query {
    :help => Reply { summary: "Commands:", details: protocol.help.lines().map(line => "{line}") }
    :blocks => list_blocks(state)
    :use_block(name) => Reply {
      summary: "Block {name} is {state.block(name).status()}.",
      next: :block(name),
    }
  }
}

fn list_blocks(state: State) -> Reply {
  var details = List<Text>()
  for row in state.blocks.all() { details.push("{row.key()} {row.value().status()}") }
  Reply { summary: "{details.size.with_noun("block", "blocks")}.", details }
}
