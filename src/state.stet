// The stored data, and the rules that every change to it has to follow.
import server/saved_state
import server/store
import ./block { Block }
import ./refusal { Refusal }
import ./values { Name }

const max_blocks = 10_000

pub type State { pub readonly blocks: store.Table<Name, Block> = store.Table() }

pub State is store.Tables

pub const database = saved_state.Database<State>.new()

pub fn State.new() -> State { State {} }

pub State is saved_state.Stored {
  fn rules(_before: State, _after: State, edit _tx: saved_state.Tx) {}
}

// ## Blocks

pub fn State.block(self, name: Name) -> Block {
  @blocks.get(name) else fail Refusal(:missing, "There's no block {name}.")
}

pub fn State.add_block(edit self, name: Name) {
  if @blocks.has(name) {
    fail Refusal(:conflict, "Block {name} exists. Send: use {name}")
  }

  if @blocks.size() >= max_blocks { fail Refusal(:full, "The server holds {max_blocks} blocks.") }
  @blocks.insert(name, Block {})
}

pub fn State.edit_block(edit self, name: Name, make_edit: fn(edit Block) fails Refusal) {
  var block = @block(name)
  make_edit(edit block)
  @blocks.put(name, block)
}
