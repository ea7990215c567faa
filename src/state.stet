// The stored data, and the rules that every change to it has to follow.
import server/saved_state
import server/store
import ./block { Block }
import ./refusal { Refusal }
import ./strip { Strip }
import ./values { Name }

const max_blocks = 10_000
const max_strips_per_block = 1_000

// A block's name, and then a strip's.
pub type StripKey = (Name, Name)

data StripIndexes { zone: store.Index<(Name, Name)> }

StripIndexes is store.Indexes<StripKey, Strip> {
  fn add_keys(edit self, key: StripKey, strip: Strip) { @zone.add((key.0, strip.zone)) }
}

pub type State {
  pub readonly blocks: store.Table<Name, Block> = store.Table(),
  strips: store.Table<StripKey, Strip, store.InMemory, StripIndexes> = store.Table(),
}

pub State is store.Tables

pub const database = saved_state.Database<State>.new()

pub fn State.new() -> State { State {} }

pub State is saved_state.Stored {
  fn rules(_before: State, _after: State, edit _tx: saved_state.Tx) {}
}

// ## Blocks

pub fn State.block(self, name: Name) -> Block {
  @blocks.get(name) else fail Refusal(:missing, "There's no block {name}.")
}

pub fn State.add_block(edit self, name: Name) {
  if @blocks.has(name) {
    fail Refusal(:conflict, "Block {name} exists. Send: use {name}")
  }

  if @blocks.size() >= max_blocks { fail Refusal(:full, "The server holds {max_blocks} blocks.") }
  @blocks.insert(name, Block {})
}

pub fn State.edit_block(edit self, name: Name, make_edit: fn(edit Block) fails Refusal) {
  var block = @block(name)
  make_edit(edit block)
  @blocks.put(name, block)
}

pub fn State.remove_zone(edit self, block: Name, zone: Name) {
  @edit_block(block, row => row.remove_zone(zone))
  if @strips.count_by(it => it.zone, (block, zone)) > 0 {
    fail Refusal(:conflict, "Zone {zone} has strips.")
  }
}

// ## Strips

pub fn State.strip(self, key: StripKey) -> Strip {
  @strips.get(key) else fail Refusal(:missing, "There's no strip {key.1}.")
}

// In the order of their names.
pub fn State.strips_of(self, block: Name) -> List<(Name, Strip)> {
  @strips.all().under(block).to_list().map(((key, strip)) => (key.1, strip))
}

pub fn State.check_can_add_strip(self, key: StripKey) {
  block = @block(key.0)
  if block.zones.is_empty() or block.flights.is_empty() {
    fail Refusal(:missing, "A strip needs a zone and a flight, so add those first.")
  }

  if @strips.has(key) {
    fail Refusal(:conflict, "There's a strip {key.1} already. To change it: fix strip {key.1}")
  }

  if @strips.count_under(key.0) >= max_strips_per_block {
    fail Refusal(:full, "A block holds {max_strips_per_block} strips.")
  }
}

pub fn State.add_strip(edit self, key: StripKey, strip: Strip) {
  @check_can_add_strip(key)
  @put_strip(key, strip)
}

pub fn State.edit_strip(edit self, key: StripKey, make_edit: fn(edit Strip) fails Refusal) {
  var strip = @strip(key)
  make_edit(edit strip)
  @put_strip(key, strip)
}

fn State.put_strip(edit self, key: StripKey, strip: Strip) {
  block = @block(key.0)
  _ = block.zone_area(strip.zone)
  _ = block.flight(strip.flight)
  @strips.put(key, strip)
}

pub fn State.remove_strip(edit self, key: StripKey) {
  _ = @strip(key)
  @strips.remove(key)
}
