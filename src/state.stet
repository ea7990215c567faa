// The stored data, and the changes that can be made to it.
part state_rules

import server/saved_state
import server/store
import ./block { Block, Intent }
import ./census {
  Census, blocks_under, check_names_exist, check_with_others, first_repeat, is_part,
  is_part_and_whole, is_whole, max_blocks_per_census, with_wholes,
}
import ./census_specs { are_sound, has_sound_censuses, sound_after_change }
import ./refusal { Refusal, no_such }
import ./strip { Strip, Track }
import ./values { BySide, Name }

const max_blocks = 10_000
const max_strips_per_block = 1_000
const max_censuses = 1_000

// A block's name, and then a strip's.
pub type StripKey = (Name, Name)

// A name can pass to a new strip while a caller is still answering questions about the old one.
pub data StripId { key: StripKey, serial: Int }

data StripIndexes { zone: store.Index<(Name, Name)>, unfinished: store.Index<Name> }

StripIndexes is store.Indexes<StripKey, Strip> {
  fn add_keys(edit self, key: StripKey, strip: Strip) {
    @zone.add((key.0, strip.zone))
    if not strip.is_finished() { @unfinished.add(key.0) }
  }
}

data CensusIndexes { listed: store.Index<Name> }

CensusIndexes is store.Indexes<Name, Census> {
  fn add_keys(edit self, _name: Name, census: Census) {
    claim every name: Name {
      @listed.has(name) == ((old @listed).has(name) or census.names.has(name))
    }

    for listed in census.names { @listed.add(listed) }
  }
}

pub type State {
  pub readonly blocks: store.Table<Name, Block> = store.Table(),
  strips: store.Table<StripKey, Strip, store.InMemory, StripIndexes> = store.Table(),
  pub readonly censuses: store.Table<Name, Census, store.InMemory, CensusIndexes> = store.Table(),
}

pub State is store.Tables

pub const database = saved_state.Database<State>.new()

pub fn State.new() -> State { State {} }

// ## Blocks

pub fn State.block(self, name: Name) -> Block { @blocks.get(name) else fail no_such("block", name) }

pub fn State.check_is_open(self, name: Name) {
  if @block(name).is_closed {
    fail Refusal(:closed, "Block {name} is closed. To change it: reopen")
  }
}

fn State.open_block(self, name: Name) -> Block {
  @check_is_open(name)
  @block(name)
}

pub fn State.add_block(edit self, name: Name) {
  if @blocks.has(name) {
    fail Refusal(:conflict, "Block {name} exists. Send: use {name}")
  }

  if @censuses.has(name) {
    fail Refusal(:conflict, "There's a census {name}, so a block can't have that name.")
  }

  if @blocks.size() >= max_blocks { fail Refusal(:full, "The server holds {max_blocks} blocks.") }
  @blocks.insert(name, Block {})
}

pub fn State.edit_block(edit self, name: Name, make_edit: fn(edit Block) fails Refusal) {
  var block = @open_block(name)
  make_edit(edit block)
  @blocks.put(name, block)
}

// Closing a closed block changes nothing, so a caller who missed the reply can send it again.
pub fn State.close_block(edit self, name: Name) {
  claim identical(@strips, old @strips)

  block = @block(name)

  if block.zones.is_empty() {
    fail Refusal(:missing, "Block {name} has no zones to report on.")
  }

  // An unfinished strip would pass for an empty one.
  if @strips.count_by(it => it.unfinished, name) > 0 {
    unfinished = @strips.all_with_key(it => it.unfinished, name).to_list().map(((key, strip)) => {
      side = strip.awaited_side() else return "{key.1}"
      "{key.1} (awaiting the {side.name} side)"
    })

    fail Refusal(:conflict, "Finish or drop these strips first: {unfinished.join(" ")}")
  }

  @blocks.put(name, Block { ..block, is_closed: true })
}

pub fn State.reopen_block(edit self, name: Name) {
  @blocks.put(name, Block { ..@block(name), is_closed: false })
}

pub fn State.remove_zone(edit self, block: Name, zone: Name) {
  @edit_block(block, row => row.remove_zone(zone))
  if @strips.count_by(it => it.zone, (block, zone)) > 0 {
    fail Refusal(:conflict, "Zone {zone} has strips.")
  }
}

// ## Strips

pub spec fn State.saved_strip(self, key: StripKey) -> Strip? { @strips.row(key) }

pub fn State.strip(self, key: StripKey) -> Strip {
  @strips.get(key) else fail no_such("strip", key.1)
}

pub fn State.strip_id(self, key: StripKey) -> StripId {
  StripId { key, serial: @strip(key).serial }
}

pub fn State.check_not_dropped(self, id: StripId) {
  if @strips.get(id.key)?.serial != some(id.serial) {
    fail Refusal(:missing, "The strip {id.key.1} that you were entering was dropped. Send: leave")
  }
}

pub fn State.changes_to(self, key: StripKey) -> BySide<Int> {
  @strips.get(key)?.changes else panic("the strip has just been looked up")
}

pub fn State.has_heights(self, key: StripKey) -> Bool {
  @strips.get(key) is some(strip) and not strip.pass.heights.is_empty()
}

// In the order of their names.
pub fn State.strips_of(self, block: Name) -> List<(Name, Strip)> {
  // Each of the block's strips is there once, and no other block's is.
  claim every (name, strip) in result {
    @strips.row((block, name)) is some(row) and identical(row, strip)
  }

  claim every name: Name {
    if @strips.row((block, name)) is not none { result.any(((other, _)) => other == name) }
  }

  claim every j in 0..result.size {
    every i in 0..j { result[i].0 != result[j].0 }
  }

  @strips.all().under(block).to_list().map(((key, strip)) => (key.1, strip))
}

pub fn State.check_can_add_strip(self, key: StripKey) {
  block = @open_block(key.0)
  if block.zones.is_empty() or block.flights.is_empty() {
    fail Refusal(:missing, "A strip needs a zone and a flight, so add those first.")
  }

  if @strips.has(key) {
    fail Refusal(:conflict, "There's a strip {key.1} already. To change it: fix strip {key.1}")
  }

  if @strips.count_under(key.0) >= max_strips_per_block {
    fail Refusal(:full, "A block holds {max_strips_per_block} strips.")
  }
}

pub fn State.add_strip(edit self, key: StripKey, track: Track) {
  @check_can_add_strip(key)
  @edit_block(key.0, block => { block.strips_begun += 1 })
  @put_strip(key, Strip(track, serial: @block(key.0).strips_begun))
}

pub fn State.edit_strip(edit self, key: StripKey, make_edit: fn(edit Strip) fails Refusal) {
  var strip = @strip(key)
  make_edit(edit strip)
  @put_strip(key, strip)
}

fn State.put_strip(edit self, key: StripKey, strip: Strip) {
  block = @open_block(key.0)
  block.check_has_zone(strip.zone)
  block.check_has_flight(strip.flight)
  @strips.put(key, strip)
}

pub fn State.remove_strip(edit self, key: StripKey) {
  @check_is_open(key.0)
  if not @strips.has(key) { fail no_such("strip", key.1) }
  @strips.remove(key)
}

// ## Censuses

fn State.check_has_census(self, name: Name) {
  if not @censuses.has(name) { fail no_such("census", name) }
}

pub fn State.has_name(self, name: Name) -> Bool { @blocks.has(name) or @censuses.has(name) }

// In alphabetical order.
pub fn State.wholes_of(self, part: Name) -> List<Name> {
  claim every whole: Name {
    result.has(whole) == (@censuses.row(whole) is some(census) and census.names.has(part))
  }

  @censuses.all_with_key(it => it.listed, part).keys()
}

pub fn State.set_census(edit self, intent: Intent, name: Name, census: Census) {
  claim if succeeds and has_sound_censuses(old self) { has_sound_censuses(self) }

  if intent is :fix { @check_has_census(name) }
  if @blocks.has(name) {
    fail Refusal(:conflict, "There's a block {name}, so a census can't have that name.")
  }

  if intent is :add { @check_can_add_census(name) }
  check_names_exist(self, census)
  @censuses.put(name, census)
  check_with_others(self, name, census)
  prove if has_sound_censuses(old self) { are_sound(@lists()) } by {
    sound_after_change((old self).lists(), @lists(), name)
  }
}

fn State.check_can_add_census(self, name: Name) {
  if @censuses.has(name) {
    fail Refusal(:conflict, "There's a census {name} already. To change it: fix census {name}")
  }

  if @censuses.size() >= max_censuses {
    fail Refusal(:full, "The server holds {max_censuses} censuses.")
  }
}

pub fn State.remove_census(edit self, name: Name) {
  claim if succeeds and has_sound_censuses(old self) { has_sound_censuses(self) }

  @check_has_census(name)
  if is_part(self, name) {
    fail Refusal(:conflict, "Census {name} is a part of these: {@wholes_of(name).join(" ")}")
  }

  @censuses.remove(name)
  prove if has_sound_censuses(old self) { are_sound(@lists()) } by {
    sound_after_change((old self).lists(), @lists(), name)
  }
}

pub spec fn State.lists(self) -> SpecMap<Name, Census> { @censuses.contents() }

pub proof fn new_state_is_sound() { claim has_sound_censuses(State {}) }
