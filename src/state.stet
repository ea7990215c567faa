// The stored data, and the rules that every change to it has to follow.
import server/saved_state
import server/store
import ./block { Block, Intent }
import ./census { Census, are_sound, current_blocks, first_repeat, sound_after_change }
import ./refusal { Refusal, no_such }
import ./strip { Strip, Track }
import ./values { BySide, Name }

const max_blocks = 10_000
const max_strips_per_block = 1_000
const max_censuses = 1_000
const max_blocks_per_census = 50

// A block's name, and then a strip's.
pub type StripKey = (Name, Name)

// A name can pass to a new strip while a caller is still answering questions about the old one.
pub data StripId { key: StripKey, serial: Int }

data StripIndexes { zone: store.Index<(Name, Name)>, unfinished: store.Index<Name> }

StripIndexes is store.Indexes<StripKey, Strip> {
  fn add_keys(edit self, key: StripKey, strip: Strip) {
    @zone.add((key.0, strip.zone))
    if not strip.is_finished() { @unfinished.add(key.0) }
  }
}

data CensusIndexes { listed: store.Index<Name> }

CensusIndexes is store.Indexes<Name, Census> {
  fn add_keys(edit self, _name: Name, census: Census) {
    claim every name: Name {
      @listed.has(name) == ((old @listed).has(name) or census.names.has(name))
    }

    for listed in census.names { @listed.add(listed) }
  }
}

pub type State {
  pub readonly blocks: store.Table<Name, Block> = store.Table(),
  strips: store.Table<StripKey, Strip, store.InMemory, StripIndexes> = store.Table(),
  pub readonly censuses: store.Table<Name, Census, store.InMemory, CensusIndexes> = store.Table(),
}

pub State is store.Tables

pub const database = saved_state.Database<State>.new()

pub fn State.new() -> State { State {} }

pub State is saved_state.Stored {
  // This runs after every change, and nothing is saved if a rule is broken.
  fn rules(before: State, after: State, edit tx: saved_state.Tx) {
    strips_stay = after.strips.all_changes(
      before.strips,
      (key, _, _) => before.is_open(key.0) and after.is_open(key.0),
    )
    kept_strips_stay = tx.keeps_rule("only an open block's strips can change", strips_stay)
    proved require kept_strips_stay

    blocks_stay = after.blocks.all_changes(before.blocks, (_, earlier, later) => {
      if earlier is some(block) and block.is_closed {
        later == some(Block { ..block, is_closed: false })
      } else {
        true
      }
    })

    kept_blocks_stay = tx.keeps_rule("a closed block can only be reopened", blocks_stay)
    proved require kept_blocks_stay

    all_finished = after.blocks.all_changes(
      before.blocks,
      (name, _, _) => after.is_open(name) or after.strips.count_by(it => it.unfinished, name) == 0,
    )
    kept_all_finished = tx.keeps_rule("a closed block has no unfinished strip", all_finished)
    proved require kept_all_finished

    // A report goes through the block's zones, so it would miss a strip that's in none of them.
    strips_placed = after.strips.all_changes(before.strips, (key, _, later) => {
      if later is some(strip) {
        after.blocks.get(key.0) is some(block) and has_place(block, strip)
      } else {
        true
      }
    })

    kept_strips_placed = tx.keeps_rule("a strip's zone and flight are in its block", strips_placed)
    proved require kept_strips_placed

    places_stay = after.blocks.all_changes(before.blocks, (name, earlier, later) => {
      was = earlier else return true
      now = later else return false
      was.flights.all((flight, _) => now.flights.has(flight))
        and was.zones.all(
          (zone, _) => now.zones.has(zone)
            or after.strips.count_by(it => it.zone, (name, zone)) == 0
        )
    })

    kept_places_stay =
      tx.keeps_rule("a block, a flight and a zone with strips are never removed", places_stay)
    proved require kept_places_stay

    names_exist = after.censuses.all_changes(before.censuses, (name, _, later) => {
      census = later else return not after.is_part(name)
      census.names.all(listed => after.has_name(listed))
    })

    kept_names_exist = tx.keeps_rule("a census lists only names that exist", names_exist)
    proved require kept_names_exist

    has_one_level = after.censuses.all_changes(before.censuses, (name, _, later) => {
      census = later else return true
      not after.is_part_and_whole(name) and not census.names.any(listed => after.is_whole(listed))
    })

    kept_one_level = tx.keeps_rule("no census is both a part and a whole", has_one_level)
    proved require kept_one_level

    // A change to a part is a change to its wholes' blocks too.
    can_be_totaled = after.censuses.all_changes(
      before.censuses,
      (name, _, later) => later is none or after.with_wholes(name).all(census => {
        blocks = after.blocks_under(census)
        blocks.size <= max_blocks_per_census and first_repeat(blocks) is none
      }),
    )

    kept_can_be_totaled = tx.keeps_rule("a census has up to 50 blocks, once each", can_be_totaled)
    proved require kept_can_be_totaled

    names_differ = after.censuses.all_changes(
      before.censuses,
      (name, _, later) => later is none or not after.blocks.has(name),
    )
      and after.blocks.all_changes(
        before.blocks,
        (name, earlier, _) => earlier is not none or not after.censuses.has(name),
      )

    kept_names_differ = tx.keeps_rule("a census and a block can't share a name", names_differ)
    proved require kept_names_differ

    // The rules above look only at what changed. This says that they're enough for every census.
    if not tx.skips_proof {
      proved require if before.has_sound_censuses() { after.has_sound_censuses() }
    }
  }
}

fn has_place(block: Block, strip: Strip) -> Bool {
  block.zones.has(strip.zone) and block.flights.has(strip.flight)
}

fn State.is_open(self, name: Name) -> Bool {
  @blocks.get(name) is some(block) and not block.is_closed
}

// ## Blocks

pub fn State.block(self, name: Name) -> Block { @blocks.get(name) else fail no_such("block", name) }

pub fn State.check_is_open(self, name: Name) {
  if @block(name).is_closed {
    fail Refusal(:closed, "Block {name} is closed. To change it: reopen")
  }
}

fn State.open_block(self, name: Name) -> Block {
  @check_is_open(name)
  @block(name)
}

pub fn State.add_block(edit self, name: Name) {
  if @blocks.has(name) {
    fail Refusal(:conflict, "Block {name} exists. Send: use {name}")
  }

  if @censuses.has(name) {
    fail Refusal(:conflict, "There's a census {name}, so a block can't have that name.")
  }

  if @blocks.size() >= max_blocks { fail Refusal(:full, "The server holds {max_blocks} blocks.") }
  @blocks.insert(name, Block {})
}

pub fn State.edit_block(edit self, name: Name, make_edit: fn(edit Block) fails Refusal) {
  var block = @open_block(name)
  make_edit(edit block)
  @blocks.put(name, block)
}

// Closing a closed block changes nothing, so a caller who missed the reply can send it again.
pub fn State.close_block(edit self, name: Name) {
  claim identical(@strips, old @strips)

  block = @block(name)

  if block.zones.is_empty() {
    fail Refusal(:missing, "Block {name} has no zones to report on.")
  }

  // An unfinished strip would pass for an empty one.
  if @strips.count_by(it => it.unfinished, name) > 0 {
    unfinished = @strips.all_with_key(it => it.unfinished, name).to_list().map(((key, strip)) => {
      side = strip.awaited_side() else return "{key.1}"
      "{key.1} (awaiting the {side.name} side)"
    })

    fail Refusal(:conflict, "Finish or drop these strips first: {unfinished.join(" ")}")
  }

  @blocks.put(name, Block { ..block, is_closed: true })
}

pub fn State.reopen_block(edit self, name: Name) {
  @blocks.put(name, Block { ..@block(name), is_closed: false })
}

pub fn State.remove_zone(edit self, block: Name, zone: Name) {
  @edit_block(block, row => row.remove_zone(zone))
  if @strips.count_by(it => it.zone, (block, zone)) > 0 {
    fail Refusal(:conflict, "Zone {zone} has strips.")
  }
}

// ## Strips

pub spec fn State.saved_strip(self, key: StripKey) -> Strip? { @strips.row(key) }

pub fn State.strip(self, key: StripKey) -> Strip {
  @strips.get(key) else fail no_such("strip", key.1)
}

pub fn State.strip_id(self, key: StripKey) -> StripId {
  StripId { key, serial: @strip(key).serial }
}

pub fn State.check_not_dropped(self, id: StripId) {
  if @strips.get(id.key)?.serial != some(id.serial) {
    fail Refusal(:missing, "The strip {id.key.1} that you were entering was dropped. Send: leave")
  }
}

pub fn State.changes_to(self, key: StripKey) -> BySide<Int> {
  @strips.get(key)?.changes else panic("the strip has just been looked up")
}

pub fn State.has_heights(self, key: StripKey) -> Bool {
  @strips.get(key) is some(strip) and not strip.pass.heights.is_empty()
}

// In the order of their names.
pub fn State.strips_of(self, block: Name) -> List<(Name, Strip)> {
  // Each of the block's strips is there once, and no other block's is.
  claim every (name, strip) in result {
    @strips.row((block, name)) is some(row) and identical(row, strip)
  }

  claim every name: Name {
    if @strips.row((block, name)) is not none { result.any(((other, _)) => other == name) }
  }

  claim every j in 0..result.size {
    every i in 0..j { result[i].0 != result[j].0 }
  }

  @strips.all().under(block).to_list().map(((key, strip)) => (key.1, strip))
}

pub fn State.check_can_add_strip(self, key: StripKey) {
  block = @open_block(key.0)
  if block.zones.is_empty() or block.flights.is_empty() {
    fail Refusal(:missing, "A strip needs a zone and a flight, so add those first.")
  }

  if @strips.has(key) {
    fail Refusal(:conflict, "There's a strip {key.1} already. To change it: fix strip {key.1}")
  }

  if @strips.count_under(key.0) >= max_strips_per_block {
    fail Refusal(:full, "A block holds {max_strips_per_block} strips.")
  }
}

pub fn State.add_strip(edit self, key: StripKey, track: Track) {
  @check_can_add_strip(key)
  @edit_block(key.0, block => { block.strips_begun += 1 })
  @put_strip(key, Strip(track, serial: @block(key.0).strips_begun))
}

pub fn State.edit_strip(edit self, key: StripKey, make_edit: fn(edit Strip) fails Refusal) {
  var strip = @strip(key)
  make_edit(edit strip)
  @put_strip(key, strip)
}

fn State.put_strip(edit self, key: StripKey, strip: Strip) {
  block = @open_block(key.0)
  block.check_has_zone(strip.zone)
  block.check_has_flight(strip.flight)
  @strips.put(key, strip)
}

pub fn State.remove_strip(edit self, key: StripKey) {
  @check_is_open(key.0)
  if not @strips.has(key) { fail no_such("strip", key.1) }
  @strips.remove(key)
}

// ## Censuses

fn State.check_has_census(self, name: Name) {
  if not @censuses.has(name) { fail no_such("census", name) }
}

fn State.has_name(self, name: Name) -> Bool { @blocks.has(name) or @censuses.has(name) }

fn State.check_has_name(self, name: Name) {
  if not @has_name(name) { fail no_such("census or block", name) }
}

// In alphabetical order.
fn State.wholes_of(self, part: Name) -> List<Name> {
  claim every whole: Name {
    result.has(whole) == (@censuses.row(whole) is some(census) and census.names.has(part))
  }

  @censuses.all_with_key(it => it.listed, part).keys()
}

fn State.with_wholes(self, name: Name) -> List<Name> { @wholes_of(name) + [name] }

fn State.is_part(self, census: Name) -> Bool { not @wholes_of(census).is_empty() }

fn State.is_whole(self, name: Name) -> Bool {
  @censuses.get(name) is some(census) and census.names.any(listed => @censuses.has(listed))
}

fn State.is_part_and_whole(self, name: Name) -> Bool { @is_whole(name) and @is_part(name) }

// A block stands for a census of one.
pub fn State.blocks_in(self, name: Name) -> List<Name> {
  claim succeeds == (@blocks.has(name) or @censuses.has(name))
  claim if succeeds { result == current_blocks(@lists(), name) }

  // No block is there twice.
  claim if succeeds { result.all_distinct(block => block) }

  @check_has_name(name)
  blocks = @blocks_under(name)
  if first_repeat(blocks) is not none { panic("no census is saved with a block twice") }
  blocks
}

// A whole saves only its parts' names, so it has no copy of their lists that could go out of date.
fn State.blocks_under(self, name: Name) -> List<Name> {
  claim result == current_blocks(@lists(), name)

  @names_in(name).flat_map(listed => @names_in(listed))
}

fn State.names_in(self, name: Name) -> List<Name> { @censuses.get(name)?.names else [name] }

pub fn State.set_census(edit self, intent: Intent, name: Name, census: Census) {
  claim if succeeds and (old self).has_sound_censuses() { @has_sound_censuses() }

  if intent is :fix { @check_has_census(name) }
  if @blocks.has(name) {
    fail Refusal(:conflict, "There's a block {name}, so a census can't have that name.")
  }

  if intent is :add { @check_can_add_census(name) }
  for listed in census.names { @check_has_name(listed) }
  @censuses.put(name, census)
  @check_one_level(name, census)

  changed = @with_wholes(name).sorted()
  @check_sizes(changed)
  @check_no_repeats(changed)
  prove if (old self).has_sound_censuses() { are_sound(@lists()) } by {
    sound_after_change((old self).lists(), @lists(), name)
  }
}

fn State.check_one_level(self, name: Name, census: Census) {
  var at_fault = census.names.filter(listed => @is_whole(listed))
  if @is_part_and_whole(name) { at_fault.push_unique(name) }
  if not at_fault.is_empty() {
    names = at_fault.sorted().join(" ")
    fail Refusal(:conflict, "These censuses would be both a part and a whole: {names}")
  }
}

fn State.check_sizes(self, censuses: [Name]) {
  too_large = censuses.filter(census => @blocks_under(census).size > max_blocks_per_census)
  if not too_large.is_empty() {
    fail Refusal(
      :invalid,
      "These censuses would have more than {max_blocks_per_census} blocks: {too_large.join(" ")}",
    )
  }
}

// If two of a whole's names shared a block, the sum of their figures would count it twice.
fn State.check_no_repeats(self, censuses: [Name]) {
  repeats = censuses.filter_map(census => "{try first_repeat(@blocks_under(census))} in {census}")
  if not repeats.is_empty() {
    fail Refusal(:conflict, "These blocks would be counted twice: {repeats.join(", ")}")
  }
}

fn State.check_can_add_census(self, name: Name) {
  if @censuses.has(name) {
    fail Refusal(:conflict, "There's a census {name} already. To change it: fix census {name}")
  }

  if @censuses.size() >= max_censuses {
    fail Refusal(:full, "The server holds {max_censuses} censuses.")
  }
}

pub fn State.remove_census(edit self, name: Name) {
  claim if succeeds and (old self).has_sound_censuses() { @has_sound_censuses() }

  @check_has_census(name)
  if @is_part(name) {
    fail Refusal(:conflict, "Census {name} is a part of these: {@wholes_of(name).join(" ")}")
  }

  @censuses.remove(name)
  prove if (old self).has_sound_censuses() { are_sound(@lists()) } by {
    sound_after_change((old self).lists(), @lists(), name)
  }
}

// ## What's claimed of censuses

pub spec fn State.lists(self) -> SpecMap<Name, Census> { @censuses.contents() }

spec fn State.lists_only_what_exists(self) -> Bool {
  every name: Name {
    if @censuses.row(name) is some(census) {
      every listed in census.names {
        @blocks.row(listed) is not none or @censuses.row(listed) is not none
      }
    }
  }
}

spec fn State.has_sound_censuses(self) -> Bool { @lists_only_what_exists() and are_sound(@lists()) }

pub proof fn new_state_is_sound() { claim State {}.has_sound_censuses() }
