// The rules that every change to the stored data has to follow. Each looks only at what changed.
part of state

pub State is saved_state.Stored {
  // This runs after every change, and nothing is saved if a rule is broken.
  fn rules(before: State, after: State, edit tx: saved_state.Tx) {
    kept_strips_stay =
      tx.keeps_rule("only an open block's strips can change", closed_strips_stay(before, after))
    proved require kept_strips_stay

    kept_blocks_stay =
      tx.keeps_rule("a closed block can only be reopened", closed_blocks_stay(before, after))
    proved require kept_blocks_stay

    kept_all_finished = tx.keeps_rule(
      "a closed block has no unfinished strip",
      closed_blocks_are_finished(before, after),
    )
    proved require kept_all_finished

    kept_strips_placed =
      tx.keeps_rule("a strip's zone and flight are in its block", strips_have_places(before, after))
    proved require kept_strips_placed

    kept_places_stay = tx.keeps_rule(
      "a block, a flight and a zone with strips are never removed",
      places_stay(before, after),
    )
    proved require kept_places_stay

    kept_names_exist =
      tx.keeps_rule("a census lists only names that exist", listed_names_exist(before, after))
    proved require kept_names_exist

    kept_one_level =
      tx.keeps_rule("no census is both a part and a whole", wholes_have_one_level(before, after))
    proved require kept_one_level

    kept_can_be_totaled = tx.keeps_rule(
      "a census has up to 50 blocks, once each",
      censuses_can_be_totaled(before, after),
    )
    proved require kept_can_be_totaled

    kept_names_differ =
      tx.keeps_rule("a census and a block can't share a name", names_differ(before, after))
    proved require kept_names_differ

    // Though they look only at what changed, they're enough for every census.
    if not tx.skips_proof {
      proved require if has_sound_censuses(before) { has_sound_censuses(after) }
    }
  }
}

// ## Blocks and their strips

fn closed_strips_stay(before: State, after: State) -> Bool {
  after.strips.all_changes(
    before.strips,
    (key, _, _) => before.is_open(key.0) and after.is_open(key.0),
  )
}

fn closed_blocks_stay(before: State, after: State) -> Bool {
  after.blocks.all_changes(before.blocks, (_, earlier, later) => {
    if earlier is some(block) and block.is_closed {
      later == some(Block { ..block, is_closed: false })
    } else {
      true
    }
  })
}

fn closed_blocks_are_finished(before: State, after: State) -> Bool {
  after.blocks.all_changes(
    before.blocks,
    (name, _, _) => after.is_open(name) or after.strips.count_by(it => it.unfinished, name) == 0,
  )
}

// A report goes through the block's zones, so it would miss a strip that's in none of them.
fn strips_have_places(before: State, after: State) -> Bool {
  after.strips.all_changes(before.strips, (key, _, later) => {
    if later is some(strip) {
      after.blocks.get(key.0) is some(block) and has_place(block, strip)
    } else {
      true
    }
  })
}

fn places_stay(before: State, after: State) -> Bool {
  after.blocks.all_changes(before.blocks, (name, earlier, later) => {
    was = earlier else return true
    now = later else return false
    was.flights.all((flight, _) => now.flights.has(flight))
      and was.zones.all(
        (zone, _) => now.zones.has(zone) or after.strips.count_by(it => it.zone, (name, zone)) == 0
      )
  })
}

fn has_place(block: Block, strip: Strip) -> Bool {
  block.zones.has(strip.zone) and block.flights.has(strip.flight)
}

fn State.is_open(self, name: Name) -> Bool {
  @blocks.get(name) is some(block) and not block.is_closed
}

// ## Censuses
// The checks in census.stet word a refusal. These catch any change that gets past them.

fn listed_names_exist(before: State, after: State) -> Bool {
  after.censuses.all_changes(before.censuses, (name, _, later) => {
    census = later else return not is_part(after, name)
    census.names.all(listed => after.has_name(listed))
  })
}

fn wholes_have_one_level(before: State, after: State) -> Bool {
  after.censuses.all_changes(before.censuses, (name, _, later) => {
    census = later else return true
    not is_part_and_whole(after, name) and not census.names.any(listed => is_whole(after, listed))
  })
}

// A change to a part is a change to its wholes' blocks too.
fn censuses_can_be_totaled(before: State, after: State) -> Bool {
  after.censuses.all_changes(
    before.censuses,
    (name, _, later) => later is none or with_wholes(after, name).all(census => {
      blocks = blocks_under(after, census)
      blocks.size <= max_blocks_per_census and first_repeat(blocks) is none
    }),
  )
}

fn names_differ(before: State, after: State) -> Bool {
  after.censuses.all_changes(
    before.censuses,
    (name, _, later) => later is none or not after.blocks.has(name),
  )
    and after.blocks.all_changes(
      before.blocks,
      (name, earlier, _) => earlier is not none or not after.censuses.has(name),
    )
}
