// The requests that only read.
import ./block { Block }
import ./census { current_blocks, current_list }
import ./comparison
import ./dialogue { Reply, Visit }
import ./findings { Findings, are_findings_of }
import ./listing
import ./method
import ./protocol { Query }
import ./refusal { Refusal }
import ./report
import ./state { State, StripKey }
import ./strip { Strip }
import ./total
import ./values { Name, show_area }
import ./wording { headline_start }

pub fn run(state: State, query: Query) -> Reply {
  // Only a closed block gets a report, and it's worked out from all of that block's strips.
  claim if succeeds and query is :report(name) {
    state.block(name).is_closed
      and is_report_on(result.details, state.block(name), strips_in(state, name))
  }

  // Only closed blocks get a total, which adds up the figures in their own reports, once each.
  claim if succeeds and query is :total(name) {
    state.blocks_in(name) returns names
      and are_closed(state, names)
      and is_total_of(result.details, state, names)
  }

  // Only closed blocks are compared, and never with themselves.
  claim if succeeds and query is :compare(earlier, later) {
    state.blocks_in(earlier) returns before
      and state.blocks_in(later) returns after
      and are_comparable(state, before, after)
  }

  match query {
    :help => Reply { summary: "Commands:", details: protocol.help.lines().map(line => "{line}") }
    :blocks => list_blocks(state)
    :censuses => list_censuses(state)
    :show_block(name) => show_block(state, name)
    :show_strip(key) => show_strip(state, key)
    :begin_strip(key) => {
      state.check_can_add_strip(key)
      Reply { summary: "Starting strip {key.1}.", next: :new_strip(key) }
    }
    :fix_strip(key) => {
      _ = state.open_block(key.0)
      Reply { ..show_strip(state, key), next: :strip(Visit(state, key), :track) }
    }
    :report(name) => report_on(state, name)
    :total(name) => total_of(state, name)
    :compare(earlier, later) => compare(state, earlier, later)
    :use_block(name) => Reply {
      summary: "Block {name} is {state.block(name).status()}.",
      next: :block(name),
    }
  }
}

fn list_blocks(state: State) -> Reply {
  var details = List<Text>()
  for row in state.blocks.all() { details.push("{row.key()} {row.value().status()}") }
  Reply { summary: "{details.size.with_noun("block", "blocks")}.", details }
}

fn list_censuses(state: State) -> Reply {
  var details = List<Text>()
  for row in state.censuses.all() { details.push("{row.key()}: {row.value().describe()}") }
  Reply { summary: "{details.size.with_noun("census", "censuses")}.", details }
}

fn show_block(state: State, name: Name) -> Reply {
  block = state.block(name)
  var details = List<Text>()
  for zone, area in block.zones { details.push("zone {zone}: {show_area(area)}") }
  for flight_name, flight in block.flights {
    details.push("flight {flight_name}: {flight.describe()}")
  }

  for (strip_name, strip) in state.strips_of(name) {
    details.push(listing.strip_summary(strip_name, strip, block))
  }

  Reply { summary: "Block {name} is {block.status()}.", details }
}

fn show_strip(state: State, key: StripKey) -> Reply {
  strip = state.strip(key)
  Reply {
    summary: "Here is {listing.strip_summary(key.1, strip, state.block(key.0))}.",
    details: listing.strip_details(strip),
  }
}

fn report_on(state: State, name: Name) -> Reply {
  if not state.block(name).is_closed {
    fail Refusal(:open, "Block {name} is open. For its report: close")
  }

  Reply { summary: "Block {name} is closed.", details: report.lines(findings_in(state, name)) }
}

fn total_of(state: State, name: Name) -> Reply {
  claim if succeeds {
    state.blocks_in(name) returns names
      and are_closed(state, names)
      and is_total_of(result.details, state, names)
  }

  names = state.blocks_in(name)
  check_closed(state, names)
  blocks = findings_of(state, names)
  details = total.lines(blocks)
  prove every species: Name { are_same_sums(blocks, state, names, species) } by {
    same_sums(blocks, state, names, species)
  }

  Reply {
    summary: "Total of {name}: {blocks.size.with_noun("block", "blocks")},"
      + " covering {show_area(total.area_covered(blocks))}.",
    details,
  }
}

fn compare(state: State, earlier: Name, later: Name) -> Reply {
  claim if succeeds {
    state.blocks_in(earlier) returns first
      and state.blocks_in(later) returns second
      and are_comparable(state, first, second)
  }

  (earlier_names, later_names) = (state.blocks_in(earlier), state.blocks_in(later))
  check_closed(state, earlier_names + later_names.filter(name => not earlier_names.has(name)))
  in_both = earlier_names.filter(name => later_names.has(name))
  if not in_both.is_empty() {
    fail Refusal(:conflict, "These blocks are in both: {in_both.join(" ")}")
  }

  (before, after) = (findings_of(state, earlier_names), findings_of(state, later_names))
  (area_before, area_after) = (total.area_covered(before), total.area_covered(after))
  (was, now) = (show_area(area_before), show_area(area_after))
  if not comparison.are_areas_alike(area_before, area_after) {
    fail Refusal(
      :conflict,
      "{earlier} covers {was} and {later} covers {now}, which differ by more than 2%.",
    )
  }

  Reply {
    summary: "From {earlier}, covering {was}, to {later}, covering {now}.",
    details: comparison.lines(before, after),
  }
}

fn check_closed(state: State, names: [Name]) {
  claim succeeds == are_closed(state, names)

  open = names.filter(name => not state.block(name).is_closed)
  if not open.is_empty() {
    fail Refusal(:open, "Close these blocks first: {open.join(" ")}")
  }
}

fn findings_of(state: State, names: [Name]) -> List<Findings> {
  claim if succeeds { are_findings_for(result, state, names) }

  names.map(name => findings_in(state, name))
}

fn findings_in(state: State, name: Name) -> Findings {
  // A `map` would copy every sighting.
  var strips = List<Strip>()
  for (_, strip) in take state.strips_of(name) { strips.push(strip) }
  Findings(name, state.block(name), strips)
}

// ## What's claimed of reports, totals and comparisons

// Each species that was seen gets the method's figure. It has a range exactly when the block has
// enough strips, and otherwise the report says why not.
spec fn is_report_on(lines: [Text], block: Block, strips: [Strip]) -> Bool {
  is_enough = method.has_enough_strips(block, strips)
  (is_enough or any line in lines { line.starts_with("No error ranges: ") })
    and every species: Name {
      if method.was_seen(species, strips) {
        any line in lines {
          report.is_headline(
            line.bytes,
            species,
            method.population(block, strips, species),
            is_enough,
          )
        }
      }
    }
}

spec fn are_closed(state: State, names: [Name]) -> Bool {
  every name in names { state.blocks.row(name) is some(block) and block.is_closed }
}

spec fn are_comparable(state: State, earlier: [Name], later: [Name]) -> Bool {
  are_closed(state, earlier)
    and are_closed(state, later)
    and every name in earlier { not later.has(name) }
}

spec fn strips_in(state: State, name: Name) -> [Strip] {
  state.strips_of(name).map(((_, strip)) => strip)
}

// The block's report has no line for a species that wasn't seen.
spec fn reported(state: State, name: Name, species: Name) -> Int {
  block = state.blocks.row(name) else return 0
  strips = strips_in(state, name)
  if method.was_seen(species, strips) { method.population(block, strips, species) } else { 0 }
}

spec fn has_ranges(state: State, name: Name) -> Bool {
  state.blocks.row(name) is some(block) and method.has_enough_strips(block, strips_in(state, name))
}

spec fn is_total_of(lines: [Text], state: State, names: [Name]) -> Bool {
  every species: Name {
    if any name in names { method.was_seen(species, strips_in(state, name)) } {
      any line in lines {
        line.bytes.starts_with(
          headline_start(
            species,
            names.sum(name => reported(state, name, species)),
            every name in names { has_ranges(state, name) },
          )
        )
      }
    }
  }
}

spec fn are_findings_for(blocks: [Findings], state: State, names: [Name]) -> Bool {
  blocks.size == names.size and every i, name in names {
    blocks[i].block == name
      and state.blocks.row(name) is some(block)
      and are_findings_of(blocks[i], block, strips_in(state, name))
  }
}

spec fn are_same_sums(blocks: [Findings], state: State, names: [Name], species: Name) -> Bool {
  blocks.sum(block => total.figure_in(block, species))
      == names.sum(name => reported(state, name, species))
    and (every block in blocks { total.has_range_in(block, species) })
      == (every name in names { has_ranges(state, name) })
    and (any block in blocks { block.species.has(species) })
      == (any name in names { method.was_seen(species, strips_in(state, name)) })
}

proof fn same_sums(blocks: [Findings], state: State, names: [Name], species: Name) {
  require are_findings_for(blocks, state, names)
  claim are_same_sums(blocks, state, names, species)

  prove every i, name in names {
    total.figure_in(blocks[i], species) == reported(state, name, species)
      and total.has_range_in(blocks[i], species) == has_ranges(state, name)
      and blocks[i].species.has(species) == method.was_seen(species, strips_in(state, name))
  }
}

spec fn figure_of(state: State, blocks: [Name], species: Name) -> Int {
  blocks.sum(block => reported(state, block, species))
}

// A whole's figure for a species is the sum of its names' figures.
pub proof fn whole_adds_up(state: State, whole: Name, species: Name) {
  claim figure_of(state, current_blocks(state.lists(), whole), species)
    == current_list(state.lists(), whole)
      .sum(name => figure_of(state, current_list(state.lists(), name), species))

  names_add_up(state, current_list(state.lists(), whole), species)
}

proof fn names_add_up(state: State, names: [Name], species: Name) {
  claim figure_of(state, names.flat_map(name => current_list(state.lists(), name)), species)
    == names.sum(name => figure_of(state, current_list(state.lists(), name), species))

  if names.size > 0 { names_add_up(state, names[..names.size - 1], species) }
}
