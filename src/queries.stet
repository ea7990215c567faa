// The requests that only read.
import ./census { blocks_in }
import ./comparison
import ./dialogue { Reply, Visit }
import ./findings { Findings, are_findings_of }
import ./listing
import ./protocol { Query }
import ./query_specs {
  are_closed, are_comparable, are_findings_for, are_same_sums, is_report_on, is_total_of, same_sums,
  strips_in,
}
import ./refusal { Refusal }
import ./report
import ./state { State, StripKey }
import ./strip { Strip }
import ./total
import ./values { Name, show_area }

pub fn run(state: State, query: Query) -> Reply {
  // Only a closed block gets a report, and it's worked out from all of that block's strips.
  claim if succeeds and query is :report(name) {
    state.block(name).is_closed
      and is_report_on(result.details, state.block(name), strips_in(state, name))
  }

  // Only closed blocks get a total, which adds up the figures in their own reports, once each.
  claim if succeeds and query is :total(name) {
    blocks_in(state, name) returns names
      and are_closed(state, names)
      and is_total_of(result.details, state, names)
  }

  // Only closed blocks are compared, and never with themselves.
  claim if succeeds and query is :compare(earlier, later) {
    blocks_in(state, earlier) returns before
      and blocks_in(state, later) returns after
      and are_comparable(state, before, after)
  }

  match query {
    :help => Reply { summary: "Commands:", details: protocol.help.lines().map(line => "{line}") }
    :blocks => list_blocks(state)
    :censuses => list_censuses(state)
    :show_block(name) => show_block(state, name)
    :show_strip(key) => show_strip(state, key)
    :begin_strip(key) => {
      state.check_can_add_strip(key)
      Reply { summary: "Starting strip {key.1}.", next: :new_strip(key) }
    }
    :fix_strip(key) => {
      state.check_is_open(key.0)
      Reply { ..show_strip(state, key), next: :strip(Visit(state, key), :track) }
    }
    :report(name) => report_on(state, name)
    :total(name) => total_of(state, name)
    :compare(earlier, later) => compare(state, earlier, later)
    :use_block(name) => Reply {
      summary: "Block {name} is {state.block(name).status()}.",
      next: :block(name),
    }
  }
}

fn list_blocks(state: State) -> Reply {
  var details = List<Text>()
  for row in state.blocks.all() { details.push("{row.key()} {row.value().status()}") }
  Reply { summary: "{details.size.with_noun("block", "blocks")}.", details }
}

fn list_censuses(state: State) -> Reply {
  var details = List<Text>()
  for row in state.censuses.all() { details.push("{row.key()}: {row.value().describe()}") }
  Reply { summary: "{details.size.with_noun("census", "censuses")}.", details }
}

fn show_block(state: State, name: Name) -> Reply {
  block = state.block(name)
  var details = List<Text>()
  for zone, area in block.zones { details.push("zone {zone}: {show_area(area)}") }
  for flight_name, flight in block.flights {
    details.push("flight {flight_name}: {flight.describe()}")
  }

  for (strip_name, strip) in state.strips_of(name) {
    details.push(listing.strip_summary(strip_name, strip, block))
  }

  Reply { summary: "Block {name} is {block.status()}.", details }
}

fn show_strip(state: State, key: StripKey) -> Reply {
  strip = state.strip(key)
  Reply {
    summary: "Here is {listing.strip_summary(key.1, strip, state.block(key.0))}.",
    details: listing.strip_details(strip),
  }
}

fn report_on(state: State, name: Name) -> Reply {
  claim if succeeds {
    state.block(name).is_closed
      and is_report_on(result.details, state.block(name), strips_in(state, name))
  }

  if not state.block(name).is_closed {
    fail Refusal(:open, "Block {name} is open. For its report: close")
  }

  Reply { summary: "Block {name} is closed.", details: report.lines(findings_in(state, name)) }
}

fn total_of(state: State, name: Name) -> Reply {
  claim if succeeds {
    blocks_in(state, name) returns names
      and are_closed(state, names)
      and is_total_of(result.details, state, names)
  }

  names = blocks_in(state, name)
  check_closed(state, names)
  blocks = findings_of(state, names)
  details = total.lines(blocks)
  prove every species: Name { are_same_sums(blocks, state, names, species) } by {
    same_sums(blocks, state, names, species)
  }

  Reply {
    summary: "Total of {name}: {blocks.size.with_noun("block", "blocks")},"
      + " covering {show_area(total.area_covered(blocks))}.",
    details,
  }
}

fn compare(state: State, earlier: Name, later: Name) -> Reply {
  claim if succeeds {
    blocks_in(state, earlier) returns first
      and blocks_in(state, later) returns second
      and are_comparable(state, first, second)
  }

  (earlier_names, later_names) = (blocks_in(state, earlier), blocks_in(state, later))
  check_closed(state, earlier_names + later_names.filter(name => not earlier_names.has(name)))
  in_both = earlier_names.filter(name => later_names.has(name))
  if not in_both.is_empty() {
    fail Refusal(:conflict, "These blocks are in both: {in_both.join(" ")}")
  }

  (before, after) = (findings_of(state, earlier_names), findings_of(state, later_names))
  (area_before, area_after) = (total.area_covered(before), total.area_covered(after))
  (was, now) = (show_area(area_before), show_area(area_after))
  if not comparison.are_areas_alike(area_before, area_after) {
    fail Refusal(
      :conflict,
      "{earlier} covers {was} and {later} covers {now}, which differ by more than 2%.",
    )
  }

  Reply {
    summary: "From {earlier}, covering {was}, to {later}, covering {now}.",
    details: comparison.lines(before, after),
  }
}

fn check_closed(state: State, names: [Name]) {
  claim succeeds == are_closed(state, names)

  open = names.filter(name => not state.block(name).is_closed)
  if not open.is_empty() {
    fail Refusal(:open, "Close these blocks first: {open.join(" ")}")
  }
}

fn findings_of(state: State, names: [Name]) -> List<Findings> {
  claim if succeeds { are_findings_for(result, state, names) }

  names.map(name => findings_in(state, name))
}

fn findings_in(state: State, name: Name) -> Findings {
  claim if succeeds {
    result.block == name
      and state.blocks.row(name) is some(block)
      and are_findings_of(result, block, strips_in(state, name))
  }

  // A `map` would copy every sighting.
  var strips = List<Strip>()
  for (_, strip) in take state.strips_of(name) { strips.push(strip) }
  Findings(name, state.block(name), strips)
}
