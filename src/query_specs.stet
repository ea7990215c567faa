// What queries.stet claims of reports, totals and comparisons, in terms of the saved strips, and
// the lemmas that prove it. None of this runs.
import ./block { Block }
import ./census_specs { current_blocks, current_list }
import ./findings { Findings, are_findings_of }
import ./method
import ./report
import ./state { State }
import ./strip { Strip }
import ./total
import ./values { Name }
import ./wording { headline_start }

// Each species that was seen gets the method's figure. It has a range exactly when the block has
// enough strips, and otherwise the report says why not.
pub spec fn is_report_on(lines: [Text], block: Block, strips: [Strip]) -> Bool {
  is_enough = method.has_enough_strips(block, strips)
  (is_enough or any line in lines { line.starts_with("No error ranges: ") })
    and every species: Name {
      if method.was_seen(species, strips) {
        any line in lines {
          report.is_headline(
            line.bytes,
            species,
            method.population(block, strips, species),
            is_enough,
          )
        }
      }
    }
}

pub spec fn are_closed(state: State, names: [Name]) -> Bool {
  every name in names { state.blocks.row(name) is some(block) and block.is_closed }
}

pub spec fn are_comparable(state: State, earlier: [Name], later: [Name]) -> Bool {
  are_closed(state, earlier)
    and are_closed(state, later)
    and every name in earlier { not later.has(name) }
}

// A block's strips, without their names.
pub spec fn strips_in(state: State, name: Name) -> [Strip] {
  state.strips_of(name).map(((_, strip)) => strip)
}

// The block's report has no line for a species that wasn't seen.
spec fn reported(state: State, name: Name, species: Name) -> Int {
  block = state.blocks.row(name) else return 0
  strips = strips_in(state, name)
  if method.was_seen(species, strips) { method.population(block, strips, species) } else { 0 }
}

spec fn has_ranges(state: State, name: Name) -> Bool {
  state.blocks.row(name) is some(block) and method.has_enough_strips(block, strips_in(state, name))
}

pub spec fn is_total_of(lines: [Text], state: State, names: [Name]) -> Bool {
  every species: Name {
    if any name in names { method.was_seen(species, strips_in(state, name)) } {
      any line in lines {
        line.bytes.starts_with(
          headline_start(
            species,
            names.sum(name => reported(state, name, species)),
            every name in names { has_ranges(state, name) },
          )
        )
      }
    }
  }
}

pub spec fn are_findings_for(blocks: [Findings], state: State, names: [Name]) -> Bool {
  blocks.size == names.size and every i, name in names {
    blocks[i].block == name
      and state.blocks.row(name) is some(block)
      and are_findings_of(blocks[i], block, strips_in(state, name))
  }
}

pub spec fn are_same_sums(blocks: [Findings], state: State, names: [Name], species: Name) -> Bool {
  blocks.sum(block => total.figure_in(block, species))
      == names.sum(name => reported(state, name, species))
    and (every block in blocks { total.has_range_in(block, species) })
      == (every name in names { has_ranges(state, name) })
    and (any block in blocks { block.species.has(species) })
      == (any name in names { method.was_seen(species, strips_in(state, name)) })
}

pub proof fn same_sums(blocks: [Findings], state: State, names: [Name], species: Name) {
  require are_findings_for(blocks, state, names)
  claim are_same_sums(blocks, state, names, species)

  prove every i, name in names {
    total.figure_in(blocks[i], species) == reported(state, name, species)
      and total.has_range_in(blocks[i], species) == has_ranges(state, name)
      and blocks[i].species.has(species) == method.was_seen(species, strips_in(state, name))
  }
}

spec fn figure_of(state: State, blocks: [Name], species: Name) -> Int {
  blocks.sum(block => reported(state, block, species))
}

// A whole's figure for a species is the sum of its names' figures.
pub proof fn whole_adds_up(state: State, whole: Name, species: Name) {
  claim figure_of(state, current_blocks(state.lists(), whole), species)
    == current_list(state.lists(), whole)
      .sum(name => figure_of(state, current_list(state.lists(), name), species))

  names_add_up(state, current_list(state.lists(), whole), species)
}

proof fn names_add_up(state: State, names: [Name], species: Name) {
  claim figure_of(state, names.flat_map(name => current_list(state.lists(), name)), species)
    == names.sum(name => figure_of(state, current_list(state.lists(), name), species))

  if names.size > 0 { names_add_up(state, names[..names.size - 1], species) }
}
