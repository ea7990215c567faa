// A list of blocks and other censuses that are counted together, and all that makes such a list
// good. A census that's listed is a part, and one that lists it is a whole.
import server/store
import ./census_specs { can_be_totaled, current_blocks, is_on_one_level }
import ./refusal { Refusal, no_such }
import ./state { State }
import ./values { Name }

const max_names = 50
pub const max_blocks_per_census = 50

pub data Census { names: List<Name> }
  where 1 <= names.size <= max_names
    // A name that was listed twice would be counted twice.
    and every j in 0..names.size {
      every i in 0..j { names[i] != names[j] }
    }

// The field was called `blocks` until a census could list other censuses. It keeps that name on
// disk, so that what was saved before then still opens.
pub Census is store.Row { names as "blocks" }

pub fn Census.describe(self) -> Text { @names.join(" ") }

// ## A good list
// The checks are in the order that they're made, and a list is refused for the first that fails.

pub fn Census.new(name: Name, names: [Name]) -> Census {
  if not 1 <= names.size <= max_names {
    fail Refusal(:invalid, "Census {name} has to list 1 to {max_names} names.")
  }

  if first_repeat(names) is some(listed) {
    fail Refusal(:conflict, "Census {name} lists {listed} twice.")
  }

  Census { names }
}

// Takes the state without the new list, so a new census can't list itself.
pub fn check_names_exist(state: State, census: Census) {
  for listed in census.names { check_has_name(state, listed) }
}

// Takes the state with the new list in it, since a part's list is in its wholes' blocks too.
pub fn check_with_others(state: State, name: Name, census: Census) {
  claim if succeeds { is_on_one_level(state.lists(), name, census) }
  claim if succeeds {
    every changed in with_wholes(state, name) {
      can_be_totaled(current_blocks(state.lists(), changed))
    }
  }

  check_one_level(state, name, census)
  changed = with_wholes(state, name).sorted()
  check_sizes(state, changed)
  check_no_repeats(state, changed)
}

fn check_has_name(state: State, name: Name) {
  if not state.has_name(name) { fail no_such("census or block", name) }
}

fn check_one_level(state: State, name: Name, census: Census) {
  var at_fault = census.names.filter(listed => is_whole(state, listed))
  if is_part_and_whole(state, name) { at_fault.push_unique(name) }
  if not at_fault.is_empty() {
    names = at_fault.sorted().join(" ")
    fail Refusal(:conflict, "These censuses would be both a part and a whole: {names}")
  }
}

fn check_sizes(state: State, censuses: [Name]) {
  too_large = censuses.filter(census => blocks_under(state, census).size > max_blocks_per_census)
  if not too_large.is_empty() {
    fail Refusal(
      :invalid,
      "These censuses would have more than {max_blocks_per_census} blocks: {too_large.join(" ")}",
    )
  }
}

// If two of a whole's names shared a block, the sum of their figures would count it twice.
fn check_no_repeats(state: State, censuses: [Name]) {
  repeats =
    censuses.filter_map(census => "{try first_repeat(blocks_under(state, census))} in {census}")
  if not repeats.is_empty() {
    fail Refusal(:conflict, "These blocks would be counted twice: {repeats.join(", ")}")
  }
}

pub fn first_repeat(names: [Name]) -> Name? {
  claim (result is none) == every j in 0..names.size {
    every i in 0..j { names[i] != names[j] }
  }

  for at, name in names {
    if names[..at].has(name) { return name }
  }

  none
}

// ## Parts and wholes

pub fn with_wholes(state: State, name: Name) -> List<Name> { state.wholes_of(name) + [name] }

pub fn is_part(state: State, census: Name) -> Bool { not state.wholes_of(census).is_empty() }

pub fn is_whole(state: State, name: Name) -> Bool {
  state.censuses.get(name) is some(census)
    and census.names.any(listed => state.censuses.has(listed))
}

pub fn is_part_and_whole(state: State, name: Name) -> Bool {
  is_whole(state, name) and is_part(state, name)
}

// A block stands for a census of one.
pub fn blocks_in(state: State, name: Name) -> List<Name> {
  claim succeeds == (state.blocks.has(name) or state.censuses.has(name))
  claim if succeeds { result == current_blocks(state.lists(), name) }

  // No block is there twice.
  claim if succeeds { result.all_distinct(block => block) }

  check_has_name(state, name)
  blocks = blocks_under(state, name)
  if first_repeat(blocks) is not none { panic("no census is saved with a block twice") }
  blocks
}

// A whole saves only its parts' names, so it has no copy of their lists that could go out of date.
pub fn blocks_under(state: State, name: Name) -> List<Name> {
  claim result == current_blocks(state.lists(), name)

  names_in(state, name).flat_map(listed => names_in(state, listed))
}

fn names_in(state: State, name: Name) -> List<Name> { state.censuses.get(name)?.names else [name] }
