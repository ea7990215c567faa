// A list of blocks and other censuses that are counted together. A census that's listed is a part,
// and one that lists it is a whole.
import server/store
import ./refusal { Refusal }
import ./values { Name }

const max_names = 50

pub data Census { names: List<Name> }
  where 1 <= names.size <= max_names
    // A name that was listed twice would be counted twice.
    and every j in 0..names.size {
      every i in 0..j { names[i] != names[j] }
    }

// The field was called `blocks` until a census could list other censuses. It keeps that name on
// disk, so that what was saved before then still opens.
pub Census is store.Row { names as "blocks" }

pub fn Census.new(name: Name, names: [Name]) -> Census {
  if not 1 <= names.size <= max_names {
    fail Refusal(:invalid, "Census {name} has to list 1 to {max_names} names.")
  }

  if first_repeat(names) is some(listed) {
    fail Refusal(:conflict, "Census {name} lists {listed} twice.")
  }

  Census { names }
}

pub fn Census.describe(self) -> Text { @names.join(" ") }

pub fn first_repeat(names: [Name]) -> Name? {
  claim (result is none) == every j in 0..names.size {
    every i in 0..j { names[i] != names[j] }
  }

  for at, name in names {
    if names[..at].has(name) { return name }
  }

  none
}

// ## What's claimed of all the censuses together

// A block stands for itself.
pub spec fn current_list(lists: SpecMap<Name, Census>, name: Name) -> [Name] {
  if lists.get(name) is some(census) { census.names } else { [name] }
}

// The blocks of each name in turn.
pub spec fn current_blocks(lists: SpecMap<Name, Census>, name: Name) -> [Name] {
  current_list(lists, name).flat_map(listed => current_list(lists, listed))
}

spec fn has_one_level(lists: SpecMap<Name, Census>) -> Bool {
  every name: Name {
    every listed in current_list(lists, name) {
      every block in current_list(lists, listed) { not lists.has(block) }
    }
  }
}

spec fn can_be_totaled(blocks: [Name]) -> Bool {
  blocks.size <= 50 and blocks.all_distinct(block => block)
}

pub spec fn are_sound(lists: SpecMap<Name, Census>) -> Bool {
  has_one_level(lists) and every name: Name {
    if lists.has(name) { can_be_totaled(current_blocks(lists, name)) }
  }
}

// After one census has changed, it's enough to count its blocks and its wholes'.
pub proof fn sound_after_change(
  before: SpecMap<Name, Census>,
  after: SpecMap<Name, Census>,
  changed: Name,
) {
  require are_sound(before), has_one_level(after)
  require every name: Name {
    name == changed or identical(after.get(name), before.get(name))
  }

  require every name: Name {
    if after.get(name) is some(census) and (name == changed or census.names.has(changed)) {
      can_be_totaled(current_blocks(after, name))
    }
  }

  claim are_sound(after)

  prove every name: Name {
    if after.get(name) is some(census) and name != changed and not census.names.has(changed) {
      identical(current_blocks(after, name), current_blocks(before, name))
    }
  }
}
