// What's claimed of all the censuses together, and the lemmas that prove it. None of this runs.
import ./census { Census }
import ./state { State }
import ./values { Name }

// A block stands for itself.
pub spec fn current_list(lists: SpecMap<Name, Census>, name: Name) -> [Name] {
  if lists.get(name) is some(census) { census.names } else { [name] }
}

// The blocks of each name in turn.
pub spec fn current_blocks(lists: SpecMap<Name, Census>, name: Name) -> [Name] {
  current_list(lists, name).flat_map(listed => current_list(lists, listed))
}

spec fn has_one_level(lists: SpecMap<Name, Census>) -> Bool {
  every name: Name {
    every listed in current_list(lists, name) {
      every block in current_list(lists, listed) { not lists.has(block) }
    }
  }
}

spec fn lists_only_blocks(lists: SpecMap<Name, Census>, name: Name) -> Bool {
  every listed in current_list(lists, name) { not lists.has(listed) }
}

// It lists no whole, and if it's a part, then it lists no census at all.
pub spec fn is_on_one_level(lists: SpecMap<Name, Census>, name: Name, census: Census) -> Bool {
  (every listed in census.names { lists_only_blocks(lists, listed) }) and every whole: Name {
    if lists.get(whole) is some(other) and other.names.has(name) { lists_only_blocks(lists, name) }
  }
}

pub spec fn can_be_totaled(blocks: [Name]) -> Bool {
  blocks.size <= 50 and blocks.all_distinct(block => block)
}

pub spec fn are_sound(lists: SpecMap<Name, Census>) -> Bool {
  has_one_level(lists) and every name: Name {
    if lists.has(name) { can_be_totaled(current_blocks(lists, name)) }
  }
}

spec fn lists_only_what_exists(state: State) -> Bool {
  every name: Name {
    if state.censuses.row(name) is some(census) {
      every listed in census.names {
        state.blocks.row(listed) is not none or state.censuses.row(listed) is not none
      }
    }
  }
}

pub spec fn has_sound_censuses(state: State) -> Bool {
  lists_only_what_exists(state) and are_sound(state.lists())
}

// After one census has changed, it's enough to count its blocks and its wholes'.
pub proof fn sound_after_change(
  before: SpecMap<Name, Census>,
  after: SpecMap<Name, Census>,
  changed: Name,
) {
  require are_sound(before), has_one_level(after)
  require every name: Name {
    name == changed or identical(after.get(name), before.get(name))
  }

  require every name: Name {
    if after.get(name) is some(census) and (name == changed or census.names.has(changed)) {
      can_be_totaled(current_blocks(after, name))
    }
  }

  claim are_sound(after)

  prove every name: Name {
    if after.get(name) is some(census) and name != changed and not census.names.has(changed) {
      identical(current_blocks(after, name), current_blocks(before, name))
    }
  }
}
