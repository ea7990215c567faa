// A list of blocks and other censuses that are counted together. A census that's listed is a part,
// and one that lists it is a whole.
import server/store
import ./refusal { Refusal }
import ./values { Name }

const max_names = 50

pub data Census { names: List<Name> }
  where 1 <= names.size <= max_names
    // A name that was listed twice would be counted twice.
    and every j in 0..names.size {
      every i in 0..j { names[i] != names[j] }
    }

pub Census is store.Row { names as "blocks" }

pub fn Census.new(name: Name, names: [Name]) -> Census {
  if not 1 <= names.size <= max_names {
    fail Refusal(:invalid, "Census {name} has to list 1 to {max_names} names.")
  }

  if first_repeat(names) is some(listed) {
    fail Refusal(:conflict, "Census {name} lists {listed} twice.")
  }

  Census { names }
}

pub fn Census.describe(self) -> Text { @names.join(" ") }

pub fn first_repeat(names: [Name]) -> Name? {
  claim (result is none) == every j in 0..names.size {
    every i in 0..j { names[i] != names[j] }
  }

  for at, name in names {
    if names[..at].has(name) { return name }
  }

  none
}
