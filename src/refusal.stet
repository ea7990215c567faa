// Why a line was refused. The caller gets "ERR", the kind's name and the explanation.

pub type Kind =
  | unknown   // The line isn't a command.
  | invalid   // A value is malformed or out of range.
  | missing   // The line names something that isn't there.
  | conflict  // The line contradicts what has been entered.
  | closed    // The block is closed, so it can't be changed.
  | open      // The block is open, so it has no report and is in no total.
  | full      // A quota has been reached.

pub data Refusal { kind: Kind, explanation: Text }

pub fn Refusal.new(kind: Kind, explanation: Str) -> Refusal { Refusal { kind, explanation } }

pub fn no_such(noun: Str, name: Str) -> Refusal { Refusal(:missing, "There's no {noun} {name}.") }
