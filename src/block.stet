// A survey block, apart from its strips.

pub data Block { is_closed: Bool = false }

pub fn Block.status(self) -> Str {
  if @is_closed { "closed" } else { "open" }
}
