// A list of blocks that are counted together.
import ./refusal { Refusal }
import ./values { Name }

const max_blocks = 50

pub data Census { blocks: List<Name> }
  where 1 <= blocks.size <= max_blocks
    // A block that was listed twice would be counted twice.
    and every j in 0..blocks.size {
      every i in 0..j { blocks[i] != blocks[j] }
    }

pub fn Census.new(blocks: [Name]) -> Census {
  if not 1 <= blocks.size <= max_blocks {
    fail Refusal(:invalid, "A census has 1 to {max_blocks} blocks.")
  }

  for at, block in blocks {
    if blocks[..at].has(block) { fail Refusal(:conflict, "Block {block} is listed twice.") }
  }

  Census { blocks }
}

pub fn Census.describe(self) -> Text { @blocks.join(" ") }
