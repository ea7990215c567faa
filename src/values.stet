// The values that callers enter. Each one's range is part of its type, and is checked where it's
// read.
import ./refusal { Refusal }

pub type Name = Text where is_name(it)

fn is_name(text: Str) -> Bool {
  1 <= text.size <= 40 and text.bytes.all(c => c is 'a'..='z' | '0'..='9' | '-' | '_' | '.')
}

pub fn read_name(word: Str) -> Name {
  Name.of(word) else fail Refusal(:invalid, "A name is 1 to 40 of a-z, 0-9, '-', '_' and '.'.")
}
