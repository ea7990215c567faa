// Where a caller is in the dialogue, and what the server asks there. A connection remembers nothing
// else, so a caller who is cut off loses no answer that was confirmed.
import ./block { Block }
import ./protocol
import ./state { State, StripKey }
import ./values { Name }

pub type Place = lobby | block(Name) | strip(StripKey, Step)

// The questions about a strip. `new_track` is for one that isn't saved yet.
pub type Step = new_track | track | heights | blind | sightings

// Returns none after the last question.
pub table step_after(step: Step) -> Step? {
  :new_track or :track => :heights
  :heights             => :blind
  :blind               => :sightings
  :sightings           => none
}

// What the server says to a line that it accepts, and where the caller goes if they move on.
pub data Reply { summary: Text, details: List<Text> = [], next: Place? = none }

// Details are indented, so that they can't be taken for a reply's first or last line.
pub fn Reply.lines(self) -> Text {
  claim result.bytes == "OK {@summary}\n".bytes + @details.flat_map(detail => "  {detail}\n".bytes)

  var text = "OK {@summary}\n"
  for detail in @details { text.add("  {detail}\n") }
  text
}

// The line that ends every reply. Its second word names the question, for callers that are
// programs.
pub fn prompt(state: State, place: Place) -> Text {
  match place {
    :lobby => "? start Which block? (new NAME, use NAME, blocks, help)\n"
    :block(name) =>
      "? {block_question(name, state.blocks.get(name) else panic("blocks aren't removed"))}\n"
    :strip(key, step) => "? {strip_question(key.1, step, state.has_heights(key))}\n"
  }
}

fn strip_question(name: Name, step: Step, has_heights: Bool) -> Text {
  match step {
    :new_track => "track Where was strip {name} flown? ({protocol.track_form})"
    :track => "track Where was strip {name} flown? ({protocol.track_form}, or done to keep it)"
    :heights if has_heights =>
      "heights What did the altimeter read? (FEET FEET ..., or done to keep them)"
    :heights => "heights What did the altimeter read, at even intervals? (FEET FEET ...)"
    :blind => "blind When couldn't an observer see? ({protocol.blind_form}, or done)"
    :sightings => "sighting What was seen? ({protocol.sighting_form}, or done)"
  }
}

fn block_question(name: Name, block: Block) -> Text {
  if block.is_closed {
    return "closed What next in {name}? (report, reopen, show, help)"
  }

  if block.zones.is_empty() {
    return "zone What zones make up {name}? ({protocol.zone_form})"
  }

  if block.flights.is_empty() { return "flight Who flew? ({protocol.flight_form})" }
  "block What next in {name}? (strip NAME, photo, show, close, help)"
}
