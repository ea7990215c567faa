// Where a caller is in the dialogue, and what the server asks there. A connection remembers nothing
// else, so a caller who is cut off loses no answer that was confirmed.
import ./block { Block }
import ./protocol
import ./state { State, StripId, StripKey }
import ./strip { Strip }
import ./values { BySide, Name, Side }

// At `new_strip`, the caller has named a strip, which isn't saved until it has a track.
pub type Place = lobby | block(Name) | new_strip(StripKey) | strip(Visit, Step)

// One caller's stay in a strip. They know of the changes that it had when they went in, and of
// their own since. If it has had more, then another call made them.
pub data Visit { id: StripId, known_changes: BySide<Int> }

pub fn Visit.new(state: State, key: StripKey) -> Visit {
  Visit { id: state.strip_id(key), known_changes: state.changes_to(key) }
}

// Another call has changed that side, and its observer may have more to enter.
pub fn Visit.is_in_doubt(self, strip: Strip, side: Side) -> Bool {
  not strip.is_signed_off.on(side) and strip.changes.on(side) != @known_changes.on(side)
}

// Takes the strip's changes before and after one of the caller's own answers.
pub fn Visit.after_answer(self, before: BySide<Int>, after: BySide<Int>) -> Visit {
  known_changes = BySide {
    left: @known_changes.left + (after.left - before.left),
    right: @known_changes.right + (after.right - before.right),
  }

  Visit { id: @id, known_changes }
}

// The questions about a saved strip.
pub type Step = track | heights | blind | sightings

// Returns none after the last question.
pub table step_after(step: Step) -> Step? {
  :track     => :heights
  :heights   => :blind
  :blind     => :sightings
  :sightings => none
}

// What the server says to a line that it accepts, and where the caller goes if they move on.
pub data Reply { summary: Text, details: List<Text> = [], next: Place? = none }

// Details are indented, so that they can't be taken for a reply's first or last line.
pub fn Reply.lines(self) -> Text {
  claim result.bytes == "OK {@summary}\n".bytes + @details.flat_map(detail => "  {detail}\n".bytes)

  var text = "OK {@summary}\n"
  for detail in @details { text.add("  {detail}\n") }
  text
}

// The line that ends every reply. Its second word names the question, for callers that are
// programs.
pub fn prompt(state: State, place: Place) -> Text {
  match place {
    :lobby => "? start Which block? (new NAME, use NAME, blocks, help)\n"
    :block(name) =>
      "? {block_question(name, state.blocks.get(name) else panic("blocks aren't removed"))}\n"
    :new_strip(key) => "? track Where was strip {key.1} flown? ({protocol.track_form})\n"
    :strip(Visit { id, .. }, step) =>
      "? {strip_question(id.key.1, step, state.has_heights(id.key))}\n"
  }
}

fn strip_question(name: Name, step: Step, has_heights: Bool) -> Text {
  match step {
    :track => "track Where was strip {name} flown? ({protocol.track_form}, or done to keep it)"
    :heights if has_heights =>
      "heights What did the altimeter read? (FEET FEET ..., or done to keep them)"
    :heights => "heights What did the altimeter read, at even intervals? (FEET FEET ...)"
    :blind => "blind When couldn't an observer see? ({protocol.blind_form}, or done)"
    :sightings => "sighting What was seen? ({protocol.sighting_form}, or done)"
  }
}

fn block_question(name: Name, block: Block) -> Text {
  if block.is_closed {
    return "closed What next in {name}? (report, reopen, show, help)"
  }

  if block.zones.is_empty() {
    return "zone What zones make up {name}? ({protocol.zone_form})"
  }

  if block.flights.is_empty() { return "flight Who flew? ({protocol.flight_form})" }
  "block What next in {name}? (strip NAME, photo, show, close, help)"
}
