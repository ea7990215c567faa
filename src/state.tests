// These tests break each rule in `State.rules` on purpose, which the commands never do.
import ./helpers { Caller }
import ./strip { Track }

fn is_allowed(before: State, make_edit: fn(edit State) fails Refusal) -> Bool {
  var after = copy before, tx = saved_state.fake_tx("", Moment.epoch())
  make_edit(edit after)
  saved_state.run_rules(before, after, edit tx)
  tx.broken_rule is none
}

// Block seronera has one finished strip in plains and none in woods, and then gets these lines.
fn state_after(lines: [Str]) -> State {
  var caller = Caller {}
  caller.start_block("seronera", :plains_800_strips_4)
  caller.enter(["zone woods 5"])
  caller.fly("plains", [])
  caller.enter(lines)
  caller.state
}

// ## Blocks and their strips

test "a closed block's strips and zones can't change" {
  is_closed = each(true, false)
  before = if is_closed { state_after(["close"]) } else { state_after([]) }
  expect is_allowed(before, state => state.strips.remove(("seronera", "1"))) != is_closed
  expect is_allowed(before, state => {
    _ = state.blocks.update("seronera", block => block.remove_zone("woods"))
  }) != is_closed

  expect is_allowed(before, state => state.reopen_block("seronera"))
}

test "a block can't be closed over an unfinished strip" {
  before = state_after(["strip 2", "plains am 0.001 0:01"])
  expect not is_allowed(before, state => {
    _ = state.blocks.update("seronera", block => { block.is_closed = true })
  })
}

test "a strip can't be parted from its zone, its flight or its block" {
  before = state_after([])
  expect not is_allowed(before, state => state.blocks.remove("seronera"))
  expect not is_allowed(
    before,
    state => state.edit_block("seronera", block => block.remove_zone("plains")),
  )
  expect not is_allowed(
    before,
    state => state.edit_block("seronera", block => block.flights.clear()),
  )

  (zone, flight) = (each("plains", "hills"), each("am", "pm"))
  strip = Strip(Track { zone, flight, length: 1, duration: 1 }, serial: 2)
  expect is_allowed(before, state => state.strips.put(("seronera", "2"), strip))
    == (zone == "plains" and flight == "am")
}

test "a zone can go with its last strip" {
  expect is_allowed(state_after([]), state => {
    state.remove_strip(("seronera", "1"))
    state.remove_zone("seronera", "plains")
  })
}

// ## Censuses

test "a census can't list a block that isn't there, or share a name with one" {
  (name, block) = (each("wet", "seronera"), each("seronera", "mara"))
  closed = state_after(["close"])
  expect is_allowed(closed, state => state.censuses.put(name, Census(name, [block])))
    == (name == "wet" and block == "seronera")

  before = state_after(["census wet seronera"])
  expect not is_allowed(before, state => state.blocks.put("wet", Block {}))
}

fn with_a_whole() -> State {
  state_after(["new a", "new b", "new c", "census park a", "census eco park c", "census other b"])
}

test "a part can't be removed from under its whole" {
  name = each("park", "eco", "other")
  expect is_allowed(with_a_whole(), state => state.censuses.remove(name)) == (name != "park")
}

test "a second level can't be added above a whole or below a part" {
  (name, listed, is_fine) = each(
    ("top", "eco", false),
    ("park", "other", false),
    ("other", "other", false),
    ("top", "park", true),
    ("other", "park", true),
  )
  expect is_allowed(with_a_whole(), state => state.censuses.put(name, Census(name, [listed])))
    == is_fine
}

test "a whole can't be given a block twice, by its own list or by its part's" {
  (name, first, is_fine) = each(("eco", "park", false), ("park", "c", false), ("park", "b", true))
  census = Census(name, [first, "a"])
  expect is_allowed(with_a_whole(), state => state.censuses.put(name, census)) == is_fine
}

test "a part can't grow until its whole has more than 50 blocks" {
  size = each(49, 50)
  names: List<Name> = List.filled_by(size, i => "b{i}")
  expect is_allowed(with_a_whole(), state => {
    for name in names { state.add_block(name) }
    state.censuses.put("park", Census("park", names))
  }) == (size == 49)
}
