// These tests break each rule in `State.rules` on purpose, which the commands never do.
import ./helpers { Caller }
import ./strip { Track }

// Returns whether the rules allow this edit to a block that has one finished strip in plains,
// and none in woods.
fn is_allowed(is_closed: Bool, make_edit: fn(edit State) fails Refusal) -> Bool {
  var caller = Caller {}
  caller.start_block("seronera", :plains_800_strips_4)
  caller.enter(["zone woods 5"])
  caller.fly("plains", [])
  if is_closed { caller.enter(["close"]) }

  var after = copy caller.state, tx = saved_state.fake_tx("", Moment.epoch())
  make_edit(edit after)
  saved_state.run_rules(caller.state, after, edit tx)
  tx.broken_rule is none
}

test "a closed block's strips and zones can't change" {
  is_closed = each(true, false)
  expect is_allowed(is_closed, state => state.strips.remove(("seronera", "1"))) != is_closed
  expect is_allowed(is_closed, state => {
    _ = state.blocks.update("seronera", block => block.remove_zone("woods"))
  }) != is_closed

  expect is_allowed(is_closed, state => state.reopen_block("seronera"))
}

test "a block can't be closed over an unfinished strip" {
  var caller = Caller {}
  caller.start_block("seronera", :plains_800_strips_4)
  var before = copy caller.state
  before.add_strip(("seronera", "1"), Track {
    zone: "plains",
    flight: "am",
    length: 1,
    duration: 1,
  })

  var after = copy before, tx = saved_state.fake_tx("", Moment.epoch())
  _ = after.blocks.update("seronera", block => { block.is_closed = true })
  saved_state.run_rules(before, after, edit tx)
  expect tx.broken_rule is not none
}

test "a strip can't be parted from its zone, its flight or its block" {
  expect not is_allowed(false, state => state.blocks.remove("seronera"))
  expect not is_allowed(
    false,
    state => state.edit_block("seronera", block => block.remove_zone("plains")),
  )
  expect not is_allowed(
    false,
    state => state.edit_block("seronera", block => block.flights.clear()),
  )

  (zone, flight) = (each("plains", "hills"), each("am", "pm"))
  strip = Strip(Track { zone, flight, length: 1, duration: 1 }, serial: 2)
  expect is_allowed(false, state => state.strips.put(("seronera", "2"), strip))
    == (zone == "plains" and flight == "am")
}

test "a zone can go with its last strip" {
  expect is_allowed(false, state => {
    state.remove_strip(("seronera", "1"))
    state.remove_zone("seronera", "plains")
  })
}

test "a census can't list a block that isn't there, or share a name with one" {
  (name, block) = (each("wet", "seronera"), each("seronera", "mara"))
  expect is_allowed(true, state => state.censuses.put(name, Census(name, [block])))
    == (name == "wet" and block == "seronera")

  var caller = Caller {}
  caller.start_block("seronera", :plains_800_strips_4)
  var before = copy caller.state
  before.set_census(:add, "wet", Census("wet", ["seronera"]))
  var after = copy before, tx = saved_state.fake_tx("", Moment.epoch())
  after.blocks.put("wet", Block {})
  saved_state.run_rules(before, after, edit tx)
  expect tx.broken_rule is not none
}

// Returns whether the rules allow this edit where eco lists park and c, park lists a, and other b.
fn is_allowed_of_censuses(make_edit: fn(edit State) fails Refusal) -> Bool {
  var caller = Caller {}
  caller.start_block("seronera", :plains_800_strips_4)
  caller.enter(["new a", "new b", "new c", "census park a", "census eco park c", "census other b"])

  var after = copy caller.state, tx = saved_state.fake_tx("", Moment.epoch())
  make_edit(edit after)
  saved_state.run_rules(caller.state, after, edit tx)
  tx.broken_rule is none
}

test "a part can't be removed from under its whole" {
  name = each("park", "eco", "other")
  expect is_allowed_of_censuses(state => state.censuses.remove(name)) == (name != "park")
}

test "a second level can't be added above a whole or below a part" {
  (name, listed, is_fine) = each(
    ("top", "eco", false),
    ("park", "other", false),
    ("other", "other", false),
    ("top", "park", true),
    ("other", "park", true),
  )
  expect is_allowed_of_censuses(state => state.censuses.put(name, Census(name, [listed])))
    == is_fine
}

test "a whole can't be given a block twice, by its own list or by its part's" {
  (name, first, is_fine) = each(("eco", "park", false), ("park", "c", false), ("park", "b", true))
  census = Census(name, [first, "a"])
  expect is_allowed_of_censuses(state => state.censuses.put(name, census)) == is_fine
}

test "a part can't grow until its whole has more than 50 blocks" {
  size = each(49, 50)
  names: List<Name> = List.filled_by(size, i => "b{i}")
  expect is_allowed_of_censuses(state => {
    for name in names { state.add_block(name) }
    state.censuses.put("park", Census("park", names))
  }) == (size == 49)
}
