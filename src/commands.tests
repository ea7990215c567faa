import ./helpers { Caller, in_block }

// ## Zones and flights

test "a new block asks for a zone and then a flight" {
  var caller = Caller {}
  expect caller.question() == "start"
  expect caller.refusal("zone plains 800") == "unknown"
  caller.enter(["new seronera"])
  expect caller.question() == "zone"
  expect caller.send("zone plains 812.5") == "OK Zone plains is 812.5 km2."
  expect caller.question() == "flight"
  caller.enter(["flight am 300 Asha 150 Juma 160"])
  expect caller.question() == "block"
  expect caller.send("show") == """
    OK Block seronera is open.
      zone plains: 812.5 km2
      flight am: at 300 ft, asha sees 150 m on the left and juma 160 m on the right
    """
}

test "a zone or a flight is replaced only on purpose" {
  var caller = in_block()
  expect caller.refusal("zone plains 5") == "conflict"
  expect caller.refusal("flight am 350 neema 100 juma 100") == "conflict"
  expect caller.refusal("fix zone hills 5") == "missing"
  expect caller.refusal("fix flight pm 350 neema 100 juma 100") == "missing"
  expect caller.refusal("drop zone hills") == "missing"

  caller.enter(["zone hills 5", "fix zone hills 50", "drop zone plains"])
  caller.enter(["fix flight am 350 neema 100 juma 110"])
  expect caller.send("show") == """
    OK Block seronera is open.
      zone hills: 50 km2
      flight am: at 350 ft, neema sees 100 m on the left and juma 110 m on the right
    """
}

test "a malformed zone or flight is refused" {
  var caller = in_block()
  line = each(
    "zone hills",
    "zone hills 0",
    "zone hills -5",
    "zone hills 1.2345",
    "zone hills 1000000.001",
    "zone hills 9223372036854775",
    "zone h/lls 5",
    "flight pm 300 asha 150",
    "flight pm 0 asha 150 juma 150",
    "flight pm 300 asha 0 juma 150",
    "flight pm 300 asha 150 juma 5001",
  )
  expect caller.refusal(line) == "invalid"
}

test "a block holds 50 zones and 200 flights, which can still be fixed" {
  var caller = in_block()
  for i in 1..50 { caller.enter(["zone z{i} 1"]) }
  for i in 1..200 { caller.enter(["flight f{i} 300 a 1 b 1"]) }
  expect caller.refusal("zone more 1") == "full"
  expect caller.refusal("flight more 300 a 1 b 1") == "full"
  caller.enter(["fix zone plains 1", "fix flight am 300 a 1 b 1"])
}

// ## Tracks and heights

test "a strip is entered a question at a time" {
  var caller = in_block()
  caller.enter(["strip 1"])
  expect caller.question() == "track"
  expect caller.send("plains am 24 8:00")
    == "OK Noted zone plains, flight am, 24 km in 8:00 (180 km/h)."
  expect caller.question() == "heights"
  expect caller.refusal("done") == "missing"
  expect caller.refusal("300 0") == "invalid"
  expect caller.send("300 360") == "OK Noted 2 heights."
  expect caller.question() == "blind"
  expect caller.send("done") == "OK Finished strip 1: zone plains, 10.56 km2 searched."
  expect caller.question() == "block"
  expect caller.refusal("strip 1") == "conflict"
}

test "a bad track is refused, and asked for again" {
  var caller = in_block()
  caller.enter(["strip 1"])
  (line, kind) = each(
    ("done", "invalid"),
    ("plains am 24", "invalid"),
    ("plains am 0 8:00", "invalid"),
    ("plains am 1000.001 8:00", "invalid"),
    ("plains am 24 0:00", "invalid"),
    ("plains am 24 8:60", "invalid"),
    ("plains am 24 8:5", "invalid"),
    ("plains am 24 360:01", "invalid"),
    ("plains am 24 999999999999999999:00", "invalid"),
    ("hills am 24 8:00", "missing"),
    ("plains pm 24 8:00", "missing"),
  )
  expect caller.refusal(line) == "{kind}"
  expect caller.question() == "track"
}

test "a strip that was left can be finished, and follows a fix to its flight" {
  var caller = in_block()
  caller.enter(["strip 1", "plains am 10 3:20", "leave"])
  expect caller.send("show").ends_with("strip 1: zone plains, unfinished")

  caller.enter(["fix strip 1", "done", "300", "done", "fix flight am 300 asha 100 juma 200"])
  expect caller.send("show 1") == """
    OK Here is strip 1: zone plains, 3 km2 searched.
      zone plains, flight am, 10 km in 3:20 (180 km/h)
      heights 300 ft
    """
}

test "a zone can't be dropped while it has strips" {
  var caller = in_block()
  caller.enter(["strip 1", "plains am 10 3:20", "leave"])
  expect caller.refusal("drop zone plains") == "conflict"
  caller.enter(["drop strip 1", "drop zone plains"])
  expect caller.refusal("drop strip 1") == "missing"
  expect caller.refusal("strip 1") == "missing"
}

// ## Blind periods

// A caller who is being asked for the blind periods of a strip of 4 km2, flown in 3:20.
fn at_blind_periods() -> Caller {
  var caller = in_block()
  caller.enter(["strip 1", "plains am 10 3:20", "300"])
  caller
}

test "blind periods add no ground, and can be taken back" {
  var caller = at_blind_periods()
  expect caller.send("left 0:00 1:40") == "OK Noted left blind from 0:00 to 1:40."
  caller.enter(["left 0:00 1:40", "right 0:00 3:20", "remove right 0:00 3:20", "right 2:30 3:20"])
  caller.enter(["done"])
  expect caller.send("show 1") == """
    OK Here is strip 1: zone plains, 2.5 km2 searched.
      zone plains, flight am, 10 km in 3:20 (180 km/h)
      heights 300 ft
      left blind from 0:00 to 1:40
      right blind from 2:30 to 3:20
    """
}

test "a blind period has to lie within its strip" {
  var caller = at_blind_periods()
  expect caller.refusal("left 3:00 3:21") == "conflict"
  expect caller.refusal("left 1:00 1:00") == "invalid"
  expect caller.refusal("left 2:00 1:00") == "invalid"
  expect caller.refusal("port 1:00 2:00") == "invalid"
  expect caller.refusal("remove left 1:00 2:00") == "missing"

  caller.enter(["left 3:00 3:20", "leave", "fix strip 1"])
  expect caller.refusal("plains am 10 3:19") == "conflict"
}
