import ./helpers { Caller, in_block }

fn report(caller: Caller) -> Text {
  block = caller.state.block("seronera")
  strips = caller.state.strips_of("seronera").map(((_, strip)) => strip)
  lines(Survey(block, strips)).join("\n")
}

test "an empty strip counts as ground, and a blind period doesn't" {
  var caller = in_block()
  caller.fly("plains", ["left 0:10 topi 8"])
  expect report(caller).contains("topi: about 1600")
  caller.fly("plains", [])
  expect report(caller).contains("topi: about 800")
  caller.fly("plains", [], blind: ["left 0:00 3:20", "right 0:00 3:20"])
  expect report(caller).contains("topi: about 800")
  expect report(caller).contains("Left out of plains: 1 strip with both sides blind throughout.")
  caller.fly("plains", [], blind: ["left 0:00 3:20"])
  expect report(caller).contains("topi: about 640")
  expect report(caller).contains("zone plains: 3 strips searched 10 km2 of 800 km2 (1.3%)")
}

test "photographs replace their guesses, and correct that observer's others of that species" {
  var caller = in_block()
  caller.fly("plains", [
    "left 0:10 zebra 20 photo 30",
    "left 0:20 zebra 40 photo 60",
    "left 0:30 zebra 100",
    "left 0:40 zebra 200",
    "left 0:50 elephant 12",
    "right 0:50 zebra 50",
  ])
  expect report(caller).contains("from 440 on the strips")

  caller.enter(["photo 1 3 150"])
  expect report(caller).ends_with("""
    elephant: about 2400
      plains: about 2400, from 12 on the strips
      asha: 1 large guess uncorrected, with 0 of the 3 photographs needed
    zebra: about 118000
      plains: about 118000, from 590 on the strips
      asha: 1 large guess multiplied by 1.50, from 3 photographs
      juma: 1 large guess uncorrected, with 0 of the 3 photographs needed
    """)
}

test "a correction follows its observer to the other seat" {
  var caller = in_block()
  caller.fly("plains", List.filled(3, "left 0:10 zebra 20 photo 40"))
  caller.enter(["flight pm 300 juma 200 asha 200", "strip 2", "plains pm 10 3:20", "300", "done"])
  caller.enter(["right 0:10 zebra 100", "left 0:10 zebra 11", "done"])
  expect report(caller).contains("from 331 on the strips")
}

test "each zone is scaled by its own ground, and one that wasn't searched is said to be missing" {
  var caller = in_block()
  caller.enter(["zone woods 40", "zone hills 100", "zone kopje 1"])
  caller.fly("plains", ["left 0:10 topi 1"])
  caller.fly("woods", ["left 0:10 topi 10"])
  caller.fly("kopje", [])
  expect report(caller).contains("""
    No ground was searched in hills, so its animals are missing from the estimates.
    More ground was searched than kopje has. Unless it was flown again, check its area.
    topi: about 300
      plains: about 200, from 1 on the strips
      woods: about 100, from 10 on the strips
      kopje: about 0, from 0 on the strips
    """)
}

test "seeing nothing isn't reported as there being nothing" {
  var caller = in_block()
  caller.fly("plains", [])
  expect report(caller).contains("No animals were seen. That doesn't show that there are none.")
}
