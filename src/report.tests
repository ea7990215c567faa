import random
import ./helpers { Caller, Printed, printed_range }
import ./values { show_time }

test "an empty strip counts as ground, and a blind period doesn't" {
  var caller = Caller {}
  caller.start_block("seronera", :plains_800_strips_4)
  caller.fly("plains", ["left 0:10 topi 8"])
  expect caller.report().contains("topi: about 1600")
  caller.fly("plains", [])
  expect caller.report().contains("topi: about 800")
  caller.fly("plains", [], blind: ["left 0:00 3:20", "right 0:00 3:20"])
  expect caller.report().contains("topi: about 800")
  expect caller.report().contains("Left out of plains: 1 strip with both sides blind throughout.")
  caller.fly("plains", [], blind: ["left 0:00 3:20"])
  expect caller.report().contains("topi: about 640")
  expect caller.report().contains("zone plains: 3 strips searched 10 km2 of 800 km2 (1.3%)")
}

test "photographs replace their guesses, and correct that observer's others of that species" {
  var caller = Caller {}
  caller.start_block("seronera", :plains_800_strips_4)
  caller.fly("plains", [
    "left 0:10 zebra 20 photo 30",
    "left 0:20 zebra 40 photo 60",
    "left 0:30 zebra 100",
    "left 0:40 zebra 200",
    "left 0:50 elephant 12",
    "right 0:50 zebra 50",
  ])
  expect caller.report().contains("from 440 on the strips")

  caller.enter(["photo 1 3 150"])
  expect caller.report().ends_with("""
    elephant: about 2400, no error range
      plains: about 2400, from 12 on the strips
      only 1 sighting, so there may be more than these figures show
      asha: 1 large guess uncorrected (0 of 3 photographs), and no range covers that error
    zebra: about 118000, no error range
      plains: about 118000, from 590 on the strips
      only 5 sightings, so there may be more than these figures show
      asha: 1 large guess multiplied by 1.50, from 3 photographs, but mostly larger than any of those, and no range covers that error
      juma: 1 large guess uncorrected (0 of 3 photographs), and no range covers that error
    Next flight: plains, which needs 4 more strips.
    """)
}

test "photographs of 0 correct other guesses only along with three that show animals" {
  var caller = Caller {}
  caller.start_block("seronera", :plains_800_strips_7_2)
  guesses = List.filled(4, "left 1:00 gnu 40")
  caller.fly("plains", guesses + List.filled(3, "left 1:00 gnu 40 photo 0"))
  caller.fly("plains", guesses, times: 4)
  expect caller.report().contains("gnu: about 17778, ")
  expect caller.report().contains("from 800 on the strips")
  expect caller.report().contains(
    "asha: 20 large guesses uncorrected (0 of 3 photographs), and no range covers that error\n"
  )

  caller.enter(["fix strip 1", "done", "done", "done"])
  caller.enter(List.filled(3, "left 1:00 gnu 40 photo 60") + ["done"])
  expect caller.report().contains("gnu: about 17333, 95% range 5549 to 54141\n")
  expect caller.report().contains("asha: 20 large guesses multiplied by 0.75, from 6 photographs\n")
}

test "a correction follows its observer to the other seat" {
  var caller = Caller {}
  caller.start_block("seronera", :plains_800_strips_4)
  caller.fly("plains", List.filled(3, "left 0:10 zebra 20 photo 40"))
  caller.enter(["flight pm 300 juma 200 asha 200", "strip 2", "plains pm 10 3:20", "300", "done"])
  caller.enter(["right 0:10 zebra 100", "left 0:10 zebra 11", "done"])
  expect caller.report().contains("from 331 on the strips")
}

test "each zone is scaled by its own ground, and one that wasn't searched is said to be missing" {
  var caller = Caller {}
  caller.start_block("seronera", :plains_800_strips_4)
  caller.enter(["zone woods 40", "zone hills 100", "zone kopje 1"])
  caller.fly("plains", ["left 0:10 topi 1"])
  caller.fly("woods", ["left 0:10 topi 10"])
  caller.fly("kopje", [])
  expect caller.report().contains("""
    No ground was searched in hills, so its animals are missing from the estimates.
    More ground was searched than kopje has. Unless it was flown again, check its area.
    No error ranges: it takes 5 strips in every zone to judge how much counts vary, and plains has 1, woods has 1, hills has 0, kopje has 1.
    topi: about 300, no error range
      plains: about 200, from 1 on the strips
      woods: about 100, from 10 on the strips
      kopje: about 0, from 0 on the strips
    """)
}

test "a zone that was searched exactly once over isn't queried" {
  var caller = Caller {}
  caller.start_block("seronera", :plains_800_strips_4)
  caller.fly("plains", [])
  (km2, is_queried) = each(("4", false), ("3.999", true))
  caller.enter(["fix zone plains {km2}"])
  expect caller.report().contains("More ground was searched") == is_queried
}

test "seeing nothing isn't reported as there being nothing" {
  var caller = Caller {}
  caller.start_block("seronera", :plains_800_strips_4)
  caller.fly("plains", [])
  expect caller.report().contains("No animals were seen. That doesn't show that there are none.")
}

// ## Error ranges

test "the fifth strip with searched ground brings an error range" {
  var caller = Caller {}
  caller.start_block("seronera", :plains_800_strips_4)
  for count in [2, 4, 6, 8] { caller.fly("plains", ["left 0:10 topi {count}"]) }
  caller.fly("plains", [], blind: ["left 0:00 3:20", "right 0:00 3:20"])
  expect caller.report().contains("""
    No error ranges: it takes 5 strips in every zone to judge how much counts vary, and plains has 4.
    topi: about 1000, no error range
    """)

  // The counts' variance is 10, so the estimate's is 40² × 5 × 10, and the stretch is
  // exp(2.776 × sqrt(ln 1.125)) = 2.5927. The allowance for missed herds is 3 × 40 × 5.
  caller.fly("plains", [])
  expect caller.report().contains("topi: about 800, 95% range 308 to 2209")
  expect not caller.report().contains("No error ranges")

  caller.enter(["zone woods 1"])
  caller.fly("woods", [])
  expect caller.report().contains("and woods has 1.\ntopi: about 800, no error range")
}

test "a strip counts toward the five only if a tenth of its time was clear" {
  var caller = Caller {}
  caller.start_block("seronera", :plains_800_strips_7_2)
  caller.fly("plains", List.filled(25, "left 1:00 gnu 9"))
  var clearer = copy caller
  for _ in 0..4 {
    caller.fly("plains", [], blind: ["left 1:35 8:00", "right 0:00 8:00"])
    clearer.fly("plains", [], blind: ["left 1:36 8:00", "right 0:00 8:00"])
  }

  expect caller.report() == """
    zone plains: 5 strips searched 10.05 km2 of 800 km2 (1.3%)
    In plains, 4 strips were too blind to count toward the five.
    No error ranges: it takes 5 strips in every zone to judge how much counts vary, and plains has 1.
    gnu: about 17910, no error range
      plains: about 17910, from 225 on the strips
    Next flight: plains, which needs 4 more strips.
    """
  expect clearer.report().contains("gnu: about 17857, 95% range 1922 to 165855\n")
  expect not clearer.report().contains("too blind")
}

// The periods may overlap, and leave each side from none to a quarter of its time.
test "however the fog falls, there's a range exactly when five strips were clear enough" (
  seed: u64,
) {
  var rng = random.new(seed), caller = Caller {}, counted = 1, too_blind = 0
  caller.start_block("seronera", :plains_800_strips_7_2)
  caller.fly("plains", ["left 1:00 gnu 9"])
  for _ in 0..8 {
    var blind = List<Text>(), clear = 0
    for side in ["left", "right"] {
      seconds = if rng.below(4) == 0 { 0 } else { rng.between(1, 120) }
      clear += seconds
      blind.push("{side} {show_time(seconds)} 8:00")
      blind.push("{side} {show_time(rng.between(seconds, 479))} 8:00")
    }

    caller.fly("plains", [], blind.map(period => period[..]))
    if clear >= 96 { counted += 1 } else if clear > 0 { too_blind += 1 }

    text = caller.report()
    expect text.contains("95% range") == (counted >= 5)
    expect text.contains("and plains has {counted}.\n") == (counted < 5)
    expect text.contains("which needs {5 - counted} more ") == (counted < 5)
    expect text.contains("In plains, {too_blind} strip") == (too_blind > 0)
    expect text.starts_with("zone plains: {counted + too_blind} strip")
  }
}

// By chance alone, a count of 40 herds is give or take 30%, however evenly they're spread.
test "four strips that took a second each don't make the fifth one's count precise" {
  var caller = Caller {}
  caller.start_block("seronera", :plains_800_strips_4)
  caller.fly("plains", List.filled(40, "left 0:10 topi 10"))
  for name in 2..=5 {
    caller.enter(["strip {name}", "plains am 0.05 0:01", "300", "done", "done"])
  }

  Printed { figure, bottom, top } = printed_range(caller.report().lines()[1], "topi")
  expect figure == 78_431 and bottom < 55_000 and top > 102_000
}

test "a range holds its estimate, even where every zone's figure is rounded the same way" {
  (zones, km2, headline) = each(
    (3, 8, "topi: about 0, 95% range 0 to 6\n"),
    (50, 10, "topi: about 50, 95% range 25 to 50\n"),
  )
  var caller = Caller {}
  caller.start_block("seronera", :plains_800_strips_4)
  caller.enter(["drop zone plains"])
  for zone in 0..zones {
    caller.enter(["zone z{zone} {km2}"])
    caller.fly("z{zone}", ["left 0:10 topi 1"])
    caller.fly("z{zone}", [], times: 4)
  }

  expect caller.report().contains(headline)
}
