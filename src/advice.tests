import ./helpers { Caller }

// Flies a strip for each count.
fn fly_counts(edit caller: Caller, zone: Str, species: Str, counts: [Int]) {
  for count in counts {
    caller.fly(zone, ["left 0:10 {species} {count} photo {count}"])
  }
}

test "a zone with too few strips comes first, and the largest of those that weren't searched" {
  var caller = Caller {}
  caller.start_block("seronera", :plains_800_strips_4)
  caller.enter(["zone kopje 10", "zone woods 50"])
  fly_counts(edit caller, "plains", "topi", [1, 1, 1, 1, 900])
  expect caller.report().ends_with("Next flight: woods, which needs 5 more strips.")
  fly_counts(edit caller, "woods", "topi", [1, 1, 1, 1, 1])
  fly_counts(edit caller, "kopje", "topi", [1, 1, 1, 1])
  expect caller.report().ends_with("Next flight: kopje, which needs 1 more strip.")
}

test "the flight goes where counts vary, and not where there are most animals" {
  var caller = Caller {}
  caller.start_block("seronera", :plains_800_strips_4)
  caller.enter(["zone woods 800"])
  (steady, patchy) = each(("plains", "woods"), ("woods", "plains"))
  fly_counts(edit caller, steady, "topi", [500, 510, 490, 505, 495])
  fly_counts(edit caller, patchy, "topi", [1, 300, 2, 1, 50])
  expect caller.report().contains("Next flight: {patchy}, where searching another 40 km2 should ")
}

test "a numerous species has no more say than any other" {
  var caller = Caller {}
  caller.start_block("seronera", :plains_800_strips_4)
  caller.enter(["zone woods 800"])
  fly_counts(edit caller, "plains", "wildebeest", [90_000, 100, 500, 40_000, 20])
  for species in ["elephant", "giraffe", "buffalo"] {
    fly_counts(edit caller, "woods", species, [90, 10, 50, 40, 20])
    caller.fly("plains", List.filled(20, "left 0:10 {species} 1"))
  }

  expect caller.report().contains("Next flight: woods, ")
}

// Five strips with twenty sightings in all, so that there's no allowance for missed herds.
fn fly_twenty_herds(edit caller: Caller) {
  for size in [25, 35, 20, 30, 15] {
    caller.fly("plains", List.filled(4, "left 0:10 topi {size} photo {size}"))
  }
}

test "the promised gain is about what flying the same strips again brings" {
  var caller = Caller {}
  caller.start_block("seronera", :plains_800_strips_4)
  fly_twenty_herds(edit caller)
  expect caller.report().contains("95% range 13532 to 29559")
  expect caller.report().ends_with("another 20 km2 should narrow the ranges by about 43%.")
  fly_twenty_herds(edit caller)
  expect caller.report().contains("95% range 16166 to 24743")  // That's 46% narrower.
}

test "a flight with no strips doesn't count toward the average flight" {
  var caller = Caller {}
  caller.start_block("seronera", :plains_800_strips_4)
  caller.enter(["flight pm 300 asha 200 juma 200"])
  fly_counts(edit caller, "plains", "topi", [100, 140, 80, 120, 60])
  expect caller.report().contains("where searching another 20 km2 should ")
}

test "more ground promises little when the doubt is in the photographs" {
  var caller = Caller {}
  caller.start_block("seronera", :plains_800_strips_4)
  for photo in [10, 20, 90, 40, 40] {
    caller.fly("plains", ["left 0:10 topi 20 photo {photo}", "left 0:20 topi 9000"])
  }

  expect caller.report().ends_with("should narrow the ranges by less than 1%.")
}

test "if nothing was seen, the flight goes where least was searched" {
  var caller = Caller {}
  caller.start_block("seronera", :plains_800_strips_4)
  caller.enter(["zone woods 900"])
  for _ in 0..5 {
    caller.fly("plains", [])
    caller.fly("woods", [])
  }

  expect caller.report()
    .ends_with("Next flight: woods, which has had the least of its ground searched.")
}
