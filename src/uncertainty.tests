import random
import ./helpers { poisson }
import ./herds { Herd }
import ./survey { Sample }
import ./values { Area, Photographed, Spoken }

const km2 = 1_000_000

fn herd(spoken: Spoken, photo: Photographed? = none) -> Herd {
  Herd { observer: "asha", spoken, photo }
}

// A zone whose strips are each 4 km2.
fn zone_of(area_km2: Int, strips: [List<Herd>]) -> Zone {
  samples = strips.map(found => Sample {
    searched: 4 * km2,
    is_clear_enough: true,
    herds: Map.of_pairs([("topi", found)]),
  })

  Zone { name: "plains", area: area_km2 * km2, samples }
}

fn uncertainty_of(zones: List<Zone>) -> Uncertainty {
  survey = Survey { zones, species: ["topi"], flights: 1 }
  assess(survey, Estimate(survey, "topi"))
}

fn range_of(zones: List<Zone>) -> Range { uncertainty_of(zones).range() }

test "strips that agree by luck don't give an exact answer" {
  range = range_of([zone_of(800, List.filled(5, [herd(1)]))])
  expect range.low < 100.0 and range.high > 400.0
}

test "a range never goes below the animals that were counted or photographed" {
  expect range_of([zone_of(20, [[herd(90, 100), herd(50)], [], [], [], []])]).low == 100.0
}

test "a zone where none were seen raises the top of the range, by three groups" {
  busy = zone_of(20, List.filled(5, [herd(10)]))
  (alone, beside_empty) = (range_of([busy]), range_of([busy, zone_of(2_000, List.filled(5, []))]))
  expect beside_empty.low == alone.low
  expect alone.high < 100.0 and 3_050.0 < beside_empty.high < 3_051.0
}

test "twenty guesses that are corrected to nothing still leave room for three groups" {
  photographed = zone_of(20, List.filled(5, [herd(1_000, 1)]))
  guessed = zone_of(2_000, List.filled(5, List.filled(4, herd(11))))
  expect range_of([photographed, guessed]).high > 300.0
}

test "herds that photographs put outside the markers still leave room for some" {
  range = range_of([zone_of(800, [[herd(20, 0)], [], [], [], []])])
  expect range == Range { low: 0.0, high: 120.0 }
}

test "photographs that disagree about the correction widen the range" {
  guessed: List<List<Herd>> = List.filled(4, List.filled(5, herd(30)))
  steady = range_of([zone_of(800, guessed + [[herd(50, 100), herd(50, 100), herd(50, 100)]])])
  erratic = range_of([zone_of(800, guessed + [[herd(50, 50), herd(50, 100), herd(50, 150)]])])
  expect 55_000.0 < steady.low and steady.high < 65_000.0
  expect erratic.low < 25_000.0 and erratic.high > 150_000.0
}

type Searched = Int where 1 <= it <= 10_000_000_000_000
data Flown { searched: Searched, found: List<(Spoken, Photographed?)> }

test "whatever was seen, the range has some width and holds its estimate" (
  area: Area,
  strips: [Flown; 5],
) {
  samples = strips.map(strip => Sample {
    searched: strip.searched,
    is_clear_enough: true,
    herds: Map.of_pairs([("topi", strip.found.map(((spoken, photo)) => herd(spoken, photo)))]),
  })

  survey = Survey { zones: [Zone { name: "plains", area, samples }], species: ["topi"], flights: 1 }
  population = F64(Estimate(survey, "topi").population())
  range = range_of(survey.zones)
  expect 0.0 <= range.low < range.high < F64.infinity()
  expect range.low.floor() <= population <= range.high.ceil()
}

// ## Several blocks

type Group = Int where 1 <= it <= 10

test "two blocks with no guesses have the range that one block with both zones would" (
  first: [List<Group>; 5],
  second: [List<Group>; 6],
) {
  plains = zone_of(800, first.map(groups => groups.map(size => herd(size))))
  woods = zone_of(10, second.map(groups => groups.map(size => herd(size))))
  var both = uncertainty_of([plains])
  both.add(uncertainty_of([woods]))
  expect both.range() == range_of([plains, woods])
}

test "a block that didn't see a species adds to its range what any other empty zones would" {
  zones: List<Zone> = [zone_of(800, List.filled(5, [herd(9)])), zone_of(5, List.filled(7, []))]
  survey = Survey { zones, species: ["topi"], flights: 1 }
  var unseen = Uncertainty()
  if each(true, false) { unseen.add(uncertainty_of(zones)) }
  var assessed = copy unseen
  unseen.add_unseen(effort.in_each_zone(survey))
  assessed.add(assess(survey, Estimate(survey, "dodo")))
  expect unseen.range() == assessed.range()
  expect unseen == Uncertainty { ..assessed, sampling: unseen.sampling }
}

// ## Surveys of a known population

// A survey of a made-up zone of 100 strips, and the zone's true population. Herd sizes are
// log-normal around 20. The observer guesses 70% of a large herd, give or take a quarter, and
// photographs a third of them.
fn simulated_survey(edit rng: random.Rng, strips_flown: Int, mean_herds: Int) -> (Zone, Int) {
  var strips = List<List<Herd>>(), population = 0
  for _ in 0..100 {
    var found = List<Herd>()
    for _ in 0..rng.below(2 * mean_herds + 1) {
      size = (3.0 + rng.normal()).exp().to_int_clamped(1, 100_000)
      guess = (F64(size) * 0.7 * (0.25 * rng.normal()).exp()).to_int_clamped(11, 1_000_000)
      found.push(
        if size <= 10 {
          herd(size)
        } else if rng.below(3) == 0 {
          herd(guess, size)
        } else {
          herd(guess)
        }
      )
      population += size
    }

    strips.push(found)
  }

  (zone_of(400, strips[..strips_flown]), population)
}

// The number of surveys, out of 1,000, whose range holds the true population.
fn hits(strips_flown: Int, mean_herds: Int) -> Int {
  var rng = random.new(1), total = 0
  for _ in 0..1_000 {
    (zone, population) = simulated_survey(edit rng, strips_flown, mean_herds)
    range = range_of([zone])
    if range.low <= F64(population) <= range.high { total += 1 }
  }

  total
}

test "in made-up surveys with ample sightings, the range holds the truth 95 to 98 times in 100" {
  (strips_flown, mean_herds) = each((5, 4), (5, 10), (10, 4), (30, 1), (30, 4))
  expect 950 <= hits(strips_flown, mean_herds) <= 980
}

test "with the few sightings that the report warns of, it still holds it 85 times in 100" {
  expect hits(strips_flown: each(5, 10), mean_herds: 1) >= 850
}

// A zone of 800 km2 with a herd of 1 to 10 on each km2 on average, and strips of this much ground.
// It holds 4,400 animals.
fn zone_with_ground(edit rng: random.Rng, ground: [Searched]) -> Zone {
  samples = ground.map(searched => {
    found =
      List.filled_by(poisson(edit rng, F64(searched) / F64(km2)), _ => herd(rng.between(1, 10)))
    Sample { searched, is_clear_enough: true, herds: Map.of_pairs([("topi", found)]) }
  })

  Zone { name: "plains", area: 800 * km2, samples }
}

// A few strips are whole. Fog or the zone's shape leaves each of the others as little as 1/400.
test "however the ground is shared among the strips, the range holds the truth 92 times in 100" {
  var rng = random.new(u64(each(0..40)))
  (whole, shrinking) = (rng.between(1, 5), 6.0 * rng.float())
  ground: List<Searched> = List.filled_by(rng.between(5, 20), i => {
    share = if i < whole { 1.0 } else { (-shrinking * (0.5 + 0.5 * rng.float())).exp() }
    (30.0 * F64(km2) * share).to_int_clamped(1, 30 * km2)
  })

  var held = 0
  for _ in 0..1_000 {
    range = range_of([zone_with_ground(edit rng, ground)])
    if range.low <= 4_400.0 <= range.high { held += 1 }
  }

  expect held >= 920
}
