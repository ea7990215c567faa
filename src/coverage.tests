// Measures how often the printed range holds the truth, and how often a change is declared where
// there's none, in made-up surveys of known populations. README.md gives these figures, so change
// the two together.
import random { Rng }
import ./block { Block, Flight, Seat }
import ./comparison
import ./findings { Findings }
import ./ground { BlindPeriod }
import ./helpers { poisson, printed_range }
import ./report
import ./strip { Sighting, Strip, Track }
import ./total
import ./values { Name, Photographed, Side }

const surveys = 1_000

data Ground {
  flown: Int,
  possible: Int = 400,            // The strips that are flown are a fair sample of these.
  herds: F64 = 4.0,               // On an average 10 km of strip.
  sigma: F64 = 1.0,               // Herd sizes are log-normal around 20.
  has_equal_strips: Bool = true,  // Each is 10 km, or else 2 to 30.
  is_patchy: Bool = false,        // Four fifths of the herds are on a tenth of the strips.
  foggy: Int = 0,                 // This many of those flown are blind but for a tenth.
}

// A large herd's guess is give or take a quarter, and juma's are half as high again as asha's.
type Guessing =
  | steady           // asha guesses 70% of any herd, and a third of them are photographed.
  | sinking          // Bigger herds are guessed lower, and a third of them are photographed.
  | only_large       // Bigger herds are guessed lower, and just those over 100 are photographed.
  | only_under(F64)  // As for sinking, but no herd with a larger guess is photographed.

const crew = Flight {
  calibration_height: 300,
  left: Seat { observer: "asha", width: 200 },
  right: Seat { observer: "juma", width: 200 },
}

fn sight(edit rng: Rng, size: Int, guessing: Guessing) -> Sighting {
  side = Side.all[rng.below(2)]
  if size <= 10 {
    return Sighting { side, time: 0, species: "topi", spoken: size, photo: none }
  }

  share = if guessing is :steady { 0.7 } else { (F64(size) / 10.0).pow(-0.2) }
  habit = if side is :left { 1.0 } else { 1.5 }
  guess = F64(size) * share * habit * (0.25 * rng.normal()).exp()
  has_photo = match guessing {
    :steady | :sinking => rng.below(3) == 0
    :only_large => size > 100
    :only_under(limit) => guess < limit and rng.below(3) == 0
  }

  photo: Photographed? = if has_photo { size } else { none }
  Sighting { side, time: 0, species: "topi", spoken: guess.to_int_clamped(11, 1_000_000), photo }
}

// A block as it's entered, and the animals that are really in it.
data World { block: Block, strips: List<Strip> = [], population: Int = 0 }

fn World.add_zone(edit self, edit rng: Rng, ground: Ground, guessing: Guessing) {
  zone: Name = "z{@block.zones.size}"
  var crowding = List.filled_by(ground.possible, i => {
    if not ground.is_patchy {
      1.0
    } else if i < ground.possible / 10 {
      0.8 / 0.1
    } else {
      0.2 / 0.9
    }
  })

  rng.shuffle(edit crowding)

  var area = 0
  for i, crowd in crowding {
    length = if ground.has_equal_strips { 10_000 } else { rng.between(2_000, 30_000) }
    var sizes = List<Int>()
    for _ in 0..poisson(edit rng, ground.herds * crowd * F64(length) / 10_000.0) {
      sizes.push((3.0 + ground.sigma * rng.normal()).exp().to_int_clamped(1, 1_000_000))
    }

    area += length * (crew.left.width + crew.right.width)
    @population += sizes.sum()
    if i >= ground.flown { continue }

    var strip = Strip(Track { zone, flight: "am", length, duration: 20 }, serial: @strips.size + 1)
    strip.set_heights([crew.calibration_height])
    if i < ground.foggy {
      for side in Side.all {
        strip.add_blind_period(BlindPeriod { side, from: 2, to: 20 })
      }

      sizes.retain(_ => rng.below(10) == 0)
    }

    for size in sizes { _ = strip.add_sighting(sight(edit rng, size, guessing)) }
    for side in Side.all { strip.sign_off(side) }
    @strips.push(strip)
  }

  @block.set_zone(:add, zone, area)
}

fn new_world(edit rng: Rng, zones: [Ground], guessing: Guessing) -> World {
  var world = World { block: Block { flights: Map.of_pairs([("am", crew)]) } }
  for ground in zones { world.add_zone(edit rng, ground, guessing) }
  world
}

// A report that saw no topi has no range for them, which counts as a miss.
fn holds(lines: [Text], population: Int) -> Bool {
  headline = lines.first_where(line => line.starts_with("topi: ")) else return false
  range = printed_range(headline, "topi")
  range.bottom <= population <= range.top
}

// Under a species, a warning says that the truth may be outside its range. The caution about
// gatherings isn't counted, since it's the same whatever was seen.
fn has_warning(lines: [Text]) -> Bool {
  lines.any(
    line => line.starts_with("  ")
      and (line.contains("may be more") or line.contains("no range covers"))
  )
}

// In every 100 surveys: the ranges that held the truth, the reports that warned about the species,
// and the ranges that missed with no such warning.
data Outcome { held: Int, warned: Int, missed_unwarned: Int }

fn measure(zones: [Ground], guessing: Guessing = :steady) -> Outcome {
  var rng = random.new(1), held = 0, warned = 0, missed_unwarned = 0
  for _ in 0..surveys {
    world = new_world(edit rng, zones, guessing)
    lines = report.lines(Findings("block", world.block, world.strips))
    if holds(lines, world.population) {
      held += 1
    } else if not has_warning(lines) {
      missed_unwarned += 1
    }

    if has_warning(lines) { warned += 1 }
  }

  Outcome {
    held: percent(held),
    warned: percent(warned),
    missed_unwarned: percent(missed_unwarned),
  }
}

fn percent(count: Int) -> Int { (100 * count + surveys / 2) / surveys }

// The margin is for a new version of Stet, whose random numbers may differ in their last digits.
fn Outcome.is_near(self, figures: (Int, Int, Int)) -> Bool {
  (@held - figures.0).abs() <= 1
    and (@warned - figures.1).abs() <= 1
    and (@missed_unwarned - figures.2).abs() <= 1
}

// ## Where the 95 holds

test "on even ground" {
  (flown, figures) = each((5, (94, 95, 0)), (10, (96, 74, 1)), (40, (97, 13, 3)))
  expect measure([Ground { flown }]).is_near(figures)
}

test "on unequal strips" {
  (flown, figures) = each((5, (95, 83, 1)), (10, (97, 54, 2)), (40, (96, 4, 4)))
  expect measure([Ground { flown, has_equal_strips: false }]).is_near(figures)
}

test "where fog hid nearly all of every strip but one or two" {
  (foggy, figures) = each((4, (98, 57, 1)), (3, (98, 37, 2)))
  expect measure([Ground { flown: 5, herds: 40.0, foggy }]).is_near(figures)
}

test "in several zones" {
  unlike = [
    Ground { flown: 5, herds: 8.0 },
    Ground { flown: 10, has_equal_strips: false },
    Ground { flown: 15, herds: 0.5 },
  ]
  expect measure(unlike).is_near((98, 27, 2))
  expect measure(List.filled(4, Ground { flown: 5, has_equal_strips: false })).is_near((98, 22, 2))
}

test "where bigger herds are guessed lower, and herds of all sizes are photographed" {
  expect measure([Ground { flown: 40 }], :sinking).is_near((95, 5, 5))
}

// ## Where it doesn't

test "with few sightings" {
  expect measure([Ground { flown: 10, herds: 1.0 }]).is_near((90, 100, 0))
}

// The large zone has over half of the animals, and four or five sightings.
const sparse_beside_busy: List<Ground> = [
  Ground { flown: 30, possible: 100 },
  Ground { flown: 30, possible: 3_000, herds: 0.15 },
]

test "in a large zone with few sightings, beside a busy one" {
  expect measure(sparse_beside_busy).is_near((91, 96, 2))
}

test "with a few huge herds" {
  (sigma, figures) = each((1.5, (92, 85, 3)), (2.0, (84, 99, 1)))
  expect measure([Ground { flown: 20, sigma }]).is_near(figures)
}

test "where the herds have gathered, until there are strips enough to meet them" {
  (flown, figures) = each((10, (63, 28, 13)), (20, (86, 6, 9)), (30, (94, 2, 5)))
  expect measure([Ground { flown, herds: 20.0, is_patchy: true }]).is_near(figures)
}

test "where bigger herds are guessed lower, and only the biggest are photographed" {
  expect measure([Ground { flown: 40 }], :only_large).is_near((79, 100, 0))
}

test "where bigger herds are guessed lower, and only the smaller ones are photographed" {
  expect measure([Ground { flown: 40, herds: 20.0 }], :only_under(50.0)).is_near((81, 100, 0))
}

// With this many herds, the range is narrow enough for a wrong correction to matter. If herds of
// all sizes are photographed, it misses 7 times in 100.
test "wherever the photographs stop, at most one range in ten misses with no warning" {
  set_time_limit(120s)
  limit = each(30.0, 40.0, 50.0, 60.0, 80.0, 100.0)
  expect measure([Ground { flown: 40, herds: 20.0 }], :only_under(limit)).missed_unwarned <= 10
}

// ## Censuses

test "the range of a total of four blocks holds the truth as often as one block's" {
  var rng = random.new(1), held = 0
  for _ in 0..surveys {
    worlds = List.filled_by(4, _ => new_world(edit rng, [Ground { flown: 10 }], :steady))
    blocks = worlds.map(world => Findings("block", world.block, world.strips))
    if holds(total.lines(blocks), worlds.sum(world => world.population)) { held += 1 }
  }

  expect (percent(held) - 97).abs() <= 1
}

// Flies the same animals twice, on different strips. Returns how many comparisons in 1,000 got any
// verdict, and how many of those said that numbers rose or fell.
fn false_changes(blocks: Int, zones: [Ground]) -> (Int, Int) {
  doubled = zones.map(ground => Ground { ..ground, flown: 2 * ground.flown })
  var rng = random.new(1), judged = 0, changed = 0
  for _ in 0..surveys {
    var earlier = List<Findings>(), later = List<Findings>()
    for _ in 0..blocks {
      world = new_world(edit rng, doubled, :steady)
      var first = List<Strip>(), second = List<Strip>()
      for strips in world.strips.chunks_by(strip => strip.zone) {
        first.extend(strips[..strips.size / 2])
        second.extend(strips[strips.size / 2..])
      }

      earlier.push(Findings("earlier", world.block, first))
      later.push(Findings("later", world.block, second))
    }

    lines = comparison.lines(earlier, later)
    if lines.any(line => line.contains("95% range")) { judged += 1 }
    if lines.any(line => line.ends_with(": rose") or line.ends_with(": fell")) { changed += 1 }
  }

  (judged, changed)
}

test "where nothing has changed" {
  (blocks, ground, figures) = each(
    (1, Ground { flown: 5 }, (143, 1)),
    (1, Ground { flown: 10 }, (605, 15)),
    (1, Ground { flown: 40 }, (1000, 32)),
    (4, Ground { flown: 10 }, (830, 21)),
    (1, Ground { flown: 20, sigma: 2.0 }, (968, 99)),
    (1, Ground { flown: 10, herds: 20.0, is_patchy: true }, (894, 230)),
    (1, Ground { flown: 30, herds: 20.0, is_patchy: true }, (1000, 79)),
  )
  (judged, changed) = false_changes(blocks, [ground])
  expect (judged - figures.0).abs() <= 10 and (changed - figures.1).abs() <= 5
}

test "where nothing has changed in a large zone with few sightings, beside a busy one" {
  (judged, changed) = false_changes(1, sparse_beside_busy)
  expect (judged - 1000).abs() <= 10 and (changed - 65).abs() <= 5
}
