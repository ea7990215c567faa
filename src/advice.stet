// Where another flight would help most.
import ./effort { Effort }
import ./uncertainty { Uncertainty }

// A zone is given by its position in the block.
pub type Advice =
  | fill_in(zone: Size)  // It has too few strips for there to be any range.
  | explore(zone: Size)  // Nothing was seen, and it's the least searched.
  // With this much more ground, the ranges would shrink by this share, on average.
  | narrow(zone: Size, ground: Int, gain: F64)

// Takes the number of flights that have strips, and the uncertainty of each species with a range.
pub fn for_block(zones: [Effort], flights: Int, species: [Uncertainty]) -> Advice {
  require not zones.is_empty()

  // A zone that keeps the block from having ranges always comes first.
  claim if zones.any(zone => zone.has_too_few_strips()) {
    result is :fill_in(at) and zones[at].has_too_few_strips()
  }

  neediest = zones.find_min_by(zone => priority(zone)) else panic("there's a zone")
  if zones[neediest].has_too_few_strips() { return :fill_in(neediest) }
  if species.is_empty() { return :explore(neediest) }

  // Another flight is taken to search as much ground as the others have on average.
  ground = zones.sum(zone => zone.searched) / flights
  widths = species.map(now => now.range().width())
  gains = List.filled_by(zones.size, at => {
    mean_gain(species, widths, at, growth: 1.0 + F64(ground) / F64(zones[at].searched))
  })

  best = gains.find_max_by(gain => gain) else panic("there's a zone")
  :narrow(best, ground, gains[best])
}

// Zones with too few strips sort first, then those with the least of their ground searched, and
// then the largest.
fn priority(zone: Effort) -> (Bool, i128, Int) {
  parts_per_billion = i128(zone.searched) * 1_000_000_000 / zone.area
  (not zone.has_too_few_strips(), parts_per_billion, -zone.area)
}

// Each species has an equal say, so that a million wildebeest don't drown out the elephants.
fn mean_gain(species: [Uncertainty], widths: [F64], at: Size, growth: F64) -> F64 {
  var total = 0.0
  for i, now in species {
    total += 1.0 - now.with_more_ground(at, growth).range().width() / widths[i]
  }

  total / F64(species.size)
}
