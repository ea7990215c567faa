// Where another flight would help most.
import ./survey { Survey, Zone }
import ./uncertainty { Uncertainty, has_too_few_strips }

// A zone is given by its position in the survey.
pub type Advice =
  | fill_in(zone: Size)            // It has too few strips for there to be any range.
  | explore(zone: Size)            // Nothing was seen, and it's the least searched.
  | narrow(zone: Size, gain: F64)  // The share by which the ranges would shrink, on average.

// Takes the uncertainty of each species that has a range.
pub fn for_survey(survey: Survey, species: [Uncertainty]) -> Advice {
  require not survey.zones.is_empty()

  // A zone that keeps the block from having ranges always comes first.
  claim if survey.zones.any(zone => has_too_few_strips(zone)) {
    result is :fill_in(at) and has_too_few_strips(survey.zones[at])
  }

  neediest = survey.zones.find_min_by(zone => priority(zone)) else panic("there's a zone")
  if has_too_few_strips(survey.zones[neediest]) { return :fill_in(neediest) }
  if species.is_empty() { return :explore(neediest) }

  gains = List.filled_by(survey.zones.size, at => mean_gain(survey, species, at))
  best = gains.find_max_by(gain => gain) else panic("there's a zone")
  :narrow(best, gains[best])
}

// Zones with too few strips sort first, then those with the least of their ground searched, and
// then the largest.
fn priority(zone: Zone) -> (Bool, i128, Int) {
  parts_per_billion = i128(zone.searched()) * 1_000_000_000 / zone.area
  (not has_too_few_strips(zone), parts_per_billion, -zone.area)
}

// The ground that a flight has searched on average, which is what another is taken to add.
pub fn flight_ground(survey: Survey) -> Int {
  survey.zones.sum(zone => zone.searched()) / survey.flights
}

// Each species has an equal say, so that a million wildebeest don't drown out the elephants.
fn mean_gain(survey: Survey, species: [Uncertainty], at: Size) -> F64 {
  growth = 1.0 + F64(flight_ground(survey)) / F64(survey.zones[at].searched())
  var total = 0.0
  for now in species {
    total += 1.0 - now.with_more_ground(at, growth).range().width() / now.range().width()
  }

  total / F64(species.size)
}
