// The 95% range around an estimate. README.md gives the formulas.
import big { Integer }
import ./allowance { Allowance, Groups, no_groups }
import ./effort { Effort }
import ./estimate { Estimate }
import ./herds { Guesser }
import ./student { t95 }
import ./survey { Survey, Zone }
import ./values { Name }

data Variance { size: F64, freedom: F64 }

// The fields are private, so the only way to a range is through zones that have enough strips.
pub type Uncertainty {
  population: F64,
  certain: F64,  // The animals that were counted or photographed, and not guessed.
  groups: Groups,
  sampling: List<Variance>,      // One for each zone, but for those of a block with none seen.
  allowances: List<Allowance?>,  // One for each zone.
  corrections: List<Variance>,
}

pub data Range { low: F64, high: F64 }

pub fn Range.width(self) -> F64 { @high - @low }

// A range as it's printed, in whole animals. Its top can be too large for an i128.
pub data Ends { low: Integer, high: Integer } where low.sign() >= 0

// The printed estimate is a sum of rounded figures, one for each zone, so with only a few animals
// it can fall outside the exact range.
pub fn Range.rounded_around(self, estimate: i128) -> Ends {
  (low, high, figure) = (whole(@low.floor()), whole(@high.ceil()), Integer.from_i128(estimate))
  Ends { low: if low.compare(figure) < 0 { low } else { figure }, high: higher(high, figure) }
}

pub fn Ends.raised_to(self, least: Ends) -> Ends {
  Ends { low: higher(@low, least.low), high: higher(@high, least.high) }
}

pub fn higher(a: Integer, b: Integer) -> Integer {
  if a.compare(b) > 0 { a } else { b }
}

fn whole(end: F64) -> Integer { Integer.from_float(end) else panic("a range is finite") }

// It rests on no zones, and is for adding blocks to.
pub fn Uncertainty.new() -> Uncertainty {
  Uncertainty {
    population: 0.0,
    certain: 0.0,
    groups: no_groups,
    sampling: [],
    allowances: [],
    corrections: [],
  }
}

pub fn assess(survey: Survey, estimate: Estimate) -> Uncertainty {
  proved require survey.has_enough_strips()

  var found = Uncertainty { ..Uncertainty(), groups: Groups(estimate) }
  for i, zone in survey.zones {
    here = estimate.zones[i]
    found.population += F64(here.counts.sum()) * expansion(zone)
    found.certain += certain_animals(zone, estimate.species)
    found.sampling.push(sampling_variance(zone, here.counts))
    found.allowances.push(
      if allowance.is_due(here) { Allowance(zone.area, zone.searched()) } else { none }
    )
  }

  found.corrections = correction_variances(survey, estimate)
  found
}

// Takes in another block, as if its zones and corrections were this one's.
pub fn Uncertainty.add(edit self, other: Uncertainty) {
  @population += other.population
  @certain += other.certain
  @groups.add(other.groups)
  @sampling.extend(other.sampling)
  @allowances.extend(other.allowances)
  @corrections.extend(other.corrections)
}

// Takes in a block that didn't see the species. It adds no animals and no variance, but each of its
// zones has its allowance.
pub fn Uncertainty.add_unseen(edit self, zones: [Effort]) {
  proved require effort.allows_ranges(zones)

  for zone in zones { @allowances.push(Allowance(zone.area, zone.searched)) }
}

// How many of the zone's animals each one on its strips stands for.
fn expansion(zone: Zone) -> F64 { F64(zone.area) / F64(zone.searched()) }

fn certain_animals(zone: Zone, species: Name) -> F64 {
  seen = zone.samples.sum(sample => {
    sample.herds_of(species).sum(herd => if herd.is_guess() { 0 } else { herd.animals(none) })
  })

  // Where ground was searched more than once, so were its animals.
  F64(seen) * min(expansion(zone), 1.0)
}

// Jolly's variance, without his discount for the share of the zone that was searched. Animals move
// between strips and flights can overlap, so even full coverage leaves doubt.
//
// A strip with most of the ground all but sets the density, and so agrees with it whatever was
// seen. Each square is scaled up to allow for that (Bell and McCaffrey's method). For n equal
// strips, that's Jolly's n / (n - 1).
fn sampling_variance(zone: Zone, counts: [Int]) -> Variance {
  searched = zone.searched()
  seen = F64(counts.sum())
  density = seen / F64(searched)
  var squares = 0.0
  for i, sample in zone.samples {
    others_share = F64(searched - sample.searched) / F64(searched)
    squares += (F64(counts[i]) - density * F64(sample.searched)).powi(2) / others_share
  }

  // Strips can agree by luck, so they're taken to vary at least as much as randomly scattered
  // animals would.
  Variance { size: max(squares, seen) * expansion(zone).powi(2), freedom: sampling_freedom(zone) }
}

// It's n - 1 for n equal strips, and falls to 1 as one or two of them come to have all the ground.
fn sampling_freedom(zone: Zone) -> F64 {
  searched = zone.searched()
  var spread = 0.0, earlier_weights = 0.0
  for sample in zone.samples {
    share = F64(sample.searched) / F64(searched)
    weight = share * F64(sample.searched) / F64(searched - sample.searched)
    spread += share.powi(2) + 2.0 * weight * earlier_weights
    earlier_weights += weight
  }

  (1.0 / spread).round()
}

// The guesses that one observer's correction was applied to, each times its zone's expansion.
data Exposure { total: F64 = 0.0, squares: F64 = 0.0 }

fn correction_variances(survey: Survey, estimate: Estimate) -> List<Variance> {
  var exposures = Map<Name, Exposure>()
  for zone in survey.zones {
    weight = expansion(zone)
    for sample in zone.samples {
      for herd in sample.herds_of(estimate.species) {
        if not herd.is_guess() { continue }
        edit exposure = exposures.get_or_insert(herd.observer, Exposure {})
        exposure.total += weight * F64(herd.spoken)
        exposure.squares += (weight * F64(herd.spoken)).powi(2)
      }
    }
  }

  estimate.guessers.filter_map(
    (observer, guesser) => correction_variance(guesser, try exposures.get(observer))
  )
}

// A guess is taken to be off by a random share of its size. That makes the factor uncertain, which
// affects all of the guesses together, and leaves each corrected herd with an error of its own.
fn correction_variance(guesser: Guesser, exposure: Exposure) -> Variance? {
  correction = try guesser.correction
  factor = F64(correction.photographed) / F64(correction.spoken)
  freedom = F64(guesser.photos.size - 1)
  var scatter = 0.0, concentration = 0.0
  for herd in guesser.photos {
    scatter += (F64(herd.photographed) / F64(herd.spoken) - factor).powi(2) / freedom
    concentration += (F64(herd.spoken) / F64(correction.spoken)).powi(2)
  }

  Variance { size: scatter * (concentration * exposure.total.powi(2) + exposure.squares), freedom }
}

// Herds make counts lopsided, since a missed herd costs more than a lucky one gains. So the range
// is log-normal, and reaches further up than down.
pub fn Uncertainty.range(self) -> Range {
  // Each part has its own t (Banerjee's method), so a poorly known one isn't hidden by the others.
  var variance = 0.0, weighted = 0.0
  for part in @sampling + @corrections {
    variance += part.size
    weighted += part.size * t95(part.freedom).powi(2)
  }

  stretch = if variance == 0.0 {
    1.0
  } else {
    (weighted / variance * (1.0 + variance / @population.powi(2)).ln()).sqrt().exp()
  }

  missed_squares = allowance.sum_of_squares(@allowances, @groups)
  above = ((@population * (stretch - 1.0)).powi(2) + missed_squares).sqrt()
  Range { low: max(@population / stretch, @certain), high: @population + above }
}

// What to expect if one of a block's zones had `growth` times as many strips, and they were like
// those so far.
pub fn Uncertainty.with_more_ground(self, zone: Size, growth: F64) -> Uncertainty {
  Variance { size, freedom } = @sampling[zone]
  var after = copy self
  after.sampling[zone] = Variance { size: size / growth, freedom: (freedom + 1.0) * growth - 1.0 }
  after.allowances[zone] = @allowances[zone].map(now => now.with_more_ground(growth))
  after
}
