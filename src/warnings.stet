// The signs that a range is too narrow. The formulas can only judge from what was seen, and
// README.md says how far that falls short in each of these cases.
import ./allowance { Groups, ample_sightings }
import ./estimate { Estimate }
import ./herds { Guesser }
import ./survey { Survey }

pub fn is_scarce(estimate: Estimate) -> Bool { estimate.sightings < ample_sightings }

// The positions of the zones with only a few sightings, whose allowance for missed herds is more
// than a fifth of the figure.
pub fn scarce_zones(survey: Survey, estimate: Estimate) -> List<Int> {
  (groups, figure) = (Groups(estimate), estimate.population())
  var found = List<Int>()
  for at, zone in survey.zones {
    has_few = 1 <= estimate.zones[at].sightings < ample_sightings
    if has_few and allowance.exceeds_a_fifth(zone, groups, figure) { found.push(at) }
  }

  found
}

// The number of herds in the largest tenth, if they hold most of the animals. Where sizes are that
// uneven, much of the population is in herds that are too rare to have been met.
pub fn dominant_herds(survey: Survey, estimate: Estimate) -> Int? {
  var sizes = List<Int>()
  for zone in survey.zones {
    for sample in zone.samples {
      for herd in sample.herds_of(estimate.species) {
        if not herd.is_seen() { continue }
        sizes.push(herd.animals(estimate.guessers.get(herd.observer)?.correction))
      }
    }
  }

  sizes.sort()
  largest = sizes.last_items(sizes.size / 10)
  if 2 * largest.sum() > sizes.sum() { largest.size } else { none }
}

pub fn has_doubtful_guesses(guesser: Guesser) -> Bool {
  not guesser.unphotographed.is_empty()
    and (guesser.correction is none or mismatch(guesser) is not none)
}

pub type Mismatch = smaller | larger

// How most of the guesses compare with every herd whose photograph shows an animal, going by what
// was spoken. A correction says little about other sizes, which observers misjudge differently.
pub fn mismatch(guesser: Guesser) -> Mismatch? {
  photographed = guesser.photos.filter(herd => herd.photographed > 0).map(herd => herd.spoken)
  (smallest, largest) = (try photographed.min(), try photographed.max())
  guesses = guesser.unphotographed
  if 2 * guesses.count(guess => guess < smallest) > guesses.size { return :smaller }

  // These go by their animals, since a few large herds can outweigh any number of small ones.
  if 2 * guesses.filter(guess => guess > largest).sum() > guesses.sum() { return :larger }
  none
}
