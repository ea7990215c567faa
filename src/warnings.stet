// The signs that a range is too narrow. The formulas can only judge from what was seen, and
// README.md says how far that falls short in each of these cases.
import ./allowance { Groups, ample_sightings }
import ./estimate { Estimate }
import ./herds { Correction, Guesser }
import ./survey { Survey }
import ./values { Name }

// A line under a species. They're all warnings, but for a correction with no mismatch.
pub type Remark =
  | few_sightings(sightings: Int)
  | dominant_herds(few: Int, sightings: Int)
  | scarce_zone(zone: Name, sightings: Int)
  | uncorrected(observer: Name, guesses: Int, usable_photos: Int)
  | corrected(observer: Name, guesses: Int, by: Correction, photos: Int, mismatch: Mismatch?)

// It says that the truth may be outside the range.
pub fn Remark.is_warning(self) -> Bool { self is not :corrected(_, _, _, _, none) }

// In the order that they're printed.
pub fn remarks(survey: Survey, estimate: Estimate) -> List<Remark> {
  on_herds(survey, estimate)
    + estimate.guessers.filter_map((observer, guesser) => on_guesses(observer, guesser))
}

fn on_herds(survey: Survey, estimate: Estimate) -> List<Remark> {
  if estimate.sightings < ample_sightings { return [:few_sightings(estimate.sightings)] }

  var found = List<Remark>()
  if dominant_herds(estimate) is some(few) { found.push(:dominant_herds(few, estimate.sightings)) }

  found + scarce_zones(survey, estimate)
}

fn on_guesses(observer: Name, guesser: Guesser) -> Remark? {
  guesses = guesser.unphotographed.size
  if guesses == 0 { return none }
  by = guesser.correction
    else return :uncorrected(observer, guesses, herds.photos_with_animals(guesser.photos))
  :corrected(observer, guesses, by, guesser.photos.size, mismatch(guesser))
}

// The zones with only a few sightings, whose allowance is more than a fifth of the figure.
fn scarce_zones(survey: Survey, estimate: Estimate) -> List<Remark> {
  (groups, figure) = (Groups(estimate), estimate.population())
  var found = List<Remark>()
  for at, zone in survey.zones {
    sightings = estimate.zones[at].sightings
    if 1 <= sightings < ample_sightings and allowance.exceeds_a_fifth(zone, groups, figure) {
      found.push(:scarce_zone(zone.name, sightings))
    }
  }

  found
}

// The number of herds in the largest tenth, if they hold most of the animals. Where sizes are that
// uneven, much of the population is in herds that are too rare to have been met.
fn dominant_herds(estimate: Estimate) -> Int? {
  var sizes = List<Int>()
  for herd in estimate.herds {
    if herd.is_seen() {
      sizes.push(herd.animals(estimate.guessers.get(herd.observer)?.correction))
    }
  }

  sizes.sort()
  largest = sizes.last_items(sizes.size / 10)
  if 2 * largest.sum() > sizes.sum() { largest.size } else { none }
}

pub type Mismatch = smaller | larger

// How most of the guesses compare with every herd whose photograph shows an animal, going by what
// was spoken. A correction says little about other sizes, which observers misjudge differently.
fn mismatch(guesser: Guesser) -> Mismatch? {
  photographed = guesser.photos.filter(herd => herd.photographed > 0).map(herd => herd.spoken)
  (smallest, largest) = (try photographed.min(), try photographed.max())
  guesses = guesser.unphotographed
  if 2 * guesses.count(guess => guess < smallest) > guesses.size { return :smaller }

  // These go by their animals, since a few large herds can outweigh any number of small ones.
  if 2 * guesses.filter(guess => guess > largest).sum() > guesses.sum() { return :larger }
  none
}
