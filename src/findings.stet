// All that's worked out from a closed block's strips. Its report, a total and a comparison are each
// worded from this. It keeps none of the sightings, so a census needs only one block's at a time.
import ./block { Block }
import ./effort { Effort }
import ./estimate { Estimate, follows_method }
import ./fraction { Fraction }
import ./method
import ./strip { Strip }
import ./survey { Survey, same_strip_counts }
import ./uncertainty { Ends, Uncertainty }
import ./values { Name }
import ./warnings { Remark }

// One species in one zone. Both are 0 if no ground was searched.
pub data ZoneFigure { population: i128, on_strips: Int }

// One species in one block.
pub data Finding {
  population: i128,
  zones: List<ZoneFigure>,    // In the order of the block's.
  uncertainty: Uncertainty?,  // None if the block has too few strips.
  range: Ends?,               // That uncertainty, as the block's report prints it.
  remarks: List<Remark>,
  uncorrected: Fraction,  // The guesses that no photographs correct, scaled up by their zones.
} where population >= 0 and (range is none) == (uncertainty is none)

pub data Findings {
  block: Name,
  zones: List<Effort>,
  flights: Int,                 // The number that have strips.
  species: Map<Name, Finding>,  // Those that were seen, in alphabetical order.
}

spec fn is_finding_of(finding: Finding, block: Block, strips: [Strip], species: Name) -> Bool {
  finding.population == method.population(block, strips, species)
    and (finding.uncertainty is not none) == method.has_enough_strips(block, strips)
}

// Each species that was seen has the method's figure, and a range exactly when the block has enough
// strips.
pub spec fn are_findings_of(found: Findings, block: Block, strips: [Strip]) -> Bool {
  found.has_ranges() == method.has_enough_strips(block, strips)
    and (every species: Name {
      found.species.has(species) == method.was_seen(species, strips)
    })
    and every species, finding in found.species { is_finding_of(finding, block, strips, species) }
}

pub fn Findings.new(name: Name, block: Block, strips: [Strip]) -> Findings {
  claim if succeeds {
    result.block == name and are_findings_of(result, block, strips)
  }

  claim if every strip in strips { block.flights.has(strip.flight) } { succeeds }

  survey = Survey(block, strips)
  proof same_strip_counts(survey, block, strips)
  zones = effort.in_each_zone(survey)
  has_ranges = effort.allows_ranges(zones)
  var species = Map<Name, Finding>()
  for at, seen in survey.species {
    invariant every other: Name { species.has(other) == survey.species[..at].has(other) }
    invariant every other, finding in species { is_finding_of(finding, block, strips, other) }

    estimate = Estimate(survey, seen)
    proof follows_method(estimate, survey, block, strips)
    species[seen] = Finding(survey, estimate, has_ranges)
  }

  Findings { block: name, zones, flights: survey.flights, species }
}

fn Finding.new(survey: Survey, estimate: Estimate, has_ranges: Bool) -> Finding {
  proved require has_ranges == survey.has_enough_strips()
  claim result.population == estimate.zones.sum(zone => zone.population else 0)
  claim (result.uncertainty is not none) == survey.has_enough_strips()

  population = estimate.population()
  assessed: Uncertainty? = if has_ranges { uncertainty.assess(survey, estimate) } else { none }
  Finding {
    population,
    zones: estimate.zones.map(zone => ZoneFigure {
      population: zone.population else 0,
      on_strips: zone.counts.sum(),
    }),
    range: assessed.map(doubt => doubt.range().rounded_around(population)),
    uncertainty: assessed,
    remarks: warnings.remarks(survey, estimate),
    uncorrected: uncorrected_guesses(survey, estimate),
  }
}

fn uncorrected_guesses(survey: Survey, estimate: Estimate) -> Fraction {
  var scaled = Fraction(0)
  if not estimate.guessers.any((_, guesser) => guesser.has_uncorrected_guesses()) { return scaled }

  for zone in survey.zones {
    guessed = zone.samples.sum(sample => sample.herds_of(estimate.species).sum(herd => {
      is_corrected = estimate.guessers.get(herd.observer)?.correction is not none
      if herd.is_guess() and not is_corrected { herd.spoken } else { 0 }
    }))

    if guessed > 0 {
      scaled.add(Fraction(i128(guessed) * zone.area, zone.searched()))
    }
  }

  scaled
}

pub fn Findings.population(self, species: Name) -> i128 { @species.get(species)?.population else 0 }

// Every zone has enough strips, so any species has a range, even one that wasn't seen.
pub fn Findings.has_ranges(self) -> Bool { effort.allows_ranges(@zones) }

pub fn Findings.prints_ranges(self) -> Bool { @has_ranges() and not @species.is_empty() }

// That of the zones with searched ground.
pub fn Findings.area_covered(self) -> Int {
  @zones.sum(zone => if zone.searched > 0 { zone.area } else { 0 })
}

pub fn Findings.warns_about(self, species: Name) -> Bool {
  @species.get(species) is some(found) and found.remarks.any(remark => remark.is_warning())
}

pub fn Findings.has_uncorrected_guesses(self, species: Name) -> Bool {
  @species.get(species) is some(found) and not found.uncorrected.is_zero()
}
