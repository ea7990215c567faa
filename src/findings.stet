// What a closed block's report says, in a form that can be added up. It keeps none of the
// sightings, so a census needs only one block's at a time.
import ./block { Block }
import ./estimate { Estimate, follows_method }
import ./fraction { Fraction }
import ./method
import ./report
import ./strip { Strip }
import ./survey { Survey, same_strip_counts }
import ./uncertainty { Ends, Uncertainty }
import ./values { Name }
import ./warnings

// One species in one block.
pub data Finding {
  population: i128,
  uncertainty: Uncertainty?,
  range: Ends?,  // As the block's own report prints it.
  warnings: List<Text>,
  uncorrected: Fraction,  // The guesses that no photographs correct, scaled up by their zones.
} where population >= 0

pub data Findings {
  block: Name,
  area_covered: Int,            // That of the zones with searched ground.
  species: Map<Name, Finding>,  // Those that were seen.
  unseen: Uncertainty?,         // That of any other species.
  cautions: List<Text>,
  shortfalls: List<Text>,  // The zones with too few strips for a range, and how many they have.
  thin_zones: List<Text>,  // Those that could have missed a gathering.
}

spec fn is_finding_of(finding: Finding, block: Block, strips: [Strip], species: Name) -> Bool {
  finding.population == method.population(block, strips, species)
    and (finding.uncertainty is not none) == method.has_enough_strips(block, strips)
}

// They have the species, the figures and the ranges that the block's report is claimed to have.
pub spec fn are_findings_of(found: Findings, block: Block, strips: [Strip]) -> Bool {
  (found.unseen is not none) == method.has_enough_strips(block, strips)
    and (every species: Name {
      found.species.has(species) == method.was_seen(species, strips)
    })
    and every species, finding in found.species { is_finding_of(finding, block, strips, species) }
}

pub fn Findings.new(name: Name, block: Block, strips: [Strip]) -> Findings {
  claim if succeeds {
    result.block == name and are_findings_of(result, block, strips)
  }

  claim if every strip in strips { block.flights.has(strip.flight) } { succeeds }

  survey = Survey(block, strips)
  proof same_strip_counts(survey, block, strips)
  var species = Map<Name, Finding>()
  for at, seen in survey.species {
    invariant every other: Name { species.has(other) == survey.species[..at].has(other) }
    invariant every other, finding in species { is_finding_of(finding, block, strips, other) }

    estimate = Estimate(survey, seen)
    proof follows_method(estimate, survey, block, strips)
    species[seen] = Finding(survey, estimate)
  }

  var cautions = List<Text>(), shortfalls = List<Text>(), thin_zones = List<Text>()
  for zone in survey.zones {
    label = "{zone.name} of {name}"
    cautions.append(report.cautions(zone, label))
    if report.shortfall(zone, label) is some(shortfall) { shortfalls.push(shortfall) }
    if warnings.could_miss_a_gathering(zone) { thin_zones.push(label) }
  }

  Findings {
    block: name,
    area_covered: survey.zones.sum(zone => if zone.searched() > 0 { zone.area } else { 0 }),
    species,
    unseen: uncertainty.assess_unseen(survey),
    cautions,
    shortfalls,
    thin_zones,
  }
}

fn Finding.new(survey: Survey, estimate: Estimate) -> Finding {
  claim result.population == estimate.zones.sum(zone => zone.population else 0)
  claim (result.uncertainty is not none) == survey.has_enough_strips()

  (population, assessed) = (estimate.population(), uncertainty.assess(survey, estimate))
  Finding {
    population,
    range: assessed.map(doubt => doubt.range().rounded_around(population)),
    uncertainty: assessed,
    warnings: report.species_warnings(survey, estimate),
    uncorrected: uncorrected_guesses(survey, estimate),
  }
}

fn uncorrected_guesses(survey: Survey, estimate: Estimate) -> Fraction {
  var scaled = Fraction(0)
  for zone in survey.zones {
    guessed = zone.samples.sum(sample => sample.herds_of(estimate.species).sum(herd => {
      is_corrected = estimate.guessers.get(herd.observer)?.correction is not none
      if herd.is_guess() and not is_corrected { herd.spoken } else { 0 }
    }))

    if guessed > 0 {
      scaled.add(Fraction(i128(guessed) * zone.area, zone.searched()))
    }
  }

  scaled
}

pub fn Findings.population(self, species: Name) -> i128 { @species.get(species)?.population else 0 }

pub fn Findings.uncertainty(self, species: Name) -> Uncertainty? {
  if @species.get(species) is some(found) { found.uncertainty } else { @unseen }
}

pub fn Findings.has_ranges(self) -> Bool { @unseen is not none }

pub fn Findings.warns_about(self, species: Name) -> Bool {
  @species.get(species) is some(found) and not found.warnings.is_empty()
}

pub fn Findings.has_uncorrected_guesses(self, species: Name) -> Bool {
  @species.get(species) is some(found) and not found.uncorrected.is_zero()
}
