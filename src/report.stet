// The report on a closed block.
import ./advice { Advice }
import ./block { Block }
import ./estimate { Estimate, follows_method }
import ./herds { Guesser }
import ./method
import ./strip { Strip }
import ./survey { Survey, Zone, same_strip_counts }
import ./uncertainty { Ends, Uncertainty, has_too_few_strips, min_strips }
import ./values { Name, show_area }
import ./warnings

pub const nothing_seen = "No animals were seen. That doesn't show that there are none."

// A species' first line, such as "zebra: about 6242, 95% range 2098 to 18566".
spec fn is_headline(line: [u8], species: Name, population: Int, has_range: Bool) -> Bool {
  figure = species.bytes + ": about ".bytes + signed_decimal(population)
  if has_range {
    line.starts_with(figure + ", 95% range ".bytes)
  } else {
    line == figure + ", no error range".bytes
  }
}

pub spec fn is_report_on(report: [Text], block: Block, strips: [Strip]) -> Bool {
  has_ranges = method.has_enough_strips(block, strips)
  (has_ranges or any line in report { line.starts_with("No error ranges: ") })
    and every species: Name {
      if method.was_seen(species, strips) {
        any line in report {
          is_headline(line.bytes, species, method.population(block, strips, species), has_ranges)
        }
      }
    }
}

pub fn lines(block: Block, strips: [Strip]) -> List<Text> {
  // Each species that was seen gets the method's figure. It has a range exactly when the block has
  // enough strips, and otherwise the report says why not.
  claim if succeeds { is_report_on(result, block, strips) }
  claim if every strip in strips { block.flights.has(strip.flight) } { succeeds }

  survey = Survey(block, strips)
  spec has_ranges = method.has_enough_strips(block, strips)
  proof same_strip_counts(survey, block, strips)
  var report = survey.zones.map(zone => coverage(zone))
  for zone in survey.zones { report.append(cautions(zone, zone.name)) }
  if why_no_ranges(survey) is some(reason) { report.push(reason) }

  if survey.species.is_empty() { report.push(nothing_seen) }

  var uncertainties = List<Uncertainty>()
  for at, species in survey.species {
    invariant has_ranges or any line in report { line.starts_with("No error ranges: ") }
    invariant every done in survey.species[..at] {
      any line in report {
        is_headline(line.bytes, done, method.population(block, strips, done), has_ranges)
      }
    }

    estimate = Estimate(survey, species)
    proof follows_method(estimate, survey, block, strips)
    assessed = uncertainty.assess(survey, estimate)
    report.append(species_lines(survey, estimate, assessed))
    if assessed is some(found) { uncertainties.push(found) }
  }

  if not uncertainties.is_empty() and gathering_caution(thin_zones(survey)) is some(caution) {
    report.push(caution)
  }

  report.push("Next flight: {advice_text(survey, advice.for_survey(survey, uncertainties))}")
  report
}

fn coverage(zone: Zone) -> Text {
  percent = 100.0 * F64(zone.searched()) / F64(zone.area)
  "zone {zone.name}: {zone.strips_with_ground().with_noun("strip", "strips")} searched"
    + " {show_area(zone.searched())} of {show_area(zone.area)} ({percent.to_fixed(1)}%)"
}

// `label` is what to call the zone, since a total has to name its block too.
pub fn cautions(zone: Zone, label: Str) -> List<Text> {
  var found = List<Text>()
  blind = zone.samples.size - zone.strips_with_ground()
  if blind > 0 {
    found.push(
      "Left out of {label}: {blind.with_noun("strip", "strips")} with both sides blind throughout."
    )
  }

  too_blind = zone.strips_with_ground() - zone.strips_toward_five()
  if too_blind > 0 {
    found.push(
      "In {label}, {too_blind.with_noun("strip was", "strips were")} too blind to count toward the five."
    )
  }

  if zone.searched() == 0 {
    found.push("No ground was searched in {label}, so its animals are missing from the estimates.")
  }

  if zone.searched() > zone.area {
    found.push(
      "More ground was searched than {label} has. Unless it was flown again, check its area."
    )
  }

  if warnings.too_small_strips(zone) is some(small) {
    found.push(
      "In {label}, {small.with_noun("strip was", "strips were")} too small to count toward the thirty."
    )
  }

  found
}

fn why_no_ranges(survey: Survey) -> Text? {
  claim (result is none) == survey.has_enough_strips()
  claim if result is some(reason) { reason.starts_with("No error ranges: ") }

  no_ranges_reason(survey.zones.filter_map(zone => shortfall(zone, zone.name)))
}

pub fn shortfall(zone: Zone, label: Str) -> Text? {
  if has_too_few_strips(zone) { "{label} has {zone.strips_toward_five()}" } else { none }
}

pub fn no_ranges_reason(shortfalls: [Text]) -> Text? {
  if shortfalls.is_empty() { return none }
  "No error ranges: it takes {min_strips} strips in every zone to judge how much counts vary, and {shortfalls.join(", ")}."
}

fn thin_zones(survey: Survey) -> List<Text> {
  survey.zones.filter_map(zone => if warnings.could_miss_a_gathering(zone) {
    "{zone.name}"
  } else {
    none
  })
}

pub fn gathering_caution(thin: [Text]) -> Text? {
  if thin.is_empty() { return none }
  "No range covers a gathering that every strip missed. That's a real risk with under {warnings.ample_strips} strips, as in {thin.join(", ")}."
}

pub fn headline(species: Name, population: i128, range: Ends?) -> Text {
  "{species}: about {population}, {range_text(range)}"
}

fn range_text(range: Ends?) -> Text {
  Ends { low, high } = range else return "no error range"
  "95% range {low.decimal()} to {high.decimal()}"
}

fn species_lines(survey: Survey, estimate: Estimate, assessed: Uncertainty?) -> List<Text> {
  claim result.size > 0
    and is_headline(
      result[0].bytes,
      estimate.species,
      estimate.zones.sum(zone => zone.population else 0),
      assessed is not none,
    )

  range = assessed.map(doubt => doubt.range().rounded_around(estimate.population()))
  var found: List<Text> = [headline(estimate.species, estimate.population(), range)]
  for i, zone in estimate.zones {
    if zone.population is some(population) {
      found.push(
        "  {survey.zones[i].name}: about {population}, from {zone.counts.sum()} on the strips"
      )
    }
  }

  for warning in herds_warnings(survey, estimate) { found.push("  {warning}") }
  for observer, guesser in estimate.guessers {
    if not guesser.unphotographed.is_empty() { found.push("  {guesses(observer, guesser)}") }
  }

  found
}

// The lines under a species that say that the truth may be outside its range.
pub fn species_warnings(survey: Survey, estimate: Estimate) -> List<Text> {
  var found = herds_warnings(survey, estimate)
  for observer, guesser in estimate.guessers {
    if warnings.has_doubtful_guesses(guesser) { found.push(guesses(observer, guesser)) }
  }

  found
}

fn herds_warnings(survey: Survey, estimate: Estimate) -> List<Text> {
  more = "so there may be more than these figures show"
  if warnings.is_scarce(estimate) { return ["{only(estimate.sightings)}, {more}"] }

  var found = List<Text>()
  if warnings.dominant_herds(survey, estimate) is some(few) {
    found.push("{few} of {estimate.sightings} herds held most of the animals, {more}")
  }

  for at in warnings.scarce_zones(survey, estimate) {
    found.push("{only(estimate.zones[at].sightings)} in {survey.zones[at].name}, {more}")
  }

  found
}

fn only(sightings: Int) -> Text { "only {sightings.with_noun("sighting", "sightings")}" }

fn guesses(observer: Name, guesser: Guesser) -> Text {
  subject = "{observer}: {guesser.unphotographed.size.with_noun("large guess", "large guesses")}"
  usable = herds.photos_with_animals(guesser.photos)
  correction = guesser.correction
    else return "{subject} uncorrected ({usable} of {herds.min_photos} photographs), and no range covers that error"
  factor = F64(correction.photographed) / F64(correction.spoken)
  photos = guesser.photos.size
  corrected = "{subject} multiplied by {factor.to_fixed(2)}, from {photos} photographs"
  mismatch = warnings.mismatch(guesser) else return corrected
  "{corrected}, but mostly {mismatch.name} than any of those, and no range covers that error"
}

fn advice_text(survey: Survey, suggestion: Advice) -> Text {
  match suggestion {
    :fill_in(at) => {
      needed = min_strips - survey.zones[at].strips_toward_five()
      "{survey.zones[at].name}, which needs {needed.with_noun("more strip", "more strips")}."
    }
    :explore(at) => "{survey.zones[at].name}, which has had the least of its ground searched."
    :narrow(at, gain) => {
      amount: Text = if gain < 0.01 {
        "less than 1%"
      } else {
        "about {(100.0 * gain).to_fixed(0)}%"
      }

      "{survey.zones[at].name}, where searching another {show_area(advice.flight_ground(survey))}"
        + " should narrow the ranges by {amount}."
    }
  }
}
