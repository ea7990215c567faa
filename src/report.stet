// The report on a closed block.
import ./advice { Advice }
import ./estimate { Estimate }
import ./herds { Guesser }
import ./survey { Survey, Zone }
import ./uncertainty { Uncertainty, has_too_few_strips, min_strips }
import ./values { Name, show_area }

pub fn lines(survey: Survey) -> List<Text> {
  var report = survey.zones.map(zone => coverage(zone))
  for zone in survey.zones { report.append(cautions(zone)) }
  if why_no_ranges(survey) is some(reason) { report.push(reason) }

  if survey.species.is_empty() {
    report.push("No animals were seen. That doesn't show that there are none.")
  }

  var uncertainties = List<Uncertainty>()
  for species in survey.species {
    estimate = Estimate(survey, species)
    assessed = uncertainty.assess(survey, estimate)
    report.append(species_lines(survey, estimate, assessed))
    if assessed is some(found) { uncertainties.push(found) }
  }

  report.push("Next flight: {advice_text(survey, advice.for_survey(survey, uncertainties))}")
  report
}

fn coverage(zone: Zone) -> Text {
  percent = 100.0 * F64(zone.searched()) / F64(zone.area)
  "zone {zone.name}: {zone.strip_count().with_noun("strip", "strips")} searched"
    + " {show_area(zone.searched())} of {show_area(zone.area)} ({percent.to_fixed(1)}%)"
}

fn cautions(zone: Zone) -> List<Text> {
  var found = List<Text>()
  blind = zone.samples.size - zone.strip_count()
  if blind > 0 {
    found.push(
      "Left out of {zone.name}: {blind.with_noun("strip", "strips")} with both sides blind throughout."
    )
  }

  if zone.searched() == 0 {
    found.push(
      "No ground was searched in {zone.name}, so its animals are missing from the estimates."
    )
  }

  if zone.searched() > zone.area {
    found.push(
      "More ground was searched than {zone.name} has. Unless it was flown again, check its area."
    )
  }

  found
}

fn why_no_ranges(survey: Survey) -> Text? {
  claim (result is none)
    == every zone in survey.zones { zone.samples.count(sample => sample.searched > 0) >= 5 }

  short = survey.zones.filter_map(zone => {
    if has_too_few_strips(zone) { "{zone.name} has {zone.strip_count()}" } else { none }
  })

  if short.is_empty() { return none }
  "No error ranges: it takes {min_strips} strips in every zone to judge how much counts vary, and {short.join(", ")}."
}

fn range_text(assessed: Uncertainty?) -> Text {
  range = (assessed else return "no error range").range()
  "95% range {range.low.floor().to_fixed(0)} to {range.high.ceil().to_fixed(0)}"
}

fn species_lines(survey: Survey, estimate: Estimate, assessed: Uncertainty?) -> List<Text> {
  var found: List<Text> = [
    "{estimate.species}: about {estimate.population()}, {range_text(assessed)}",
  ]
  for i, zone in estimate.zones {
    if zone.population is some(population) {
      found.push(
        "  {survey.zones[i].name}: about {population}, from {zone.counts.sum()} on the strips"
      )
    }
  }

  if estimate.sightings < uncertainty.ample_sightings {
    sightings = estimate.sightings.with_noun("sighting", "sightings")
    found.push("  only {sightings}, so there may be more than these figures show")
  }

  for observer, guesser in estimate.guessers {
    if guesser.unphotographed > 0 { found.push("  {guesses(observer, guesser)}") }
  }

  found
}

fn guesses(observer: Name, guesser: Guesser) -> Text {
  subject = "{observer}: {guesser.unphotographed.with_noun("large guess", "large guesses")}"
  photos = guesser.comparisons.size
  correction = guesser.correction
    else return "{subject} uncorrected ({photos} of {herds.min_photos} photographs), and no range covers that error"
  factor = F64(correction.photographed) / F64(correction.spoken)
  "{subject} multiplied by {factor.to_fixed(2)}, from {photos} photographs"
}

fn advice_text(survey: Survey, suggestion: Advice) -> Text {
  match suggestion {
    :fill_in(at) => {
      needed = min_strips - survey.zones[at].strip_count()
      "{survey.zones[at].name}, which needs {needed.with_noun("more strip", "more strips")}."
    }
    :explore(at) => "{survey.zones[at].name}, which has had the least of its ground searched."
    :narrow(at, gain) => {
      amount: Text = if gain < 0.01 {
        "less than 1%"
      } else {
        "about {(100.0 * gain).to_fixed(0)}%"
      }

      "{survey.zones[at].name}, where searching another {show_area(advice.flight_ground(survey))}"
        + " should narrow the ranges by {amount}."
    }
  }
}
