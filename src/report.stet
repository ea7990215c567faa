// The report on a closed block.
import ./estimate { Estimate }
import ./herds { Guesser }
import ./survey { Survey, Zone }
import ./values { Name, show_area }

pub fn lines(survey: Survey) -> List<Text> {
  var report = survey.zones.map(zone => coverage(zone))
  for zone in survey.zones { report.append(cautions(zone)) }

  if survey.species.is_empty() {
    report.push("No animals were seen. That doesn't show that there are none.")
  }

  for species in survey.species {
    report.append(species_lines(survey, Estimate(survey, species)))
  }

  report
}

fn coverage(zone: Zone) -> Text {
  percent = 100.0 * F64(zone.searched()) / F64(zone.area)
  "zone {zone.name}: {zone.strip_count().with_noun("strip", "strips")} searched"
    + " {show_area(zone.searched())} of {show_area(zone.area)} ({percent.to_fixed(1)}%)"
}

fn cautions(zone: Zone) -> List<Text> {
  var found = List<Text>()
  blind = zone.samples.size - zone.strip_count()
  if blind > 0 {
    found.push(
      "Left out of {zone.name}: {blind.with_noun("strip", "strips")} with both sides blind throughout."
    )
  }

  if zone.searched() == 0 {
    found.push(
      "No ground was searched in {zone.name}, so its animals are missing from the estimates."
    )
  }

  if zone.searched() > zone.area {
    found.push(
      "More ground was searched than {zone.name} has. Unless it was flown again, check its area."
    )
  }

  found
}

fn species_lines(survey: Survey, estimate: Estimate) -> List<Text> {
  var found: List<Text> = ["{estimate.species}: about {estimate.population()}"]
  for i, zone in estimate.zones {
    if zone.population is some(population) {
      found.push(
        "  {survey.zones[i].name}: about {population}, from {zone.counts.sum()} on the strips"
      )
    }
  }

  for observer, guesser in estimate.guessers {
    if guesser.unphotographed > 0 { found.push("  {guesses(observer, guesser)}") }
  }

  found
}

fn guesses(observer: Name, guesser: Guesser) -> Text {
  subject = "{observer}: {guesser.unphotographed.with_noun("large guess", "large guesses")}"
  photos = guesser.comparisons.size
  correction = guesser.correction
    else return "{subject} uncorrected, with {photos} of the {herds.min_photos} photographs needed"
  factor = F64(correction.photographed) / F64(correction.spoken)
  "{subject} multiplied by {factor.to_fixed(2)}, from {photos} photographs"
}
