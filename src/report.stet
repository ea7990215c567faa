// The report on a closed block.
import ./advice { Advice }
import ./block { Block }
import ./effort { Effort, min_strips }
import ./estimate { Estimate, follows_method }
import ./method
import ./strip { Strip }
import ./survey { Survey, same_strip_counts }
import ./uncertainty { Uncertainty }
import ./values { Name, show_area }
import ./warnings
import ./wording { headline, headline_start }

// A range's ends are all that may follow.
spec fn is_headline(line: [u8], species: Name, population: Int, has_range: Bool) -> Bool {
  start = headline_start(species, population, has_range)
  if has_range { line.starts_with(start) } else { line == start }
}

pub spec fn is_report_on(report: [Text], block: Block, strips: [Strip]) -> Bool {
  has_ranges = method.has_enough_strips(block, strips)
  (has_ranges or any line in report { line.starts_with("No error ranges: ") })
    and every species: Name {
      if method.was_seen(species, strips) {
        any line in report {
          is_headline(line.bytes, species, method.population(block, strips, species), has_ranges)
        }
      }
    }
}

pub fn lines(block: Block, strips: [Strip]) -> List<Text> {
  // Each species that was seen gets the method's figure. It has a range exactly when the block has
  // enough strips, and otherwise the report says why not.
  claim if succeeds { is_report_on(result, block, strips) }
  claim if every strip in strips { block.flights.has(strip.flight) } { succeeds }

  survey = Survey(block, strips)
  spec has_ranges = method.has_enough_strips(block, strips)
  proof same_strip_counts(survey, block, strips)
  zones = effort.in_each_zone(survey)
  var report = zones.map(zone => coverage(zone)) + wording.cautions(zones)
  if survey.species.is_empty() { report.push(wording.nothing_seen) }

  var uncertainties = List<Uncertainty>()
  for at, species in survey.species {
    invariant has_ranges or any line in report { line.starts_with("No error ranges: ") }
    invariant every done in survey.species[..at] {
      any line in report {
        is_headline(line.bytes, done, method.population(block, strips, done), has_ranges)
      }
    }

    estimate = Estimate(survey, species)
    proof follows_method(estimate, survey, block, strips)
    assessed: Uncertainty? = if effort.allows_ranges(zones) {
      uncertainty.assess(survey, estimate)
    } else {
      none
    }

    report.append(species_lines(survey, estimate, assessed))
    if assessed is some(found) { uncertainties.push(found) }
  }

  if not uncertainties.is_empty() and wording.gathering_caution(zones) is some(caution) {
    report.push(caution)
  }

  report.push(
    "Next flight: {advice_text(zones, advice.for_block(zones, survey.flights, uncertainties))}"
  )
  report
}

fn coverage(here: Effort) -> Text {
  percent = 100.0 * F64(here.searched) / F64(here.area)
  "zone {here.zone}: {here.strips_with_ground.with_noun("strip", "strips")} searched"
    + " {show_area(here.searched)} of {show_area(here.area)} ({percent.to_fixed(1)}%)"
}

fn species_lines(survey: Survey, estimate: Estimate, assessed: Uncertainty?) -> List<Text> {
  claim result.size > 0
    and is_headline(
      result[0].bytes,
      estimate.species,
      estimate.zones.sum(zone => zone.population else 0),
      assessed is not none,
    )

  range = assessed.map(doubt => doubt.range().rounded_around(estimate.population()))
  var found: List<Text> = [headline(estimate.species, estimate.population(), range)]
  for i, zone in estimate.zones {
    if zone.population is some(population) {
      found.push(
        "  {survey.zones[i].name}: about {population}, from {zone.counts.sum()} on the strips"
      )
    }
  }

  for remark in warnings.remarks(survey, estimate) { found.push("  {wording.remark(remark)}") }
  found
}

fn advice_text(zones: [Effort], suggestion: Advice) -> Text {
  match suggestion {
    :fill_in(at) => {
      needed = min_strips - zones[at].strips_toward_five
      "{zones[at].zone}, which needs {needed.with_noun("more strip", "more strips")}."
    }
    :explore(at) => "{zones[at].zone}, which has had the least of its ground searched."
    :narrow(at, ground, gain) => {
      amount: Text = if gain < 0.01 {
        "less than 1%"
      } else {
        "about {(100.0 * gain).to_fixed(0)}%"
      }

      "{zones[at].zone}, where searching another {show_area(ground)}"
        + " should narrow the ranges by {amount}."
    }
  }
}
