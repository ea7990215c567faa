// The report on a closed block. It only puts the block's findings into words, and picks the next
// flight from them.
import ./advice { Advice }
import ./effort { Effort, min_strips }
import ./findings { Finding, Findings }
import ./values { Name, show_area }
import ./wording { headline, headline_start }

// It's the whole line, unless a range's ends follow.
pub spec fn is_headline(line: [u8], species: Name, population: Int, has_range: Bool) -> Bool {
  start = headline_start(species, population, has_range)
  if has_range { line.starts_with(start) } else { line == start }
}

pub fn lines(block: Findings) -> List<Text> {
  claim block.has_ranges() or any line in result { line.starts_with("No error ranges: ") }
  claim every species, finding in block.species {
    any line in result {
      is_headline(line.bytes, species, finding.population, finding.range is not none)
    }
  }

  var report = block.zones.map(zone => coverage(zone)) + wording.cautions(block.zones)
  if block.species.is_empty() { report.push(wording.nothing_seen) }
  for species, finding in block.species {
    report.append(species_lines(block.zones, species, finding))
  }

  if block.prints_ranges() and wording.gathering_caution(block.zones) is some(caution) {
    report.push(caution)
  }

  uncertainties = block.species.filter_map((_, finding) => finding.uncertainty)
  suggestion = advice.for_block(block.zones, block.flights, uncertainties)
  report.push("Next flight: {advice_text(block.zones, suggestion)}")
  report
}

fn coverage(here: Effort) -> Text {
  percent = 100.0 * F64(here.searched) / F64(here.area)
  "zone {here.zone}: {here.strips_with_ground.with_noun("strip", "strips")} searched"
    + " {show_area(here.searched)} of {show_area(here.area)} ({percent.to_fixed(1)}%)"
}

fn species_lines(zones: [Effort], species: Name, finding: Finding) -> List<Text> {
  claim result.size > 0
    and is_headline(result[0].bytes, species, finding.population, finding.range is not none)

  var found: List<Text> = [headline(species, finding.population, finding.range)]
  for at, here in finding.zones {
    if zones[at].searched == 0 { continue }
    found.push("  {zones[at].zone}: about {here.population}, from {here.on_strips} on the strips")
  }

  for remark in finding.remarks { found.push("  {wording.remark(remark)}") }
  found
}

fn advice_text(zones: [Effort], suggestion: Advice) -> Text {
  match suggestion {
    :fill_in(at) => {
      needed = min_strips - zones[at].strips_toward_five
      "{zones[at].zone}, which needs {needed.with_noun("more strip", "more strips")}."
    }
    :explore(at) => "{zones[at].zone}, which has had the least of its ground searched."
    :narrow(at, ground, gain) => {
      amount: Text = if gain < 0.01 {
        "less than 1%"
      } else {
        "about {(100.0 * gain).to_fixed(0)}%"
      }

      "{zones[at].zone}, where searching another {show_area(ground)}"
        + " should narrow the ranges by {amount}."
    }
  }
}
