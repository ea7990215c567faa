// The lines that reports, totals and comparisons have in common.
import ./effort { Effort, ample_strips, min_strips }
import ./herds { min_photos }
import ./uncertainty { Ends }
import ./values { Name }
import ./warnings { Remark }

pub const nothing_seen = "No animals were seen. That doesn't show that there are none."

// ## Zones

// Each zone's own cautions, and then the reason if there are no ranges.
pub fn cautions(zones: [Effort]) -> List<Text> {
  claim effort.allows_ranges(zones) or any line in result { line.starts_with("No error ranges: ") }

  var found = zones.flat_map(zone => zone_cautions(zone))
  if why_no_ranges(zones) is some(reason) { found.push(reason) }
  found
}

fn zone_cautions(here: Effort) -> List<Text> {
  var found = List<Text>()
  zone = here.zone
  blind = here.strips - here.strips_with_ground
  if blind > 0 {
    found.push(
      "Left out of {zone}: {blind.with_noun("strip", "strips")} with both sides blind throughout."
    )
  }

  too_blind = here.strips_with_ground - here.strips_toward_five
  if too_blind > 0 {
    found.push(
      "In {zone}, {too_blind.with_noun("strip was", "strips were")} too blind to count toward the five."
    )
  }

  if here.searched == 0 {
    found.push("No ground was searched in {zone}, so its animals are missing from the estimates.")
  }

  if here.searched > here.area {
    found.push(
      "More ground was searched than {zone} has. Unless it was flown again, check its area."
    )
  }

  if here.too_small_strips() is some(small) {
    found.push(
      "In {zone}, {small.with_noun("strip was", "strips were")} too small to count toward the thirty."
    )
  }

  found
}

fn why_no_ranges(zones: [Effort]) -> Text? {
  claim (result is none) == effort.allows_ranges(zones)
  claim if result is some(reason) { reason.starts_with("No error ranges: ") }

  if effort.allows_ranges(zones) { return none }
  shortfalls = zones
    .filter(here => here.has_too_few_strips())
    .map(here => "{here.zone} has {here.strips_toward_five}")
  "No error ranges: it takes {min_strips} strips in every zone to judge how much counts vary, and {shortfalls.join(", ")}."
}

// Takes the zones that some printed range rests on.
pub fn gathering_caution(zones: [Effort]) -> Text? {
  thin = zones.filter(here => here.could_miss_a_gathering()).map(here => here.zone)
  if thin.is_empty() { return none }
  "No range covers a gathering that every strip missed. That's a real risk with under {ample_strips} strips, as in {thin.join(", ")}."
}

// ## Species

// How a species' first line begins, as in "zebra: about 6242, 95% range 2098 to 18566".
pub spec fn headline_start(species: Name, population: Int, has_range: Bool) -> [u8] {
  figure = species.bytes + ": about ".bytes + signed_decimal(population)
  figure + if has_range { ", 95% range ".bytes } else { ", no error range".bytes }
}

pub fn headline(species: Name, population: i128, range: Ends?) -> Text {
  "{species}: about {population}, {range_text(range)}"
}

fn range_text(range: Ends?) -> Text {
  Ends { low, high } = range else return "no error range"
  "95% range {low.decimal()} to {high.decimal()}"
}

const may_be_more = "so there may be more than these figures show"
const not_covered = "and no range covers that error"

pub fn remark(on_species: Remark) -> Text {
  match on_species {
    :few_sightings(sightings) => "{only(sightings)}, {may_be_more}"
    :dominant_herds(few, sightings) =>
      "{few} of {sightings} herds held most of the animals, {may_be_more}"
    :scarce_zone(zone, sightings) => "{only(sightings)} in {zone}, {may_be_more}"
    :uncorrected(observer, guesses, photos) => "{guessed(observer, guesses)} uncorrected ({photos} of {min_photos} photographs), {not_covered}"
    :corrected(observer, guesses, by, photos, mismatch) => {
      factor = (F64(by.photographed) / F64(by.spoken)).to_fixed(2)
      corrected = "{guessed(observer, guesses)} multiplied by {factor}, from {photos} photographs"
      unlike = mismatch else return corrected
      "{corrected}, but mostly {unlike.name} than any of those, {not_covered}"
    }
  }
}

fn only(sightings: Int) -> Text { "only {sightings.with_noun("sighting", "sightings")}" }

fn guessed(observer: Name, guesses: Int) -> Text {
  "{observer}: {guesses.with_noun("large guess", "large guesses")}"
}
