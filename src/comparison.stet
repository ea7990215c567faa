// Whether numbers have changed from one census to another.
import ./change { Change }
import ./findings { Findings }
import ./fraction { Fraction }
import ./total { Total }
import ./values { Name }
import ./wording

// They may differ by 2% of the larger.
pub fn are_areas_alike(a: Int, b: Int) -> Bool { 50 * (a - b).abs() <= max(a, b) }

pub fn lines(earlier: [Findings], later: [Findings]) -> List<Text> {
  var found = total.cautions([earlier, later])
  var seen = (total.species_seen(earlier) + total.species_seen(later)).sorted()
  seen.dedup()
  if seen.is_empty() { found.push(wording.nothing_seen) }
  for species in seen { found.append(species_lines(earlier, later, species)) }
  found
}

fn species_lines(earlier: [Findings], later: [Findings], species: Name) -> List<Text> {
  (before, after) = (Total(earlier, species), Total(later, species))
  outcome = judge(earlier, later, species, before, after)
  var found: List<Text> = [
    "{species}: {before.population} to {after.population}, {outcome.describe()}",
  ]

  warning = names_in(earlier, later, block => block.warns_about(species))
  if not warning.is_empty() { found.push("  see the warnings in {warning}") }

  // A block that calls the species something else looks like one that has none.
  if outcome is :judged(change) and change.is_clear() {
    unseen = names_in(earlier, later, block => not block.species.has(species))
    if not unseen.is_empty() {
      found.push("  none seen in {unseen}, so check the species' names there")
    }
  }

  found
}

type Outcome = judged(Change) | unjudged(reason: Text)

fn Outcome.describe(self) -> Text {
  match self {
    :judged(change) => change.describe()
    :unjudged(reason) => "can't be judged: {reason}"
  }
}

fn judge(
  earlier: [Findings],
  later: [Findings],
  species: Name,
  before: Total,
  after: Total,
) -> Outcome {
  (some(before_range), some(after_range)) = (before.range, after.range) else {
    short = names_in(earlier, later, block => not block.has_ranges())
    return :unjudged("too few strips in {short}")
  }

  if before_range.low.is_zero() or after_range.low.is_zero() { return :unjudged("too few seen") }
  if rests_on_guesses(earlier, species, before) or rests_on_guesses(later, species, after) {
    guessed = names_in(earlier, later, block => block.has_uncorrected_guesses(species))
    return :unjudged("uncorrected guesses in {guessed}")
  }

  :judged(Change(before.population, before_range, after.population, after_range))
}

// Observers mostly guess low, so more photographs in one census would look like more animals.
fn rests_on_guesses(blocks: [Findings], species: Name, whole: Total) -> Bool {
  var uncorrected = Fraction(0)
  for block in blocks {
    if block.species.get(species) is some(found) { uncorrected.add(found.uncorrected) }
  }

  uncorrected.exceeds(Fraction(whole.population, 5))
}

fn names_in(earlier: [Findings], later: [Findings], is_named: fn(Findings) -> Bool) -> Text {
  var names = List<Name>()
  for blocks in [earlier, later] {
    for block in blocks {
      if is_named(block) { names.push(block.block) }
    }
  }

  names.join(", ")
}
