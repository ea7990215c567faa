// A census's total over its blocks.
import big { Integer }
import ./effort { Effort }
import ./findings { Findings }
import ./uncertainty { Ends, Range, Uncertainty, higher }
import ./values { Name }
import ./wording { headline_start }

// One species' figure and range, as they're printed.
pub data Total { population: i128, range: Ends? }

pub spec fn figure_in(block: Findings, species: Name) -> Int {
  if block.species.get(species) is some(found) { found.population } else { 0 }
}

pub spec fn has_range_in(block: Findings, species: Name) -> Bool {
  if block.species.get(species) is some(found) {
    found.uncertainty is not none
  } else {
    block.has_ranges()
  }
}

// A species' first line, such as "gnu: about 15000, 95% range 12468 to 18046, 10.417 per km2".
pub spec fn is_headline_of(line: [u8], blocks: [Findings], species: Name) -> Bool {
  has_range = every block in blocks { has_range_in(block, species) }
  line.starts_with(
    headline_start(species, blocks.sum(block => figure_in(block, species)), has_range)
  )
}

// Neither end is below that end of any block's own range.
spec fn reaches_own_ends(low: Integer, high: Integer, blocks: [Findings], species: Name) -> Bool {
  every block in blocks {
    if block.species.get(species) is some(found) and found.range is some(own) {
      own.low.value() <= low.value() and own.high.value() <= high.value()
    }
  }
}

pub fn Total.new(blocks: [Findings], species: Name) -> Total {
  claim result.population == blocks.sum(block => figure_in(block, species))
  claim (result.range is not none) == every block in blocks { has_range_in(block, species) }
  claim if result.range is some(range) { reaches_own_ends(range.low, range.high, blocks, species) }

  population = blocks.sum(block => block.population(species))
  exact = exact_range(blocks, species) else return Total { population, range: none }
  least = least_ends(blocks, species, population)
  Total { population, range: exact.rounded_around(population).raised_to(least) }
}

// The sum of the blocks' bottoms, and the most that one's top and the others' figures add up to. A
// block with none seen has no range of its own, and counts as 0.
fn least_ends(blocks: [Findings], species: Name, population: i128) -> Ends {
  proved require every block in blocks { figure_in(block, species) <= population }
  claim reaches_own_ends(result.low, result.high, blocks, species)

  var low = Integer.from_int(0), high = Integer.from_int(0)
  for at, block in blocks {
    invariant low.value() >= 0 and reaches_own_ends(low, high, blocks[..at], species)

    found = block.species.get(species) else continue
    own = found.range else continue
    low = low.add(own.low)
    high = higher(high, own.high.add(Integer.from_i128(population - found.population)))
  }

  Ends { low, high }
}

// Returns none if any block has too few strips.
fn exact_range(blocks: [Findings], species: Name) -> Range? {
  claim (result is not none) == every block in blocks { has_range_in(block, species) }

  var all = Uncertainty()
  for block in blocks {
    if block.species.get(species) is some(found) {
      all.add(try found.uncertainty)
    } else {
      if not block.has_ranges() { return none }
      all.add_unseen(block.zones)
    }
  }

  all.range()
}

pub fn area_covered(blocks: [Findings]) -> Int { blocks.sum(block => block.area_covered()) }

// In alphabetical order.
pub fn species_seen(blocks: [Findings]) -> List<Name> {
  claim every species: Name {
    result.has(species) == any block in blocks { block.species.has(species) }
  }

  var seen = Set<Name>()
  for block in blocks { seen.extend(block.species.keys()) }
  seen.keys().sorted()
}

pub fn lines(blocks: [Findings]) -> List<Text> {
  claim every species: Name {
    if any block in blocks { block.species.has(species) } {
      any line in result { is_headline_of(line.bytes, blocks, species) }
    }
  }

  var found = cautions([blocks])
  (seen, area) = (species_seen(blocks), area_covered(blocks))
  if seen.is_empty() { found.push(wording.nothing_seen) }
  for species in seen { found.append(species_lines(blocks, species, area)) }

  found
}

// The lines on the zones of one census, or of two that are compared.
pub fn cautions(censuses: [[Findings]]) -> List<Text> {
  var zones = List<Effort>(), under_ranges = List<Effort>()
  for blocks in censuses {
    prints_ranges =
      blocks.all(block => block.has_ranges()) and blocks.any(block => block.prints_ranges())
    for block in blocks {
      named = block.zones.map(here => Effort { ..here, zone: "{here.zone} of {block.block}" })

      // A block's caution about gatherings comes with ranges, whether they're its own or its
      // census's. So a block where nothing was seen can get one here that its report doesn't have.
      if prints_ranges or block.prints_ranges() { under_ranges.extend(named) }
      zones.append(named)
    }
  }

  var found = wording.cautions(zones)
  if wording.gathering_caution(under_ranges) is some(caution) { found.push(caution) }
  found
}

fn species_lines(blocks: [Findings], species: Name, area: Int) -> List<Text> {
  claim result.size > 0 and is_headline_of(result[0].bytes, blocks, species)

  Total { population, range } = Total(blocks, species)
  per_km2 = density(population, area)
  var found: List<Text> = ["{wording.headline(species, population, range)}, {per_km2} per km2"]
  for block in blocks { found.append(block_lines(block, species)) }
  found
}

fn block_lines(block: Findings, species: Name) -> List<Text> {
  finding = block.species.get(species) else return ["  {block.block}: none seen"]
  var found: List<Text> = ["  {block.block}: about {finding.population}"]
  for remark in finding.remarks {
    if remark.is_warning() { found.push("    {wording.remark(remark)}") }
  }

  found
}

fn density(population: i128, square_meters: Int) -> Text {
  thousandths = population.mul_div(1_000_000_000, square_meters, :half_up)
    else panic("animals are seen only on searched ground")
  "{thousandths / 1_000}.{Int(thousandths % 1_000).zero_pad(3)}"
}

expect density(1, 16_000_000) == "0.063" and density(15_000, 1_000) == "15000000.000"
