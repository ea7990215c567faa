// Estimates the numbers of one species by the ratio method (Jolly's second): in each zone, the
// animals per unit of ground searched, times the zone's area.
import ./block { Block }
import ./herds { Guesser, Herd }
import ./method
import ./strip { Strip }
import ./survey { Sample, Survey, Zone, are_samples_of, is_survey_of }
import ./values { Name }

pub data ZoneEstimate {
  counts: List<Int>,  // The animals on each of the zone's strips, after correction.
  sightings: Int,
  population: i128?,  // None if no ground was searched.
}

pub data Estimate {
  species: Name,
  herds: List<Herd>,
  sightings: Int,  // Here and in a zone, these leave out herds that were photographed as 0.
  guessers: Map<Name, Guesser>,
  zones: List<ZoneEstimate>,  // In the order of the survey's zones.
}

spec fn herds_in(zones: [Zone], species: Name) -> [Herd] {
  zones.flat_map(zone => zone.samples.flat_map(sample => sample.herds_of(species)))
}

// Each of the sample's herds is added once.
spec fn animals_on(sample: Sample, species: Name, all: [Herd]) -> Int {
  sample.herds_of(species).sum(herd => method.animals(herd, all))
}

spec fn is_zone_estimate(estimate: ZoneEstimate, zone: Zone, species: Name, all: [Herd]) -> Bool {
  ground = zone.samples.sum(sample => sample.searched)
  estimate.counts.size == zone.samples.size
    and (every i, sample in zone.samples { estimate.counts[i] == animals_on(sample, species, all) })
    and estimate.sightings == zone.samples.sum(sample => method.sightings(sample.herds_of(species)))
    and (estimate.population is none) == (ground == 0)
    and (estimate.population else 0) == method.nearest(estimate.counts.sum() * zone.area, ground)
}

pub spec fn is_estimate_of(estimate: Estimate, survey: Survey, species: Name) -> Bool {
  all = herds_in(survey.zones, species)
  estimate.species == species
    and estimate.sightings == method.sightings(all)
    and herds.are_guessers_of(estimate.guessers, all)
    and estimate.zones.size == survey.zones.size
    and every i, zone in survey.zones { is_zone_estimate(estimate.zones[i], zone, species, all) }
}

pub fn Estimate.new(survey: Survey, species: Name) -> Estimate {
  claim is_estimate_of(result, survey, species)

  all_herds = gather_herds(survey.zones, species)
  guessers = herds.guessers(all_herds)
  zones = survey.zones.map(
    zone => estimate_zone(
      zone,
      zone.samples.map(sample => count(sample, species, guessers)),
      zone.samples.sum(sample => count_sightings(sample.herds_of(species))),
    )
  )

  Estimate { species, sightings: count_sightings(all_herds), herds: all_herds, guessers, zones }
}

fn gather_herds(zones: [Zone], species: Name) -> List<Herd> {
  claim result == herds_in(zones, species)

  var found = List<Herd>()
  for zone in zones {
    for sample in zone.samples { found.extend(sample.herds_of(species)) }
  }

  found
}

fn count(sample: Sample, species: Name, guessers: Map<Name, Guesser>) -> Int {
  claim every all: List<Herd> {
    if herds.are_guessers_of(guessers, all) { result == animals_on(sample, species, all) }
  }

  sample.herds_of(species).sum(herd => herd.animals(guessers.get(herd.observer)?.correction))
}

fn count_sightings(found: [Herd]) -> Int {
  claim result == method.sightings(found)

  found.count(herd => herd.is_seen())
}

fn estimate_zone(zone: Zone, counts: List<Int>, sightings: Int) -> ZoneEstimate {
  require every animals in counts { animals >= 0 }

  // All of the zone's strips are in the ground, including those with none of the animals.
  spec ground = zone.samples.sum(sample => sample.searched)
  spec seen = counts.sum()

  claim result.counts == counts and result.sightings == sightings
  claim (result.population else 0) == method.nearest(seen * zone.area, ground)
  claim (result.population is none) == (ground == 0)
  claim if result.population is some(population) {
    2 * (population * ground - seen * zone.area).abs() <= ground
  }

  // A zone that's at least as large as its strips never gets fewer animals than were on them.
  claim if result.population is some(population) and ground <= zone.area { population >= seen }

  searched = i128(zone.searched())
  if searched == 0 { return ZoneEstimate { counts, sightings, population: none } }
  population = (2 * i128(counts.sum()) * zone.area + searched) / (2 * searched)
  ZoneEstimate { counts, sightings, population }
}

// The animals in the zones that were searched.
pub fn Estimate.population(self) -> i128 { @zones.sum(zone => zone.population else 0) }

// Those on the strips, after correction.
pub fn Estimate.animals(self) -> Int { @zones.sum(zone => zone.counts.sum()) }

// ## From the strips to the figure

// A survey and an estimate that are each right give the figure that the method does.
pub proof fn follows_method(estimate: Estimate, survey: Survey, block: Block, strips: [Strip]) {
  require is_survey_of(survey, block, strips), is_estimate_of(estimate, survey, estimate.species)
  claim estimate.zones.sum(zone => zone.population else 0)
    == method.population(block, strips, estimate.species)

  species = estimate.species
  zones = block.zones.entry_list()
  same_herds(survey, block, strips, species)
  prove every i in 0..zones.size {
    (estimate.zones[i].population else 0) == method.nearest(
      method.animals_in(zones[i].key, block, strips, species) * zones[i].value,
      method.ground_in(zones[i].key, block, strips),
    )
  } by {
    same_totals(estimate.zones[i], survey.zones[i], block, strips, species)
  }
}

proof fn same_herds(survey: Survey, block: Block, strips: [Strip], species: Name) {
  require is_survey_of(survey, block, strips)
  claim herds_in(survey.zones, species) == method.all_herds(block, strips, species)

  entries = block.zones.entry_list()
  prove every i in 0..entries.size {
    survey.zones[i].samples.flat_map(sample => sample.herds_of(species))
      == method.herds_in(method.strips_in(entries[i].key, strips), block, species)
  } by {
    same_zone_herds(
      survey.zones[i].samples,
      method.strips_in(entries[i].key, strips),
      block,
      species,
    )
  }

  flat_map_same(
    survey.zones,
    zone => zone.samples.flat_map(sample => sample.herds_of(species)),
    entries,
    zone => method.herds_in(method.strips_in(zone.key, strips), block, species),
  )
}

proof fn same_zone_herds(samples: [Sample], strips: [Strip], block: Block, species: Name) {
  require are_samples_of(samples, strips, block)
  claim samples.flat_map(sample => sample.herds_of(species))
    == method.herds_in(strips, block, species)
}

proof fn same_totals(
  estimate: ZoneEstimate,
  zone: Zone,
  block: Block,
  strips: [Strip],
  species: Name,
) {
  require are_samples_of(zone.samples, method.strips_in(zone.name, strips), block)
  require is_zone_estimate(estimate, zone, species, method.all_herds(block, strips, species))
  claim estimate.counts.sum() == method.animals_in(zone.name, block, strips, species)
  claim zone.samples.sum(sample => sample.searched) == method.ground_in(zone.name, block, strips)
}
