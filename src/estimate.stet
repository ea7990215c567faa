// Estimates the numbers of one species by the ratio method (Jolly's second): in each zone, the
// animals per unit of ground searched, times the zone's area.
import ./herds { Guesser, Herd }
import ./survey { Sample, Survey, Zone }
import ./values { Name }

pub data ZoneEstimate {
  counts: List<Int>,  // The animals on each of the zone's strips, after correction.
  population: i128?,  // None if no ground was searched.
}

pub data Estimate {
  species: Name,
  sightings: Int,
  guessers: Map<Name, Guesser>,
  zones: List<ZoneEstimate>,  // In the order of the survey's zones.
}

pub fn Estimate.new(survey: Survey, species: Name) -> Estimate {
  var all_herds = List<Herd>()
  for zone in survey.zones {
    for sample in zone.samples { all_herds.extend(sample.herds_of(species)) }
  }

  guessers = herds.guessers(all_herds)
  zones = survey.zones.map(
    zone => estimate_zone(zone, zone.samples.map(sample => count(sample, species, guessers)))
  )
  Estimate { species, sightings: all_herds.size, guessers, zones }
}

fn count(sample: Sample, species: Name, guessers: Map<Name, Guesser>) -> Int {
  sample.herds_of(species).sum(herd => herd.animals(guessers.get(herd.observer)?.correction))
}

fn estimate_zone(zone: Zone, counts: List<Int>) -> ZoneEstimate {
  require every animals in counts { animals >= 0 }

  // All of the zone's strips are in the ground, including those with none of the animals.
  spec ground = zone.samples.sum(sample => sample.searched)
  spec seen = counts.sum()

  claim (result.population is none) == (ground == 0)
  claim if result.population is some(population) {
    2 * (population * ground - seen * zone.area).abs() <= ground
  }

  // A zone that's at least as large as its strips never gets fewer animals than were on them.
  claim if result.population is some(population) and ground <= zone.area { population >= seen }

  searched = i128(zone.searched())
  if searched == 0 { return ZoneEstimate { counts, population: none } }
  population = (2 * i128(counts.sum()) * zone.area + searched) / (2 * searched)
  ZoneEstimate { counts, population }
}

// The animals in the zones that were searched.
pub fn Estimate.population(self) -> i128 { @zones.sum(zone => zone.population else 0) }
