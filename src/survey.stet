// A block's strips, reduced to what an estimate needs and sorted into their zones.
import ./block { Block, Flight }
import ./ground { Pass }
import ./herds { Herd }
import ./method
import ./strip { Strip }
import ./values { Area, Name }

// One strip.
pub data Sample {
  searched: Size,         // In square meters.
  is_clear_enough: Bool,  // To count toward a zone's five strips. Its thirty need this too.
  herds: Map<Name, List<Herd>>,
}

pub data Zone { name: Name, area: Area, samples: List<Sample> }

pub data Survey {
  zones: List<Zone>,
  species: List<Name>,  // Those that were seen, in alphabetical order.
  flights: Int,         // The number that have strips.
}

pub spec fn is_sample_of(sample: Sample, strip: Strip, block: Block) -> Bool {
  sample.searched == method.ground_of(strip, block)
    and sample.is_clear_enough == method.counts_toward_five(strip)
    and every species: Name {
      sample.herds_of(species) == method.herds_on(strip, block, species)
    }
}

// Each strip is one sample, in the same order, however little was seen on it.
pub spec fn are_samples_of(samples: [Sample], strips: [Strip], block: Block) -> Bool {
  samples.size == strips.size
    and every i in 0..strips.size { is_sample_of(samples[i], strips[i], block) }
}

// It has each of the block's zones, with its area and just its own strips.
pub spec fn is_survey_of(survey: Survey, block: Block, strips: [Strip]) -> Bool {
  survey.zones.size == block.zones.size and every i, entry in block.zones.entry_list() {
    survey.zones[i].name == entry.key
      and survey.zones[i].area == entry.value
      and are_samples_of(survey.zones[i].samples, method.strips_in(entry.key, strips), block)
  }
}

// It has five strips that were clear enough.
pub spec fn Zone.has_enough_strips(self) -> Bool {
  @samples.count(sample => sample.is_clear_enough) >= 5
}

pub spec fn Survey.has_enough_strips(self) -> Bool {
  every zone in @zones { zone.has_enough_strips() }
}

// Every strip has to be finished.
pub fn Survey.new(block: Block, strips: [Strip]) -> Survey {
  claim if every strip in strips { block.flights.has(strip.flight) } { succeeds }
  claim if succeeds { is_survey_of(result, block, strips) }

  claim if succeeds {
    every species: Name {
      result.species.has(species) == method.was_seen(species, strips)
        and result.species.count_of(species) <= 1
    }
  }

  var zones = List<Zone>()
  for name, area in block.zones {
    zones.push(Zone { name, area, samples: samples_in(name, block, strips) })
  }

  Survey {
    zones,
    species: species_seen(strips),
    flights: Set.of(strips.map(strip => strip.flight)).size,
  }
}

fn species_seen(strips: [Strip]) -> List<Name> {
  claim every species: Name { result.has(species) == method.was_seen(species, strips) }
  claim every species: Name { result.count_of(species) <= 1 }

  var species = Set<Name>()
  for at, strip in strips {
    invariant every name: Name { species.has(name) == method.was_seen(name, strips[..at]) }

    for _, sighting in strip.sightings { species.add(sighting.species) }
  }

  species.keys().sorted()
}

fn samples_in(zone: Name, block: Block, strips: [Strip]) -> List<Sample> {
  claim succeeds == every strip in strips { strip.zone != zone or block.flights.has(strip.flight) }
  claim if succeeds {
    are_samples_of(result, method.strips_in(zone, strips), block)
  }

  var samples = List<Sample>()
  for strip in strips {
    if strip.zone == zone { samples.push(sample(strip, block)) }
  }

  samples
}

fn sample(strip: Strip, block: Block) -> Sample {
  claim succeeds == block.flights.has(strip.flight)
  claim if succeeds { is_sample_of(result, strip, block) }

  flight = block.flight(strip.flight)
  var by_species = Map<Name, List<Herd>>()
  for _, seen in strip.sightings {
    spec done = strip.sightings.values()[..strip.sightings.size - _rest.size()]

    invariant every species: Name {
      (by_species.get(species) else []) == method.as_herds(done, flight, species)
    }

    observer = flight.seat(seen.side).observer
    by_species.get_or_insert(seen.species, [])
      .push(Herd { observer, spoken: seen.spoken, photo: seen.photo })
  }

  Sample {
    searched: strip.searched(flight),
    is_clear_enough: is_clear_enough(strip.pass),
    herds: by_species,
  }
}

// The observers could see for at least a tenth of their time, taken together.
fn is_clear_enough(pass: Pass) -> Bool {
  10 * (ground.clear_seconds(pass, :left) + ground.clear_seconds(pass, :right)) >= 2 * pass.duration
}

pub fn Sample.herds_of(self, species: Name) -> [Herd] {
  if @herds.get(species) is some(found) { found } else { [] }
}

pub fn Zone.searched(self) -> Int { @samples.sum(each => each.searched) }

pub proof fn same_strip_counts(survey: Survey, block: Block, strips: [Strip]) {
  require is_survey_of(survey, block, strips)
  claim method.has_enough_strips(block, strips) == survey.has_enough_strips()

  prove every zone in survey.zones {
    zone.samples.count(sample => sample.is_clear_enough)
      == method.strips_in(zone.name, strips).count(strip => method.counts_toward_five(strip))
  }
}
