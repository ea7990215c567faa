// A block's strips, reduced to what an estimate needs and sorted into their zones.
import ./block { Block, Flight }
import ./ground
import ./herds { Herd }
import ./strip { Strip }
import ./values { Area, Name }

// One strip: the ground searched in square meters, and the herds of each species on it.
pub data Sample { searched: Size, herds: Map<Name, List<Herd>> }

pub data Zone { name: Name, area: Area, samples: List<Sample> }

pub data Survey {
  zones: List<Zone>,
  species: List<Name>,  // Those that were seen, in alphabetical order.
  flights: Int,         // The number that have strips.
}

// Every strip has to be finished.
pub fn Survey.new(block: Block, strips: [Strip]) -> Survey {
  var species = Set<Name>()
  for strip in strips {
    for _, sighting in strip.sightings { species.add(sighting.species) }
  }

  var zones = List<Zone>()
  for name, area in block.zones {
    zones.push(Zone { name, area, samples: samples_in(name, block, strips) })
  }

  Survey {
    zones,
    species: species.keys().sorted(),
    flights: Set.of(strips.map(strip => strip.flight)).size,
  }
}

fn samples_in(zone: Name, block: Block, strips: [Strip]) -> List<Sample> {
  // No strip is left out, however little was seen on it.
  claim succeeds == every strip in strips { strip.zone != zone or block.flights.has(strip.flight) }
  claim if succeeds { result.size == strips.count(strip => strip.zone == zone) }

  var samples = List<Sample>()
  for strip in strips {
    if strip.zone == zone { samples.push(sample(strip, block.flight(strip.flight))) }
  }

  samples
}

fn sample(strip: Strip, flight: Flight) -> Sample {
  // The ground is that of both sides, whether or not anything was seen.
  claim result.searched
    == ground.searched(strip.pass, flight, :left) + ground.searched(strip.pass, flight, :right)

  var by_species = Map<Name, List<Herd>>()
  for _, seen in strip.sightings {
    observer = flight.seat(seen.side).observer
    by_species.get_or_insert(seen.species, [])
      .push(Herd { observer, spoken: seen.spoken, photo: seen.photo })
  }

  Sample { searched: strip.searched(flight), herds: by_species }
}

pub fn Sample.herds_of(self, species: Name) -> [Herd] {
  if @herds.get(species) is some(found) { found } else { [] }
}

pub fn Zone.searched(self) -> Int { @samples.sum(each => each.searched) }

// A strip that was blind throughout says nothing about the zone, so it isn't counted.
pub fn Zone.strip_count(self) -> Int { @samples.count(each => each.searched > 0) }
