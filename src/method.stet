// README.md's formulas, written plainly over the strips as they were entered. Only claims use
// these. They share no code with what they check, so that one slip can't change both.
import ./block { Block, Flight }
import ./ground
import ./herds { PhotographedGuess, Herd }
import ./strip { Sighting, Strip }
import ./values { Area, Name }

pub spec fn was_seen(species: Name, strips: [Strip]) -> Bool {
  any strip in strips {
    any _, seen in strip.sightings { seen.species == species }
  }
}

pub spec fn strips_in(zone: Name, strips: [Strip]) -> [Strip] {
  strips.filter(strip => strip.zone == zone)
}

// The ground on both sides, whether or not anything was seen.
pub spec fn ground_of(strip: Strip, block: Block) -> Int {
  flight = block.flights.get(strip.flight) else return 0
  ground.side_area(strip.pass, flight, :left) + ground.side_area(strip.pass, flight, :right)
}

pub spec fn herds_on(strip: Strip, block: Block, species: Name) -> [Herd] {
  flight = block.flights.get(strip.flight) else return []
  as_herds(strip.sightings.values(), flight, species)
}

// Each sighting of the species is one herd, with its own photograph and its side's observer.
pub spec fn as_herds(sightings: [Sighting], flight: Flight, species: Name) -> [Herd] {
  sightings.filter(seen => seen.species == species).map(seen => Herd {
    observer: if seen.side is :left { flight.left.observer } else { flight.right.observer },
    spoken: seen.spoken,
    photo: seen.photo,
  })
}

// A photograph of nothing never counts as a herd seen.
pub spec fn sightings(herds: [Herd]) -> Int {
  herds.count(herd => (herd.photo else herd.spoken) >= 1)
}

// ## Corrections

// The observer's large herds that were both guessed and photographed.
pub spec fn photographed_guesses(herds: [Herd], observer: Name) -> [PhotographedGuess] {
  herds
    .filter(herd => herd.observer == observer and herd.spoken > 10 and herd.photo is not none)
    .map(herd => PhotographedGuess { spoken: herd.spoken, photographed: herd.photo else 0 })
}

// Halves are rounded up.
pub spec fn nearest(top: Int, bottom: Int) -> Int {
  if bottom <= 0 { 0 } else { (2 * top + bottom) / (2 * bottom) }
}

// What a herd counts as, where `all` is the block's herds of its species.
pub spec fn animals(herd: Herd, all: [Herd]) -> Int {
  if herd.photo is some(count) { return count }
  known = photographed_guesses(all, herd.observer)
  if herd.spoken <= 10 or known.count(other => other.photographed >= 1) < 3 { return herd.spoken }
  nearest(herd.spoken * known.sum(other => other.photographed), known.sum(other => other.spoken))
}

// ## Populations

pub spec fn herds_in(strips: [Strip], block: Block, species: Name) -> [Herd] {
  strips.flat_map(strip => herds_on(strip, block, species))
}

// The block's herds of a species, zone by zone.
pub spec fn all_herds(block: Block, strips: [Strip], species: Name) -> [Herd] {
  block.zones.entry_list().flat_map(zone => herds_in(strips_in(zone.key, strips), block, species))
}

pub spec fn animals_in(zone: Name, block: Block, strips: [Strip], species: Name) -> Int {
  all = all_herds(block, strips, species)
  strips_in(zone, strips)
    .sum(strip => herds_on(strip, block, species).sum(herd => animals(herd, all)))
}

pub spec fn ground_in(zone: Name, block: Block, strips: [Strip]) -> Int {
  strips_in(zone, strips).sum(strip => ground_of(strip, block))
}

// Both sides' clear seconds, added together, are at least a tenth of twice its duration.
pub spec fn counts_toward_five(strip: Strip) -> Bool {
  clear = ground.seconds_seeing(strip.pass, :left) + ground.seconds_seeing(strip.pass, :right)
  10 * clear >= 2 * strip.pass.duration
}

pub spec fn has_enough_strips(block: Block, strips: [Strip]) -> Bool {
  every zone, _ in block.zones {
    strips_in(zone, strips).count(strip => counts_toward_five(strip)) >= 5
  }
}

// A zone with no searched ground adds nothing.
pub spec fn population(block: Block, strips: [Strip], species: Name) -> Int {
  block.zones.entry_list().sum(zone => {
    nearest(
      animals_in(zone.key, block, strips, species) * zone.value,
      ground_in(zone.key, block, strips),
    )
  })
}

// Going zone by zone loses no sighting and repeats none, if every strip is in one of the zones.
pub proof fn each_sighting_is_one_herd(block: Block, strips: [Strip], species: Name) {
  require every strip in strips {
    block.zones.has(strip.zone) and block.flights.has(strip.flight)
  }

  claim all_herds(block, strips, species).size
    == strips.sum(strip => strip.sightings.values().count(seen => seen.species == species))

  zones = block.zones.entry_list()
  by_zones(zones, strips, block, species)

  // No two zones have the same name, so each strip's herds come up once.
  prove every strip in strips { zones.count(zone => zone.key == strip.zone) == 1 }
}

// A strip's herds come up once for each zone that has its zone's name.
proof fn by_zones(zones: [MapEntry<Name, Area>], strips: [Strip], block: Block, species: Name) {
  claim zones.flat_map(zone => herds_in(strips_in(zone.key, strips), block, species)).size
    == strips.sum(
      strip => zones.count(zone => zone.key == strip.zone) * herds_on(strip, block, species).size
    )
}
