// A survey block, apart from its strips: the zones that it's divided into, and the flights over it.
import ./refusal { Refusal, no_such }
import ./values { Area, Feet, Name, Side, Width }

const max_zones = 50
const max_flights = 200
const max_species = 200

// An observer, and the width of ground between their markers at the flight's calibration height.
pub data Seat { observer: Name, width: Width }

pub data Flight { calibration_height: Feet, left: Seat, right: Seat }

pub data Block {
  is_closed: Bool = false,
  zones: Map<Name, Area> = Map(),
  flights: Map<Name, Flight> = Map(),
  species: Set<Name> = Set(),  // Every name that has been entered, even if it was then removed.
  strips_begun: Int = 0,       // It counts those that were dropped too.
}

// Replacing something takes a different command from adding it. Otherwise a name that's used again
// by mistake would change the strips that have been entered under it.
pub type Intent = add | fix

pub fn Block.status(self) -> Str {
  if @is_closed { "closed" } else { "open" }
}

pub fn Block.flight(self, name: Name) -> Flight {
  @flights.get(name) else fail no_such("flight", name)
}

pub fn Block.check_has_zone(self, name: Name) {
  if not @zones.has(name) { fail no_such("zone", name) }
}

pub fn Block.check_has_flight(self, name: Name) {
  if not @flights.has(name) { fail no_such("flight", name) }
}

pub fn Block.set_zone(edit self, intent: Intent, name: Name, area: Area) {
  match intent {
    :add => check_addition("zone", name, @zones.has(name), @zones.size, max_zones)
    :fix => @check_has_zone(name)
  }

  @zones[name] = area
}

pub fn Block.remove_zone(edit self, name: Name) {
  @check_has_zone(name)
  @zones.retain((zone, _) => zone != name)
}

pub fn Block.set_flight(edit self, intent: Intent, name: Name, flight: Flight) {
  match intent {
    :add => check_addition("flight", name, @flights.has(name), @flights.size, max_flights)
    :fix => @check_has_flight(name)
  }

  @flights[name] = flight
}

pub fn Block.add_species(edit self, name: Name) {
  if @species.size >= max_species { fail Refusal(:full, "A block holds {max_species} species.") }
  @species.add(name)
}

fn check_addition(noun: Str, name: Name, exists: Bool, count: Int, limit: Int) {
  if exists {
    fail Refusal(:conflict, "There's a {noun} {name} already. To change it: fix {noun} {name}")
  }

  if count >= limit { fail Refusal(:full, "A block holds {limit} {noun}s.") }
}

pub fn Flight.seat(self, side: Side) -> Seat {
  match side {
    :left => @left
    :right => @right
  }
}

pub fn Flight.describe(self) -> Text {
  "at {@calibration_height} ft, {@left.observer} sees {@left.width} m on the left"
    + " and {@right.observer} {@right.width} m on the right"
}
