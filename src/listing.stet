// Describes what has been entered, so that a caller can check it against their notes.
import ./block { Block, Flight }
import ./ground { BlindPeriod }
import ./strip { Sighting, Strip }
import ./values { Name, Side, show_area, show_length, show_time }

// The speed is there to expose a slip in the length or the time.
pub fn track(strip: Strip) -> Text {
  pass = strip.pass
  km_per_hour = F64(pass.length) / F64(pass.duration) * 3.6
  "zone {strip.zone}, flight {strip.flight}, {show_length(pass.length)}"
    + " in {show_time(pass.duration)} ({km_per_hour.to_fixed(0)} km/h)"
}

pub fn blind_period(period: BlindPeriod) -> Text {
  "{period.side.name} blind from {show_time(period.from)} to {show_time(period.to)}"
}

pub fn sighting(number: Int, seen: Sighting) -> Text {
  count: Text = if seen.photo is some(photo) {
    "{photo} {seen.species} by photograph, in place of {seen.spoken}"
  } else {
    "{seen.spoken} {seen.species}"
  }

  "sighting {number}: {seen.side.name} at {show_time(seen.time)}, {count}"
}

pub fn side(which: Side, flight: Flight) -> Text {
  "the {which.name} side ({flight.seat(which).observer})"
}

pub fn strip_summary(name: Name, strip: Strip, block: Block) -> Text {
  heading = "strip {name}: zone {strip.zone}"
  flight = block.flight(strip.flight)
  if strip.awaited_side() is some(awaited) {
    return "{heading}, unfinished, awaiting {side(awaited, flight)}"
  }

  if not strip.is_finished() { return "{heading}, unfinished" }
  "{heading}, {show_area(strip.searched(flight))} searched, "
    + strip.sightings.size.with_noun("sighting", "sightings")
}

pub fn strip_details(strip: Strip) -> List<Text> {
  var lines: List<Text> = [track(strip)]
  if not strip.pass.heights.is_empty() {
    lines.push("heights {strip.pass.heights.map(feet => "{feet}").join(" ")} ft")
  }

  for period in strip.pass.blind { lines.push(blind_period(period)) }
  for number, seen in strip.sightings { lines.push(sighting(number, seen)) }
  lines
}
