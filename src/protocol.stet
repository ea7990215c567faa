// Parses a line into a request. What a line may be depends on where the caller is in the dialogue.
import ./block { Flight, Intent, Seat }
import ./census { Census }
import ./dialogue { Place, Step, Visit }
import ./ground { BlindPeriod }
import ./refusal { Refusal }
import ./state { StripKey }
import ./strip { Sighting, Track }
import ./values { Area, Feet, Name, Photographed, Side, read_name, read_time }

pub type Request = quit | query(Query) | command(Command) | close(Name)

pub type Query =
  | help
  | blocks
  | censuses
  | use_block(Name)
  | show_block(Name)
  | show_strip(StripKey)
  | begin_strip(StripKey)
  | fix_strip(StripKey)
  | report(Name)
  | total(Name)
  | compare(earlier: Name, later: Name)

pub type Command =
  | new_block(Name)
  | in_block(block: Name, BlockCommand)
  | new_strip(StripKey, Track)
  | answer(Visit, Step, Answer)
  | census(Intent, name: Name, census: Census)
  | drop_census(Name)

pub type BlockCommand =
  | zone(Intent, name: Name, area: Area)
  | drop_zone(Name)
  | flight(Intent, name: Name, flight: Flight)
  | drop_strip(Name)
  | photo(strip: Name, sighting: Int, count: Photographed?)
  | reopen

pub type Answer =
  | track(Track)
  | heights(List<Feet>)
  | blind(BlindPeriod)
  | remove_blind(BlindPeriod)
  | sighting(Sighting)
  | remove_sighting(Int)
  | sign_off(Side)
  | done

// The answer is one that its question takes.
pub spec fn is_in_turn(step: Step, answer: Answer) -> Bool {
  match answer {
    :track(_) => step is :track
    :heights(_) => step is :heights
    :blind(_) | :remove_blind(_) => step is :blind
    :sighting(_) | :remove_sighting(_) | :sign_off(_) => step is :sightings
    :done => true
  }
}

pub const track_form = "ZONE FLIGHT KM M:SS"
pub const blind_form = "left|right M:SS M:SS"
pub const sighting_form = "left|right M:SS SPECIES COUNT [photo COUNT]"
const photo_form = "photo STRIP SIGHTING COUNT"
pub const zone_form = "zone NAME KM2"
pub const flight_form = "flight NAME FEET LEFT-OBSERVER METERS RIGHT-OBSERVER METERS"
const census_form = "census NAME BLOCK|CENSUS ..."

pub const help = """
  new BLOCK, use BLOCK, blocks  start a survey block, go on with one, or list them
  {zone_form}                 add a part of the block, with its area
  {flight_form}
                                add a crew, and the width that each sees from that height
  strip NAME                    go through a new strip, a question at a time
    done, leave                 move to the next question, or back to the block
    done left, done right       after the sightings, sign off just that side
    remove SIDE M:SS M:SS       take back a blind period
    remove SIGHTING             take back a sighting, by its number
  {photo_form}    give a herd's count from a photograph, or none to take it back
  fix strip NAME                go through a strip again, to correct or finish it
  fix zone ..., fix flight ...  correct a zone or a flight
  drop zone NAME, drop strip NAME
  show, show STRIP              list what has been entered
  close, report                 close the block and get its report, or see that again
  reopen                        add a flight to a closed block, or correct it
  {census_form}  count blocks together, with any censuses that list only blocks
  fix census NAME BLOCK|CENSUS ...
                                replace its list, which shows in every census that lists it
  drop census NAME, censuses    remove a census but not what it lists, or list them all
  total NAME                    add up a census's closed blocks, or take one block alone
  compare OLD NEW               say whether numbers have changed between two of those
  help, quit
  """

// Capitals and extra spaces make no difference.
pub fn parse(place: Place, line: [u8]) -> Request {
  // An answer goes to the strip that was asked about, even if it's a new strip's first.
  claim if succeeds and result is :command(:answer(visit, step, answer)) {
    place == :strip(visit, step) and is_in_turn(step, answer)
  }

  claim if succeeds and result is :command(:new_strip(key, _)) { place == :new_strip(key) }

  text = line.utf8_lossy().lower_ascii()
  words = text.words().list()
  match (place, words[..]) {
    (_, ["quit"]) => :quit
    (_, ["help"]) => :query(:help)
    (_, ["blocks"]) => :query(:blocks)
    (:new_strip(key), ["show"]) => :query(:show_strip(key))
    (:new_strip(key), ["leave"]) => :query(:use_block(key.0))
    (:new_strip(key), _) => :command(:new_strip(key, parse_track(words)))
    (:strip(visit, _), ["show"]) => :query(:show_strip(visit.id.key))
    (:strip(visit, _), ["leave"]) => :query(:use_block(visit.id.key.0))
    (:strip(visit, step), _) => :command(:answer(visit, step, parse_answer(step, words)))
    (_, ["new", name]) => :command(:new_block(read_name(name)))
    (_, ["use", name]) => :query(:use_block(read_name(name)))
    (_, ["censuses"]) => :query(:censuses)
    (_, ["census", ..]) => :command(parse_census(:add, words[1..]))
    (_, ["fix", "census", ..]) => :command(parse_census(:fix, words[2..]))
    (_, ["drop", "census", name]) => :command(:drop_census(read_name(name)))
    (_, ["drop", "census", ..]) => fail expected("drop census NAME")
    (_, ["total", name]) => :query(:total(read_name(name)))
    (_, ["total", ..]) => fail expected("total NAME")
    (_, ["compare", earlier, later]) => :query(:compare(read_name(earlier), read_name(later)))
    (_, ["compare", ..]) => fail expected("compare OLD NEW")
    (:lobby, _) => fail unknown_command()
    (:block(block), ["show"]) => :query(:show_block(block))
    (:block(block), ["show", name]) => :query(:show_strip((block, read_name(name))))
    (:block(block), ["strip", name]) => :query(:begin_strip((block, read_name(name))))
    (:block(block), ["fix", "strip", name]) => :query(:fix_strip((block, read_name(name))))
    (:block(block), ["close"]) => :close(block)
    (:block(block), ["report"]) => :query(:report(block))
    (:block(block), _) => :command(:in_block(block, parse_block_command(words)))
  }
}

fn parse_census(intent: Intent, words: [Str]) -> Command {
  [first, ..] = words else fail expected(census_form)
  name = read_name(first)
  :census(intent, name, Census(name, words[1..].map(word => read_name(word))))
}

fn parse_block_command(words: [Str]) -> BlockCommand {
  match words {
    ["zone", ..] => parse_zone(:add, words[1..])
    ["flight", ..] => parse_flight(:add, words[1..])
    ["fix", "zone", ..] => parse_zone(:fix, words[2..])
    ["fix", "flight", ..] => parse_flight(:fix, words[2..])
    ["drop", "zone", name] => :drop_zone(read_name(name))
    ["drop", "strip", name] => :drop_strip(read_name(name))
    ["reopen"] => :reopen
    ["photo", ..] => parse_photo(words[1..])
    else => fail unknown_command()
  }
}

fn parse_zone(intent: Intent, words: [Str]) -> BlockCommand {
  [name, area] = words else fail expected(zone_form)
  :zone(intent, read_name(name), values.read_area(area))
}

fn parse_flight(intent: Intent, words: [Str]) -> BlockCommand {
  [name, height, left, left_width, right, right_width] = words else fail expected(flight_form)
  :flight(intent, read_name(name), Flight {
    calibration_height: values.read_feet(height),
    left: Seat { observer: read_name(left), width: values.read_width(left_width) },
    right: Seat { observer: read_name(right), width: values.read_width(right_width) },
  })
}

fn parse_photo(words: [Str]) -> BlockCommand {
  [strip, number, count] = words else fail expected(photo_form)
  photo: Photographed? = if count == "none" { none } else { values.read_photographed(count) }
  :photo(read_name(strip), read_sighting_number(number), photo)
}

fn parse_answer(step: Step, words: [Str]) -> Answer {
  match (step, words) {
    (_, ["done"]) => :done
    (:track, _) => :track(parse_track(words))
    (:heights, _) => :heights(words.map(word => values.read_feet(word)))
    (:blind, ["remove", ..]) => :remove_blind(parse_blind_period(words[1..]))
    (:blind, _) => :blind(parse_blind_period(words))
    (:sightings, ["remove", number]) => :remove_sighting(read_sighting_number(number))
    (:sightings, ["done", side]) => :sign_off(values.read_side(side))
    (:sightings, _) => :sighting(parse_sighting(words))
  }
}

fn parse_track(words: [Str]) -> Track {
  [zone, flight, length, time] = words else fail expected(track_form)
  duration = read_time(time)
  if duration == 0 { fail Refusal(:invalid, "A strip takes at least a second.") }
  Track {
    zone: read_name(zone),
    flight: read_name(flight),
    length: values.read_length(length),
    duration,
  }
}

fn parse_blind_period(words: [Str]) -> BlindPeriod {
  [side, start, end] = words else fail expected("{blind_form}, or done")
  (from, to) = (read_time(start), read_time(end))
  if to <= from {
    fail Refusal(:invalid, "A blind period has to end after it begins.")
  }

  BlindPeriod { side: values.read_side(side), from, to }
}

fn parse_sighting(words: [Str]) -> Sighting {
  photo: Photographed? = match words {
    [_, _, _, _] => none
    [_, _, _, _, "photo", count] => values.read_photographed(count)
    else => fail expected("{sighting_form}, or done")
  }

  Sighting {
    side: values.read_side(words[0]),
    time: read_time(words[1]),
    species: read_name(words[2]),
    spoken: values.read_spoken(words[3]),
    photo,
  }
}

fn read_sighting_number(word: Str) -> Int {
  word.parse_digits(10) else fail Refusal(:invalid, "Name a sighting by its number.")
}

fn expected(form: Str) -> Refusal { Refusal(:invalid, "Expected: {form}") }

fn unknown_command() -> Refusal {
  Refusal(:unknown, "That isn't a command here. Send help for the list.")
}
