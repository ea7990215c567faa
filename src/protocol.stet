// Parses a line into a request. What a line may be depends on where the caller is in the dialogue.
import ./block { Flight, Intent, Seat }
import ./dialogue { Place }
import ./refusal { Refusal }
import ./values { Area, Name, read_area, read_feet, read_name, read_width }

pub type Request = quit | query(Query) | command(Command)

pub type Query = help | blocks | use_block(Name) | show_block(Name)

pub type Command = new_block(Name) | in_block(block: Name, BlockCommand)

pub type BlockCommand =
  | zone(Intent, name: Name, area: Area)
  | drop_zone(Name)
  | flight(Intent, name: Name, flight: Flight)

pub const zone_form = "zone NAME KM2"
pub const flight_form = "flight NAME FEET LEFT-OBSERVER METERS RIGHT-OBSERVER METERS"

pub const help = """
  new BLOCK, use BLOCK, blocks  start a survey block, go on with one, or list them
  {zone_form}                 add a part of the block, with its area
  {flight_form}
                                add a crew, and the width that each sees from that height
  fix zone ..., fix flight ...  correct one
  drop zone NAME                remove one
  show                          list what the block holds
  help, quit
  """

// Capitals and extra spaces make no difference.
pub fn parse(place: Place, line: [u8]) -> Request {
  text = line.utf8_lossy().lower_ascii()
  words = text.words().list()
  match (place, words[..]) {
    (_, ["quit"]) => :quit
    (_, ["help"]) => :query(:help)
    (_, ["blocks"]) => :query(:blocks)
    (_, ["new", name]) => :command(:new_block(read_name(name)))
    (_, ["use", name]) => :query(:use_block(read_name(name)))
    (:lobby, _) => fail unknown_command()
    (:block(block), ["show"]) => :query(:show_block(block))
    (:block(block), _) => :command(:in_block(block, parse_block_command(words)))
  }
}

fn parse_block_command(words: [Str]) -> BlockCommand {
  match words {
    ["zone", ..] => parse_zone(:add, words[1..])
    ["flight", ..] => parse_flight(:add, words[1..])
    ["fix", "zone", ..] => parse_zone(:fix, words[2..])
    ["fix", "flight", ..] => parse_flight(:fix, words[2..])
    ["drop", "zone", name] => :drop_zone(read_name(name))
    else => fail unknown_command()
  }
}

fn parse_zone(intent: Intent, words: [Str]) -> BlockCommand {
  [name, area] = words else fail expected(zone_form)
  :zone(intent, read_name(name), read_area(area))
}

fn parse_flight(intent: Intent, words: [Str]) -> BlockCommand {
  [name, height, left, left_width, right, right_width] = words else fail expected(flight_form)
  :flight(intent, read_name(name), Flight {
    calibration_height: read_feet(height),
    left: Seat { observer: read_name(left), width: read_width(left_width) },
    right: Seat { observer: read_name(right), width: read_width(right_width) },
  })
}

fn expected(form: Str) -> Refusal { Refusal(:invalid, "Expected: {form}") }

fn unknown_command() -> Refusal {
  Refusal(:unknown, "That isn't a command here. Send help for the list.")
}
