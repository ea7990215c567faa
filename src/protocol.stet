// Parses a line into a request. What a line may be depends on where the caller is in the dialogue.
import ./dialogue { Place }
import ./refusal { Refusal }
import ./values { Name, read_name }

pub type Request = quit | query(Query) | command(Command)

pub type Query = help | blocks | use_block(Name)

pub type Command = new_block(Name)

// Capitals and extra spaces make no difference.
pub fn parse(_place: Place, line: [u8]) -> Request {
  text = line.utf8_lossy().lower_ascii()
  match text.words().list()[..] {
    ["quit"] => :quit
    ["help"] => :query(:help)
    ["blocks"] => :query(:blocks)
    ["new", name] => :command(:new_block(read_name(name)))
    ["use", name] => :query(:use_block(read_name(name)))
    else => fail Refusal(:unknown, "That isn't a command here. Send help for the list.")
  }
}

pub const help = """
  new BLOCK                   start a survey block
  use BLOCK                   go on with one
  blocks                      list them
  help, quit
  """
