// Handles one connection. A line that changes anything is confirmed only once it's on disk.
import cores
import error
import net
import server/listener
import server/rules
import server/saved_state
import ./commands
import ./dialogue { Place, Reply }
import ./protocol { Query }
import ./queries
import ./refusal { Refusal }
import ./state { State, database }

const max_line_size = 4_096

pub const options: listener.Options = listener.Options {
  idle_timeout: 30m,  // Callers stop to replay a recording or to count a photograph.
  request_read_timeout: 5m,
  shutdown_timeout: 4s,
  files_per_connection: 0,
}

pub fn handle_connection(edit connection: listener.Connection) {
  var place = Place.lobby, has_sent_command = false, line_number = 0
  connection.send("OK Wildlife flight count debrief.\n")
  loop {
    connection.send(dialogue.prompt(database.state(), place))
    connection.mark_idle()  // A shutdown doesn't wait for a connection that is between requests.
    line = connection.read_line(max_line_size)
    line_number += 1
    if line.trim().is_empty() { continue }

    reply = (respond(place, line) else return connection.send("BYE Safe flying.\n")) catch e {
      match e {
        // A stranger may be speaking another protocol, so its later lines mustn't run as commands.
        Refusal(refused) if refused.kind is :unknown and not has_sent_command =>
          return connection.send("BYE Begin with new NAME, use NAME, blocks or help.\n")
        Refusal(refused) => {
          // Look first, or a quick answer to the refusal could pass for a pasted line.
          was_pasted = has_more_waiting(edit connection)
          connection.send("ERR {refused.kind.name} {refused.explanation}\n")
          if was_pasted {
            return connection.send(
              "BYE Line {line_number} was refused, and nothing after it was taken.\n"
            )
          }
        }
        // Lines that were sent ahead mustn't run as if this one had been saved.
        error.Error(failure) => {
          Log.line("can't save a change: {failure}")
          return connection.send("BYE {describe_failed_save(failure)}\n")
        }
        listener.EndReason(reason) => fail reason
      }

      continue
    }

    has_sent_command = true
    connection.send(reply.lines())
    if reply.next is some(next) { place = next }
  }
}

// Whether anything but blank space has arrived, even if it's still in the socket. It consumes
// nothing, and doesn't wait for more.
fn has_more_waiting(edit connection: listener.Connection) -> Bool {
  var blanks = 0
  while connection.buffered()[blanks..].trim().is_empty() {
    if Net.peek(connection.socket) is :quiet { return false }
    blanks = connection.buffered_size()
    connection.fill_buffer() catch :closed { return false }
  }

  true
}

// Returns none if the caller has quit.
fn respond(place: Place, line: [u8]) -> Reply? {
  // A line that changes anything gets a reply only if the store has said that it's saved.
  claim if succeeds
      and protocol.parse(place, line) returns request
      and request is :command(_) | :close(_) {
    saved_state.Database.change returned _
  }

  match protocol.parse(place, line) {
    :quit => none
    :query(query) => answer(database.state(), query)
    :command(command) =>
      database.change(rules.no_caller(), (state, _) => commands.run(edit state, command))
    // The report is worked out after the change, so that other writers don't wait for it. It's
    // from the state that this change left, since another caller may have reopened the block since.
    :close(block) => {
      closed = database.change(rules.no_caller(), (state, _) => {
        state.close_block(block)
        copy state
      })

      answer(closed, :report(block))
    }
  }
}

// Other callers are served while a long answer is worked out.
fn answer(state: State, query: Query) -> Reply {
  cores.compute(() => queries.run(state, query)) else fail listener.EndReason.aborted
}

fn describe_failed_save(failure: error.Error) -> Str {
  if failure.had_no_effect() { return "That line couldn't be saved. Call again later." }
  "That line may not have been saved. Call again, and check before you repeat it."
}

pub fn send_goodbye(socket: net.Conn, reason: listener.EndReason) {
  message = match reason {
    :full => "The server is busy. Call again later."
    :idle => "You've been silent for too long. What was confirmed is saved."
    :draining => "The server is stopping. What was confirmed is saved."
    :too_long => "That line is too long."
    :stopped(_) | :closed | :aborted => return
  }

  _ = Net.write(socket, "BYE {message}\n")
}
