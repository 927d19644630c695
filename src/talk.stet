// Handles one terminal. A command gets its reply only once it's safely on disk.
import error
import net
import system
import tasks
import server/listener
import server/rules
import server/saved_state
import ./commands
import ./kitchen { database, Kitchen }
import ./memory
import ./protocol { Command, Query }
import ./queries
import ./refusal { Refusal }
import ./timekeeper { ThisStart }

const max_line_size = 2_048

// A terminal stays open for a whole shift, and a cook may be called away in the middle of a line.
// Any number of batches may have gone out, so only the server's memory limits a recall or a reply.
pub const options: listener.Options = listener.Options {
  idle_timeout: 12h,
  request_read_timeout: 10m,
  shutdown_timeout: 4s,
  limits: tasks.Limits { cpu: :per_slice(10s), memory: system.no_limit },
}

pub fn handle_connection(edit connection: listener.Connection) {
  send(edit connection, "OK Field Kitchen Batch Clock. Type HELP for the commands")
  var has_sent_command = false
  loop {
    connection.mark_idle()  // A shutdown doesn't wait for a connection that is between requests.
    line = connection.read_line(max_line_size)
    if line.trim().is_empty() { continue }

    reply = respond(line) catch e {
      match e {
        // A cook may mistype, but a client that begins this way may be speaking another protocol,
        // and its later lines mustn't run as commands.
        Refusal(:unknown_command | :not_text) if not has_sent_command =>
          return send(edit connection, "ERR unknown: that isn't a command. Connect again")
        Refusal(refusal) => "ERR {refusal.message()}"
        memory.Full(full) => report_unsaved("{full}", had_no_effect: true)
        error.Error(failure) => report_unsaved("{failure}", failure.had_no_effect())
      }
    }

    has_sent_command = true
    send(edit connection, reply else return send(edit connection, "OK goodbye"))
  }
}

fn send(edit connection: listener.Connection, take reply: Text) { connection.send(to_wire(reply)) }

// A bare terminal needs the carriage returns. This takes the reply so that just one copy of it is
// held while a terminal reads.
fn to_wire(take reply: Text) -> Text {
  var wire = ""
  wire.reserve(reply.size + reply.count("\n") + 2)
  for line in reply.split('\n') { wire.add("{line}\r\n") }
  wire
}

pub fn send_goodbye(socket: net.Conn, reason: listener.EndReason) {
  match reason {
    :full => _ = Net.write(socket, "ERR busy: too many terminals are connected\r\n")
    :too_long => _ = Net.write(socket, "ERR long: that line is too long. Connect again\r\n")
    :draining | :idle | :stopped(_) | :closed | :aborted => {}
  }
}

// Returns none if the cook is leaving.
fn respond(line: [u8]) -> Text? {
  // A report is made from the kitchen just as it's saved, so a mark that it shows is there to stay.
  claim before queries.run(shown, _, _, _) {
    last saved_state.Database<Kitchen>.state returned saved and identical(saved.value, shown)
  }

  match protocol.parse(line.utf8() else fail Refusal.not_text) {
    :command(command) => carry_out(command)
    :query(query) => answer(query)
    :quit => none
  }
}

fn answer(query: Query) -> Text {
  timekeeper.save_due_marks()
  reached = timekeeper.now()
  saved = database.state()
  queries.run(saved, query, ThisStart.number(), max(saved.now, reached))
}

fn carry_out(command: Command) -> Text {
  commands.prepare(command, () => timekeeper.save_due_marks())
  (start, reached) = (ThisStart.number(), timekeeper.now())

  // The change checks this too, but its refusal is given only if the time can be saved.
  commands.check_turn(command, database.state().is_waiting(start, reached))

  allowance = memory.allowance_for(command)
  database.change(rules.no_caller(), (kitchen, tx) => {
    wall = tx.now
    allowance.enforce(
      edit kitchen,
      edit tx,
      draft => commands.run(edit draft, command, start, wall, reached),
    )
  })
}

fn report_unsaved(cause: LogLine, had_no_effect: Bool) -> Text {
  Log.line("can't save a change: {cause}")
  if had_no_effect {
    "ERR unsaved: the server can't save, so nothing was recorded"
  } else {
    "ERR unsure: this may or may not have been recorded, so look before you repeat it"
  }
}
