// Handles one connection. A change gets its reply only once it's on disk.
import error
import net
import server/listener
import server/rules
import ./commands
import ./garages { Garages }
import ./lines
import ./posts { Word }
import ./protocol { Command }
import ./rejection { Rejection }
import ./state { database }

const max_line_size = 1024
const batch_size = 32 << 10  // A long listing is sent in batches of about this many bytes.

pub const options: listener.Options = listener.Options {
  idle_timeout: 5m,
  request_read_timeout: 5m,  // Someone may be typing it.
  shutdown_timeout: 4s,
  files_per_connection: 0,
  memory_per_connection: 4 * batch_size,
}

data Session { garage: Word? = none }

pub fn handle_connection(edit connection: listener.Connection, garages: Garages) {
  var session = Session {}
  loop {
    connection.mark_idle()  // A shutdown doesn't wait for a connection that is between requests.
    line = connection.read_line(max_line_size)
    if line.trim().is_empty() { continue }

    session.respond(edit connection, garages, line) catch Rejection(reason) {
      connection.send(reason.line())
      if session.is_ended_by(reason) { return }
    }
  }
}

// A stranger who sends nonsense may be speaking another protocol, but a mechanic has made a typo.
fn Session.is_ended_by(self, reason: Rejection) -> Bool {
  reason is :bad_token or (@garage is none and reason is :unknown | :encoding)
}

fn Session.respond(edit self, edit connection: listener.Connection, garages: Garages, line: [u8]) {
  match protocol.parse(line) {
    :login(token) => {
      garage = garages.identify(connection.socket, token)
      @garage = garage
      connection.idle_timeout = forever  // TCP keepalive drops a dead one.
      connection.send("OK {garage}\n")
    }
    :board => {
      var batch = ""
      lines.board(database.state().floor, text => queue_line(edit connection, edit batch, text))
      connection.send("{batch}OK\n")
    }
    :command(command) => connection.send("{save(@signed_in_garage(), command)}\n")
  }
}

fn Session.signed_in_garage(self) -> Word { @garage else fail Rejection.login }

// Adds a line to the batch, and sends the batch if that fills it.
fn queue_line(edit connection: listener.Connection, edit batch: Text, line: Str) {
  batch.add("{line}\n")
  if batch.size >= batch_size { connection.send(replace(edit batch, "")) }
}

// Runs a command as one change, and returns its reply.
fn save(garage: Word, command: Command) -> Text fails Rejection {
  database.change(rules.no_caller(), (state, _) => {
    commands.run(edit state.floor, garage, command)
  }) catch error.Error(failure) {
    Log.line("can't save a change: {failure}")
    fail if failure.had_no_effect() { Rejection.later } else { Rejection.unsure }
  }
}

// The listener calls this whenever a connection ends, unless handle_connection returned normally.
pub fn send_goodbye(socket: net.Conn, reason: listener.EndReason) {
  match reason {
    :full => _ = Net.write(socket, "BYE the server is full\n")
    :draining => _ = Net.write(socket, "BYE the server is stopping\n")
    :idle => _ = Net.write(socket, "BYE you were silent for too long\n")
    :too_long => _ = Net.write(socket, "BYE that line is too long\n")
    :stopped(_) | :closed | :aborted => {}
  }
}
