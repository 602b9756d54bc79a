// Handles one connection. A change gets its reply only once it's on disk.
import error
import net
import server/listener
import server/rate
import server/rules
import ./commands
import ./floor { Floor }
import ./garages { Garages }
import ./lines
import ./posts { Word }
import ./protocol { Command, Listing }
import ./rejection { Rejection }
import ./state { database }

const max_line_size = 1024
const batch_size = 32 << 10  // A long listing is sent in batches of about this many bytes.

// On a full floor, a change or a listing takes tens of milliseconds, which nobody else can use.
const changes_per_garage = rate.Rate { name: "changes", n: 5, per: 1s, burst: 300 }
const listings_per_address = rate.Rate { name: "listings", n: 5, per: 1s, burst: 100 }

pub const options: listener.Options = listener.Options {
  idle_timeout: 5m,
  request_read_timeout: 5m,  // Someone may be typing it.
  shutdown_timeout: 4s,
  max_per_address: 16,  // This applies only once three quarters of the places are taken.
  files_per_connection: 0,
  memory_per_connection: 4 * batch_size,
}

data Session {
  garage: Word? = none,
  has_quit: Bool = false,
  seen: Int? = none,  // for a watcher, the number of the last event that it has been sent
}

pub fn handle_connection(edit connection: listener.Connection, garages: Garages) {
  // Rule 9: A command runs only for a garage whose token, of 16 bytes or more, was given on this
  // connection. That's the one in the latest LOGIN that was accepted.
  claim before save(garage, _) { is_signed_in_as(garage) }

  // Once a garage has signed in, no line is carried out after a LOGIN that's refused.
  claim before Session.respond { not has_refused_second_login() }

  var session = Session {}
  while not session.has_quit {
    invariant if session.garage is some(garage) { is_signed_in_as(garage) }
    invariant not has_refused_second_login()

    line = session.next_line(edit connection)
    if line.trim().is_empty() { continue }

    session.respond(edit connection, garages, line) catch Rejection(reason) {
      connection.send(reason.line())
      if session.is_ended_by(line, reason) { return }
    }
  }
}

spec fn is_signed_in_as(garage: Word) -> Bool {
  (any Garages.identify(token: given) returned named { named == garage and given.size >= 16 })
    and if last Garages.identify returned named { named == garage }
}

spec fn has_refused_second_login() -> Bool {
  any Session.respond(session, _, _, line) failed _ {
    session.garage is not none and protocol.is_login_attempt(line)
  }
}

// Waits for the client's next line, and keeps a watcher up to date in the meantime.
fn Session.next_line(edit self, edit connection: listener.Connection) -> List<u8> {
  while @seen is some(earlier) {
    seen = send_news(edit connection, database.state().floor, earlier)
    @seen = seen
    more = database.watch(state => state.floor.news.latest > seen) catch _ {
      fail listener.EndReason.aborted
    }

    connection.mark_idle()
    return connection.read_line_or(max_line_size, more.key, () => more.is_due()) else continue
  }

  connection.mark_idle()  // A shutdown doesn't wait for a connection that is between requests.
  connection.read_line(max_line_size)
}

// A stranger who sends nonsense may be speaking another protocol, but a mechanic has made a typo.
// The exception is a LOGIN, which may mean that someone else has taken the keyboard.
fn Session.is_ended_by(self, line: [u8], reason: Rejection) -> Bool {
  if @garage is none {
    reason is :bad_token | :unknown | :encoding
  } else {
    protocol.is_login_attempt(line)
  }
}

fn Session.respond(edit self, edit connection: listener.Connection, garages: Garages, line: [u8]) {
  claim before save(_, command) { last protocol.parse(line) returned :command(command) }
  claim save.calls.size <= 1
  claim after protocol.parse returned :login(given) { Garages.identify(token: given) called }

  match protocol.parse(line) {
    :login(token) => {
      garage = garages.identify(connection.socket, token)
      @garage = garage
      connection.idle_timeout = forever  // TCP keepalive drops a dead one.
      connection.evict_when_full = :never
      connection.send("OK {garage}\n")
    }
    :list(listing) => {
      keep_pace(listings_per_address, "{connection.source()}")
      var batch = ""
      @list(listing, text => queue_line(edit connection, edit batch, text))
      connection.send("{batch}OK\n")
    }
    :quit => {
      @has_quit = true
      connection.send("BYE\n")
    }
    :watch => {
      keep_pace(listings_per_address, "{connection.source()}")
      connection.idle_timeout = forever
      if @garage is none { connection.evict_when_full = :any_idle }
      connection.send("OK watching\n")
      @seen = send_whole_board(edit connection, database.state().floor)
    }
    :command(command) => {
      garage = @signed_in_garage()
      keep_pace(changes_per_garage, garage)
      connection.send("{save(garage, command)}\n")
    }
  }
}

fn keep_pace(pace: rate.Rate, key: Str) {
  if not rate.spend(pace, key, 1) { fail Rejection.too_fast }
}

fn Session.list(self, listing: Listing, emit: fn(Str) fails listener.EndReason) {
  floor = database.state().floor
  match listing {
    :board => lines.board(floor, emit)
    :mine => lines.own_board(floor, @signed_in_garage(), emit)
    :swaps(before) => lines.swaps(floor, before, emit)
    :owed(before) => lines.owed(floor, @signed_in_garage(), before, emit)
    :help => for line in protocol.help.lines() { emit("# {line}") }
  }
}

fn Session.signed_in_garage(self) -> Word { @garage else fail Rejection.login }

// Sends a watcher what came after the event `seen`. Returns the number of the last event.
fn send_news(edit connection: listener.Connection, floor: Floor, seen: Int) -> Int {
  events = floor.news.after(seen) else return send_whole_board(edit connection, floor)
  var batch = ""
  for row in events {
    queue_line(edit connection, edit batch, "* {lines.event_line(row.value())}")
  }

  connection.send(batch)
  floor.news.latest
}

// Has a watcher start afresh. Returns the number of the last event that this board reflects.
fn send_whole_board(edit connection: listener.Connection, floor: Floor) -> Int {
  var batch = "* BOARD\n"
  lines.board(floor, text => queue_line(edit connection, edit batch, "* {text}"))
  connection.send("{batch}* LIVE\n")
  floor.news.latest
}

// Adds a line to the batch, and sends the batch if that fills it.
fn queue_line(edit connection: listener.Connection, edit batch: Text, line: Str) {
  batch.add("{line}\n")
  if batch.size >= batch_size { connection.send(replace(edit batch, "")) }
}

// Runs a command as one change, and returns its reply.
fn save(garage: Word, command: Command) -> Text fails Rejection {
  claim before commands.run(_, name, given) { name == garage and given == command }
  claim if succeeds { commands.run returned result }

  database.change(rules.no_caller(), (state, _) => {
    commands.run(edit state.floor, garage, command)
  }) catch error.Error(failure) {
    Log.line("can't save a change: {failure}")
    fail if failure.had_no_effect() { Rejection.later } else { Rejection.unsure }
  }
}

// The listener calls this whenever a connection ends, unless handle_connection returned normally.
pub fn send_goodbye(socket: net.Conn, reason: listener.EndReason) {
  match reason {
    :full => _ = Net.write(socket, "BYE the server is full\n")
    :draining => _ = Net.write(socket, "BYE the server is stopping\n")
    :idle => _ = Net.write(socket, "BYE you were silent for too long\n")
    :too_long => _ = Net.write(socket, "BYE that line is too long\n")
    :stopped(_) | :closed | :aborted => {}
  }
}
