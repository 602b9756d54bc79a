// The helpers for the tests in scenes/, which has a file for each subject. Those run the real main
// on a simulated network, disk and clock.
import tasks
import server/scenarios { power_loss, start, write_bytes }
import ./rejection { Rejection }

with scenarios

pub const garage_names = ["ana", "beto", "caro", "dani", "eli"]
pub const flags = ["--listen", "127.0.0.1:8090", "--garages", "garages.txt"]

pub fn token_of(garage: Str) -> Text { "the-secret-token-of-{garage}" }

pub fn garage_list(names: [Str]) -> Text {
  names.map(name => "{name} 0 {token_of(name)}\n").join("")
}

pub fn with_server(scenario: fn()) {
  files = garage_list(garage_names)
  scenarios.run(main, settings: flags, files: [("garages.txt", files)], scenario)
}

// ## Talking

// Sends a line on the named connection, which stays open, and returns what arrives.
pub fn send(connection: Str, line: Str) -> Text {
  write_bytes(connection, "{line}\n", 10s).bytes().utf8_lossy().trim_end()
}

// Returns the word that follows ERR.
pub fn rejection_of(connection: Str, line: Str) -> Text {
  reply = send(connection, line)
  ["ERR", word, ..] = reply.words().list() else return "not rejected: {reply}"
  word
}

// Returns the whole reply that a refused request gets.
pub fn refusal(reason: Rejection) -> Text { reason.line().trim_end() }

// Returns the board's lines that begin with this word.
pub fn on_board(word: Str) -> List<Text> {
  board = send("visitor", "BOARD")

  // A connection that a restart has cut would look like an empty board.
  expect board.ends_with("OK")
  board.lines().filter(line => line.starts_with("{word} ")).map(line => "{line}")
}

pub fn start_watching(connection: Str) { expect send(connection, "WATCH").ends_with("* LIVE") }

// Returns what has been pushed to this connection since it was last read.
pub fn pushed_to(connection: Str) -> Text {
  write_bytes(connection, "", 1s).bytes().utf8_lossy().trim_end()
}

pub fn accept_without_closing(names: [Str], ring: Int) {
  for name in names { expect send(name, "ACCEPT {ring}") == "OK open" }
}

// Sends this post for that many different parts.
pub fn post_many(garage: Str, count: Size, verb: Str, engines: Str) {
  posts = List.filled_by(count, number => "{verb} part-{number} {engines}")
  expect send(garage, posts.join("\n")).count("OK ") == count
}

// ## Signing in and restarting

// Signs each garage in, on a connection with its own name.
pub fn sign_in(names: [Str]) {
  for name in names { expect send(name, "LOGIN {token_of(name)}") == "OK {name}" }
}

// Gives a garage a second connection, with a name such as "ana again".
pub fn sign_in_again(name: Str) {
  expect send("{name} again", "LOGIN {token_of(name)}") == "OK {name}"
}

pub fn reconnect(names: [Str]) {
  for name in names { scenarios.close(name) }
  sign_in(names)
}

// Every connection is lost, and these garages sign in again.
pub fn restart_after_power_cut(returning: [Str] = garage_names) {
  power_loss()
  start([])
  reconnect(returning)
}

// ## Races
// A test that calls one of these runs many times, with the requests taken in different orders.

// Each request is a connection and a line. Returns their replies.
pub fn send_at_once(requests: [(Str, Str)]) -> List<Text> {
  simulate(only: [], () => tasks.map(requests, ((connection, line)) => send(connection, line)))
}

// Races a request that ends a ring against the ring's last yes, which is a connection and the
// ring's number. Either the yes finds the ring gone, or the request is told of the swap.
pub fn expect_just_one_wins(request: (Str, Str), last_yes: (Str, Int)) {
  (connection, ring) = last_yes
  replies = send_at_once([request, (connection, "ACCEPT {ring}")])
  swap = ring + 1
  expect replies == ["OK", refusal(:missing)]
    or replies == [refusal(:swapped(swap)), "OK closed {swap}"]
}
