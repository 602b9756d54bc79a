// These tests run the real main on a simulated network, disk and clock.
import codec
import sha256
import tasks
import server/scenarios { checkpoint, power_loss, send_sigterm, set_disk_fault, start, write_bytes }
import ./rejection { Rejection }
import ./scenes/floors {
  accept_good_pump, form_rival, form_triangle, good_pump, post_offers_and_wants, triangle,
}

with scenarios

pub const garage_names = ["ana", "beto", "caro", "dani", "eli"]
pub const flags = ["--listen", "127.0.0.1:8090", "--garages", "garages.txt"]

pub fn token_of(garage: Str) -> Text { "the-secret-token-of-{garage}" }

pub fn garage_list(names: [Str]) -> Text {
  names.map(name => "{name} 0 {token_of(name)}\n").join("")
}

pub fn with_server(scenario: fn()) {
  files = garage_list(garage_names)
  scenarios.run(main, settings: flags, files: [("garages.txt", files)], scenario)
}

// ## Talking

// Sends a line on the named connection, which stays open, and returns what arrives.
pub fn send(connection: Str, line: Str) -> Text {
  write_bytes(connection, "{line}\n", 10s).bytes().utf8_lossy().trim_end()
}

// Returns the word that follows ERR.
pub fn rejection_of(connection: Str, line: Str) -> Text {
  reply = send(connection, line)
  ["ERR", word, ..] = reply.words().list() else return "not rejected: {reply}"
  word
}

// Returns the whole reply that a refused request gets.
pub fn refusal(reason: Rejection) -> Text { reason.line().trim_end() }

// Returns the board's lines that begin with this word.
pub fn on_board(word: Str) -> List<Text> {
  board = send("visitor", "BOARD")

  // A connection that a restart has cut would look like an empty board.
  expect board.ends_with("OK")
  board.lines().filter(line => line.starts_with("{word} ")).map(line => "{line}")
}

pub fn start_watching(connection: Str) { expect send(connection, "WATCH").ends_with("* LIVE") }

// Returns what has been pushed to this connection since it was last read.
pub fn pushed_to(connection: Str) -> Text {
  write_bytes(connection, "", 1s).bytes().utf8_lossy().trim_end()
}

pub fn accept_without_closing(names: [Str], ring: Int) {
  for name in names { expect send(name, "ACCEPT {ring}") == "OK open" }
}

// Sends this post for that many different parts.
pub fn post_many(garage: Str, count: Size, verb: Str, engines: Str) {
  posts = List.filled_by(count, number => "{verb} part-{number} {engines}")
  expect send(garage, posts.join("\n")).count("OK ") == count
}

// ## Signing in and restarting

// Signs each garage in, on a connection with its own name.
pub fn sign_in(names: [Str]) {
  for name in names { expect send(name, "LOGIN {token_of(name)}") == "OK {name}" }
}

// Gives a garage a second connection, with a name such as "ana again".
pub fn sign_in_again(name: Str) {
  expect send("{name} again", "LOGIN {token_of(name)}") == "OK {name}"
}

pub fn reconnect(names: [Str]) {
  for name in names { scenarios.close(name) }
  sign_in(names)
}

// Every connection is lost, and these garages sign in again.
pub fn restart_after_power_cut(returning: [Str] = garage_names) {
  power_loss()
  start([])
  reconnect(returning)
}

// ## Races
// A test that calls one of these runs many times, with the requests taken in different orders.

// Each request is a connection and a line. Returns their replies.
pub fn send_at_once(requests: [(Str, Str)]) -> List<Text> {
  simulate(only: [], () => tasks.map(requests, ((connection, line)) => send(connection, line)))
}

// Races a request that ends a ring against the ring's last yes, which is a connection and the
// ring's number. Either the yes finds the ring gone, or the request is told of the swap.
pub fn expect_just_one_wins(request: (Str, Str), last_yes: (Str, Int)) {
  (connection, ring) = last_yes
  replies = send_at_once([request, (connection, "ACCEPT {ring}")])
  swap = ring + 1
  expect replies == ["OK", refusal(:missing)]
    or replies == [refusal(:swapped(swap)), "OK closed {swap}"]
}

// ## The tests

test "only a garage that has signed in can post" {
  with_server(() => {
    expect rejection_of("ana", "HAVE pump lada") == "login"
    sign_in(["ana"])
    expect send("ana", "HAVE pump lada") == "OK 1"
  })
}

// This runs many times, with a crash, a power cut or a bad disk at each write and sync in turn.
test "whatever fails, a swap closes whole or not at all, and a confirmed one is kept" {
  with_server(() => {
    form_triangle()
    accept_without_closing(["ana", "beto"], 7)
    board_before = send("early visitor", "BOARD")
    reply = simulate(() => send("caro", "ACCEPT 7"))

    board = send("late visitor", "BOARD")
    expect board == "OK" or (board == board_before and not reply.starts_with("OK"))
  })
}

test "whatever fails, a command is kept if it was confirmed, and left undone if it was refused" {
  with_server(() => {
    form_triangle()
    before = send("early visitor", "BOARD")
    ring = "RING 7 {triangle}\n"
    (line, after) = each(
      ("FITS pump lada volga", before.replace(ring, "FITS 8 ana pump lada volga\n{ring}")),
      ("WITHDRAW 1", before.replace(ring, "").replace("HAVE 1 ana pump lada\n", "")),
      ("EDIT 1 HAVE hose lada", before.replace(ring, "").replace("1 ana pump", "1 ana hose")),
      ("ACCEPT 7", before.replace(ring, "{ring}ACCEPTED 7 ana\n")),
      ("DECLINE 7", before.replace(ring, "")),
    )

    reply = simulate(() => send("ana", line))
    shown = send("visitor", "BOARD")
    restart_after_power_cut()

    kept = send("late visitor", "BOARD")
    expect kept == before or kept == after
    if reply.starts_with("OK") or shown == after { expect kept == after }
    if reply.starts_with("ERR later") { expect kept == before }
  })
}

test "a change isn't confirmed or shown while it's on its way to the disk" {
  with_server(() => {
    sign_in(["ana"])
    start_watching("watcher")
    set_disk_fault(:slow(5s))
    expect write_bytes("ana", "HAVE pump lada\n", 1s).bytes().is_empty()
    expect send("visitor", "BOARD") == "OK"
    expect send("visitor", "WATCH") == "OK watching\n* BOARD\n* LIVE"
    expect pushed_to("watcher") == ""

    scenarios.wait(10s)
    expect pushed_to("ana") == "OK 1"
    for name in ["watcher", "visitor"] { expect pushed_to(name) == "* HAVE 1 ana pump lada" }
  })
}

test "a yes that can't be saved isn't confirmed or shown" {
  with_server(() => {
    form_triangle()
    set_disk_fault(:full)
    expect rejection_of("ana", "ACCEPT 7") == "later"
    expect on_board("ACCEPTED") == []

    set_disk_fault(:ok)
    accept_without_closing(["ana"], 7)
  })
}

test "a change whose sync fails isn't reported as done or as undone" {
  with_server(() => {
    sign_in(["ana"])
    set_disk_fault(:error)
    expect rejection_of("ana", "HAVE pump lada") == "unsure"
  })
}

test "a watcher may be silent for a day, but another stranger may not" {
  with_server(() => {
    expect send("watcher", "WATCH") == "OK watching\n* BOARD\n* LIVE"
    expect send("visitor", "BOARD") == "OK"
    scenarios.wait(24h)
    expect pushed_to("visitor") == "BYE you were silent for too long"

    sign_in(["ana"])
    expect send("ana", "HAVE pump lada") == "OK 1"
    expect pushed_to("watcher") == "* HAVE 1 ana pump lada"
  })
}

test "a garage that has signed in may be silent for a day" {
  with_server(() => {
    sign_in(["ana"])
    scenarios.wait(24h)
    expect send("ana", "HAVE pump lada") == "OK 1"
  })
}

test "a stranger has five minutes between lines, and anyone has five to finish one" {
  with_server(() => {
    (first_line, unfinished) =
      each(("BOARD", ""), ("WATCH", "BOA"), ("LOGIN {token_of("ana")}"[..], "HAVE pu"))
    expect send("client", first_line).starts_with("OK")
    expect write_bytes("client", unfinished, 295s).bytes().is_empty()

    reply = write_bytes("client", "", 10s)
    expect reply.bytes().utf8() == "BYE you were silent for too long\n" and reply.is_closed()
  })
}

test "whatever fails, a swap that a watcher has seen is kept" {
  with_server(() => {
    form_triangle()
    accept_without_closing(["ana", "beto"], 7)
    start_watching("watcher")
    _ = simulate(() => send("caro", "ACCEPT 7"))

    if pushed_to("watcher").contains("SWAP") { expect send("visitor", "BOARD") == "OK" }
  })
}

test "a flood of changes or listings is cut short, and other garages carry on" {
  with_server(() => {
    sign_in(["ana", "beto"])
    (request, burst) = each(
      ("ACCEPT 1", 300),
      ("REPORT 1 got", 300),
      ("EDIT 1 HAVE a b", 300),
      ("BOARD", 100),
      ("WATCH", 100),
      ("OWED", 100),
    )
    replies = send("ana", "{request}\n".repeat(burst + 20))
    expect replies.count("ERR too_fast") == 20
    expect send("beto", "HAVE pump lada") == "OK 1"

    scenarios.wait(1s)
    expect not send("ana", request).contains("too_fast")
  })
}

// Sends a line this many times at once, and returns how many got past the rate limit.
fn count_allowed(connection: Str, line: Str, times: Size) -> Int {
  times - send(connection, "{line}\n".repeat(times)).count("ERR too_fast")
}

test "after a flood, five a second get through, however many connections send them" {
  with_server(() => {
    sign_in(["ana"])
    sign_in_again("ana")
    (flood, burst, request) = each(("ACCEPT 1", 300, "WITHDRAW 1"), ("WATCH", 100, "SWAPS"))
    expect count_allowed("ana", flood, burst) == burst

    // With the 100 ms for which `send` listens, this is the time for ten and a half.
    scenarios.wait(2s)
    expect count_allowed("ana again", request, 20) == 10
  })
}

test "a wrong token or a stranger's nonsense closes the connection" {
  with_server(() => {
    first_line: [u8] = each("LOGIN the-secret-token-of-nobody", "LOGIN ana", "HELLO", [0xff])
    reply = write_bytes("stranger", concat([first_line, "\nLOGIN {token_of("ana")}\n"]), 1s)
    expect reply.bytes().starts_with("ERR ") and not reply.bytes().contains("OK")
    expect reply.is_closed()
  })
}

fn hashed(token: Str) -> Text { "sha256:{codec.hex(sha256.sha256(token))}" }

// Whether this gets just what a wrong token does.
fn is_turned_away(token: Str) -> Bool {
  reply = write_bytes("guesser", "LOGIN {token}\nHAVE pump lada\n", 1s)
  scenarios.close("guesser")
  reply.bytes().utf8() == Rejection.bad_token.line() and reply.is_closed()
}

test "a short token is a wrong one even if it's listed, and the server starts with a warning" {
  with_server(() => {
    added = "dani 0 0123456789abcde\neva 0 {hashed("4821")}\nfito 0 0123456789:bcdef\n"
    scenarios.write_file("garages.txt", garage_list(["ana", "beto", "caro"]) + added)
    since = checkpoint()
    start([])
    expect since.was_logged("a token under 16 bytes")

    for token in ["0123456789abcde", "4821", "4822"] { expect is_turned_away(token) }
    expect send("fito", "LOGIN 0123456789:bcdef") == "OK fito"
  })
}

test "a listed token signs in just when it has 16 bytes, and can't be dressed up to have them" {
  with_server(() => {
    token = each("7", "ñ").repeat(each(1..=17))
    entry = each(token, hashed(token))
    scenarios.write_file("garages.txt", "ana 0 {entry}\n")
    start([])

    if token.size >= 16 {
      expect send("ana", "LOGIN {token}") == "OK ana"
    } else {
      for filler in ["", " ", "\u{0}", "\u{b}", "\u{a0}", "="] {
        expect is_turned_away(token + filler.repeat(16))
        expect is_turned_away(filler.repeat(16) + token)
      }
    }

    expect is_turned_away(hashed(token))
  })
}

test "after a second LOGIN, a connection acts only as the garage that it was told" {
  with_server(() => {
    form_triangle()
    expect send("ana", "LOGIN {token_of("dani")}") == "OK dani"
    expect send("ana", "MINE") == "OK"
    for line in ["ACCEPT 7", "DECLINE 7", "WITHDRAW 1", "EDIT 1 HAVE a b"] {
      expect rejection_of("ana", line) == "not_yours"
    }

    expect send("ana", "HAVE hose lada") == "OK 8"
    expect send("dani", "MINE") == "HAVE 8 dani hose lada\nOK"
  })
}

test "a wrong token closes even a connection that has signed in" {
  with_server(() => {
    sign_in(["ana"])
    reply = write_bytes("ana", "LOGIN {token_of("nobody")}\nHAVE pump lada\n", 1s)
    expect reply.bytes().utf8() == Rejection.bad_token.line() and reply.is_closed()
    expect send("visitor", "BOARD") == "OK"
  })
}

test "a mistyped LOGIN closes a connection that has signed in, so the next yes isn't its garage's" {
  with_server(() => {
    accept_good_pump()
    expect rejection_of("ana", "LOGN") == "unknown"
    expect send("ana", "MINE").starts_with("HAVE 1 ana ")

    named = "LOGIN beto {token_of("beto")}"
    (line, reason) = each(
      (concat([named]), Rejection.usage),
      (concat(["login"]), Rejection.usage),
      (concat(["LOGIN contrase", [0xf1], "a-de-beto-2027"]), Rejection.encoding),
    )
    reply = write_bytes("ana", concat([line, "\nACCEPT 8\n"]), 1s)
    expect reply.bytes().utf8() == reason.line() and reply.is_closed()
    expect on_board("ACCEPTED") == ["ACCEPTED 8 beto", "ACCEPTED 8 caro"]

    expect rejection_of("newcomer", named) == "usage"
    expect send("newcomer", "LOGIN {token_of("beto")}") == "OK beto"
  })
}

test "a refused line ends a garage's connection just when its first word is LOGIN" {
  with_server(() => {
    sign_in(["ana"])
    if each(false, true) { start_watching("ana") }
    verb = each("LOGIN", "login", " \tLogIn", "LOGN", "LOGINS", "LOGIN:", "SUDO LOGIN")
    rest: [u8] = each("", "\r", "\tbeto {token_of("beto")}", " : x", " wrong", [' ', 0xff])
    reply = write_bytes("ana", concat([verb, rest, "\nHAVE pump lada\n"]), 1s)

    is_login = verb is "LOGIN" | "login" | " \tLogIn"
    expect reply.bytes().starts_with("ERR ") and reply.is_closed() == is_login
    expect on_board("HAVE") == if is_login { [] } else { ["HAVE 1 ana pump lada"] }
  })
}

test "a stranger can change nothing, even on a connection that follows a garage's" {
  with_server(() => {
    form_triangle()
    board = send("visitor", "BOARD")
    scenarios.close("ana")
    for line in [
      "NEED a b", "FITS a b c", "NOFIT a b c", "WITHDRAW 1", "ACCEPT 7", "DECLINE 7",
      "REPORT 7 got", "EDIT 1 HAVE a b",
    ] {
      expect rejection_of("ana", line) == "login"
    }

    expect send("visitor", "BOARD") == board
  })
}

test "a token isn't echoed, logged or saved, even if it's mistyped" {
  with_server(() => {
    since = checkpoint()
    token = token_of("ana")
    sign_in(["ana"])
    expect send("ana", "HAVE pump lada : rebuilt-in-march") == "OK 1"
    for (line, reason) in [
      ("LOGN {token}", Rejection.unknown),
      ("LOGIN ana {token}", Rejection.usage),
      ("ACCEPT {token}", Rejection.usage),
      ("LOGIN {token}x", Rejection.bad_token),
    ] {
      reconnect(["ana"])
      expect send("ana", line) == refusal(reason)
    }

    expect since.places_reached(token) == [] and not since.output().contains(token)
    expect scenarios.count_writes_containing(token) == 0
    expect scenarios.count_writes_containing("rebuilt-in-march") > 0
  })
}

test "a mechanic's typo or blank line doesn't close the connection" {
  with_server(() => {
    sign_in(["ana"])
    expect rejection_of("ana", "HAEV pump lada") == "unknown"
    expect write_bytes("ana", [0xf1, '\n'], 1s).bytes().utf8() == Rejection.encoding.line()
    expect send("ana", "\r\nHAVE pump lada\r") == "OK 1"
  })
}

test "a stranger who gets a command's arguments wrong can try again" {
  with_server(() => {
    expect send("ana", "LOGIN\nLOGIN {token_of("ana")}") == "{Rejection.usage.line()}OK ana"
  })
}

test "a line may have 1,024 bytes, and a longer one closes the connection" {
  with_server(() => {
    sign_in(["ana"])
    if each(false, true) { start_watching("ana") }
    line_end = each("", "\r")
    expect send("ana", "HAVE pump lada".pad_end(1024) + line_end).lines()[0] == "OK 1"

    reply = write_bytes("ana", "{"HAVE hose lada".pad_end(1025)}{line_end}\n", 1s)
    expect reply.bytes().utf8() == "BYE that line is too long\n" and reply.is_closed()
    expect on_board("HAVE") == ["HAVE 1 ana pump lada"]
  })
}

test "a number isn't given out again after a power cut" {
  with_server(() => {
    sign_in(["ana"])
    expect send("ana", "HAVE pump lada") == "OK 1"
    restart_after_power_cut(["ana"])
    expect send("ana", "HAVE piston lada") == "OK 2"
  })
}

test "a shutdown doesn't wait for an idle client" {
  with_server(() => {
    sign_in(["ana"])
    start_watching("watcher")
    since = checkpoint()
    send_sigterm()
    expect since.exit_codes() == [0]
    expect checkpoint().at - since.at < 1000
  })
}

// Returns a checkpoint from just before the start.
fn restart_with(names: [Str], remove: Str = "") -> scenarios.Checkpoint {
  if scenarios.program_is_running() { send_sigterm() }
  scenarios.write_file("garages.txt", garage_list(names))
  var arguments: List<Text> = flags.map(flag => "{flag}")
  if remove != "" { arguments += ["--remove", remove] }

  since = checkpoint()
  start(arguments)
  since
}

test "each data folder has a floor of its own" {
  with_server(() => {
    form_triangle()
    send_sigterm()
    start(["--listen", "127.0.0.1:8090", "--garages", "garages.txt", "--data", "elsewhere"])
    expect send("visitor", "BOARD") == "OK"
  })
}

// Makes posts 1 to 7, of which beto has three. They form ring 8, which ana accepts.
fn form_ring_on_betos_note() {
  sign_in(garage_names)
  post_offers_and_wants(good_pump)
  expect send("beto", "FITS pump lada moskvich : file the flange") == "OK 7"
  accept_without_closing(["ana"], 8)
}

test "a typo in the list stops the start, and costs nobody a post, a ring or a yes" {
  with_server(() => {
    form_ring_on_betos_note()
    board = send("visitor", "BOARD")
    expect board.contains("\nRING 8 ") and board.ends_with("\nACCEPTED 8 ana\nOK")

    since = restart_with(["ana", "betto", "caro"])
    _ = restart_with(["ana", "beto", "caro"])
    expect send("late visitor", "BOARD") == board
    expect since.exit_codes() == [2] and since.was_logged("garage beto has 3 posts")
  })
}

test "--remove does nothing unless it covers every unlisted garage, and no listed one" {
  with_server(() => {
    form_ring_on_betos_note()
    board = send("visitor", "BOARD")

    since = restart_with(["ana"], remove: "beto")
    expect since.exit_codes() == [2] and since.was_logged("garage caro has 2 posts")
    expect since.was_logged("--remove") and not since.was_logged("garage beto")
    for remove in ["beto", "BETO", "dani,", "dani eli"] {
      expect restart_with(["ana", "beto", "caro"], remove).exit_codes() == [2]
    }

    _ = restart_with(["ana", "beto", "caro"])
    expect send("late visitor", "BOARD") == board
  })
}

test "once a garage is removed, the server starts with or without --remove" {
  with_server(() => {
    form_ring_on_betos_note()
    for remove in ["beto,dani", "beto,dani", ""] {
      _ = restart_with(["ana", "caro"], remove)
      expect send("visitor", "BOARD") == """
        HAVE 1 ana pump lada : like new
        NEED 2 ana valve chevy
        HAVE 5 caro valve chevy
        NEED 6 caro piston volga
        OK
        """

      scenarios.close("visitor")
      power_loss()
    }
  })
}

test "--remove may be repeated, and takes whole names in any case" {
  with_server(() => {
    form_triangle()
    expect restart_with(["ana"], remove: "bet,betto,caro").exit_codes() == [2]

    start(flags.map(flag => "{flag}") + ["--remove", "Beto", "--remove", "CARO,caro"])
    expect send("visitor", "BOARD") == "HAVE 1 ana pump lada\nNEED 2 ana valve chevy\nOK"
  })
}

test "an unlisted garage with only closed swaps needn't be named" {
  with_server(() => {
    form_triangle()
    accept_without_closing(["ana", "beto"], 7)
    expect send("caro", "ACCEPT 7") == "OK closed 8"
    _ = restart_with(["ana"])
    expect send("visitor", "SWAPS") == "SWAP 8 ring 7 {triangle}\nOK"
  })
}

test "whoever is listed or named, a start removes just the named garages' posts, or is refused" {
  with_server(() => {
    sign_in(["ana", "beto", "caro"])
    expect send("ana", "HAVE pump lada\nNEED valve chevy") == "OK 1\nOK 2"
    expect send("beto", "FITS pump lada volga") == "OK 3"
    expect send("caro", "HAVE hose lada\nWITHDRAW 4") == "OK 4\nOK"
    board = send("visitor", "BOARD")

    named = garage_names[..3].filter(_ => each(false, true))
    listed = garage_names[..3].filter(_ => each(true, false))
    since = restart_with(listed + ["dani"], remove: named.join(","))
    starts = not named.any(name => listed.has(name))
      and ["ana", "beto"].all(name => listed.has(name) or named.has(name))
    _ = restart_with(garage_names)

    kept = board.lines().filter(line => not (starts and named.any(name => line.contains(name))))
    expect send("late visitor", "BOARD").lines() == kept
    expect since.exit_codes() == [if starts { 0 } else { 2 }]
    expect since.output().count("listening on") == if starts { 2 } else { 1 }
  })
}

test "a garage that's removed loses its posts, and its yes closes nothing" {
  with_server(() => {
    form_triangle()
    form_rival()
    accept_without_closing(["caro", "beto"], 7)
    _ = restart_with(["ana", "beto", "dani"], remove: "caro")

    reconnect(["ana"])
    expect rejection_of("ana", "ACCEPT 7") == "missing"
    board = send("ana", "BOARD")
    expect board.contains("RING 10") and not board.contains("caro")
    expect rejection_of("late caro", "LOGIN {token_of("caro")}") == "bad_token"
  })
}

test "a garage that's removed loses its notes, and the rings that cited them" {
  with_server(() => {
    form_triangle()
    expect send("eli", "FITS pump lada moskvich") == "OK 8"
    expect send("beto", "NEED pump moskvich") == "OK 9"
    accept_without_closing(["ana"], 7)
    expect on_board("RING").size == 2
    _ = restart_with(["ana", "beto", "caro"], remove: "eli")

    scenarios.close("visitor")
    expect on_board("FITS") == []
    expect on_board("RING") == ["RING 7 {triangle}"] and on_board("ACCEPTED") == ["ACCEPTED 7 ana"]
  })
}

test "a ring that had no room opens as soon as a garage is removed" {
  with_server(() => {
    form_triangle()
    for count in 1..=4 {
      expect send("caro", "HAVE valve chevy : spare {count}").starts_with("OK")
    }

    expect send("dani", "HAVE valve chevy\nNEED piston volga") == "OK 16\nOK 17"
    expect not on_board("RING").any(ring => ring.contains("dani"))
    _ = restart_with(["ana", "beto", "dani"], remove: "caro")

    scenarios.close("visitor")
    legs =
      triangle.replace("caro", "dani").replace("have 5", "have 16").replace("need 6", "need 17")
    expect on_board("RING") == ["RING 18 {legs}"]
  })
}

test "the list may have 200 garages" {
  with_server(() => {
    crowd = List.filled_by(200, number => "garage-{number}")
    _ = restart_with(crowd)
    sign_in(["garage-0", "garage-199"])
  })
}

test "a list with a bad name or too many garages is refused" {
  with_server(() => {
    crowd = List.filled_by(201, number => "garage-{number}")
    send_sigterm()
    scenarios.write_file("garages.txt", garage_list(each(crowd, ["Ana"], ["ana;beto"])))
    since = checkpoint()
    start([])
    expect since.exit_codes() == [2]
  })
}

test "a list on which two garages share a token is refused" {
  with_server(() => {
    send_sigterm()
    scenarios.write_file("garages.txt", "{garage_list(["ana"])}beto 0 {token_of("ana")}\n")
    since = checkpoint()
    start([])
    expect since.exit_codes() == [2]
  })
}

// ## NOFIT

test "a NOFIT counts as a post when the server starts without its garage" {
  with_server(() => {
    sign_in(["dani"])
    expect send("dani", "NOFIT pump lada chevy") == "OK 1"
    since = restart_with(["ana", "beto", "caro"])
    expect since.exit_codes() == [2] and since.was_logged("garage dani has 1 post,")

    _ = restart_with(["ana", "beto", "caro"], remove: "dani")
    expect send("visitor", "BOARD") == "OK"
  })
}
