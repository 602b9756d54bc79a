// What ends a connection or slows it down. sign_in.tests has what a LOGIN does to one.
import server/scenarios { checkpoint, send_sigterm, write_bytes }
import ../main {
  on_board, pushed_to, rejection_of, send, sign_in, sign_in_again, start_watching, token_of,
  with_server,
}
import ../rejection { Rejection }

with scenarios

// ## Lines

test "a mechanic's typo or blank line doesn't close the connection" {
  with_server(() => {
    sign_in(["ana"])
    expect rejection_of("ana", "HAEV pump lada") == "unknown"
    expect write_bytes("ana", [0xf1, '\n'], 1s).bytes().utf8() == Rejection.encoding.line()
    expect send("ana", "\r\nHAVE pump lada\r") == "OK 1"
  })
}

test "a stranger who gets a command's arguments wrong can try again" {
  with_server(() => {
    expect send("ana", "LOGIN\nLOGIN {token_of("ana")}") == "{Rejection.usage.line()}OK ana"
  })
}

test "a line may have 1,024 bytes, and a longer one closes the connection" {
  with_server(() => {
    sign_in(["ana"])
    if each(false, true) { start_watching("ana") }
    line_end = each("", "\r")
    expect send("ana", "HAVE pump lada".pad_end(1024) + line_end).lines()[0] == "OK 1"

    reply = write_bytes("ana", "{"HAVE hose lada".pad_end(1025)}{line_end}\n", 1s)
    expect reply.bytes().utf8() == "BYE that line is too long\n" and reply.is_closed()
    expect on_board("HAVE") == ["HAVE 1 ana pump lada"]
  })
}

// ## Silence

test "a watcher may be silent for a day, but another stranger may not" {
  with_server(() => {
    expect send("watcher", "WATCH") == "OK watching\n* BOARD\n* LIVE"
    expect send("visitor", "BOARD") == "OK"
    scenarios.wait(24h)
    expect pushed_to("visitor") == "BYE you were silent for too long"

    sign_in(["ana"])
    expect send("ana", "HAVE pump lada") == "OK 1"
    expect pushed_to("watcher") == "* HAVE 1 ana pump lada"
  })
}

test "a garage that has signed in may be silent for a day" {
  with_server(() => {
    sign_in(["ana"])
    scenarios.wait(24h)
    expect send("ana", "HAVE pump lada") == "OK 1"
  })
}

test "a stranger has five minutes between lines, and anyone has five to finish one" {
  with_server(() => {
    (first_line, unfinished) =
      each(("BOARD", ""), ("WATCH", "BOA"), ("LOGIN {token_of("ana")}"[..], "HAVE pu"))
    expect send("client", first_line).starts_with("OK")
    expect write_bytes("client", unfinished, 295s).bytes().is_empty()

    reply = write_bytes("client", "", 10s)
    expect reply.bytes().utf8() == "BYE you were silent for too long\n" and reply.is_closed()
  })
}

test "a shutdown doesn't wait for an idle client" {
  with_server(() => {
    sign_in(["ana"])
    start_watching("watcher")
    since = checkpoint()
    send_sigterm()
    expect since.exit_codes() == [0]
    expect checkpoint().at - since.at < 1000
  })
}

// ## Pace

test "a flood of changes or listings is cut short, and other garages carry on" {
  with_server(() => {
    sign_in(["ana", "beto"])
    (request, burst) = each(
      ("ACCEPT 1", 300),
      ("REPORT 1 got", 300),
      ("EDIT 1 HAVE a b", 300),
      ("BOARD", 100),
      ("WATCH", 100),
      ("OWED", 100),
    )
    replies = send("ana", "{request}\n".repeat(burst + 20))
    expect replies.count("ERR too_fast") == 20
    expect send("beto", "HAVE pump lada") == "OK 1"

    scenarios.wait(1s)
    expect not send("ana", request).contains("too_fast")
  })
}

// Sends a line this many times at once, and returns how many got past the rate limit.
fn count_allowed(connection: Str, line: Str, times: Size) -> Int {
  times - send(connection, "{line}\n".repeat(times)).count("ERR too_fast")
}

test "after a flood, five a second get through, however many connections send them" {
  with_server(() => {
    sign_in(["ana"])
    sign_in_again("ana")
    (flood, burst, request) = each(("ACCEPT 1", 300, "WITHDRAW 1"), ("WATCH", 100, "SWAPS"))
    expect count_allowed("ana", flood, burst) == burst

    // With the 100 ms for which `send` listens, this is the time for ten and a half.
    scenarios.wait(2s)
    expect count_allowed("ana again", request, 20) == 10
  })
}
