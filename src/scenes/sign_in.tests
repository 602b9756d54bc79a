// Who may act for a garage.
import codec
import sha256
import server/scenarios { checkpoint, start, write_bytes }
import ../main {
  garage_list, on_board, reconnect, refusal, rejection_of, send, sign_in, start_watching, token_of,
  with_server,
}
import ../rejection { Rejection }
import ./floors { accept_good_pump, form_triangle }

with scenarios

test "only a garage that has signed in can post" {
  with_server(() => {
    expect rejection_of("ana", "HAVE pump lada") == "login"
    sign_in(["ana"])
    expect send("ana", "HAVE pump lada") == "OK 1"
  })
}

test "a stranger can change nothing, even on a connection that follows a garage's" {
  with_server(() => {
    form_triangle()
    board = send("visitor", "BOARD")
    scenarios.close("ana")
    for line in [
      "NEED a b", "FITS a b c", "NOFIT a b c", "WITHDRAW 1", "ACCEPT 7", "DECLINE 7",
      "REPORT 7 got", "EDIT 1 HAVE a b",
    ] {
      expect rejection_of("ana", line) == "login"
    }

    expect send("visitor", "BOARD") == board
  })
}

// ## Tokens

test "a wrong token or a stranger's nonsense closes the connection" {
  with_server(() => {
    first_line: [u8] = each("LOGIN the-secret-token-of-nobody", "LOGIN ana", "HELLO", [0xff])
    reply = write_bytes("stranger", concat([first_line, "\nLOGIN {token_of("ana")}\n"]), 1s)
    expect reply.bytes().starts_with("ERR ") and not reply.bytes().contains("OK")
    expect reply.is_closed()
  })
}

fn hashed(token: Str) -> Text { "sha256:{codec.hex(sha256.sha256(token))}" }

// Whether this gets just what a wrong token does.
fn is_turned_away(token: Str) -> Bool {
  reply = write_bytes("guesser", "LOGIN {token}\nHAVE pump lada\n", 1s)
  scenarios.close("guesser")
  reply.bytes().utf8() == Rejection.bad_token.line() and reply.is_closed()
}

test "a short token is a wrong one even if it's listed, and the server starts with a warning" {
  with_server(() => {
    added = "dani 0 0123456789abcde\neva 0 {hashed("4821")}\nfito 0 0123456789:bcdef\n"
    scenarios.write_file("garages.txt", garage_list(["ana", "beto", "caro"]) + added)
    since = checkpoint()
    start([])
    expect since.was_logged("a token under 16 bytes")

    for token in ["0123456789abcde", "4821", "4822"] { expect is_turned_away(token) }
    expect send("fito", "LOGIN 0123456789:bcdef") == "OK fito"
  })
}

test "a listed token signs in just when it has 16 bytes, and can't be dressed up to have them" {
  with_server(() => {
    token = each("7", "ñ").repeat(each(1..=17))
    entry = each(token, hashed(token))
    scenarios.write_file("garages.txt", "ana 0 {entry}\n")
    start([])

    if token.size >= 16 {
      expect send("ana", "LOGIN {token}") == "OK ana"
    } else {
      for filler in ["", " ", "\u{0}", "\u{b}", "\u{a0}", "="] {
        expect is_turned_away(token + filler.repeat(16))
        expect is_turned_away(filler.repeat(16) + token)
      }
    }

    expect is_turned_away(hashed(token))
  })
}

test "a token isn't echoed, logged or saved, even if it's mistyped" {
  with_server(() => {
    since = checkpoint()
    token = token_of("ana")
    sign_in(["ana"])
    expect send("ana", "HAVE pump lada : rebuilt-in-march") == "OK 1"
    for (line, reason) in [
      ("LOGN {token}", Rejection.unknown),
      ("LOGIN ana {token}", Rejection.usage),
      ("ACCEPT {token}", Rejection.usage),
      ("LOGIN {token}x", Rejection.bad_token),
    ] {
      reconnect(["ana"])
      expect send("ana", line) == refusal(reason)
    }

    expect since.places_reached(token) == [] and not since.output().contains(token)
    expect scenarios.count_writes_containing(token) == 0
    expect scenarios.count_writes_containing("rebuilt-in-march") > 0
  })
}

// ## A second LOGIN

test "after a second LOGIN, a connection acts only as the garage that it was told" {
  with_server(() => {
    form_triangle()
    expect send("ana", "LOGIN {token_of("dani")}") == "OK dani"
    expect send("ana", "MINE") == "OK"
    for line in ["ACCEPT 7", "DECLINE 7", "WITHDRAW 1", "EDIT 1 HAVE a b"] {
      expect rejection_of("ana", line) == "not_yours"
    }

    expect send("ana", "HAVE hose lada") == "OK 8"
    expect send("dani", "MINE") == "HAVE 8 dani hose lada\nOK"
  })
}

test "a wrong token closes even a connection that has signed in" {
  with_server(() => {
    sign_in(["ana"])
    reply = write_bytes("ana", "LOGIN {token_of("nobody")}\nHAVE pump lada\n", 1s)
    expect reply.bytes().utf8() == Rejection.bad_token.line() and reply.is_closed()
    expect send("visitor", "BOARD") == "OK"
  })
}

test "a mistyped LOGIN closes a connection that has signed in, so the next yes isn't its garage's" {
  with_server(() => {
    accept_good_pump()
    expect rejection_of("ana", "LOGN") == "unknown"
    expect send("ana", "MINE").starts_with("HAVE 1 ana ")

    named = "LOGIN beto {token_of("beto")}"
    (line, reason) = each(
      (concat([named]), Rejection.usage),
      (concat(["login"]), Rejection.usage),
      (concat(["LOGIN contrase", [0xf1], "a-de-beto-2027"]), Rejection.encoding),
    )
    reply = write_bytes("ana", concat([line, "\nACCEPT 8\n"]), 1s)
    expect reply.bytes().utf8() == reason.line() and reply.is_closed()
    expect on_board("ACCEPTED") == ["ACCEPTED 8 beto", "ACCEPTED 8 caro"]

    expect rejection_of("newcomer", named) == "usage"
    expect send("newcomer", "LOGIN {token_of("beto")}") == "OK beto"
  })
}

test "a refused line ends a garage's connection just when its first word is LOGIN" {
  with_server(() => {
    sign_in(["ana"])
    if each(false, true) { start_watching("ana") }
    verb = each("LOGIN", "login", " \tLogIn", "LOGN", "LOGINS", "LOGIN:", "SUDO LOGIN")
    rest: [u8] = each("", "\r", "\tbeto {token_of("beto")}", " : x", " wrong", [' ', 0xff])
    reply = write_bytes("ana", concat([verb, rest, "\nHAVE pump lada\n"]), 1s)

    is_login = verb is "LOGIN" | "login" | " \tLogIn"
    expect reply.bytes().starts_with("ERR ") and reply.is_closed() == is_login
    expect on_board("HAVE") == if is_login { [] } else { ["HAVE 1 ana pump lada"] }
  })
}
