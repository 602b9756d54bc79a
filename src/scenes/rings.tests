// How rings form and close. declines.tests has the other way that one can end.
import server/scenarios
import ../main {
  accept_without_closing, on_board, refusal, rejection_of, send, send_at_once, with_server,
}
import ./floors { form_rival, form_triangle, triangle }

with scenarios

// ## Forming

test "a ring appears with its last post, and goes when one is withdrawn" {
  with_server(() => {
    form_triangle()
    expect on_board("RING") == ["RING 7 {triangle}"]
    expect send("beto", "WITHDRAW 4") == "OK"
    expect on_board("RING") == []
  })
}

test "a ring with a substitute names its note, and lasts only as long as the note does" {
  with_server(() => {
    form_triangle()
    expect send("beto", "WITHDRAW 4\nNEED pump moskvich") == "OK\nOK 8"
    expect on_board("RING") == []

    expect send("eli", "FITS pump lada moskvich") == "OK 9"
    [ring] = on_board("RING") else panic("there isn't one ring")
    expect ring.starts_with(
      "RING 10 ana gives beto pump lada for moskvich (have 1, need 8, fits 9);"
    )

    expect send("eli", "WITHDRAW 9") == "OK"
    expect on_board("RING") == []
  })
}

test "a ring cites the oldest note, and starts afresh on the next if that's withdrawn" {
  with_server(() => {
    form_triangle()
    for number, name in ["eli", "ana", "dani"] {
      expect send(name, "FITS pump lada moskvich") == "OK {8 + number}"
    }

    expect send("beto", "WITHDRAW 4\nNEED pump moskvich") == "OK\nOK 11"
    legs = triangle.replace("(have 1, need 4)", "for moskvich (have 1, need 11, fits 8)")
    expect on_board("RING") == ["RING 12 {legs}"]
    accept_without_closing(["ana", "beto"], 12)

    expect send("eli", "WITHDRAW 8") == "OK"
    expect on_board("RING") == ["RING 13 {legs.replace("fits 8", "fits 9")}"]
    expect on_board("ACCEPTED") == []
  })
}

// ## Closing

test "a ring closes with its last member's yes, and its rivals and its posts go" {
  with_server(() => {
    form_triangle()
    form_rival()
    accept_without_closing(["ana", "ana", "ana", "beto"], 7)
    expect rejection_of("dani", "ACCEPT 7") == "not_yours"
    expect on_board("ACCEPTED") == ["ACCEPTED 7 ana", "ACCEPTED 7 beto"]

    expect send("caro", "ACCEPT 7") == "OK closed 11"
    expect send("visitor", "BOARD") == "HAVE 8 dani valve chevy\nNEED 9 dani piston volga\nOK"
    for verb in ["ACCEPT", "DECLINE"] {
      for name in ["ana", "dani"] { expect rejection_of(name, "{verb} 10") == "missing" }
    }

    expect send("ana", "WITHDRAW 1") == refusal(:swapped(11))

    expect send("ana", "ACCEPT 7") == "OK closed 11"
    expect rejection_of("dani", "ACCEPT 7") == "not_yours"
  })
}

test "a yes to one ring doesn't count for a rival, or for the same parts posted again" {
  with_server(() => {
    form_triangle()
    form_rival()
    accept_without_closing(["ana", "beto"], 7)
    accept_without_closing(["dani"], 10)

    expect send("caro", "WITHDRAW 5\nHAVE valve chevy : cracked") == "OK\nOK 11"
    expect rejection_of("caro", "ACCEPT 7") == "missing"
    accept_without_closing(["caro"], 12)
  })
}

test "when two rivals get their last yes at once, just one closes" {
  with_server(() => {
    form_triangle()
    form_rival()
    for ring in [7, 10] { accept_without_closing(["ana", "beto"], ring) }

    replies = send_at_once([("caro", "ACCEPT 7"), ("dani", "ACCEPT 10")])
    expect replies.sorted() == [refusal(:missing), "OK closed 11"]
    expect on_board("HAVE").size == 1
  })
}

test "when all the members accept at once, just one is told that it closed" {
  with_server(() => {
    form_triangle()
    replies = send_at_once([("ana", "ACCEPT 7"), ("beto", "ACCEPT 7"), ("caro", "ACCEPT 7")])
    expect replies.sorted() == ["OK closed 8", "OK open", "OK open"]
  })
}
