// NOFIT. Those that are edited are in edits.tests, and those that a misfit posts in reports.tests.
import server/scenarios
import ../main {
  accept_without_closing, on_board, pushed_to, refusal, rejection_of, restart_after_power_cut, send,
  send_at_once, sign_in, start_watching, with_server,
}
import ./floors { form_substitute_ring, piston_leg, remarked_wants, substitute_legs, valve_leg }

with scenarios

test "a NOFIT is read, refused, listed and withdrawn as a fit note is" {
  with_server(() => {
    sign_in(["ana", "dani"])
    expect rejection_of("dani", "NOFIT pump lada") == "usage"
    expect rejection_of("dani", "NOFIT water pump lada chevy") == "extra_words"
    expect rejection_of("dani", "NOFIT pump lada LADA") == "same_engine"
    expect send("dani", "NOFIT pump lada chevy") == "OK 1"
    expect rejection_of("dani", "NOFIT pump lada chevy") == "duplicate"
    expect send("dani", "nofit Pump lada chevy: too wide") == "OK 2"

    second = "NOFIT 2 dani pump lada chevy : too wide"
    for listing in ["BOARD", "MINE"] {
      expect send("dani", listing) == "NOFIT 1 dani pump lada chevy\n{second}\nOK"
    }

    expect rejection_of("ana", "WITHDRAW 1") == "not_yours"
    expect send("dani", "WITHDRAW 1") == "OK"
    expect on_board("NOFIT") == [second]
  })
}

test "a NOFIT ends a ring whoever has accepted, and it starts afresh once the last is withdrawn" {
  with_server(() => {
    form_substitute_ring(remarked_wants)
    accept_without_closing(["ana", "beto"], 8)
    start_watching("watcher")
    expect send("beto", "NOFIT pump lada moskvich") == "OK 9"
    expect pushed_to("watcher") == "* NOFIT 9 beto pump lada moskvich\n* GONE 8 nofit 9"
    expect rejection_of("caro", "ACCEPT 8") == "missing"

    expect send("beto", "NOFIT pump lada moskvich : really\nWITHDRAW 9") == "OK 10\nOK"
    restart_after_power_cut()
    expect send("beto", "FITS pump lada moskvich") == "OK 11"
    expect on_board("RING") == []

    expect send("beto", "WITHDRAW 10") == "OK"
    expect on_board("RING") == ["RING 12 {substitute_legs}"] and on_board("ACCEPTED") == []
  })
}

test "after a NOFIT, other rings keep their yeses, and one that was waiting takes the place" {
  with_server(() => {
    form_substitute_ring(remarked_wants)
    for count in 1..=5 {
      expect send("ana", "HAVE pump moskvich : spare {count}") == "OK {7 + 2 * count}"
    }

    accept_without_closing(["beto"], 10)
    start_watching("watcher")
    expect send("beto", "NOFIT pump lada moskvich") == "OK 18"
    expect pushed_to("watcher") == """
      * NOFIT 18 beto pump lada moskvich
      * GONE 8 nofit 18
      * RING 19 ana gives beto pump moskvich (have 17, need 4); {piston_leg}; {valve_leg}
      """
    expect on_board("ACCEPTED") == ["ACCEPTED 10 beto"]
  })
}

test "when a NOFIT and a last yes come at once, the ring closes only if the yes was first" {
  with_server(() => {
    form_substitute_ring(remarked_wants)
    accept_without_closing(["ana", "beto"], 8)
    replies = send_at_once([("beto", "NOFIT pump lada moskvich"), ("caro", "ACCEPT 8")])
    expect replies == ["OK 9", refusal(:missing)] or replies == ["OK 10", "OK closed 9"]
  })
}
