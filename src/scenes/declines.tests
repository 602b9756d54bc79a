// Declining a ring, and how long it stays away.
import server/scenarios
import ../main {
  accept_without_closing, garage_names, on_board, rejection_of, restart_after_power_cut, send,
  sign_in, with_server,
}
import ./floors {
  accept_good_pump, form_rival, form_triangle, piston_leg, post_with_note, remarked_wants, triangle,
  valve_leg,
}

with scenarios

test "a member can decline even after accepting, and a restart doesn't bring that ring back" {
  with_server(() => {
    form_triangle()
    form_rival()
    accept_without_closing(["ana", "beto"], 7)
    expect rejection_of("dani", "DECLINE 7") == "not_yours"
    expect send("ana", "DECLINE 7") == "OK"
    expect rejection_of("caro", "ACCEPT 7") == "missing"

    restart_after_power_cut()
    expect send("dani", "DECLINE 10") == "OK"
    expect not send("dani", "BOARD").contains("RING")
  })
}

test "a ring that had no room appears once another is declined" {
  with_server(() => {
    form_triangle()
    for count in 1..=5 {
      expect send("caro", "HAVE valve chevy : spare {count}").starts_with("OK")
    }

    expect on_board("RING").size == 5 and not on_board("RING").any(ring => ring.contains("have 16"))

    expect send("beto", "DECLINE 7") == "OK"
    expect on_board("RING").size == 5 and on_board("RING").any(ring => ring.contains("have 16"))
  })
}

test "new names make a ring that nobody has declined, and the old names bring the decline back" {
  with_server(() => {
    accept_good_pump()
    expect send("beto", "DECLINE 8") == "OK"
    expect send("ana", "EDIT 1 HAVE pump moskvich") == "OK"
    expect on_board("RING")
      == ["RING 10 ana gives beto pump moskvich (have 1, need 4); {piston_leg}; {valve_leg}"]

    expect send("ana", "EDIT 1 HAVE pump lada") == "OK"
    expect on_board("RING") == []
    expect send("dani", "WITHDRAW 7\nFITS pump lada moskvich") == "OK\nOK 11"
    expect on_board("RING") == []

    expect send("beto", "EDIT 4 NEED pump lada") == "OK"
    expect on_board("RING") == ["RING 12 {triangle}"]
    expect send("caro", "DECLINE 12") == "OK"

    restart_after_power_cut()
    for want in ["pump moskvich", "pump lada : today"] {
      expect send("beto", "EDIT 4 NEED {want}") == "OK"
      expect not send("beto", "BOARD").contains("RING")
    }
  })
}

test "an edited NOFIT no longer bars what it did, and names that are changed back undo no decline" {
  with_server(() => {
    sign_in(garage_names)
    expect send("beto", "NOFIT pump lada moskvich") == "OK 1"
    post_with_note(remarked_wants, first: 2)
    expect on_board("RING") == []

    expect send("beto", "EDIT 1 NOFIT pump volga moskvich") == "OK"
    expect on_board("RING").size == 1 and send("caro", "DECLINE 9") == "OK"
    for post in ["pump lada : like new", "hose lada", "pump moskvich", "pump lada"] {
      expect send("ana", "EDIT 2 HAVE {post}") == "OK"
      expect on_board("RING").size == if post == "pump moskvich" { 1 } else { 0 }
    }
  })
}
