// EDIT. declines.tests has what an edit does to a declined ring.
import server/scenarios
import ../main {
  accept_without_closing, expect_just_one_wins, garage_names, on_board, post_many, pushed_to,
  refusal, rejection_of, restart_after_power_cut, send, send_at_once, sign_in, sign_in_again,
  start_watching, with_server,
}
import ./floors {
  Wording, accept_good_pump, close_substitute_ring, form_substitute_ring, form_triangle, piston_leg,
  post_with_note, pump_leg, remarked_wants, substitute_legs, valve_leg,
}

with scenarios

test "a bad edit is refused with its reason, and changes nothing" {
  with_server(() => {
    form_substitute_ring(remarked_wants)
    accept_without_closing(["ana", "caro"], 8)
    board = send("ana", "BOARD")
    for (arguments, reason) in [
      ("8 HAVE pump lada", "missing"),
      ("99 HAVE pump lada", "missing"),
      ("4 HAVE pump moskvich", "not_yours"),
      ("1 NEED valve chevy", "wrong_kind"),
      ("1", "usage"),
      ("1 pump lada", "usage"),
      ("1 HAVE pump", "usage"),
      ("1 ACCEPT 8", "usage"),
      ("1 REPORT 9 got", "usage"),
      ("99 HAVE water pump lada", "extra_words"),
      ("99 FITS pump lada LADA", "same_engine"),
    ] {
      expect rejection_of("ana", "EDIT {arguments}") == reason
    }

    expect rejection_of("dani", "EDIT 7 NOFIT pump lada moskvich") == "wrong_kind"
    expect rejection_of("stranger", "EDIT 1 HAVE pump lada") == "login"
    expect send("ana", "BOARD") == board
  })
}

test "an edit works when the quota is full, but can't make a duplicate" {
  with_server(() => {
    close_substitute_ring()  // Caro's offer in this swap no longer counts.
    expect send("caro", "HAVE belt ford\nHAVE hose lada") == "OK 10\nOK 11"
    post_many("caro", 48, "HAVE", "lada")
    expect rejection_of("caro", "HAVE belt ford : spare") == "quota"
    expect rejection_of("caro", "EDIT 11 HAVE belt ford") == "duplicate"
    expect send("caro", "EDIT 11 HAVE belt ford : spare") == "OK"

    mine = send("caro", "MINE")
    offers = mine.lines().filter(line => line.starts_with("HAVE "))
    expect offers.size == 50 and offers[1] == "HAVE 11 caro belt ford : spare"
  })
}

test "when two posts are edited at once to say the same, just one does" {
  with_server(() => {
    sign_in(["ana"])
    sign_in_again("ana")
    expect send("ana", "HAVE pump lada\nHAVE hose lada") == "OK 1\nOK 2"
    replies =
      send_at_once([("ana", "EDIT 1 HAVE belt ford"), ("ana again", "EDIT 2 HAVE belt ford")])
    expect replies.sorted() == [refusal(:duplicate), "OK"]
  })
}

// ## New names

test "an edit to a mistyped engine opens the ring that it makes possible, and is kept" {
  with_server(() => {
    sign_in(garage_names)
    post_with_note(Wording { ..remarked_wants, pump_want: "pump moskvitch : blue taxi" })
    expect send("dani", "EDIT 7 FITS pump lada moskvich : file the flange") == "OK"
    expect on_board("RING") == []

    start_watching("watcher")
    expect send("beto", "EDIT 4 NEED pump moskvich : blue taxi") == "OK"
    expect pushed_to("watcher") == """
      * EDITED NEED 4 beto pump moskvich : blue taxi
      * RING 8 {substitute_legs}
      """

    scenarios.close("visitor")
    restart_after_power_cut()
    expect on_board("NEED").has("NEED 4 beto pump moskvich : blue taxi")
    expect on_board("FITS") == ["FITS 7 dani pump lada moskvich : file the flange"]
    expect on_board("RING") == ["RING 8 {substitute_legs}"]
  })
}

test "new names end a post's rings, and changing them back doesn't bring back the yeses" {
  with_server(() => {
    form_substitute_ring(remarked_wants)
    accept_without_closing(["ana", "beto"], 8)
    start_watching("watcher")
    (garage, id, verb, was, now) = each(
      ("ana", 1, "HAVE", "pump lada", "hose lada"),
      ("ana", 1, "HAVE", "pump lada", "pump volga"),
      ("beto", 4, "NEED", "pump moskvich", "pump chevy"),
      ("dani", 7, "FITS", "pump lada moskvich", "pump lada chevy"),
      ("dani", 7, "FITS", "pump lada moskvich", "pump moskvich lada"),
    )

    expect send(garage, "EDIT {id} {verb} {now}") == "OK"
    expect pushed_to("watcher") == "* EDITED {verb} {id} {garage} {now}\n* GONE 8 edited {id}"
    expect rejection_of("caro", "ACCEPT 8") == "missing"

    expect send(garage, "EDIT {id} {verb} {was}") == "OK"
    expect on_board("RING") == ["RING 9 {substitute_legs}"] and on_board("ACCEPTED") == []
  })
}

test "a ring that's still possible under the new names is offered afresh" {
  with_server(() => {
    form_substitute_ring(remarked_wants)
    accept_without_closing(["beto", "caro"], 8)
    start_watching("watcher")
    expect send("ana", "EDIT 1 HAVE pump moskvich") == "OK"
    expect pushed_to("watcher") == """
      * EDITED HAVE 1 ana pump moskvich
      * GONE 8 edited 1
      * RING 9 ana gives beto pump moskvich (have 1, need 4); {piston_leg}; {valve_leg}
      """
    accept_without_closing(["ana"], 9)
  })
}

test "an edited offer can join a ring of four, and is swapped under its new names" {
  with_server(() => {
    form_substitute_ring()
    expect send("caro", "EDIT 5 HAVE belt ford") == "OK"
    expect send("dani", "NEED belt ford\nHAVE valve chevy") == "OK 9\nOK 10"
    accept_without_closing(["ana", "beto", "caro"], 11)
    expect send("dani", "ACCEPT 11") == "OK closed 12"

    belt_leg = "caro gives dani belt ford (have 5, need 9)"
    expect send("caro", "OWED") == "OWED 12 {piston_leg}\nOWED 12 {belt_leg}\nOK"
    expect send("dani", "REPORT 12 misfit") == "OK need 13"
    expect send("caro", "OWED") == "OWED 12 {piston_leg}\nOK"
    expect send("dani", "WITHDRAW 10") == refusal(:swapped(12))
    expect send("dani", "WITHDRAW 7") == "OK"
  })
}

test "an open ring keeps its note when an older one is edited to fit, but a new ring cites that" {
  with_server(() => {
    form_substitute_ring()
    expect send("ana", "FITS pump lada moskvich") == "OK 9"
    expect send("dani", "EDIT 7 FITS belt ford chevy") == "OK"
    on_anas_note = "RING 10 {substitute_legs.replace("fits 7", "fits 9")}"
    expect on_board("RING") == [on_anas_note]
    accept_without_closing(["beto"], 10)

    expect send("dani", "EDIT 7 FITS pump lada moskvich") == "OK"
    expect on_board("RING") == [on_anas_note] and on_board("ACCEPTED") == ["ACCEPTED 10 beto"]

    expect send("ana", "EDIT 9 FITS pump lada moskvich : bolts on") == "OK"
    expect on_board("RING") == ["RING 11 {substitute_legs}"] and on_board("ACCEPTED") == []
  })
}

test "new names on a note leave a closed swap that cited it as it was" {
  with_server(() => {
    close_substitute_ring()
    start_watching("watcher")
    expect send("dani", "EDIT 7 FITS belt ford chevy") == "OK"
    expect pushed_to("watcher") == "* EDITED FITS 7 dani belt ford chevy"

    expect send("beto", "OWED") == "OWED 9 {pump_leg}\nOWED 9 {piston_leg}\nOK"
    expect send("beto", "REPORT 9 misfit") == "OK need 10 nofit 11"
    expect on_board("NOFIT") == ["NOFIT 11 beto pump lada moskvich"]
  })
}

test "an edited NOFIT ends just the rings that it now bars" {
  with_server(() => {
    form_substitute_ring(remarked_wants)
    expect send("ana", "HAVE pump moskvich") == "OK 9"
    expect send("beto", "NOFIT pump lada moskvitch") == "OK 11"
    for ring in [8, 10] { accept_without_closing(["beto"], ring) }

    start_watching("watcher")
    expect send("beto", "EDIT 11 NOFIT pump lada moskvich") == "OK"
    expect pushed_to("watcher") == "* EDITED NOFIT 11 beto pump lada moskvich\n* GONE 8 nofit 11"
    expect on_board("ACCEPTED") == ["ACCEPTED 10 beto"]
  })
}

test "when new names and a last yes come at once, nobody is promised a part that isn't on offer" {
  with_server(() => {
    form_triangle()
    accept_without_closing(["ana", "beto"], 7)
    expect_just_one_wins(("ana", "EDIT 1 HAVE hose lada"), last_yes: ("caro", 7))
  })
}

// ## New remarks

test "a want's remark is replaced or removed in place, and its ring keeps its yeses" {
  with_server(() => {
    form_substitute_ring(remarked_wants)
    start_watching("watcher")
    accept_without_closing(["ana", "caro"], 8)
    expect pushed_to("watcher") == "* ACCEPTED 8 ana\n* ACCEPTED 8 caro"
    for news in ["* EDITED NEED 4 beto pump moskvich : red taxi", ""] {
      expect send("beto", "edit 4 need PUMP Moskvich: red taxi") == "OK"
      expect pushed_to("watcher") == news
    }

    expect send("ana", "EDIT 2 NEED valve chevy") == "OK"
    restart_after_power_cut()
    expect send("ana", "BOARD") == """
      HAVE 1 ana pump lada
      NEED 2 ana valve chevy
      HAVE 3 beto piston volga
      NEED 4 beto pump moskvich : red taxi
      HAVE 5 caro valve chevy
      NEED 6 caro piston volga
      FITS 7 dani pump lada moskvich
      RING 8 {substitute_legs}
      ACCEPTED 8 ana
      ACCEPTED 8 caro
      OK
      """
  })
}

test "a want that was edited before its swap comes back as it then read" {
  with_server(() => {
    form_substitute_ring(remarked_wants)
    accept_without_closing(["ana", "caro"], 8)
    expect send("beto", "EDIT 4 NEED pump moskvich : red taxi") == "OK"
    restart_after_power_cut()

    expect send("beto", "ACCEPT 8") == "OK closed 9"
    expect send("beto", "EDIT 4 NEED pump moskvich") == refusal(:swapped(9))
    expect send("beto", "REPORT 9 missed") == "OK need 10"
    expect on_board("NEED") == ["NEED 10 beto pump moskvich : red taxi"]
  })
}

test "when a new remark and a last yes come at once, the want comes back as the swap found it" {
  with_server(() => {
    form_triangle()
    accept_without_closing(["ana", "beto"], 7)
    replies = send_at_once([("beto", "EDIT 4 NEED pump lada : soon"), ("caro", "ACCEPT 7")])
    expect replies[1] == "OK closed 8" and send("beto", "REPORT 8 missed") == "OK need 9"

    want = on_board("NEED")[0]
    expect [replies[0], want] == ["OK", "NEED 9 beto pump lada : soon"]
      or [replies[0], want] == [refusal(:swapped(8)), "NEED 9 beto pump lada"]
  })
}

test "a new remark on an offer ends its ring, which forms again with no yeses" {
  with_server(() => {
    accept_good_pump()
    start_watching("watcher")
    ending = each(" : cracked", "")
    expect send("ana", "EDIT 1 HAVE pump lada{ending}") == "OK"
    expect pushed_to("watcher") == """
      * EDITED HAVE 1 ana pump lada{ending}
      * GONE 8 edited 1
      * RING 9 {substitute_legs}
      """

    expect rejection_of("ana", "ACCEPT 8") == "missing"
    accept_without_closing(["ana"], 9)
    expect pushed_to("watcher") == "* ACCEPTED 9 ana"
    expect send("ana", "EDIT 1 HAVE pump lada{ending}") == "OK"
    expect pushed_to("watcher") == ""
  })
}

test "a new remark on the note that a ring cites ends it, but one on a want or another note doesn't" {
  with_server(() => {
    accept_good_pump()
    expect send("beto", "EDIT 4 NEED pump moskvich : red taxi") == "OK"
    expect send("dani", "FITS pump lada moskvich : with an adapter") == "OK 9"
    expect send("dani", "EDIT 9 FITS pump lada moskvich : or without") == "OK"
    expect on_board("ACCEPTED") == ["ACCEPTED 8 beto", "ACCEPTED 8 caro"]

    start_watching("watcher")
    expect send("dani", "EDIT 7 FITS pump lada moskvich : does NOT fit") == "OK"
    expect pushed_to("watcher") == """
      * EDITED FITS 7 dani pump lada moskvich : does NOT fit
      * GONE 8 edited 7
      * RING 10 {substitute_legs}
      """
    expect on_board("ACCEPTED") == []
  })
}

test "when an offer's new remark and a last yes come at once, just one of them takes effect" {
  with_server(() => {
    accept_good_pump()
    sign_in_again("ana")
    expect_just_one_wins(("ana", "EDIT 1 HAVE pump lada : cracked"), last_yes: ("ana again", 8))
  })
}
