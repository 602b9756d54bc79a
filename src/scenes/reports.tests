// REPORT, and the listings that show reports.
import server/scenarios
import ../main {
  accept_without_closing, on_board, post_many, pushed_to, refusal, rejection_of,
  restart_after_power_cut, send, send_at_once, sign_in_again, start_watching, with_server,
}
import ./floors {
  close_substitute_ring, post_offers_and_wants, pump_leg, remarked_wants, substitute_legs,
  valve_leg,
}

with scenarios

test "a report needs a swap that the garage is in, and one outcome" {
  with_server(() => {
    close_substitute_ring(remarked_wants)
    start_watching("watcher")
    expect rejection_of("dani", "REPORT 9 got") == "not_yours"
    expect rejection_of("caro", "REPORT 8 got") == "missing"
    for line in ["REPORT 9", "REPORT 9 lost", "REPORT 9 got thanks"] {
      expect rejection_of("caro", line) == "usage"
    }

    expect pushed_to("watcher") == ""
  })
}

test "a part that came is reported once, and is no longer owed" {
  with_server(() => {
    close_substitute_ring(remarked_wants)
    start_watching("watcher")
    expect send("caro", "report 9 GOT: runs well") == "OK"
    expect pushed_to("watcher") == "* REPORT 9 caro got : runs well"

    expect send("caro", "REPORT 9 got : again") == "OK"
    expect rejection_of("caro", "REPORT 9 missed") == "reported"
    expect pushed_to("watcher") == ""
    expect send("beto", "OWED") == "OWED 9 {pump_leg}\nOK"
    expect send("caro", "OWED") == "OWED 9 {valve_leg}\nOK"
  })
}

test "a missed part brings its want back once, and may still come late" {
  with_server(() => {
    close_substitute_ring(remarked_wants)
    note = "FITS 7 dani pump lada moskvich"
    expect send("ana", "REPORT 9 missed") == "OK need 10"
    expect send("ana", "BOARD") == "{note}\nNEED 10 ana valve chevy : urgent\nOK"
    expect send("ana", "WITHDRAW 10") == "OK"

    restart_after_power_cut()
    expect send("ana", "REPORT 9 missed") == "OK need 10"
    expect send("ana", "BOARD") == "{note}\nOK"
    expect send("ana", "REPORT 9 got : came late") == "OK"
    expect rejection_of("ana", "REPORT 9 missed") == "reported"
    expect rejection_of("ana", "REPORT 9 misfit") == "reported"
  })
}

test "when a garage reports on several connections at once, its want comes back once" {
  with_server(() => {
    close_substitute_ring(remarked_wants)
    sign_in_again("beto")
    replies = send_at_once([
      ("beto", "REPORT 9 missed"),
      ("beto again", "REPORT 9 missed"),
      ("ana", "REPORT 9 got"),
    ])

    expect replies == ["OK need 10", "OK need 10", "OK"]
    expect on_board("NEED") == ["NEED 10 beto pump moskvich : blue taxi"]
  })
}

test "whatever fails, a report and its posts are kept together or not at all" {
  with_server(() => {
    close_substitute_ring(remarked_wants)
    reply = simulate(() => send("beto", "REPORT 9 misfit"))
    restart_after_power_cut()

    swap = "SWAP 9 ring 8 {substitute_legs}"
    whole = """
      NEED 10 beto pump moskvich : blue taxi
      NOFIT 11 beto pump lada moskvich
      {swap}
      REPORT 9 beto misfit
      OK
      """
    kept = send("beto", "MINE")
    expect kept == whole or (kept == "{swap}\nOK" and not reply.starts_with("OK"))
    expect send("beto", "REPORT 9 misfit\nMINE") == "OK need 10 nofit 11\n{whole}"
  })
}

// ## Listings

test "OWED has the two legs of a swap that concern a garage" {
  with_server(() => {
    close_substitute_ring(remarked_wants)
    expect send("ana", "OWED") == "OWED 9 {pump_leg}\nOWED 9 {valve_leg}\nOK"
    expect send("ana", "OWED 9") == "OK" and send("dani", "OWED") == "OK"
    expect rejection_of("visitor", "OWED") == "login"
    for line in ["OWED all", "OWED 9 10"] { expect rejection_of("ana", line) == "usage" }
  })
}

test "SWAPS and MINE follow a swap with each member's current report" {
  with_server(() => {
    close_substitute_ring(remarked_wants)
    expect send("caro", "REPORT 9 got : runs well\nREPORT 9 got : again") == "OK\nOK"
    expect send("ana", "REPORT 9 missed\nWITHDRAW 10") == "OK need 10\nOK"
    restart_after_power_cut()
    expect send("ana", "REPORT 9 got : came late") == "OK"
    expect send("beto", "REPORT 9 misfit : flange too wide") == "OK need 11 nofit 12"

    swaps = """
      SWAP 9 ring 8 {substitute_legs}
      REPORT 9 beto misfit : flange too wide
      REPORT 9 caro got : runs well
      REPORT 9 ana got : came late
      OK
      """
    expect send("visitor", "SWAPS") == swaps and send("ana", "MINE") == swaps
  })
}

// ## A part that doesn't fit

// Closes swap 9, and makes posts 10 to 15. They form ring 16, in which dani would give beto the
// same substitute, and dani and caro accept it.
fn offer_beto_another_substitute() {
  close_substitute_ring(remarked_wants)
  expect send("dani", "HAVE pump lada\nNEED belt ford") == "OK 10\nOK 11"
  expect send("caro", "HAVE belt ford\nNEED hose lada") == "OK 12\nOK 13"
  expect send("beto", "HAVE hose lada\nNEED pump moskvich : red taxi") == "OK 14\nOK 15"
  accept_without_closing(["dani", "caro"], 16)
}

test "a misfit brings its want back, and posts a NOFIT that ends a ring for that substitute" {
  with_server(() => {
    offer_beto_another_substitute()
    start_watching("watcher")
    expect send("beto", "REPORT 9 misfit : flange too wide") == "OK need 17 nofit 18"
    expect pushed_to("watcher") == """
      * REPORT 9 beto misfit : flange too wide
      * NEED 17 beto pump moskvich : blue taxi
      * NOFIT 18 beto pump lada moskvich : flange too wide
      * GONE 16 nofit 18
      """
    expect rejection_of("beto", "ACCEPT 16") == "missing"
  })
}

test "a misfit's NOFIT keeps that substitute from just its own garage, until it's withdrawn" {
  with_server(() => {
    offer_beto_another_substitute()
    expect send("beto", "REPORT 9 misfit : flange too wide") == "OK need 17 nofit 18"
    expect send("beto", "FITS pump lada moskvich") == "OK 19"
    expect on_board("RING") == []

    expect send("ana", "HAVE hose lada\nNEED pump moskvich") == "OK 20\nOK 21"
    [ring] = on_board("RING") else panic("there isn't one ring")
    expect ring.starts_with(
      "RING 22 dani gives ana pump lada for moskvich (have 10, need 21, fits 7);"
    )
    accept_without_closing(["caro"], 22)
    expect send("ana", "NOFIT pump moskvich lada") == "OK 23"
    expect send("dani", "NOFIT pump lada moskvich") == "OK 24"

    expect send("beto", "WITHDRAW 18") == "OK"
    again = ring.replace("ana", "beto").replace("have 20", "have 14")
    expect on_board("RING") == [
      ring,
      again.replace("RING 22", "RING 25").replace("need 21", "need 15"),
      again.replace("RING 22", "RING 26").replace("need 21", "need 17"),
    ]
    expect on_board("ACCEPTED") == ["ACCEPTED 22 caro"]
  })
}

test "a want that comes back joins rings at once, but not for the substitute that didn't fit" {
  with_server(() => {
    close_substitute_ring(remarked_wants)
    expect send("dani", "HAVE pump lada\nHAVE pump moskvich\nNEED belt ford")
      == "OK 10\nOK 11\nOK 12"
    expect send("caro", "HAVE belt ford\nNEED hose lada") == "OK 13\nOK 14"
    expect send("beto", "HAVE hose lada\nREPORT 9 misfit") == "OK 15\nOK need 16 nofit 17"
    [ring] = on_board("RING") else panic("there isn't one ring")
    expect ring.starts_with("RING 18 dani gives beto pump moskvich (have 11, need 16);")
  })
}

// ## Quotas, and posts that are already up

test "a report names a want that's already up, and is refused whole if a post has no room" {
  with_server(() => {
    close_substitute_ring(remarked_wants)
    expect send("ana", "NEED valve chevy : urgent") == "OK 10"
    post_many("ana", 49, "NEED", "lada")
    post_many("beto", 100, "NOFIT", "lada volga")
    post_many("caro", 50, "NEED", "lada")
    board = send("visitor", "BOARD")

    expect send("ana", "REPORT 9 misfit") == "OK need 10"
    expect rejection_of("beto", "REPORT 9 misfit") == "quota"
    expect rejection_of("caro", "REPORT 9 missed") == "quota"
    expect send("caro", "REPORT 9 got") == "OK"
    expect send("visitor", "BOARD") == board
    expect send("visitor", "SWAPS").lines()[1..]
      == ["REPORT 9 caro got", "REPORT 9 ana misfit", "OK"]
    expect send("beto", "OWED") == "OWED 9 {pump_leg}\nOK"
    expect send("beto", "FITS hose lada volga") == "OK 210"
  })
}

test "a misfit names a NOFIT that's already up, but only one with the same remark" {
  with_server(() => {
    close_substitute_ring(remarked_wants)
    expect send("beto", "NOFIT pump lada moskvich : too wide") == "OK 10"
    post_many("beto", 99, "NOFIT", "lada volga")
    expect rejection_of("beto", "REPORT 9 misfit") == "quota"
    expect send("beto", "REPORT 9 misfit : too wide") == "OK need 110 nofit 10"
  })
}

test "two missed parts with identical wants bring back one want, and their misfits one NOFIT" {
  with_server(() => {
    close_substitute_ring()
    post_offers_and_wants(first: 10)
    accept_without_closing(["ana", "beto"], 16)
    expect send("caro", "ACCEPT 16") == "OK closed 17"

    for swap in [9, 17] { expect send("beto", "REPORT {swap} missed") == "OK need 18" }
    for swap in [17, 9] {
      expect send("beto", "REPORT {swap} misfit") == "OK need 18 nofit 19"
    }

    expect on_board("NEED") == ["NEED 18 beto pump moskvich"]
    expect on_board("NOFIT") == ["NOFIT 19 beto pump lada moskvich"]
  })
}

// ## A late part that doesn't fit

test "a misfit replaces a missed, and posts its NOFIT but no second want" {
  with_server(() => {
    close_substitute_ring(remarked_wants)
    expect send("beto", "REPORT 9 missed : no sign of it") == "OK need 10"
    start_watching("watcher")
    first_news = "* REPORT 9 beto misfit : too wide\n* NOFIT 11 beto pump lada moskvich : too wide"
    for news in [first_news, ""] {
      expect send("beto", "REPORT 9 misfit : too wide") == "OK need 10 nofit 11"
      expect pushed_to("watcher") == news
    }

    for outcome in ["missed", "got"] {
      expect rejection_of("beto", "REPORT 9 {outcome}") == "reported"
    }

    expect send("caro", "REPORT 9 missed : nothing yet\nWITHDRAW 12") == "OK need 12\nOK"
    board = send("visitor", "BOARD")
    expect send("caro", "REPORT 9 misfit") == "OK need 12"
    expect send("visitor", "BOARD") == board
    expect send("visitor", "SWAPS").lines()[1..]
      == ["REPORT 9 beto misfit : too wide", "REPORT 9 caro misfit", "OK"]
  })
}

test "a late misfit ends the ring that its want had joined, and a repeat ignores an edited NOFIT" {
  with_server(() => {
    close_substitute_ring()
    expect send("beto", "REPORT 9 missed") == "OK need 10"
    expect send("ana", "HAVE pump lada\nNEED valve chevy") == "OK 11\nOK 12"
    expect send("beto", "HAVE piston volga") == "OK 13"
    expect send("caro", "HAVE valve chevy\nNEED piston volga") == "OK 14\nOK 15"
    accept_without_closing(["ana", "beto"], 16)

    start_watching("watcher")
    expect send("beto", "REPORT 9 misfit : too wide") == "OK need 10 nofit 17"
    expect pushed_to("watcher") == """
      * REPORT 9 beto misfit : too wide
      * NOFIT 17 beto pump lada moskvich : too wide
      * GONE 16 nofit 17
      """
    expect rejection_of("caro", "ACCEPT 16") == "missing"

    expect send("beto", "EDIT 17 NOFIT pump lada moskvich : by 2 mm") == "OK"
    expect pushed_to("watcher") == "* EDITED NOFIT 17 beto pump lada moskvich : by 2 mm"
    expect send("beto", "REPORT 9 misfit") == "OK need 10 nofit 17"
    expect pushed_to("watcher") == ""
  })
}

test "a late misfit needs room for its NOFIT, and none for a want" {
  with_server(() => {
    close_substitute_ring(remarked_wants)
    expect send("beto", "REPORT 9 missed") == "OK need 10"
    post_many("beto", 100, "NOFIT", "lada volga")
    mine = send("beto", "MINE")
    expect rejection_of("beto", "REPORT 9 misfit") == "quota"
    expect send("beto", "MINE") == mine
    expect send("visitor", "SWAPS").lines().has("REPORT 9 beto missed")

    expect send("beto", "WITHDRAW 10\nWITHDRAW 11") == "OK\nOK"
    post_many("beto", 50, "NEED", "lada")
    expect send("beto", "REPORT 9 misfit") == "OK need 10 nofit 161"
  })
}

test "a late misfit names a NOFIT that's already up, even if the quota is full" {
  with_server(() => {
    close_substitute_ring(remarked_wants)
    expect send("beto", "REPORT 9 missed\nNOFIT pump lada moskvich : too wide")
      == "OK need 10\nOK 11"
    post_many("beto", 99, "NOFIT", "lada volga")
    expect send("beto", "REPORT 9 misfit : too wide") == "OK need 10 nofit 11"
  })
}

test "when a missed and a misfit come at once, the misfit stands and the want comes back once" {
  with_server(() => {
    close_substitute_ring(remarked_wants)
    sign_in_again("beto")
    replies = send_at_once([("beto", "REPORT 9 missed"), ("beto again", "REPORT 9 misfit")])
    expect replies[0] == "OK need 10" or replies[0] == refusal(:reported)
    expect replies[1] == "OK need 10 nofit 11"
    expect on_board("NEED") == ["NEED 10 beto pump moskvich : blue taxi"]
  })
}
