// Starting the server, with its list of garages and --remove.
import server/scenarios { checkpoint, power_loss, send_sigterm, start }
import ../main {
  accept_without_closing, flags, garage_list, garage_names, on_board, reconnect, rejection_of, send,
  sign_in, token_of, with_server,
}
import ./floors {
  close_substitute_ring, form_rival, form_triangle, good_pump, post_offers_and_wants,
  substitute_legs, triangle, valve_leg,
}

with scenarios

// Returns a checkpoint from just before the start.
fn restart_with(names: [Str], remove: Str = "") -> scenarios.Checkpoint {
  if scenarios.program_is_running() { send_sigterm() }
  scenarios.write_file("garages.txt", garage_list(names))
  var arguments: List<Text> = flags.map(flag => "{flag}")
  if remove != "" { arguments += ["--remove", remove] }

  since = checkpoint()
  start(arguments)
  since
}

test "each data folder has a floor of its own" {
  with_server(() => {
    form_triangle()
    send_sigterm()
    start(["--listen", "127.0.0.1:8090", "--garages", "garages.txt", "--data", "elsewhere"])
    expect send("visitor", "BOARD") == "OK"
  })
}

// ## The list

test "the list may have 200 garages" {
  with_server(() => {
    crowd = List.filled_by(200, number => "garage-{number}")
    _ = restart_with(crowd)
    sign_in(["garage-0", "garage-199"])
  })
}

test "a list with a bad name or too many garages is refused" {
  with_server(() => {
    crowd = List.filled_by(201, number => "garage-{number}")
    send_sigterm()
    scenarios.write_file("garages.txt", garage_list(each(crowd, ["Ana"], ["ana;beto"])))
    since = checkpoint()
    start([])
    expect since.exit_codes() == [2]
  })
}

test "a list on which two garages share a token is refused" {
  with_server(() => {
    send_sigterm()
    scenarios.write_file("garages.txt", "{garage_list(["ana"])}beto 0 {token_of("ana")}\n")
    since = checkpoint()
    start([])
    expect since.exit_codes() == [2]
  })
}

// ## A garage that isn't listed

// Makes posts 1 to 7, of which beto has three. They form ring 8, which ana accepts.
fn form_ring_on_betos_note() {
  sign_in(garage_names)
  post_offers_and_wants(good_pump)
  expect send("beto", "FITS pump lada moskvich : file the flange") == "OK 7"
  accept_without_closing(["ana"], 8)
}

test "a typo in the list stops the start, and costs nobody a post, a ring or a yes" {
  with_server(() => {
    form_ring_on_betos_note()
    board = send("visitor", "BOARD")
    expect board.contains("\nRING 8 ") and board.ends_with("\nACCEPTED 8 ana\nOK")

    since = restart_with(["ana", "betto", "caro"])
    _ = restart_with(["ana", "beto", "caro"])
    expect send("late visitor", "BOARD") == board
    expect since.exit_codes() == [2] and since.was_logged("garage beto has 3 posts")
  })
}

test "a NOFIT counts as a post when the server starts without its garage" {
  with_server(() => {
    sign_in(["dani"])
    expect send("dani", "NOFIT pump lada chevy") == "OK 1"
    since = restart_with(["ana", "beto", "caro"])
    expect since.exit_codes() == [2] and since.was_logged("garage dani has 1 post,")

    _ = restart_with(["ana", "beto", "caro"], remove: "dani")
    expect send("visitor", "BOARD") == "OK"
  })
}

test "an unlisted garage with only closed swaps needn't be named" {
  with_server(() => {
    form_triangle()
    accept_without_closing(["ana", "beto"], 7)
    expect send("caro", "ACCEPT 7") == "OK closed 8"
    _ = restart_with(["ana"])
    expect send("visitor", "SWAPS") == "SWAP 8 ring 7 {triangle}\nOK"
  })
}

// ## --remove

test "--remove does nothing unless it covers every unlisted garage, and no listed one" {
  with_server(() => {
    form_ring_on_betos_note()
    board = send("visitor", "BOARD")

    since = restart_with(["ana"], remove: "beto")
    expect since.exit_codes() == [2] and since.was_logged("garage caro has 2 posts")
    expect since.was_logged("--remove") and not since.was_logged("garage beto")
    for remove in ["beto", "BETO", "dani,", "dani eli"] {
      expect restart_with(["ana", "beto", "caro"], remove).exit_codes() == [2]
    }

    _ = restart_with(["ana", "beto", "caro"])
    expect send("late visitor", "BOARD") == board
  })
}

test "once a garage is removed, the server starts with or without --remove" {
  with_server(() => {
    form_ring_on_betos_note()
    for remove in ["beto,dani", "beto,dani", ""] {
      _ = restart_with(["ana", "caro"], remove)
      expect send("visitor", "BOARD") == """
        HAVE 1 ana pump lada : like new
        NEED 2 ana valve chevy
        HAVE 5 caro valve chevy
        NEED 6 caro piston volga
        OK
        """

      scenarios.close("visitor")
      power_loss()
    }
  })
}

test "--remove may be repeated, and takes whole names in any case" {
  with_server(() => {
    form_triangle()
    expect restart_with(["ana"], remove: "bet,betto,caro").exit_codes() == [2]

    start(flags.map(flag => "{flag}") + ["--remove", "Beto", "--remove", "CARO,caro"])
    expect send("visitor", "BOARD") == "HAVE 1 ana pump lada\nNEED 2 ana valve chevy\nOK"
  })
}

test "whoever is listed or named, a start removes just the named garages' posts, or is refused" {
  with_server(() => {
    sign_in(["ana", "beto", "caro"])
    expect send("ana", "HAVE pump lada\nNEED valve chevy") == "OK 1\nOK 2"
    expect send("beto", "FITS pump lada volga") == "OK 3"
    expect send("caro", "HAVE hose lada\nWITHDRAW 4") == "OK 4\nOK"
    board = send("visitor", "BOARD")

    named = garage_names[..3].filter(_ => each(false, true))
    listed = garage_names[..3].filter(_ => each(true, false))
    since = restart_with(listed + ["dani"], remove: named.join(","))
    starts = not named.any(name => listed.has(name))
      and ["ana", "beto"].all(name => listed.has(name) or named.has(name))
    _ = restart_with(garage_names)

    kept = board.lines().filter(line => not (starts and named.any(name => line.contains(name))))
    expect send("late visitor", "BOARD").lines() == kept
    expect since.exit_codes() == [if starts { 0 } else { 2 }]
    expect since.output().count("listening on") == if starts { 2 } else { 1 }
  })
}

test "a garage that's removed loses its posts, and its yes closes nothing" {
  with_server(() => {
    form_triangle()
    form_rival()
    accept_without_closing(["caro", "beto"], 7)
    _ = restart_with(["ana", "beto", "dani"], remove: "caro")

    reconnect(["ana"])
    expect rejection_of("ana", "ACCEPT 7") == "missing"
    board = send("ana", "BOARD")
    expect board.contains("RING 10") and not board.contains("caro")
    expect rejection_of("late caro", "LOGIN {token_of("caro")}") == "bad_token"
  })
}

test "a garage that's removed loses its notes, and the rings that cited them" {
  with_server(() => {
    form_triangle()
    expect send("eli", "FITS pump lada moskvich") == "OK 8"
    expect send("beto", "NEED pump moskvich") == "OK 9"
    accept_without_closing(["ana"], 7)
    expect on_board("RING").size == 2
    _ = restart_with(["ana", "beto", "caro"], remove: "eli")

    scenarios.close("visitor")
    expect on_board("FITS") == []
    expect on_board("RING") == ["RING 7 {triangle}"] and on_board("ACCEPTED") == ["ACCEPTED 7 ana"]
  })
}

test "a garage that's removed loses the want that came back, but its swap and its report stay" {
  with_server(() => {
    close_substitute_ring()
    expect send("beto", "REPORT 9 missed") == "OK need 10"
    _ = restart_with(["ana", "dani"], remove: "beto")

    reconnect(["ana"])
    expect send("ana", "BOARD") == "FITS 7 dani pump lada moskvich\nOK"
    expect send("ana", "SWAPS") == "SWAP 9 ring 8 {substitute_legs}\nREPORT 9 beto missed\nOK"
    expect send("ana", "OWED") == "OWED 9 {valve_leg}\nOK"
    expect send("ana", "REPORT 9 got\nOWED") == "OK\nOK"
  })
}

test "a ring that had no room opens as soon as a garage is removed" {
  with_server(() => {
    form_triangle()
    for count in 1..=4 {
      expect send("caro", "HAVE valve chevy : spare {count}").starts_with("OK")
    }

    expect send("dani", "HAVE valve chevy\nNEED piston volga") == "OK 16\nOK 17"
    expect not on_board("RING").any(ring => ring.contains("dani"))
    _ = restart_with(["ana", "beto", "dani"], remove: "caro")

    scenarios.close("visitor")
    legs =
      triangle.replace("caro", "dani").replace("have 5", "have 16").replace("need 6", "need 17")
    expect on_board("RING") == ["RING 18 {legs}"]
  })
}
