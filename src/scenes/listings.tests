// MINE, SWAPS, HELP and WATCH. reports.tests has OWED.
import server/scenarios { write_bytes }
import ../main {
  accept_without_closing, on_board, pushed_to, rejection_of, send, send_at_once, sign_in,
  start_watching, with_server,
}
import ./floors { form_rival, form_triangle, triangle }

with scenarios

test "a garage that was away finds its own posts, rings and swaps" {
  with_server(() => {
    form_triangle()
    form_rival()
    accept_without_closing(["ana", "beto"], 7)
    expect rejection_of("visitor", "MINE") == "login"
    expect send("eli", "MINE") == "OK"
    expect send("caro", "MINE") == """
      HAVE 5 caro valve chevy
      NEED 6 caro piston volga
      RING 7 {triangle}
      ACCEPTED 7 ana
      ACCEPTED 7 beto
      OK
      """

    expect send("caro", "ACCEPT 7") == "OK closed 11"
    expect send("ana", "MINE") == "SWAP 11 ring 7 {triangle}\nOK"
    expect send("dani", "MINE") == "HAVE 8 dani valve chevy\nNEED 9 dani piston volga\nOK"
    expect send("visitor", "SWAPS") == "SWAP 11 ring 7 {triangle}\nOK"
    expect send("visitor", "SWAPS 11") == "OK"
  })
}

test "HELP names only commands that exist, and QUIT closes the connection" {
  with_server(() => {
    sign_in(["ana"])
    help = send("visitor", "HELP").trim_suffix("\nOK").lines()
    verbs = help.filter_map(line => line.words().get(1))
    expect verbs.size == 16 and verbs.last() == "QUIT"
    for verb in verbs[..verbs.size - 1] { expect rejection_of("ana", verb) != "unknown" }

    reply = write_bytes("visitor", "QUIT\nBOARD\n", 1s)
    expect reply.bytes().utf8() == "BYE\n" and reply.is_closed()
  })
}

// ## Watching

test "a watcher gets the board, and then sees a swap close and its rival go" {
  with_server(() => {
    form_triangle()
    accept_without_closing(["ana"], 7)
    board = send("visitor", "BOARD").trim_suffix("\nOK").replace("\n", "\n* ")
    expect send("watcher", "WATCH") == "OK watching\n* BOARD\n* {board}\n* LIVE"

    form_rival()
    expect pushed_to("watcher") == """
      * HAVE 8 dani valve chevy
      * NEED 9 dani piston volga
      * {on_board("RING")[1]}
      """

    accept_without_closing(["ana", "beto"], 7)
    expect send("caro", "ACCEPT 7") == "OK closed 11"
    expect pushed_to("watcher") == """
      * ACCEPTED 7 beto
      * ACCEPTED 7 caro
      * SWAP 11 ring 7 {triangle}
      * GONE 7 swapped 11
      * GONE 10 swapped 11
      {[1, 3, 5, 4, 6, 2].map(post => "* GONE {post} swapped 11").join("\n")}
      """
  })
}

test "a watcher who arrives as others post hears of each post just once" {
  with_server(() => {
    sign_in(["ana", "beto"])
    requests = [("ana", "HAVE pump lada"), ("watcher", "WATCH"), ("beto", "NEED pump lada")]
    replies = send_at_once(requests)

    heard = "{replies[1]}\n{pushed_to("watcher")}".replace("\n* LIVE", "").trim_end() + ""
    board = send("visitor", "BOARD").trim_suffix("\nOK").replace("\n", "\n* ")
    expect heard == "OK watching\n* BOARD\n* {board}"
  })
}

test "a second WATCH starts afresh, and the news still comes once" {
  with_server(() => {
    sign_in(["ana"])
    expect send("ana", "WATCH\nHAVE pump lada\nWATCH\nNEED valve chevy") == """
      OK watching
      * BOARD
      * LIVE
      OK 1
      * HAVE 1 ana pump lada
      OK watching
      * BOARD
      * HAVE 1 ana pump lada
      * LIVE
      OK 2
      * NEED 2 ana valve chevy
      """
  })
}

test "a garage can trade as it watches, and each reply comes before its news" {
  with_server(() => {
    form_triangle()
    form_rival()
    start_watching("ana")
    expect send("ana", "DECLINE 7\nWITHDRAW 1") == """
      OK
      * GONE 7 declined ana
      OK
      * GONE 10 withdrawn 1
      * GONE 1 withdrawn 1
      """
  })
}
