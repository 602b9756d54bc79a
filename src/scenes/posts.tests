// Posting and withdrawing.
import server/scenarios
import ../main {
  garage_names, on_board, pushed_to, rejection_of, send, sign_in, start_watching, with_server,
}
import ./floors { Wording, post_offers_and_wants }

with scenarios

test "anyone can read the board, which has each post until its garage withdraws it" {
  with_server(() => {
    sign_in(["ana", "beto"])
    expect send("ana", "HAVE Cigüeñal lada : a bit worn") == "OK 1"
    expect send("beto", "NEED pump volga") == "OK 2"
    expect send("beto", "FITS pump lada volga : file the flange") == "OK 3"
    expect send("visitor", "BOARD") == """
      HAVE 1 ana cigüeñal lada : a bit worn
      NEED 2 beto pump volga
      FITS 3 beto pump lada volga : file the flange
      OK
      """

    expect rejection_of("visitor", "WITHDRAW 2") == "login"
    expect rejection_of("ana", "WITHDRAW 2") == "not_yours"
    expect send("beto", "WITHDRAW 2\nWITHDRAW 3") == "OK\nOK"
    expect rejection_of("beto", "WITHDRAW 2") == "missing"
    expect send("visitor", "BOARD") == "HAVE 1 ana cigüeñal lada : a bit worn\nOK"
  })
}

test "an offer that's sent twice is still one part" {
  with_server(() => {
    sign_in(["ana"])
    expect send("ana", "HAVE pump lada") == "OK 1"
    expect rejection_of("ana", "have PUMP lada") == "duplicate"
    expect send("ana", "HAVE pump lada : the second one") == "OK 2"
  })
}

test "a post with too many names or too few is refused, and the mechanic can try again" {
  with_server(() => {
    sign_in(["ana"])
    expect rejection_of("ana", "HAVE water pump lada") == "extra_words"
    expect rejection_of("ana", "NEED water pump chevy") == "extra_words"
    expect rejection_of("ana", "FITS water pump lada chevy") == "extra_words"
    expect rejection_of("ana", "HAVE pump lada nearly new!") == "extra_words"
    expect rejection_of("ana", "HAVE water pump lada : used") == "extra_words"
    expect rejection_of("ana", "HAVE pump : lada") == "usage"
    expect rejection_of("ana", "FITS pump lada : chevy") == "usage"
    expect send("ana", "BOARD") == "OK"
  })
}

test "a remark is typed after a colon, with or without spaces, and is shown after one" {
  with_server(() => {
    sign_in(["ana", "beto"])
    expect send("ana", "HAVE water-pump lada: call at 8:30") == "OK 1"
    expect rejection_of("ana", "HAVE water-pump lada :call at 8:30") == "duplicate"
    expect send("beto", "NEED water-pump chevy :") == "OK 2"
    expect send("visitor", "BOARD") == """
      HAVE 1 ana water-pump lada : call at 8:30
      NEED 2 beto water-pump chevy
      OK
      """
  })
}

test "a note's remark is no part of its engine, and is pushed and listed after a colon" {
  with_server(() => {
    start_watching("watcher")
    sign_in(garage_names)
    post_offers_and_wants(Wording {
      pump_offer: "water-pump lada: call at 8:30",
      pump_want: "water-pump chevy :",
    })

    expect on_board("RING") == []
    expect send("beto", "FITS water-pump lada chevy:file the flange") == "OK 7"
    note = "FITS 7 beto water-pump lada chevy : file the flange"
    expect pushed_to("watcher").contains("\n* {note}\n* RING 8 ")
    expect send("beto", "MINE").lines().has(note)
  })
}

test "the longest names and remark fit in one post" {
  with_server(() => {
    sign_in(["ana"])
    post = "{"p".repeat(48)} {"ñ".repeat(24)} {"t".repeat(48)} : {"é".repeat(100)}"
    expect send("ana", "FITS {post}") == "OK 1"
    expect on_board("FITS") == ["FITS 1 ana {post}"]
  })
}
