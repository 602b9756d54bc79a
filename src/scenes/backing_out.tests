// Backing out of a ring just as it closes, or after it has. edits.tests races edits against a last
// yes.
import tasks
import server/scenarios { set_disk_fault, write_bytes }
import ../main {
  accept_without_closing, expect_just_one_wins, pushed_to, rejection_of, restart_after_power_cut,
  send, with_server,
}
import ./floors { accept_good_pump, form_triangle }

with scenarios

test "a ring is either declined or closed, and never both" {
  with_server(() => {
    form_triangle()
    accept_without_closing(["ana", "beto"], 7)
    expect_just_one_wins(("ana", "DECLINE 7"), last_yes: ("caro", 7))
  })
}

test "a part is either withdrawn or swapped, and never both" {
  with_server(() => {
    form_triangle()
    accept_without_closing(["ana", "beto"], 7)
    expect_just_one_wins(("ana", "WITHDRAW 1"), last_yes: ("caro", 7))
  })
}

test "a garage that backs out too late is told of its swap, and nobody else is" {
  with_server(() => {
    accept_good_pump()
    expect send("ana", "ACCEPT 8") == "OK closed 9"
    restart_after_power_cut()

    for line in [
      "DECLINE 8",
      "WITHDRAW 1",
      "WITHDRAW 2",
      "EDIT 1 HAVE pump volga",
      "EDIT 2 HAVE pump volga",
    ] {
      expect send("ana", line).starts_with("ERR swapped 9 ")
    }

    for line in [
      "WITHDRAW 3",
      "WITHDRAW 4",
      "WITHDRAW 5",
      "WITHDRAW 8",
      "DECLINE 1",
      "DECLINE 9",
      "EDIT 4 NEED pump volga",
    ] {
      expect rejection_of("ana", line) == "missing"
    }

    expect rejection_of("dani", "DECLINE 8") == "missing"
    expect rejection_of("ana", "EDIT 1 HAVE pump") == "usage"
    expect send("dani", "WITHDRAW 7") == "OK"
    expect rejection_of("dani", "WITHDRAW 7") == "missing"
  })
}

test "a refusal doesn't tell of a swap that's still on its way to the disk" {
  with_server(() => {
    accept_good_pump()
    set_disk_fault(:slow(5s))
    expect write_bytes("ana", "ACCEPT 8\n", 1s).bytes().is_empty()
    expect write_bytes("beto", "{each("DECLINE 8", "WITHDRAW 3")}\n", 1s).bytes().is_empty()

    scenarios.wait(10s)
    expect pushed_to("ana") == "OK closed 9" and pushed_to("beto").starts_with("ERR swapped 9 ")
  })
}

test "whatever fails, a swap that a refusal has told of is kept" {
  with_server(() => {
    accept_good_pump()
    (_, reply) = simulate(() => {
      tasks.all(() => send("ana", "ACCEPT 8"), () => send("beto", "DECLINE 8"))
    })

    restart_after_power_cut()
    if reply.starts_with("ERR swapped") { expect send("visitor", "SWAPS").starts_with("SWAP 9 ") }
  })
}
