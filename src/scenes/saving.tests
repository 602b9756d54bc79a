// What's confirmed or shown survives crashes, power cuts and a bad disk.
import server/scenarios { set_disk_fault, write_bytes }
import ../main {
  accept_without_closing, on_board, pushed_to, rejection_of, restart_after_power_cut, send, sign_in,
  start_watching, with_server,
}
import ./floors { form_triangle, triangle }

with scenarios

// This runs many times, with a crash, a power cut or a bad disk at each write and sync in turn.
test "whatever fails, a swap closes whole or not at all, and a confirmed one is kept" {
  with_server(() => {
    form_triangle()
    accept_without_closing(["ana", "beto"], 7)
    board_before = send("early visitor", "BOARD")
    reply = simulate(() => send("caro", "ACCEPT 7"))

    board = send("late visitor", "BOARD")
    expect board == "OK" or (board == board_before and not reply.starts_with("OK"))
  })
}

test "whatever fails, a swap that a watcher has seen is kept" {
  with_server(() => {
    form_triangle()
    accept_without_closing(["ana", "beto"], 7)
    start_watching("watcher")
    _ = simulate(() => send("caro", "ACCEPT 7"))

    if pushed_to("watcher").contains("SWAP") { expect send("visitor", "BOARD") == "OK" }
  })
}

test "whatever fails, a command is kept if it was confirmed, and left undone if it was refused" {
  with_server(() => {
    form_triangle()
    before = send("early visitor", "BOARD")
    ring = "RING 7 {triangle}\n"
    (line, after) = each(
      ("FITS pump lada volga", before.replace(ring, "FITS 8 ana pump lada volga\n{ring}")),
      ("WITHDRAW 1", before.replace(ring, "").replace("HAVE 1 ana pump lada\n", "")),
      ("EDIT 1 HAVE hose lada", before.replace(ring, "").replace("1 ana pump", "1 ana hose")),
      ("ACCEPT 7", before.replace(ring, "{ring}ACCEPTED 7 ana\n")),
      ("DECLINE 7", before.replace(ring, "")),
    )

    reply = simulate(() => send("ana", line))
    shown = send("visitor", "BOARD")
    restart_after_power_cut()

    kept = send("late visitor", "BOARD")
    expect kept == before or kept == after
    if reply.starts_with("OK") or shown == after { expect kept == after }
    if reply.starts_with("ERR later") { expect kept == before }
  })
}

test "a change isn't confirmed or shown while it's on its way to the disk" {
  with_server(() => {
    sign_in(["ana"])
    start_watching("watcher")
    set_disk_fault(:slow(5s))
    expect write_bytes("ana", "HAVE pump lada\n", 1s).bytes().is_empty()
    expect send("visitor", "BOARD") == "OK"
    expect send("visitor", "WATCH") == "OK watching\n* BOARD\n* LIVE"
    expect pushed_to("watcher") == ""

    scenarios.wait(10s)
    expect pushed_to("ana") == "OK 1"
    for name in ["watcher", "visitor"] { expect pushed_to(name) == "* HAVE 1 ana pump lada" }
  })
}

test "a yes that can't be saved isn't confirmed or shown" {
  with_server(() => {
    form_triangle()
    set_disk_fault(:full)
    expect rejection_of("ana", "ACCEPT 7") == "later"
    expect on_board("ACCEPTED") == []

    set_disk_fault(:ok)
    accept_without_closing(["ana"], 7)
  })
}

test "a change whose sync fails isn't reported as done or as undone" {
  with_server(() => {
    sign_in(["ana"])
    set_disk_fault(:error)
    expect rejection_of("ana", "HAVE pump lada") == "unsure"
  })
}

test "a number isn't given out again after a power cut" {
  with_server(() => {
    sign_in(["ana"])
    expect send("ana", "HAVE pump lada") == "OK 1"
    restart_after_power_cut(["ana"])
    expect send("ana", "HAVE piston lada") == "OK 2"
  })
}
