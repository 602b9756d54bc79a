import ./commands
import ./posts { Item }
import ./protocol

// Has ana, beto and caro swap a pump each, and returns the number of the swap.
fn swap_pumps(edit floor: Floor) -> Id {
  members: List<Word> = ["ana", "beto", "caro"]
  for at, giver in members {
    item = Item { part: "pump", engine: giver }
    _ = commands.run(edit floor, giver, :post(:offer, item, ""))
    _ = commands.run(edit floor, members[(at + 1) % 3], :post(:want, item, ""))
  }

  ring = floor.last_id
  for member in members { _ = commands.run(edit floor, member, :accept(ring)) }
  floor.last_id
}

fn id_in(line: Str) -> Id { line.words().get(1)?.to_int() else panic("it has no number") }

fn page_before(floor: Floor, before: Id) -> List<Id> {
  var ids = List<Id>()
  swaps(floor, before, line => ids.push(id_in(line)))
  ids
}

test "swaps are listed fifty at a time, newest first" {
  var floor = Floor.new()
  newest_first = List.filled_by(52, _ => swap_pumps(edit floor)).reversed()
  expect page_before(floor, Id.max_value()) == newest_first[..50]
  expect page_before(floor, newest_first[49]) == newest_first[50..]

  var own = List<Id>()
  own_board(floor, "beto", line => own.push(id_in(line)))
  expect own == newest_first[..50]
}

fn owed_before(floor: Floor, before: Id) -> List<Id> {
  var ids = List<Id>()
  owed(floor, "ana", before, line => ids.push(id_in(line)))
  ids
}

test "a page has fifty swaps however many lines they take, and OWED skips those that are settled" {
  var floor = Floor.new()
  newest_first = List.filled_by(54, _ => swap_pumps(edit floor)).reversed()
  for (garage, at) in [("ana", 0), ("beto", 0), ("ana", 1), ("caro", 2), ("ana", 3), ("beto", 3)] {
    _ = floor.report(garage, newest_first[at], :missed, "")
  }

  whole = newest_first[2..3] + newest_first[4..52]
  expect owed_before(floor, Id.max_value()) == [newest_first[1]] + whole.flat_map(id => [id, id])
  expect owed_before(floor, newest_first[51]) == newest_first[52..].flat_map(id => [id, id])

  page = page_before(floor, Id.max_value())
  expect page.size == 56 and page.last() == newest_first[49]
}

test "a stored post's remark is set apart, even if it reads like an engine" {
  var floor = Floor.new(), shown = List<Text>()
  item = Item { part: "water", engine: "pump" }
  _ = floor.add_post(Post { garage: "ana", kind: :offer, item, remark: "lada" })
  board(floor, line => shown.push(line))
  expect shown == ["HAVE 1 ana water pump : lada"]

  :command(again) = protocol.parse("HAVE water pump : lada") else panic("that's a post")
  expect commands.run(edit floor, "ana", again) fails :duplicate
  expect commands.run(edit floor, "ana", :withdraw(1)) == "OK"
}
