import ./commands
import ./floor { call_out }

// Takes pairs such as "ab", in which a has a part that only b needs.
fn floor_with(pairs: Str) -> Floor {
  var floor = Floor.new()
  for pair in pairs.words() {
    _ = call_out(edit floor, pair[..1], :offer, pair)
    _ = call_out(edit floor, pair[1..], :want, pair)
  }

  floor
}

// Returns the givers of each new ring, as in "abc".
fn circles(floor: Floor) -> List<Text> {
  new_rings(floor).map(legs => legs.map(leg => leg.giver).join(""))
}

test "rings have three or four different garages, and the shorter come first" {
  expect circles(floor_with("ab bc cd da ca")) == ["abc", "abcd"]
  expect circles(floor_with("ab ba bc cb ca ac")).sorted() == ["abc", "acb"]

  for pairs in ["", "aa ab ba", "ab bc cd", "ab ba ac ca", "ab bc cd de ea"] {
    expect circles(floor_with(pairs)) == []
  }
}

test "a fit isn't read backward, or through another substitute" {
  var floor = floor_with("bc ca")
  _ = call_out(edit floor, "a", :offer, "pump", "lada")
  _ = call_out(edit floor, "b", :want, "pump", "chevy")
  _ = call_out(edit floor, "e", :fit("volga"), "pump", "lada")
  _ = call_out(edit floor, "e", :fit("chevy"), "pump", "volga")
  _ = call_out(edit floor, "e", :fit("lada"), "pump", "chevy")
  expect circles(floor) == []

  _ = call_out(edit floor, "e", :fit("chevy"), "pump", "lada")
  expect circles(floor) == ["bca"]
}

test "a post is in five rings at most, and a ring that's on the board isn't found again" {
  var floor = floor_with("ab bc ca")
  for count in 0..6 {
    _ = call_out(edit floor, "a", :offer, "ab", remark: "{count}")
  }

  found = new_rings(floor)
  expect found.size == 5

  for legs in found[..2] { floor.open_ring(legs) }
  expect new_rings(floor) == found[2..]
}

fn has_ring(floor: Floor, garage: Word) -> Bool {
  floor.rings.all().values().any(ring => ring.has_member(garage))
}

fn decline_oldest_ring(edit floor: Floor, garage: Word) {
  _ = commands.run(edit floor, garage, :decline(floor.rings.keys_in(:all)[0]))
}

test "a garage with a large stock that never answers doesn't hide another garage's ring" {
  var floor = floor_with("ab")
  _ = call_out(edit floor, "a", :want, "valve")
  _ = call_out(edit floor, "b", :offer, "piston")
  for count, garage in List.filled(15, "c") + ["d"] {
    _ = call_out(edit floor, garage, :want, "piston", remark: "{count}")
    _ = call_out(edit floor, garage, :offer, "valve", remark: "{count}")
  }

  for legs in new_rings(floor) { floor.open_ring(legs) }
  expect not has_ring(floor, "d")

  decline_oldest_ring(edit floor, "a")
  expect has_ring(floor, "d")
}

// How many times each garage has posted its offer and its want.
type Stock = Int where 1 <= it <= 6
type Stocks = List<Stock> where it.size <= 6

// Every ring has a and b. One of the garages named for valves completes a ring of three, and one of
// those named for hoses makes a ring of four with z.
test "a mechanic who keeps declining is soon offered each set of partners" (
  valves: Stocks,
  hoses: Stocks,
) {
  var floor = floor_with("ab"), unseen = Set<Text>()
  _ = call_out(edit floor, "a", :want, "valve")
  _ = call_out(edit floor, "b", :offer, "piston")
  _ = call_out(edit floor, "z", :want, "hose")
  _ = call_out(edit floor, "z", :offer, "valve")
  for (part, stocks) in [("valve", valves), ("hose", hoses)] {
    for number, stock in stocks {
      garage = "{part}-{number}"
      unseen.add(garage)
      for count in 0..stock {
        _ = call_out(edit floor, garage, :want, "piston", remark: "{count}")
        _ = call_out(edit floor, garage, :offer, part, remark: "{count}")
      }
    }
  }

  for legs in new_rings(floor) { floor.open_ring(legs) }

  // Each set of partners may fill a's five places once.
  for _ in 0..5 * unseen.size {
    unseen.retain(garage => not has_ring(floor, garage))
    if unseen.is_empty() { return }
    decline_oldest_ring(edit floor, "a")
  }

  expect unseen.keys() == []
}

test "a ring stays declined just while each of its offers and wants has the names that it had" {
  var floor = floor_with("ab bc ca")
  (giver, receiver, offer) = each(("a", "b", 1), ("b", "c", 3), ("c", "a", 5))
  part = "{giver}{receiver}"
  for fitted in [part, "hose"] {
    _ = call_out(edit floor, "e", :fit("volga"), fitted, "lada")
    _ = call_out(edit floor, "e", :fit("lada"), fitted, "volga")
  }

  for legs in new_rings(floor) { floor.open_ring(legs) }
  decline_oldest_ring(edit floor, each("a", "b"))

  changed = (each(part, "hose"), each("lada", "volga"), each("lada", "volga"))
  for names in [changed, (part, "lada", "lada")] {
    offered = Item { part: names.0, engine: names.1 }
    wanted = Item { part: names.0, engine: names.2 }
    _ = commands.run(edit floor, giver, :edit_post(offer, :offer, offered, "edited"))
    _ = commands.run(edit floor, receiver, :edit_post(offer + 1, :want, wanted, "edited"))
    expect has_ring(floor, "a") == (names != (part, "lada", "lada"))
  }
}
