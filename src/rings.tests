// Takes pairs such as "ab", in which a gives to b.
fn legs_of(pairs: Str) -> List<Leg> {
  pairs.words().map(pair => Leg {
    giver: pair[..1],
    receiver: pair[1..],
    item: Item { part: "pump", engine: "lada" },
    needed_for: "lada",
    offer: Int(pair[0]),
    want: 100 + Int(pair[1]),
    note: none,
  })
}

test "a ring is three or four different garages, and it comes back to the first" {
  expect is_circle(legs_of(each("ab bc ca", "ab bc cd da")))

  for pairs in ["", "aa", "ab ba", "ab bc cd de ea", "ab bc cd", "ab cb ca", "ab ba ac ca"] {
    expect not is_circle(legs_of(pairs))
  }
}

test "a route doesn't depend on where the ring starts, but does on its direction" {
  expect route_of(legs_of("ab bc ca")) == route_of(legs_of("bc ca ab"))
  expect route_of(legs_of("ab bc ca")) != route_of(legs_of("ac cb ba"))
}
