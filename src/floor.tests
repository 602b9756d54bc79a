fn pump_post(garage: Word, kind: Kind, remark: Str) -> Post {
  Post { garage, kind, item: Item { part: "pump", engine: "lada" }, remark }
}

test "each garage has a quota for each kind of post, and withdrawing one makes room" {
  var floor = Floor.new()
  for (kind, limit) in [(Kind.offer, 50), (Kind.want, 50), (Kind.fit("volga"), 100)] {
    for count in 0..limit { _ = floor.add_post(pump_post("ana", kind, "{count}")) }
    newest = floor.last_id

    expect floor.add_post(pump_post("ana", kind, "extra")) fails :quota
    expect floor.add_post(pump_post("beto", kind, "extra")) succeeds
    floor.withdraw("ana", newest)
    expect floor.add_post(pump_post("ana", kind, "extra")) succeeds
  }
}

fn Floor.call_out(edit self, garage: Word, kind: Kind, part: Word, engine: Word) -> Id {
  @add_post(Post { garage, kind, item: Item { part, engine } })
}

// Posts an offer of a Lada part and a want for one, and returns the leg between them.
fn Floor.post_leg(edit self, giver: Word, receiver: Word, part: Word) -> Leg {
  offer = @call_out(giver, :offer, part, "lada")
  want = @call_out(receiver, :want, part, "lada")
  item = Item { part, engine: "lada" }
  Leg { giver, receiver, item, needed_for: "lada", offer, want, note: none }
}

fn Floor.post_triangle(edit self) -> List<Leg> {
  first = @post_leg("ana", "beto", "pump")
  second = @post_leg("beto", "caro", "piston")
  [first, second, @post_leg("caro", "ana", "valve")]
}

test "a leg has to say what its posts do" {
  var floor = Floor.new()
  leg = floor.post_leg("ana", "beto", "pump")
  other = floor.post_leg("ana", "beto", "valve")
  expect floor.backs(leg)

  expect not floor.backs(Leg { ..leg, giver: "caro" })
  expect not floor.backs(Leg { ..leg, receiver: "caro" })
  expect not floor.backs(Leg { ..leg, offer: other.offer })
  expect not floor.backs(Leg { ..leg, want: other.want })
  expect not floor.backs(Leg { ..leg, offer: 99 })
  expect not floor.backs(Leg {
    ..leg,
    giver: "beto",
    receiver: "ana",
    offer: leg.want,
    want: leg.offer,
  })
}

test "a substitute needs a note for that part, from its engine straight to the receiver's" {
  var floor = Floor.new()
  want = floor.call_out("beto", :want, "pump", "chevy")
  leg = Leg { ..floor.post_leg("ana", "beto", "pump"), want, needed_for: "chevy" }
  expect not floor.backs(leg)

  first_half = floor.call_out("eli", :fit("volga"), "pump", "lada")
  second_half = floor.call_out("eli", :fit("chevy"), "pump", "volga")
  backward = floor.call_out("eli", :fit("lada"), "pump", "chevy")
  other_part = floor.call_out("eli", :fit("chevy"), "valve", "lada")
  for note in [first_half, second_half, backward, other_part, leg.offer] {
    expect not floor.backs(Leg { ..leg, note })
  }

  direct = floor.call_out("eli", :fit("chevy"), "pump", "lada")
  expect floor.backs(Leg { ..leg, note: direct })
}

test "a ring goes when one of its posts is withdrawn" {
  var floor = Floor.new()
  legs = floor.post_triangle()
  floor.open_ring(legs)
  floor.withdraw("ana", floor.call_out("ana", :offer, "hose", "lada"))
  expect floor.rings.size() == 1

  floor.withdraw("beto", each(legs[0].want, legs[1].offer))
  expect floor.rings.size() == 0
}
