import server/saved_state
import ./state { State }

// matching.tests uses this too.
pub fn call_out(
  edit floor: Floor,
  garage: Word,
  kind: Kind,
  part: Word,
  engine: Word = "lada",
  remark: Remark = "",
) -> Id {
  floor.add_post(Post { garage, kind, item: Item { part, engine }, remark })
}

test "each garage has a quota for each kind of post, and withdrawing one makes room" {
  var floor = Floor.new()
  quotas = [(Kind.offer, 50), (Kind.want, 50), (Kind.fit("volga"), 100), (Kind.nofit("volga"), 100)]
  for (kind, limit) in quotas {
    for count in 0..limit {
      _ = call_out(edit floor, "ana", kind, "pump", remark: "{count}")
    }

    newest = floor.last_id

    expect call_out(edit floor, "ana", kind, "pump", remark: "extra") fails :quota
    expect call_out(edit floor, "beto", kind, "pump", remark: "extra") succeeds
    floor.withdraw("ana", newest)
    expect call_out(edit floor, "ana", kind, "pump", remark: "extra") succeeds
  }
}

test "the quotas on fit notes and on NOFITs count them all, whichever engine they lead to" {
  var floor = Floor.new()
  is_nofit = each(false, true)
  kinds = List.filled_by(101, number => {
    if is_nofit { Kind.nofit("engine-{number}") } else { Kind.fit("engine-{number}") }
  })

  for kind in kinds[..100] { _ = call_out(edit floor, "ana", kind, "pump") }
  expect call_out(edit floor, "ana", kinds[100], "pump") fails :quota
}

// Posts an offer of a Lada part and a want for one, and returns the leg between them.
fn Floor.post_leg(edit self, giver: Word, receiver: Word, part: Word) -> Leg {
  offer = call_out(edit self, giver, :offer, part)
  want = call_out(edit self, receiver, :want, part)
  item = Item { part, engine: "lada" }
  Leg { giver, receiver, item, needed_for: "lada", offer, want, note: none }
}

fn Floor.post_triangle(edit self) -> List<Leg> {
  first = @post_leg("ana", "beto", "pump")
  second = @post_leg("beto", "caro", "piston")
  [first, second, @post_leg("caro", "ana", "valve")]
}

test "a leg has to say what its posts do" {
  var floor = Floor.new()
  leg = floor.post_leg("ana", "beto", "pump")
  other = floor.post_leg("ana", "beto", "valve")
  expect floor.backs(leg)

  expect not floor.backs(Leg { ..leg, giver: "caro" })
  expect not floor.backs(Leg { ..leg, receiver: "caro" })
  expect not floor.backs(Leg { ..leg, offer: other.offer })
  expect not floor.backs(Leg { ..leg, want: other.want })
  expect not floor.backs(Leg { ..leg, offer: 99 })
  expect not floor.backs(Leg {
    ..leg,
    giver: "beto",
    receiver: "ana",
    offer: leg.want,
    want: leg.offer,
  })
}

test "a substitute needs a note for that part, from its engine straight to the receiver's" {
  var floor = Floor.new()
  want = call_out(edit floor, "beto", :want, "pump", "chevy")
  leg = Leg { ..floor.post_leg("ana", "beto", "pump"), want, needed_for: "chevy" }
  expect not floor.backs(leg)

  first_half = call_out(edit floor, "eli", :fit("volga"), "pump", "lada")
  second_half = call_out(edit floor, "eli", :fit("chevy"), "pump", "volga")
  backward = call_out(edit floor, "eli", :fit("lada"), "pump", "chevy")
  other_part = call_out(edit floor, "eli", :fit("chevy"), "valve", "lada")
  for note in [first_half, second_half, backward, other_part, leg.offer] {
    expect not floor.backs(Leg { ..leg, note })
  }

  direct = call_out(edit floor, "eli", :fit("chevy"), "pump", "lada")
  expect floor.backs(Leg { ..leg, note: direct })
}

test "a leg is barred only by its receiver's NOFIT, for that part in that direction" {
  var floor = Floor.new()
  exact = floor.post_leg("ana", "beto", "pump")
  leg = Leg { ..exact, needed_for: "chevy" }
  _ = call_out(edit floor, "ana", :nofit("chevy"), "pump", "lada")
  _ = call_out(edit floor, "beto", :nofit("lada"), "pump", "chevy")
  _ = call_out(edit floor, "beto", :nofit("chevy"), "valve", "lada")
  _ = call_out(edit floor, "beto", :nofit("chevy"), "pump", "volga")
  _ = call_out(edit floor, "beto", :nofit("volga"), "pump", "lada")
  _ = call_out(edit floor, "beto", :fit("chevy"), "pump", "lada")
  expect not floor.bars(leg)

  _ = call_out(edit floor, "beto", :nofit("chevy"), "pump", "lada")
  expect floor.bars(leg) and not floor.bars(exact)
}

test "a ring goes when one of its posts is withdrawn" {
  var floor = Floor.new()
  legs = floor.post_triangle()
  floor.open_ring(legs)
  floor.withdraw("ana", call_out(edit floor, "ana", :offer, "hose", "lada"))
  expect floor.rings.size() == 1

  floor.withdraw("beto", each(legs[0].want, legs[1].offer))
  expect floor.rings.size() == 0
}

test "a swap remembers each want as it was posted" {
  var floor = Floor.new()
  legs = floor.post_triangle()
  want = Post { garage: "beto", kind: :want, item: legs[0].item, remark: "blue taxi" }
  floor.open_ring(legs[1..] + [Leg { ..legs[0], want: floor.add_post(want) }])
  for member in ["ana", "beto", "caro"] { _ = floor.accept(member, 8) }

  swap = floor.swaps.get(9) else panic("the ring has closed")
  expect swap.want_at(2) == want
  expect swap.want_at(0) == Post { garage: "caro", kind: :want, item: legs[1].item }
}

// Opens and declines a ring that has these offers in place of two in `legs`, and returns its legs.
fn Floor.decline_variant(edit self, legs: [Leg], pump: Id, valve: Id) -> List<Leg> {
  variant: List<Leg> = [Leg { ..legs[0], offer: pump }, legs[1], Leg { ..legs[2], offer: valve }]
  @open_ring(variant)
  @decline("ana", @last_id)
  variant
}

test "past its quota, a garage's spent declines are forgotten first, and then its oldest" {
  var floor = Floor.new()
  legs = floor.post_triangle()
  floor.open_ring(legs)
  floor.decline("beto", floor.last_id)
  pumps = List.filled_by(20, i => call_out(edit floor, "ana", :offer, "pump", remark: "number {i}"))
  valves =
    List.filled_by(11, i => call_out(edit floor, "caro", :offer, "valve", remark: "number {i}"))

  var declined = List<List<Leg>>()
  for valve in valves[..10] {
    for pump in pumps { declined.push(floor.decline_variant(legs, pump, valve)) }
  }

  expect declined.size == 200 and declined.all(ring => floor.knows_ring(ring))

  _ = floor.decline_variant(legs, pumps[0], valves[10])
  expect declined.filter(ring => not floor.knows_ring(ring)) == [declined[0]]

  floor.withdraw("caro", valves[9])
  _ = floor.decline_variant(legs, pumps[1], valves[10])
  expect declined.filter(ring => not floor.knows_ring(ring)) == [declined[0], declined[180]]
  expect floor.knows_ring(legs)  // Beto's is older still, but isn't Ana's to lose.
}

test "each garage has its own quota of declines, and a withdrawn want spends one" {
  var floor = Floor.new()
  legs = floor.post_triangle()
  floor.open_ring(legs)
  floor.decline("beto", floor.last_id)

  var declined: List<List<Leg>> = [legs]
  for count in 0..201 {
    want = call_out(edit floor, "beto", :want, "pump", remark: "number {count}")
    variant = [Leg { ..legs[0], want }] + legs[1..]
    declined.push(variant)
    floor.open_ring(variant)
    floor.decline("ana", floor.last_id)
    if count > 0 { floor.withdraw("beto", want) }
  }

  // Beto's decline is the oldest of all, and the next is the only one of Ana's that isn't spent.
  expect declined.filter(ring => not floor.knows_ring(ring)) == [declined[2]]
}

// ## The rules in state.stet
// These tests are here because only this module can make a change that breaks one.

// Makes a change to a floor on which these members have accepted ring 7.
fn rule_broken_by(accepted: [Word], change: fn(edit Floor, Ring)) -> Text? {
  var before = State {}
  before.floor.open_ring(before.floor.post_triangle())
  for member in accepted { _ = before.floor.accept(member, 7) }

  var after = copy before, tx = saved_state.fake_tx("", Moment.epoch())
  change(edit after.floor, before.floor.rings.get(7) else panic("ring 7 is open"))
  saved_state.run_rules(before, after, edit tx)
  tx.broken_rule.map(name => "{name}")
}

fn Ring.with_other_want(self) -> Ring {
  Ring { ..self, legs: [Leg { ..@legs[0], want: @legs[1].want }] + @legs[1..] }
}

fn Ring.with_every_yes(self) -> Ring { Ring { ..self, accepted: ["ana", "beto", "caro"] } }

test "a ring can't be altered, or appear with a yes or an old number" {
  expect rule_broken_by(["ana"], (floor, ring) => floor.rings.put(7, ring.with_other_want()))
    == "a ring's legs never change"

  (id, accepted) = each((8, ["ana"][..]), (3, []))
  expect rule_broken_by([], (floor, ring) => {
    floor.rings.put(id, Ring { ..ring.with_other_want(), accepted: accepted.map(name => name) })
  }) == "a new ring has a new number and no acceptances"
}

test "a swap can't be made from anything but an open ring's last yes" {
  rule = "a swap is an open ring that has just had its last yes"
  expect rule_broken_by(["ana", "beto"], (floor, _) => { _ = floor.accept("caro", 7) }) is none
  expect rule_broken_by(["ana", "beto"], (floor, ring) => { _ = floor.close(7, ring) }) == rule
  expect rule_broken_by(["ana"], (floor, ring) => { _ = floor.close(7, ring.with_every_yes()) })
    == rule
  expect rule_broken_by(["ana", "beto"], (floor, ring) => {
    _ = floor.close(7, ring.with_every_yes().with_other_want())
  }) == rule
}

test "a swap can't leave its parts on offer" {
  expect rule_broken_by(["ana", "beto"], (floor, ring) => {
    floor.swaps.insert(8, Swap { ring_id: 7, ring: ring.with_every_yes() })
  }) == "a swap takes its parts off the floor"
}

test "a swap can't be undone" {
  var before = State {}
  before.floor.open_ring(before.floor.post_triangle())
  for member in ["ana", "beto", "caro"] { _ = before.floor.accept(member, 7) }

  var after = copy before, tx = saved_state.fake_tx("", Moment.epoch())
  after.floor.swaps.remove(8)
  saved_state.run_rules(before, after, edit tx)
  expect "{tx.broken_rule else panic("no rule was broken")}" == "a swap is final"
}
