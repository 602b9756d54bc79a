// Finds the rings that the posts allow. It only proposes them, and the floor checks each one.
//
// Which of its offers a garage gives has no bearing on which of its wants is met. So the search
// first finds the cycles among garages, and only then picks an offer and a want for each hand-over.
import bitset { BitSet }
import ./floor { Floor }
import ./posts { Id, Item, Word }
import ./rings { Leg }

// Without a limit, a few dozen popular parts would make millions of rings.
const max_rings_per_post = 5

// An offer or a want that the search may put in a ring.
data Candidate {
  id: Id,
  item: Item,
  room: Int,                     // how many more rings it may join
  wanted_by: BitSet = BitSet(),  // for an offer, the stalls that could use it
}

// A garage's offers and wants, oldest first.
data Stall { garage: Word, offers: List<Candidate> = [], wants: List<Candidate> = [] }

data Fit {
  note: Id,                   // the oldest that says so
  barred: BitSet = BitSet(),  // the stalls that have a NOFIT for it
}

// For each item, the other engines that it fits.
type Notes = Map<Item, Map<Word, Fit>>

// A hand-over, by the positions of two stalls and of a candidate in each.
data Pick { giver: Size, offer: Size, receiver: Size, want: Size, note: Id? }

type Search {
  stalls: List<Stall>,
  notes: Notes,
  // For each stall, those that it may be able to give to, and to get from. A link is cut once it
  // turns out that its candidates have no room left.
  gives_to: List<BitSet>,
  gets_from: List<BitSet>,
  put_off: List<(Id, List<Size>)> = [],  // cycles, each with the latest decline among its garages
  found: List<List<Leg>> = [],
}

// Returns rings that aren't on the board or declined, until each one that's left has a post with no
// room. Rings of three come first, since they need one yes fewer. But a decline sends its garages
// to the back of the line, or a silent one with a large stock would get each place that's freed.
pub fn new_rings(floor: Floor) -> List<List<Leg>> {
  var search = Search.new(floor)
  for first in 0..search.stalls.size { search.try_threes(floor, first) }
  for first in 0..search.stalls.size { search.try_fours(floor, first) }
  for (_, cycle) in search.put_off.sorted() {
    if search.is_linked(cycle) { search.pick_parts(floor, cycle) }
  }

  search.found
}

// ## Who can give to whom

fn Search.new(floor: Floor) -> Search {
  var (stalls, notes) = read_posts(floor)
  mark_wanted_offers(edit stalls, notes)

  var gives_to = List.filled(stalls.size, BitSet()), gets_from = List.filled(stalls.size, BitSet())
  for giver, stall in stalls {
    for offer in stall.offers { gives_to[giver].add_all(offer.wanted_by) }
    gives_to[giver].remove(giver)
    for receiver in gives_to[giver].iter() { gets_from[receiver].add(giver) }
  }

  Search { stalls, notes, gives_to, gets_from }
}

// Leaves out the offers and wants that have no room.
fn read_posts(floor: Floor) -> (List<Stall>, Notes) {
  ring_counts = count_rings(floor)
  var stalls = Map<Word, Stall>(), notes = Notes(), nofits = List<(Word, Item, Word)>()
  floor.posts.scan_from(0, (id, post) => {
    room = max_rings_per_post - (ring_counts.get(id) else 0)
    match post.kind {
      :fit(target) =>
        _ = notes.get_or_insert(post.item, Map()).get_or_insert(target, Fit { note: id })
      :nofit(target) => nofits.push((post.garage, post.item, target))
      :offer | :want => if room > 0 {
        edit stall = stalls.get_or_insert_by(post.garage, () => Stall { garage: post.garage })
        edit candidates = if post.kind is :offer { stall.offers } else { stall.wants }
        candidates.push(Candidate { id, item: post.item, room })
      }
    }

    true
  })

  for (garage, item, target) in nofits {
    edit fits = notes.get(item) else continue
    edit fit = fits.get(target) else continue
    fit.barred.add(stalls.position(garage) else continue)
  }

  (stalls.values(), notes)
}

// Returns the number of open rings that each offer and want is in.
fn count_rings(floor: Floor) -> Map<Id, Int> {
  var counts = Map<Id, Int>()
  floor.rings.scan_from(0, (_, ring) => {
    for leg in ring.legs {
      counts.increment(leg.offer)
      counts.increment(leg.want)
    }

    true
  })

  counts
}

fn mark_wanted_offers(edit stalls: List<Stall>, notes: Notes) {
  var as_made = Map<Item, BitSet>()
  for position, stall in stalls {
    for want in stall.wants { as_made.get_or_insert(want.item, BitSet()).add(position) }
  }

  // This reads `as_made` and never itself, so one note can't build on another.
  var with_substitutes = copy as_made
  for item, targets in notes {
    for target, fit in targets {
      var wanting = copy (as_made.get(Item { part: item.part, engine: target }) else continue)
      wanting.remove_all(fit.barred)
      with_substitutes.get_or_insert(item, BitSet()).add_all(wanting)
    }
  }

  for edit stall in stalls {
    for edit offer in stall.offers {
      offer.wanted_by = with_substitutes.get(offer.item) else continue
    }
  }
}

// ## Cycles of garages
// A cycle is tried once, starting from its earliest stall.

fn Search.try_threes(edit self, floor: Floor, first: Size) {
  for third in first + 1..@stalls.size {
    if not @gets_from[first].has(third) { continue }
    for second in @go_betweens(first, third, after: first) {
      @try_cycle(floor, [first, second, third])
    }
  }
}

fn Search.try_fours(edit self, floor: Floor, first: Size) {
  for third in first + 1..@stalls.size {
    if not @gets_from[first].has_any(@gives_to[third]) { continue }
    for second in @go_betweens(first, third, after: first) {
      for fourth in @go_betweens(third, first, after: first) {
        if fourth != second { @try_cycle(floor, [first, second, third, fourth]) }
      }
    }
  }
}

// Returns the stalls that could get from one stall and give to another.
fn Search.go_betweens(self, from: Size, to: Size, after: Size) -> List<Size> {
  var both = copy @gives_to[from]
  both.retain_all(@gets_from[to])
  both.iter_from(after + 1).list()
}

fn Search.try_cycle(edit self, floor: Floor, cycle: [Size]) {
  if not @is_linked(cycle) { return }

  match floor.latest_decline_among(cycle.map(stall => @stalls[stall].garage)) {
    some(decline) => @put_off.push((decline, cycle))
    none => @pick_parts(floor, cycle)
  }
}

fn Search.is_linked(self, cycle: [Size]) -> Bool {
  every at in 0..cycle.size { @gives_to[cycle[at]].has(cycle[(at + 1) % cycle.size]) }
}

// ## Parts for a cycle

fn Search.pick_parts(edit self, floor: Floor, cycle: [Size]) {
  var picks = List<Pick>()
  _ = @pick_rest(floor, cycle, edit picks)
}

// Tries each way to finish the ring that `picks` begins. Returns false if one of the remaining
// hand-overs has nothing to pick from, in which case the whole cycle is spent.
fn Search.pick_rest(edit self, floor: Floor, cycle: [Size], edit picks: List<Pick>) -> Bool {
  require picks.size <= cycle.size <= 4
  decreases cycle.size - picks.size
  claim picks.size == old picks.size

  if picks.size == cycle.size {
    @propose(floor, picks)
    return true
  }

  giver = cycle[picks.size]
  receiver = cycle[(picks.size + 1) % cycle.size]
  var has_picked = false
  for offer in 0..@stalls[giver].offers.size {
    if not @stalls[giver].offers[offer].wanted_by.has(receiver) { continue }
    for want in 0..@stalls[receiver].wants.size {
      picks.push(@pick(giver, offer, receiver, want) else continue)
      has_picked = true
      is_alive = @pick_rest(floor, cycle, edit picks)
      _ = picks.pop()

      if not is_alive { return false }
      if not picks.all(earlier => @has_room(earlier)) { return true }
    }
  }

  if not has_picked {
    @gives_to[giver].remove(receiver)
    @gets_from[receiver].remove(giver)
  }

  has_picked
}

// Returns none unless the offer meets the want, and both have room.
fn Search.pick(self, giver: Size, offer: Size, receiver: Size, want: Size) -> Pick? {
  exact = Pick { giver, offer, receiver, want, note: none }
  if not @has_room(exact) { return none }

  offered = @stalls[giver].offers[offer].item
  wanted = @stalls[receiver].wants[want].item
  if offered.part != wanted.part { return none }
  if offered.engine == wanted.engine { return exact }

  fit = try (try @notes.get(offered)).get(wanted.engine)
  if fit.barred.has(receiver) { return none }
  Pick { ..exact, note: fit.note }
}

fn Search.has_room(self, pick: Pick) -> Bool {
  @stalls[pick.giver].offers[pick.offer].room > 0
    and @stalls[pick.receiver].wants[pick.want].room > 0
}

fn Search.propose(edit self, floor: Floor, picks: [Pick]) {
  legs = picks.map(pick => @leg_for(pick))
  if floor.knows_ring(legs) { return }

  @found.push(legs)
  for pick in picks {
    @stalls[pick.giver].offers[pick.offer].room -= 1
    @stalls[pick.receiver].wants[pick.want].room -= 1
  }
}

fn Search.leg_for(self, pick: Pick) -> Leg {
  offer = @stalls[pick.giver].offers[pick.offer]
  want = @stalls[pick.receiver].wants[pick.want]
  Leg {
    giver: @stalls[pick.giver].garage,
    receiver: @stalls[pick.receiver].garage,
    item: offer.item,
    needed_for: want.item.engine,
    offer: offer.id,
    want: want.id,
    note: pick.note,
  }
}
