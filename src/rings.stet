// A ring of garages, each of which hands one part to the next.
import ./posts { Id, Item, Post, Remark, Word }

// One hand-over. It repeats what its posts say, so that it still reads well once they're gone.
pub data Leg {
  giver: Word,
  receiver: Word,
  item: Item,        // what's handed over
  needed_for: Word,  // the receiver's engine
  offer: Id,
  want: Id,
  note: Id?,  // the fit note that a substitute relies on
}

pub fn Leg.is_substitute(self) -> Bool { @item.engine != @needed_for }

// Whether this post is the receiver's NOFIT for the substitute that it would get.
pub fn Leg.is_barred_by(self, post: Post) -> Bool {
  post.garage == @receiver
    and post.item == @item
    and post.kind == :nofit(@needed_for)
    and @is_substitute()
}

pub type Legs = List<Leg> where is_circle(it)

// Three or four different garages each give one part and receive one.
fn is_circle(legs: [Leg]) -> Bool {
  3 <= legs.size <= 4
    and (every i in 0..legs.size {
      every j in 0..i { legs[i].giver != legs[j].giver }
    })
    and legs[legs.size - 1].receiver == legs[0].giver
    and every i in 1..legs.size { legs[i - 1].receiver == legs[i].giver }
}

// `accepted` has the members who have said yes, in the order that they did.
pub data Ring { legs: Legs, accepted: List<Word> = [] }

// A ring that has closed, as it was then.
pub data Swap {
  ring_id: Id,
  ring: Ring,
  want_remarks: List<Remark> = [],  // one for each leg, or none if it closed before these were kept
}

// Returns the want that the leg at this position used up.
pub fn Swap.want_at(self, at: Size) -> Post {
  leg = @ring.legs[at]
  item = Item { part: leg.item.part, engine: leg.needed_for }
  Post { garage: leg.receiver, kind: :want, item, remark: @want_remarks.get(at) else "" }
}

pub fn Ring.has_member(self, garage: Word) -> Bool { @legs.any(leg => leg.giver == garage) }

pub fn Ring.is_accepted_by_all(self) -> Bool { @legs.all(leg => @accepted.has(leg.giver)) }

// Returns one of these posts that the ring relies on, if there's one.
pub fn Ring.first_post_in(self, ids: Set<Id>) -> Id? {
  claim (result is not none) == any leg in @legs {
    ids.has(leg.offer) or ids.has(leg.want) or (leg.note is some(note) and ids.has(note))
  }

  for leg in @legs {
    if ids.has(leg.offer) { return leg.offer }
    if ids.has(leg.want) { return leg.want }
    if leg.note is some(note) and ids.has(note) { return note }
  }

  none
}

// Two rings have the same route exactly when they send the same offers to the same wants.
pub fn route_of(legs: [Leg]) -> Text {
  legs.sorted_by(leg => leg.offer).map(leg => "{leg.offer}>{leg.want}").join(" ")
}

// Two rings have the same named route exactly when they have the same route, and each offer and
// want has the same names in both.
pub fn named_route_of(legs: [Leg]) -> Text {
  legs
    .map(leg => "{leg.offer}>{leg.want} {leg.item.part} {leg.item.engine} {leg.needed_for}")
    .sorted()
    .join(" ")
}

// Two rings have the same party exactly when they have the same members, in whatever order.
pub fn party_of(garages: [Word]) -> Text { garages.sorted().join(" ") }
