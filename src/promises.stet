// The rules of NOTES.md, in the terms that their claims use. None of this runs. Each rule has a
// section here with its number, unless it needs no terms of its own.
//
//   Rules      Are claimed by
//   1 to 7     commands.run. The store holds every saved change to 1 to 4 as well, in state.stet.
//   8          commands.clear_out, and the top of main.stet
//   9          talk.handle_connection and Garages.identify
//   10         protocol.parse
//   11         Nothing. The type rings.Legs checks its circle, and rule 3 covers the parts.
//   12 and 13  Nothing. They're tested in scenes/saving.tests and model.tests.
import ./floor { Floor }
import ./posts { Id, Post, Word }
import ./rings { Leg }

// What's true of the floor after every change, which takes in rules 2 to 4.
pub spec fn is_sound(floor: Floor) -> Bool {
  (every id: Id {
    if floor.posts.row(id) is not none or floor.rings.row(id) is not none { id <= floor.last_id }
  })
    and open_rings_are_real(floor)
    and no_open_ring_is_barred(floor)
    and swapped_posts_are_gone(floor)
    and no_part_is_promised_twice(floor)
}

pub proof fn an_empty_floor_is_sound() { claim is_sound(Floor.new()) }

// ## 1. No swap closes without me

// Each yes on the board, and each member of a new swap, had said yes to that very ring before.
// The one exception is `new_yes`, a garage and a ring's number.
pub spec fn forges_no_yes(before: Floor, after: Floor, new_yes: (Word, Id)?) -> Bool {
  (every id: Id {
    if after.rings.row(id) is some(ring) {
      every garage in ring.accepted { stands_behind(before, new_yes, garage, id, ring.legs) }
    }
  })
    and every id: Id {
      if before.swaps.row(id) is none and after.swaps.row(id) is some(swap) {
        every leg in swap.ring.legs {
          stands_behind(before, new_yes, leg.giver, swap.ring_id, swap.ring.legs)
        }
      }
    }
}

spec fn stands_behind(
  before: Floor,
  new_yes: (Word, Id)?,
  garage: Word,
  ring_id: Id,
  legs: [Leg],
) -> Bool {
  before.rings.row(ring_id) is some(ring)
    and ring.legs == legs
    and (ring.accepted.has(garage) or new_yes == (garage, ring_id))
}

// While a ring stays open, its offers and fit notes say just what they did, remarks included.
pub spec fn keeps_terms_of_open_rings(before: Floor, after: Floor) -> Bool {
  every id: Id {
    if before.rings.row(id) is some(ring) and after.rings.row(id) is not none {
      every leg in ring.legs { has_same_offer_and_note(before, after, leg) }
    }
  }
}

spec fn has_same_offer_and_note(before: Floor, after: Floor, leg: Leg) -> Bool {
  after.posts.row(leg.offer) == before.posts.row(leg.offer)
    and if leg.note is some(id) { after.posts.row(id) == before.posts.row(id) }
}

// ## 2. My part is promised once

pub spec fn swapped_posts_are_gone(floor: Floor) -> Bool {
  every id: Id {
    if floor.swaps.row(id) is some(swap) {
      every leg in swap.ring.legs {
        is_gone_for_good(floor, leg.offer) and is_gone_for_good(floor, leg.want)
      }
    }
  }
}

// A later post gets a higher number, so this one can't come back.
spec fn is_gone_for_good(floor: Floor, post: Id) -> Bool {
  post <= floor.last_id and floor.posts.row(post) is none
}

pub spec fn no_part_is_promised_twice(floor: Floor) -> Bool {
  every one: Id {
    every other: Id {
      if one != other and floor.swaps.row(one) is some(a) and floor.swaps.row(other) is some(b) {
        not share_a_post(a.ring.legs, b.ring.legs)
      }
    }
  }
}

pub spec fn share_a_post(some_legs: [Leg], other_legs: [Leg]) -> Bool {
  any a in some_legs {
    any b in other_legs { a.offer == b.offer or a.want == b.want }
  }
}

pub proof fn no_open_ring_competes_with_a_swap(floor: Floor, ring_id: Id, swap_id: Id) {
  require is_sound(floor)
  claim if floor.rings.row(ring_id) is some(ring) and floor.swaps.row(swap_id) is some(swap) {
    not share_a_post(ring.legs, swap.ring.legs)
  }
}

// ## 3. I'm never offered a guess

pub spec fn open_rings_are_real(floor: Floor) -> Bool {
  every id: Id {
    if floor.rings.row(id) is some(ring) {
      every leg in ring.legs { is_real(floor, leg) }
    }
  }
}

// The giver has the part, the receiver needs it, and it's known to fit.
pub spec fn is_real(floor: Floor, leg: Leg) -> Bool {
  floor.posts.row(leg.offer) is some(offer)
    and floor.posts.row(leg.want) is some(want)
    and (offer.kind is :offer and offer.garage == leg.giver and offer.item == leg.item)
    and (want.kind is :want and want.garage == leg.receiver and want.item.engine == leg.needed_for)
    and offer.item.part == want.item.part
    and if leg.note is some(id) {
      floor.posts.row(id) is some(note)
        and note.item == offer.item
        and note.kind is :fit(target)
        and target == want.item.engine
    } else {
      offer.item.engine == want.item.engine
    }
}

// ## 4. I'm not offered what I've ruled out

pub spec fn no_open_ring_is_barred(floor: Floor) -> Bool {
  every id: Id {
    if floor.rings.row(id) is some(ring) {
      every leg in ring.legs { not is_barred(floor, leg) }
    }
  }
}

pub spec fn is_barred(floor: Floor, leg: Leg) -> Bool {
  any id: Id { floor.posts.row(id) is some(post) and rules_out(post, leg) }
}

// The post is a NOFIT, and the leg would give its garage that substitute.
pub spec fn rules_out(post: Post, leg: Leg) -> Bool {
  post.kind is :nofit(target)
    and target != post.item.engine
    and (leg.receiver == post.garage and leg.item == post.item and leg.needed_for == target)
}

// ## 5. Nobody speaks for me

// No post is made or altered in another garage's name, and only a new swap takes one away. Of the
// garage's own, only `edited` may be altered.
pub spec fn leaves_others_posts(before: Floor, after: Floor, garage: Word, edited: Id?) -> Bool {
  every id: Id {
    match (before.posts.row(id), after.posts.row(id)) {
      (none, none) => true
      (none, some(post)) => post.garage == garage
      (some(was), some(now)) =>
        now == was or (id == edited and was.garage == garage and now.garage == garage)
      (some(was), none) => was.garage == garage or is_swapped(before, after, id)
    }
  }
}

spec fn is_swapped(before: Floor, after: Floor, post: Id) -> Bool {
  any id: Id {
    before.swaps.row(id) is none
      and after.swaps.row(id) is some(swap)
      and any leg in swap.ring.legs { leg.offer == post or leg.want == post }
  }
}

pub spec fn is_promised_part(floor: Floor, swap_id: Id, garage: Word) -> Bool {
  floor.swaps.row(swap_id) is some(swap) and any leg in swap.ring.legs { leg.receiver == garage }
}

// Every swap, every earlier post and every report but this garage's on this swap is as it was.
pub spec fn sets_only_report(before: Floor, after: Floor, swap_id: Id, garage: Word) -> Bool {
  after.reports.differs_only_at(before.reports, (swap_id, garage))
    and identical(after.swaps, before.swaps)
    and every id: Id {
      before.posts.row(id) is none or after.posts.row(id) == before.posts.row(id)
    }
}

// ## 6. An edit touches one post

// This number had a post and still has one, and every other post and every swap is as it was.
pub spec fn alters_only_post(before: Floor, after: Floor, id: Id) -> Bool {
  before.posts.row(id) is not none
    and after.posts.row(id) is not none
    and identical(after.swaps, before.swaps)
    and every other: Id {
      other == id or after.posts.row(other) == before.posts.row(other)
    }
}

// ## 7. My want comes back once

pub spec fn posts_no_want(before: Floor, after: Floor) -> Bool {
  every id: Id {
    if after.posts.row(id) is some(post) and post.kind is :want { before.posts.row(id) == post }
  }
}

// ## 8. A slip in the list costs me nothing

pub spec fn all_posts_are_from(floor: Floor, garages: [Text]) -> Bool {
  every id: Id {
    if floor.posts.row(id) is some(post) { garages.has(post.garage) }
  }
}
