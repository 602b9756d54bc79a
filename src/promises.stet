// The terms in which the claims state the rules of NOTES.md. None of this runs.
import ./floor { Floor }
import ./posts { Id, Kind, Post, Remark, Word }
import ./protocol { Command }
import ./reports { Outcome, Report }
import ./rings { Leg, Ring, Swap }

// What's true of the floor after every change.
pub spec fn is_sound(floor: Floor) -> Bool {
  (every id: Id {
    if floor.posts.row(id) is not none or floor.rings.row(id) is not none { id <= floor.last_id }
  })
    and open_rings_are_real(floor)
    and no_open_ring_is_barred(floor)
    and swapped_posts_are_gone(floor)
    and no_part_is_promised_twice(floor)
}

pub proof fn an_empty_floor_is_sound() { claim is_sound(Floor.new()) }

// ## I'm never offered a guess

pub spec fn open_rings_are_real(floor: Floor) -> Bool {
  every id: Id {
    if floor.rings.row(id) is some(ring) {
      every leg in ring.legs { is_real(floor, leg) }
    }
  }
}

// The giver has the part, the receiver needs it, and it's known to fit.
pub spec fn is_real(floor: Floor, leg: Leg) -> Bool {
  floor.posts.row(leg.offer) is some(offer)
    and floor.posts.row(leg.want) is some(want)
    and (offer.kind is :offer and offer.garage == leg.giver and offer.item == leg.item)
    and (want.kind is :want and want.garage == leg.receiver and want.item.engine == leg.needed_for)
    and offer.item.part == want.item.part
    and if leg.note is some(id) {
      floor.posts.row(id) is some(note)
        and note.item == offer.item
        and note.kind is :fit(target)
        and target == want.item.engine
    } else {
      offer.item.engine == want.item.engine
    }
}

// ## I'm not offered what I've ruled out

pub spec fn no_open_ring_is_barred(floor: Floor) -> Bool {
  every id: Id {
    if floor.rings.row(id) is some(ring) {
      every leg in ring.legs { not is_barred(floor, leg) }
    }
  }
}

pub spec fn is_barred(floor: Floor, leg: Leg) -> Bool {
  any id: Id { floor.posts.row(id) is some(post) and rules_out(post, leg) }
}

// The post is a NOFIT, and the leg would give its garage that substitute.
pub spec fn rules_out(post: Post, leg: Leg) -> Bool {
  post.kind is :nofit(target)
    and target != post.item.engine
    and (leg.receiver == post.garage and leg.item == post.item and leg.needed_for == target)
}

// ## My part is promised once

pub spec fn swapped_posts_are_gone(floor: Floor) -> Bool {
  every id: Id {
    if floor.swaps.row(id) is some(swap) {
      every leg in swap.ring.legs {
        is_gone_for_good(floor, leg.offer) and is_gone_for_good(floor, leg.want)
      }
    }
  }
}

// A later post gets a higher number, so this one can't come back.
spec fn is_gone_for_good(floor: Floor, post: Id) -> Bool {
  post <= floor.last_id and floor.posts.row(post) is none
}

pub spec fn no_part_is_promised_twice(floor: Floor) -> Bool {
  every one: Id {
    every other: Id {
      if one != other and floor.swaps.row(one) is some(a) and floor.swaps.row(other) is some(b) {
        not share_a_post(a.ring.legs, b.ring.legs)
      }
    }
  }
}

pub spec fn share_a_post(some_legs: [Leg], other_legs: [Leg]) -> Bool {
  any a in some_legs {
    any b in other_legs { a.offer == b.offer or a.want == b.want }
  }
}

pub proof fn no_open_ring_competes_with_a_swap(floor: Floor, ring_id: Id, swap_id: Id) {
  require is_sound(floor)
  claim if floor.rings.row(ring_id) is some(ring) and floor.swaps.row(swap_id) is some(swap) {
    not share_a_post(ring.legs, swap.ring.legs)
  }
}

// ## No swap closes without me

// Each yes on the board, and each member of a new swap, had said yes to that very ring before.
// The one exception is `new_yes`, a garage and a ring's number.
pub spec fn forges_no_yes(before: Floor, after: Floor, new_yes: (Word, Id)?) -> Bool {
  (every id: Id {
    if after.rings.row(id) is some(ring) {
      every garage in ring.accepted { stands_behind(before, new_yes, garage, id, ring.legs) }
    }
  })
    and every id: Id {
      if before.swaps.row(id) is none and after.swaps.row(id) is some(swap) {
        every leg in swap.ring.legs {
          stands_behind(before, new_yes, leg.giver, swap.ring_id, swap.ring.legs)
        }
      }
    }
}

spec fn stands_behind(
  before: Floor,
  new_yes: (Word, Id)?,
  garage: Word,
  ring_id: Id,
  legs: [Leg],
) -> Bool {
  before.rings.row(ring_id) is some(ring)
    and ring.legs == legs
    and (ring.accepted.has(garage) or new_yes == (garage, ring_id))
}

// While a ring stays open, its offers and fit notes say just what they did, remarks included.
pub spec fn keeps_terms_of_open_rings(before: Floor, after: Floor) -> Bool {
  every id: Id {
    if before.rings.row(id) is some(ring) and after.rings.row(id) is not none {
      every leg in ring.legs { keeps_terms(before, after, leg) }
    }
  }
}

spec fn keeps_terms(before: Floor, after: Floor, leg: Leg) -> Bool {
  after.posts.row(leg.offer) == before.posts.row(leg.offer)
    and if leg.note is some(id) { after.posts.row(id) == before.posts.row(id) }
}

pub spec fn is_member(floor: Floor, ring_id: Id, garage: Word) -> Bool {
  floor.rings.row(ring_id) is some(ring) and any leg in ring.legs { leg.giver == garage }
}

// Whether this garage is the one member of an open ring that has yet to say yes.
pub spec fn awaits_only(floor: Floor, ring_id: Id, garage: Word) -> Bool {
  is_member(floor, ring_id, garage)
    and floor.rings.row(ring_id) is some(ring)
    and every leg in ring.legs { ring.accepted.has(leg.giver) == (leg.giver != garage) }
}

// Whether that ring has become this swap, in which the garage gives a part.
pub spec fn is_own_swap(floor: Floor, swap_id: Id, ring_id: Id, garage: Word) -> Bool {
  floor.swaps.row(swap_id) is some(swap)
    and swap.ring_id == ring_id
    and any leg in swap.ring.legs { leg.giver == garage }
}

// ## I'm told when it's too late

// The command would take back or alter something of the garage's that went into this swap.
pub spec fn backs_out_of(floor: Floor, swap_id: Id, garage: Word, command: Command) -> Bool {
  match command {
    :decline(ring) => is_own_swap(floor, swap_id, ring, garage)
    :withdraw(post) | :edit_post(post, _, _, _) => used_own_post(floor, swap_id, post, garage)
    :post(_, _, _) | :accept(_) | :report(_, _, _) => false
  }
}

// Whether this swap used up that post, as the garage's offer or want.
pub spec fn used_own_post(floor: Floor, swap_id: Id, post: Id, garage: Word) -> Bool {
  floor.swaps.row(swap_id) is some(swap) and any leg in swap.ring.legs {
    (leg.offer == post and leg.giver == garage) or (leg.want == post and leg.receiver == garage)
  }
}

// ## Nobody speaks for me

// No post is made or altered in another garage's name, and only a new swap takes one away. Of the
// garage's own, only `edited` may be altered.
pub spec fn leaves_others_posts(before: Floor, after: Floor, garage: Word, edited: Id?) -> Bool {
  every id: Id {
    match (before.posts.row(id), after.posts.row(id)) {
      (none, none) => true
      (none, some(post)) => post.garage == garage
      (some(was), some(now)) =>
        now == was or (id == edited and was.garage == garage and now.garage == garage)
      (some(was), none) => was.garage == garage or is_swapped(before, after, id)
    }
  }
}

spec fn is_swapped(before: Floor, after: Floor, post: Id) -> Bool {
  any id: Id {
    before.swaps.row(id) is none
      and after.swaps.row(id) is some(swap)
      and any leg in swap.ring.legs { leg.offer == post or leg.want == post }
  }
}

// ## Nobody else's business undoes my yes

// Each open ring but the named one is just as it was, with its yeses, unless it has lost a post,
// one of its offers or notes has changed, one of its wants has new names, or a NOFIT that's new or
// has new names bars it.
pub spec fn keeps_other_rings(before: Floor, after: Floor, named: Id?) -> Bool {
  every id: Id {
    if id != named
        and before.rings.row(id) is some(ring)
        and keeps_posts_of(before, after, ring)
        and not is_newly_barred(before, after, ring) {
      after.rings.row(id) == ring
    }
  }
}

spec fn is_newly_barred(before: Floor, after: Floor, ring: Ring) -> Bool {
  any id: Id {
    (before.posts.row(id) is none or is_renamed(before, after, id))
      and after.posts.row(id) is some(post)
      and any leg in ring.legs { rules_out(post, leg) }
  }
}

spec fn keeps_posts_of(before: Floor, after: Floor, ring: Ring) -> Bool {
  every leg in ring.legs {
    keeps_post(before, after, leg.offer)
      and keeps_post(before, after, leg.want)
      and if leg.note is some(id) { keeps_post(before, after, id) }
  }
}

spec fn keeps_post(before: Floor, after: Floor, id: Id) -> Bool {
  after.posts.row(id) is some(now)
    and not is_renamed(before, after, id)
    and if now.kind is :offer | :fit(_) { before.posts.row(id) == now }
}

// The post names another part or engine than it did. Its remark doesn't count.
spec fn is_renamed(before: Floor, after: Floor, id: Id) -> Bool {
  before.posts.row(id) is some(was)
    and after.posts.row(id) is some(now)
    and (now.item != was.item or now.kind != was.kind)
}

// The ring is still open, and has its earlier yeses and this garage's.
pub spec fn records_yes(before: Floor, after: Floor, ring_id: Id, garage: Word) -> Bool {
  before.rings.row(ring_id) is some(was)
    and after.rings.row(ring_id) is some(now)
    and now.legs == was.legs
    and now.accepted
      == if was.accepted.has(garage) { was.accepted } else { was.accepted + [garage] }
}

// ## A slip in the list costs me nothing

pub spec fn all_posts_are_from(floor: Floor, garages: [Text]) -> Bool {
  every id: Id {
    if floor.posts.row(id) is some(post) { garages.has(post.garage) }
  }
}

// ## A command does what it says

// The garage hasn't posted just this already, and is under its quota for that kind of post.
pub spec fn may_post(floor: Floor, post: Post) -> Bool {
  (every id: Id { floor.posts.row(id) != post })
    and posts_like(floor, post).size < if post.kind is :fit(_) | :nofit(_) { 100 } else { 50 }
}

// That number has a post of the same garage and kind. Either it says just this already, or none
// does.
pub spec fn may_edit(floor: Floor, id: Id, post: Post) -> Bool {
  floor.posts.row(id) is some(was)
    and was.garage == post.garage
    and is_same_kind(was.kind, post.kind)
    and (was == post or every other: Id { floor.posts.row(other) != post })
}

spec fn is_same_kind(one: Kind, other: Kind) -> Bool {
  one == other or (one is :fit(_) and other is :fit(_)) or (one is :nofit(_) and other is :nofit(_))
}

// The garage has as many wants as it may, or as many NOFITs.
pub spec fn has_full_quota(floor: Floor, garage: Word) -> Bool {
  any post: Post {
    post.garage == garage and match post.kind {
      :want => posts_like(floor, post).size >= 50
      :nofit(_) => posts_like(floor, post).size >= 100
      :offer | :fit(_) => false
    }
  }
}

pub spec fn has_full_nofit_quota(floor: Floor, garage: Word) -> Bool {
  any post: Post {
    post.garage == garage and post.kind is :nofit(_) and posts_like(floor, post).size >= 100
  }
}

pub spec fn posts_like(floor: Floor, post: Post) -> [(Id, Post)] {
  floor.posts.entries().filter(((_, other)) => {
    other.garage == post.garage and is_same_kind(other.kind, post.kind)
  })
}

// This number now has this post, or none, and every other post and every swap is as it was.
pub spec fn sets_only_post(before: Floor, after: Floor, id: Id, post: Post?) -> Bool {
  identical(after.swaps, before.swaps) and every other: Id {
    after.posts.row(other) == if other == id { post } else { before.posts.row(other) }
  }
}

pub spec fn keeps_posts_and_swaps(before: Floor, after: Floor) -> Bool {
  identical(after.posts, before.posts) and identical(after.swaps, before.swaps)
}

// The ring has become this one new swap, which has used up its offers and wants and no other post.
// It has kept the wants' remarks.
pub spec fn closes_ring(before: Floor, after: Floor, ring_id: Id, swap_id: Id) -> Bool {
  before.rings.row(ring_id) is some(ring)
    and after.swaps.row(swap_id) is some(swap)
    and swap_id > before.last_id
    and swap.ring_id == ring_id
    and swap.ring.legs == ring.legs
    and (every at, leg in ring.legs {
      swap.want_remarks.get(at) == before.posts.row(leg.want)?.remark
    })
    and (every id: Id { id == swap_id or after.swaps.row(id) == before.swaps.row(id) })
    and every id: Id {
      after.posts.row(id)
        == if any leg in ring.legs { leg.offer == id or leg.want == id } {
          none
        } else {
          before.posts.row(id)
        }
    }
}

// ## Nobody reports for me

pub spec fn is_promised_part(floor: Floor, swap_id: Id, garage: Word) -> Bool {
  floor.swaps.row(swap_id) is some(swap) and any leg in swap.ring.legs { leg.receiver == garage }
}

// Every swap, every earlier post and every report but this garage's on this swap is as it was.
pub spec fn sets_only_report(before: Floor, after: Floor, swap_id: Id, garage: Word) -> Bool {
  after.reports.differs_only_at(before.reports, (swap_id, garage))
    and identical(after.swaps, before.swaps)
    and every id: Id {
      before.posts.row(id) is none or after.posts.row(id) == before.posts.row(id)
    }
}

// ## My want comes back once

// The garage's report names just the posts that its outcome calls for, and no other post is new.
pub spec fn posts_what_is_due(before: Floor, after: Floor, swap_id: Id, garage: Word) -> Bool {
  before.swaps.row(swap_id) is some(swap)
    and after.reports.row((swap_id, garage)) is some(report)
    and (any at, leg in swap.ring.legs {
      leg.receiver == garage
        and (report.want is not none) == (report.outcome is not :got)
        and (if report.want is some(id) {
          after.posts.row(id) is some(post) and is_want_at(post, swap, at)
        })
        and names_due_nofit(after, report, leg)
    })
    and every id: Id {
      id == report.want or id == report.nofit or after.posts.row(id) == before.posts.row(id)
    }
}

// The garage's report names the want that its earlier one did, and no post but its NOFIT is new.
pub spec fn posts_only_due_nofit(before: Floor, after: Floor, swap_id: Id, garage: Word) -> Bool {
  before.swaps.row(swap_id) is some(swap)
    and before.reports.row((swap_id, garage)) is some(earlier)
    and after.reports.row((swap_id, garage)) is some(report)
    and report.want == earlier.want
    and (any leg in swap.ring.legs {
      leg.receiver == garage and names_due_nofit(after, report, leg)
    })
    and every id: Id {
      id == report.nofit or after.posts.row(id) == before.posts.row(id)
    }
}

// The report names a NOFIT just if it's a misfit of a substitute, and that has the report's remark.
spec fn names_due_nofit(floor: Floor, report: Report, leg: Leg) -> Bool {
  (report.nofit is not none) == (report.outcome is :misfit and leg.item.engine != leg.needed_for)
    and if report.nofit is some(id) {
      floor.posts.row(id) is some(post) and rules_out(post, leg) and post.remark == report.remark
    }
}

pub spec fn posts_no_want(before: Floor, after: Floor) -> Bool {
  every id: Id {
    if after.posts.row(id) is some(post) and post.kind is :want { before.posts.row(id) == post }
  }
}

spec fn is_want_at(post: Post, swap: Swap, at: Int) -> Bool {
  swap.ring.legs.get(at) is some(leg)
    and (post.kind is :want and post.garage == leg.receiver)
    and (post.item.part == leg.item.part and post.item.engine == leg.needed_for)
    and if swap.want_remarks.get(at) is some(remark) {
      post.remark == remark
    } else {
      post.remark == ""
    }
}

// The garage's report is the one that it had, if that had this outcome, and is otherwise this one.
pub spec fn records_report(
  before: Floor,
  after: Floor,
  swap_id: Id,
  garage: Word,
  outcome: Outcome,
  remark: Remark,
) -> Bool {
  after.reports.row((swap_id, garage)) is some(now)
    and if before.reports.row((swap_id, garage)) is some(was) and was.outcome == outcome {
      now == was
    } else {
      now.outcome == outcome and now.remark == remark
    }
}
