// What each command does, as README.md describes it, in the terms that the claims on commands.run
// use. None of this runs. A `reply` is none if the command was refused.
import ./floor { Floor }
import ./posts { Id, Kind, Post, Remark, Word }
import ./promises { is_promised_part, is_sound, rules_out }
import ./protocol { Command }
import ./reports { Outcome, Report }
import ./rings { Leg, Ring, Swap }

pub spec fn does_command(
  before: Floor,
  after: Floor,
  garage: Word,
  command: Command,
  reply: Text?,
) -> Bool {
  match command {
    :post(kind, item, remark) =>
      does_post(before, after, Post { garage, kind, item, remark }, reply)
    :edit_post(id, kind, item, remark) =>
      does_edit(before, after, id, Post { garage, kind, item, remark }, reply)
    :withdraw(id) => does_withdraw(before, after, garage, id, reply)
    :accept(ring) => does_accept(before, after, garage, ring, reply)
    :decline(ring) => does_decline(before, after, garage, ring, reply)
    :report(swap, outcome, remark) =>
      does_report(before, after, garage, swap, outcome, remark, reply is not none)
  }
}

// ## HAVE, NEED, FITS and NOFIT

spec fn does_post(before: Floor, after: Floor, post: Post, reply: Text?) -> Bool {
  (reply is not none) == may_post(before, post)
    and if reply is some(text) {
      any id: Id {
        id > before.last_id and text == "OK {id}" and sets_only_post(before, after, id, post)
      }
    }
}

// The garage hasn't posted just this already, and has room for it.
pub spec fn may_post(floor: Floor, post: Post) -> Bool {
  (every id: Id { floor.posts.row(id) != post })
    and not has_full_quota(floor, post.garage, post.kind)
}

spec fn has_full_quota(floor: Floor, garage: Word, kind: Kind) -> Bool {
  posts_like(floor, garage, kind).size >= if kind is :fit(_) | :nofit(_) { 100 } else { 50 }
}

pub spec fn posts_like(floor: Floor, garage: Word, kind: Kind) -> [(Id, Post)] {
  floor.posts.entries()
    .filter(((_, post)) => post.garage == garage and is_same_kind(post.kind, kind))
}

spec fn is_same_kind(one: Kind, other: Kind) -> Bool {
  one == other or (one is :fit(_) and other is :fit(_)) or (one is :nofit(_) and other is :nofit(_))
}

// This number now has this post, or none, and every other post and every swap is as it was.
spec fn sets_only_post(before: Floor, after: Floor, id: Id, post: Post?) -> Bool {
  identical(after.swaps, before.swaps) and every other: Id {
    after.posts.row(other) == if other == id { post } else { before.posts.row(other) }
  }
}

// ## EDIT

// Rule 6 adds that no other post changes.
spec fn does_edit(before: Floor, after: Floor, id: Id, post: Post, reply: Text?) -> Bool {
  (if may_edit(before, id, post) {
    reply == "OK" and after.posts.row(id) == post
  } else {
    reply is none
  }) and if is_harmless_edit(before, id, post) { keeps_every_ring(before, after) }
}

// That number has a post of the same garage and kind. Either it says just this already, or none
// does.
pub spec fn may_edit(floor: Floor, id: Id, post: Post) -> Bool {
  floor.posts.row(id) is some(was)
    and was.garage == post.garage
    and is_same_kind(was.kind, post.kind)
    and (was == post or every other: Id { floor.posts.row(other) != post })
}

// It changes nothing, or just the remark of a want or a NOFIT.
spec fn is_harmless_edit(floor: Floor, id: Id, post: Post) -> Bool {
  floor.posts.row(id) is some(was)
    and (was.kind == post.kind and was.item == post.item)
    and (post.kind is :want | :nofit(_) or was.remark == post.remark)
}

spec fn keeps_every_ring(before: Floor, after: Floor) -> Bool {
  every id: Id {
    before.rings.row(id) is none or after.rings.row(id) == before.rings.row(id)
  }
}

// ## WITHDRAW

spec fn does_withdraw(before: Floor, after: Floor, garage: Word, id: Id, reply: Text?) -> Bool {
  if before.posts.row(id)?.garage == garage {
    reply == "OK" and sets_only_post(before, after, id, none)
  } else {
    reply is none
  }
}

// ## ACCEPT

spec fn does_accept(before: Floor, after: Floor, garage: Word, ring: Id, reply: Text?) -> Bool {
  if awaits_only(before, ring, garage) {
    (any swap: Id {
      reply == "OK closed {swap}" and closes_ring(before, after, ring, swap)
    }) and if is_sound(before) { after.rings.row(ring) is none }
  } else if is_member(before, ring, garage) {
    reply == "OK open"
      and records_yes(before, after, ring, garage)
      and keeps_posts_and_swaps(before, after)
  } else {
    // Any other yes gets nothing but news of the garage's swap, once its ring is off the board.
    keeps_posts_and_swaps(before, after)
      and if reply is some(text) {
        before.rings.row(ring) is none and any swap: Id {
          text == "OK closed {swap}" and is_own_swap(before, swap, ring, garage)
        }
      }
  }
}

pub spec fn is_member(floor: Floor, ring_id: Id, garage: Word) -> Bool {
  floor.rings.row(ring_id) is some(ring) and any leg in ring.legs { leg.giver == garage }
}

// Whether this garage is the one member of an open ring that has yet to say yes.
pub spec fn awaits_only(floor: Floor, ring_id: Id, garage: Word) -> Bool {
  is_member(floor, ring_id, garage)
    and floor.rings.row(ring_id) is some(ring)
    and every leg in ring.legs { ring.accepted.has(leg.giver) == (leg.giver != garage) }
}

// The ring has become this one new swap, which has used up its offers and wants and no other post.
// It has kept the wants' remarks.
pub spec fn closes_ring(before: Floor, after: Floor, ring_id: Id, swap_id: Id) -> Bool {
  before.rings.row(ring_id) is some(ring)
    and after.swaps.row(swap_id) is some(swap)
    and swap_id > before.last_id
    and swap.ring_id == ring_id
    and swap.ring.legs == ring.legs
    and (every at, leg in ring.legs {
      swap.want_remarks.get(at) == before.posts.row(leg.want)?.remark
    })
    and (every id: Id { id == swap_id or after.swaps.row(id) == before.swaps.row(id) })
    and every id: Id {
      after.posts.row(id)
        == if any leg in ring.legs { leg.offer == id or leg.want == id } {
          none
        } else {
          before.posts.row(id)
        }
    }
}

// The ring is still open, and has its earlier yeses and this garage's.
spec fn records_yes(before: Floor, after: Floor, ring_id: Id, garage: Word) -> Bool {
  before.rings.row(ring_id) is some(was)
    and after.rings.row(ring_id) is some(now)
    and now.legs == was.legs
    and now.accepted
      == if was.accepted.has(garage) { was.accepted } else { was.accepted + [garage] }
}

// Whether that ring has become this swap, in which the garage gives a part.
spec fn is_own_swap(floor: Floor, swap_id: Id, ring_id: Id, garage: Word) -> Bool {
  floor.swaps.row(swap_id) is some(swap)
    and swap.ring_id == ring_id
    and any leg in swap.ring.legs { leg.giver == garage }
}

pub spec fn keeps_posts_and_swaps(before: Floor, after: Floor) -> Bool {
  identical(after.posts, before.posts) and identical(after.swaps, before.swaps)
}

// ## DECLINE

spec fn does_decline(before: Floor, after: Floor, garage: Word, ring: Id, reply: Text?) -> Bool {
  keeps_posts_and_swaps(before, after)
    and if is_member(before, ring, garage) {
      reply == "OK" and if is_sound(before) { after.rings.row(ring) is none }
    } else {
      reply is none
    }
}

// ## REPORT
// Rule 5 says who may report. Each of the three cases here says nothing of the other two.

spec fn does_report(
  before: Floor,
  after: Floor,
  garage: Word,
  swap: Id,
  outcome: Outcome,
  remark: Remark,
  is_accepted: Bool,
) -> Bool {
  (if is_accepted { records_report(before, after, swap, garage, outcome, remark) })
    and does_first_report(before, after, garage, swap, outcome, is_accepted)
    and does_late_misfit(before, after, garage, swap, outcome, is_accepted)
    and does_other_later_report(before, after, garage, swap, outcome, is_accepted)
}

// The garage's report is the one that it had, if that had this outcome, and is otherwise this one.
spec fn records_report(
  before: Floor,
  after: Floor,
  swap_id: Id,
  garage: Word,
  outcome: Outcome,
  remark: Remark,
) -> Bool {
  after.reports.row((swap_id, garage)) is some(now)
    and if before.reports.row((swap_id, garage)) is some(was) and was.outcome == outcome {
      now == was
    } else {
      now.outcome == outcome and now.remark == remark
    }
}

pub spec fn does_first_report(
  before: Floor,
  after: Floor,
  garage: Word,
  swap: Id,
  outcome: Outcome,
  is_accepted: Bool,
) -> Bool {
  if is_promised_part(before, swap, garage) and before.reports.row((swap, garage)) is none {
    if is_accepted {
      posts_what_is_due(before, after, swap, garage)
    } else {
      outcome is not :got
        and (has_full_quota(before, garage, :want) or has_no_room_for_nofit(before, garage))
    }
  }
}

// A part that was missed has turned up, and doesn't fit.
pub spec fn does_late_misfit(
  before: Floor,
  after: Floor,
  garage: Word,
  swap: Id,
  outcome: Outcome,
  is_accepted: Bool,
) -> Bool {
  if is_promised_part(before, swap, garage)
      and before.reports.row((swap, garage)) is some(was)
      and (was.outcome is :missed and outcome is :misfit) {
    if is_accepted {
      posts_only_due_nofit(before, after, swap, garage)
    } else {
      has_no_room_for_nofit(before, garage)
    }
  }
}

// A report may be repeated, and `got` may replace `missed`. No other can be replaced.
spec fn does_other_later_report(
  before: Floor,
  after: Floor,
  garage: Word,
  swap: Id,
  outcome: Outcome,
  is_accepted: Bool,
) -> Bool {
  if is_promised_part(before, swap, garage)
      and before.reports.row((swap, garage)) is some(was)
      and not (was.outcome is :missed and outcome is :misfit) {
    keeps_posts_and_swaps(before, after)
      and is_accepted == (outcome == was.outcome or was.outcome is :missed)
  }
}

spec fn has_no_room_for_nofit(floor: Floor, garage: Word) -> Bool {
  any kind: Kind { kind is :nofit(_) and has_full_quota(floor, garage, kind) }
}

// The garage's report names just the posts that its outcome calls for, and no other post is new.
spec fn posts_what_is_due(before: Floor, after: Floor, swap_id: Id, garage: Word) -> Bool {
  before.swaps.row(swap_id) is some(swap)
    and after.reports.row((swap_id, garage)) is some(report)
    and (any at, leg in swap.ring.legs {
      leg.receiver == garage
        and (report.want is not none) == (report.outcome is not :got)
        and (if report.want is some(id) {
          after.posts.row(id) is some(post) and is_want_at(post, swap, at)
        })
        and names_due_nofit(after, report, leg)
    })
    and every id: Id {
      id == report.want or id == report.nofit or after.posts.row(id) == before.posts.row(id)
    }
}

// The garage's report names the want that its earlier one did, and no post but its NOFIT is new.
spec fn posts_only_due_nofit(before: Floor, after: Floor, swap_id: Id, garage: Word) -> Bool {
  before.swaps.row(swap_id) is some(swap)
    and before.reports.row((swap_id, garage)) is some(earlier)
    and after.reports.row((swap_id, garage)) is some(report)
    and report.want == earlier.want
    and (any leg in swap.ring.legs {
      leg.receiver == garage and names_due_nofit(after, report, leg)
    })
    and every id: Id {
      id == report.nofit or after.posts.row(id) == before.posts.row(id)
    }
}

// The report names a NOFIT just if it's a misfit of a substitute, and that has the report's remark.
spec fn names_due_nofit(floor: Floor, report: Report, leg: Leg) -> Bool {
  (report.nofit is not none) == (report.outcome is :misfit and leg.item.engine != leg.needed_for)
    and if report.nofit is some(id) {
      floor.posts.row(id) is some(post) and rules_out(post, leg) and post.remark == report.remark
    }
}

spec fn is_want_at(post: Post, swap: Swap, at: Int) -> Bool {
  swap.ring.legs.get(at) is some(leg)
    and (post.kind is :want and post.garage == leg.receiver)
    and (post.item.part == leg.item.part and post.item.engine == leg.needed_for)
    and if swap.want_remarks.get(at) is some(remark) {
      post.remark == remark
    } else {
      post.remark == ""
    }
}

// ## Any command: the rings that it leaves alone

// Each open ring but the named one is just as it was, with its yeses, unless it has a reason to
// end.
pub spec fn keeps_other_rings(before: Floor, after: Floor, named: Id?) -> Bool {
  every id: Id {
    if id != named
        and before.rings.row(id) is some(ring)
        and not has_lost_a_post(before, after, ring)
        and not is_newly_barred(before, after, ring) {
      after.rings.row(id) == ring
    }
  }
}

spec fn has_lost_a_post(before: Floor, after: Floor, ring: Ring) -> Bool {
  any leg in ring.legs {
    is_lost_to_its_rings(before, after, leg.offer)
      or is_lost_to_its_rings(before, after, leg.want)
      or (leg.note is some(id) and is_lost_to_its_rings(before, after, id))
  }
}

// The post has gone, has new names, or is an offer or a fit note that has changed in any way.
spec fn is_lost_to_its_rings(before: Floor, after: Floor, id: Id) -> Bool {
  now = after.posts.row(id) else return true
  is_renamed(before, after, id) or (now.kind is :offer | :fit(_) and before.posts.row(id) != now)
}

// A NOFIT that's new or has new names bars the ring.
spec fn is_newly_barred(before: Floor, after: Floor, ring: Ring) -> Bool {
  any id: Id {
    (before.posts.row(id) is none or is_renamed(before, after, id))
      and after.posts.row(id) is some(post)
      and any leg in ring.legs { rules_out(post, leg) }
  }
}

// The post names another part or engine than it did. Its remark doesn't count.
spec fn is_renamed(before: Floor, after: Floor, id: Id) -> Bool {
  before.posts.row(id) is some(was)
    and after.posts.row(id) is some(now)
    and (now.item != was.item or now.kind != was.kind)
}

// ## Any command: being told that it's too late

// The command would take back or alter something of the garage's that went into this swap.
pub spec fn backs_out_of(floor: Floor, swap_id: Id, garage: Word, command: Command) -> Bool {
  match command {
    :decline(ring) => is_own_swap(floor, swap_id, ring, garage)
    :withdraw(post) | :edit_post(post, _, _, _) => used_own_post(floor, swap_id, post, garage)
    :post(_, _, _) | :accept(_) | :report(_, _, _) => false
  }
}

// Whether this swap used up that post, as the garage's offer or want.
spec fn used_own_post(floor: Floor, swap_id: Id, post: Id, garage: Word) -> Bool {
  floor.swaps.row(swap_id) is some(swap) and any leg in swap.ring.legs {
    (leg.offer == post and leg.giver == garage) or (leg.want == post and leg.receiver == garage)
  }
}
