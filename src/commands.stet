// Carries out the commands that change the floor. Each edits a draft, which is discarded if the
// command is rejected.
import ./floor { Floor }
import ./matching
import ./posts { Id, Post, Word }
import ./promises {
  all_posts_are_from, awaits_only, backs_out_of, closes_ring, forges_no_yes, has_full_nofit_quota,
  has_full_quota, is_member, is_own_swap, is_promised_part, is_sound, keeps_other_rings,
  keeps_posts_and_swaps, keeps_terms_of_open_rings, leaves_others_posts, may_edit, may_post,
  posts_no_want, posts_only_due_nofit, posts_what_is_due, records_report, records_yes,
  sets_only_post, sets_only_report,
}
import ./protocol { Command }
import ./rejection { Rejection }

// Returns the reply.
pub fn run(edit floor: Floor, garage: Word, command: Command) -> Text {
  claim forges_no_yes(
    old floor,
    floor,
    if command is :accept(ring) { (garage, ring) } else { none },
  )
  claim if is_sound(old floor) { is_sound(floor) }
  claim if is_sound(old floor) { keeps_terms_of_open_rings(old floor, floor) }
  claim leaves_others_posts(
    old floor,
    floor,
    garage,
    if command is :edit_post(id, _, _, _) { id } else { none },
  )
  claim keeps_other_rings(
    old floor,
    floor,
    if command is :accept(ring) | :decline(ring) { ring } else { none },
  )
  claim if fails { identical(floor, old floor) }

  // Those would all hold of a server that refused everything, so these say what each command does.
  claim if command is :post(kind, item, remark) {
    succeeds == may_post(old floor, Post { garage, kind, item, remark })
  }

  claim if command is :post(kind, item, remark) and succeeds {
    any id: Id {
      id > old floor.last_id
        and result == "OK {id}"
        and sets_only_post(old floor, floor, id, Post { garage, kind, item, remark })
    }
  }

  claim if command is :edit_post(id, kind, item, remark) {
    succeeds == may_edit(old floor, id, Post { garage, kind, item, remark })
      and if succeeds {
        result == "OK" and sets_only_post(old floor, floor, id, Post { garage, kind, item, remark })
      }
  }

  // A new remark on a want or a NOFIT costs nobody a ring or a yes, and nor does a repeated edit.
  claim if command is :edit_post(id, kind, item, remark)
      and (old floor).posts.row(id) is some(was)
      and (was.kind == kind and was.item == item)
      and (kind is :want | :nofit(_) or was.remark == remark) {
    every ring: Id {
      (old floor).rings.row(ring) is none or floor.rings.row(ring) == (old floor).rings.row(ring)
    }
  }

  claim if command is :withdraw(id) {
    succeeds == ((old floor).posts.row(id)?.garage == garage)
      and if succeeds {
        result == "OK" and sets_only_post(old floor, floor, id, none)
      }
  }

  claim if command is :accept(ring) and (old floor).rings.row(ring) is not none {
    succeeds == is_member(old floor, ring, garage)
  }

  claim if command is :accept(ring) and awaits_only(old floor, ring, garage) {
    succeeds and any swap: Id {
      result == "OK closed {swap}" and closes_ring(old floor, floor, ring, swap)
    }
  }

  claim if command is :accept(ring)
      and is_member(old floor, ring, garage)
      and not awaits_only(old floor, ring, garage) {
    succeeds and result == "OK open" and records_yes(old floor, floor, ring, garage)
  }

  claim if command is :accept(ring) and not awaits_only(old floor, ring, garage) {
    keeps_posts_and_swaps(old floor, floor)
  }

  // Once a ring is off the board, a yes gets nothing but news of the swap that it became.
  claim if command is :accept(ring) and (old floor).rings.row(ring) is none and succeeds {
    any swap: Id {
      result == "OK closed {swap}" and is_own_swap(old floor, swap, ring, garage)
    }
  }

  claim if command is :decline(ring) {
    succeeds == is_member(old floor, ring, garage)
      and keeps_posts_and_swaps(old floor, floor)
      and if succeeds { result == "OK" }
  }

  // A ring that has been declined or has closed is off the board.
  claim if is_sound(old floor) and succeeds {
    match command {
      :decline(ring) => floor.rings.row(ring) is none
      :accept(ring) => if awaits_only(old floor, ring, garage) { floor.rings.row(ring) is none }
      :post(_, _, _) | :edit_post(_, _, _, _) | :withdraw(_) | :report(_, _, _) => true
    }
  }

  // I'm never told that there's no such thing, if a swap of mine has taken it.
  claim if fails Rejection.missing {
    every swap: Id { not backs_out_of(old floor, swap, garage, command) }
  }

  claim if fails Rejection.swapped(swap) { backs_out_of(old floor, swap, garage, command) }

  // Only I can report on my part, and no report is ever removed.
  claim if command is :report(swap, outcome, remark) and succeeds {
    is_promised_part(old floor, swap, garage)
      and sets_only_report(old floor, floor, swap, garage)
      and records_report(old floor, floor, swap, garage, outcome, remark)
  } else {
    identical(floor.reports, old floor.reports)
  }

  // Just the first report can post a want, so it comes back at most once.
  claim if command is :report(swap, _, _) and (old floor).reports.row((swap, garage)) is not none {
    posts_no_want(old floor, floor)
  }

  // Once a missed part turns up, I can say whether it fits. No other report can be replaced.
  claim if command is :report(swap, outcome, _) and is_promised_part(old floor, swap, garage) {
    if (old floor).reports.row((swap, garage)) is some(was) {
      if was.outcome is :missed and outcome is :misfit {
        if succeeds {
          posts_only_due_nofit(old floor, floor, swap, garage)
        } else {
          has_full_nofit_quota(old floor, garage)
        }
      } else {
        keeps_posts_and_swaps(old floor, floor)
          and succeeds == (outcome == was.outcome or was.outcome is :missed)
      }
    } else if succeeds {
      posts_what_is_due(old floor, floor, swap, garage)
    } else {
      outcome is not :got and has_full_quota(old floor, garage)
    }
  }

  reply = apply(edit floor, garage, command)

  // A ring that has closed has an old number, which no new ring can take.
  prove if is_sound(old floor)
      and command is :accept(ring)
      and awaits_only(old floor, ring, garage) {
    floor.rings.row(ring) is none and ring <= floor.last_id
  }

  open_new_rings(edit floor)
  reply
}

// The garages that have posts, but are neither listed nor known to have left.
pub data Unlisted { post_counts: Map<Text, Int> }

// Withdraws the posts of the garages that have left. Returns how many there were.
pub fn clear_out(edit floor: Floor, listed: [Text], former: [Text]) -> Int {
  claim succeeds == all_posts_are_from(old floor, listed + former)
  claim if fails { identical(floor, old floor) }
  claim if succeeds {
    every id: Id {
      floor.posts.row(id)
        == if (old floor).posts.row(id) is some(post) and not former.has(post.garage) {
          post
        } else {
          none
        }
    }
  }

  claim identical(floor.swaps, old floor.swaps) and identical(floor.reports, old floor.reports)
  claim keeps_other_rings(old floor, floor, none) and forges_no_yes(old floor, floor, none)
  claim if is_sound(old floor) { keeps_terms_of_open_rings(old floor, floor) }

  check_all_posts_are_from(floor, listed + former)
  count = floor.withdraw_all_of(former)
  open_new_rings(edit floor)
  count
}

fn check_all_posts_are_from(floor: Floor, garages: [Text]) {
  claim succeeds == all_posts_are_from(floor, garages)

  strays = floor.posts.all().to_list().filter(((_, post)) => not garages.has(post.garage))
  if strays.is_empty() { return }

  var post_counts = Map<Text, Int>()
  for (_, post) in strays { post_counts.increment(post.garage) }
  fail Unlisted { post_counts }
}

fn open_new_rings(edit floor: Floor) {
  claim if is_sound(old floor) { is_sound(floor) }
  claim only_opens_rings(old floor, floor)

  for legs in matching.new_rings(floor) {
    invariant only_opens_rings(old floor, floor)

    // allow(slow-guard): this is the check on the search, and a ring has four legs at most.
    floor.open_ring(legs)
  }
}

spec fn only_opens_rings(before: Floor, after: Floor) -> Bool {
  keeps_posts_and_swaps(before, after)
    and identical(after.reports, before.reports)
    and after.last_id >= before.last_id
    and every id: Id {
      after.rings.row(id) == before.rings.row(id)
        or (id > before.last_id
          and before.rings.row(id) is none
          and after.rings.row(id) is some(ring)
          and ring.accepted.is_empty())
    }
}

fn apply(edit floor: Floor, garage: Word, command: Command) -> Text {
  match command {
    :post(kind, item, remark) => "OK {floor.add_post(Post { garage, kind, item, remark })}"
    :edit_post(id, kind, item, remark) => {
      floor.edit_post(id, Post { garage, kind, item, remark })
      "OK"
    }
    :withdraw(id) => {
      floor.withdraw(garage, id)
      "OK"
    }
    :decline(id) => {
      floor.decline(garage, id)
      "OK"
    }
    :accept(id) => if floor.accept(garage, id) is some(swap) {
      "OK closed {swap}"
    } else {
      "OK open"
    }
    :report(swap, outcome, remark) => floor.report(garage, swap, outcome, remark).reply()
  }
}
