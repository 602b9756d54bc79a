// Carries out the commands that change the floor. Each edits a draft, which is discarded if the
// command is rejected.
import ./command_specs {
  awaits_only, backs_out_of, does_command, keeps_other_rings, keeps_posts_and_swaps,
}
import ./floor { Floor }
import ./matching
import ./posts { Id, Post, Word }
import ./promises {
  all_posts_are_from, alters_only_post, forges_no_yes, is_promised_part, is_sound,
  keeps_terms_of_open_rings, leaves_others_posts, posts_no_want, sets_only_report,
}
import ./protocol { Command }
import ./rejection { Rejection }

// Returns the reply. The rules are those of NOTES.md, and promises.stet has a section for each.
pub fn run(edit floor: Floor, garage: Word, command: Command) -> Text {
  // Rule 1: No swap closes without me.
  claim forges_no_yes(old floor, floor, yes_given_by(garage, command))
  claim if is_sound(old floor) { keeps_terms_of_open_rings(old floor, floor) }

  // Rules 2 to 4: My part is promised once, and I'm never offered a guess or what I've ruled out.
  claim if is_sound(old floor) { is_sound(floor) }

  // Rule 5: Nobody speaks for me.
  claim leaves_others_posts(old floor, floor, garage, post_edited_by(command))
  claim if command is :report(swap, _, _) and succeeds {
    is_promised_part(old floor, swap, garage) and sets_only_report(old floor, floor, swap, garage)
  } else {
    identical(floor.reports, old floor.reports)
  }

  // Rule 6: An edit touches one post.
  claim if post_edited_by(command) is some(id) and succeeds {
    alters_only_post(old floor, floor, id)
  }

  // Rule 7: My want comes back once, since only the first report can post it.
  claim if command is :report(swap, _, _) and (old floor).reports.row((swap, garage)) is not none {
    posts_no_want(old floor, floor)
  }

  // Those would all hold of a server that refused everything, so this says what each command does.
  claim does_command(old floor, floor, garage, command, if succeeds { result } else { none })

  // A refusal changes nothing, and nobody else's business undoes my yes.
  claim if fails { identical(floor, old floor) }
  claim keeps_other_rings(old floor, floor, ring_answered_by(command))

  // If a swap of mine has taken something, I'm told that, and never that there's no such thing.
  claim if fails Rejection.swapped(swap) { backs_out_of(old floor, swap, garage, command) }
  claim if fails Rejection.missing {
    every swap: Id { not backs_out_of(old floor, swap, garage, command) }
  }

  reply = apply(edit floor, garage, command)

  prove floor.last_id >= old floor.last_id

  // A ring that has closed has an old number, which no new ring can take.
  prove if is_sound(old floor)
      and command is :accept(ring)
      and awaits_only(old floor, ring, garage) {
    floor.rings.row(ring) is none and ring <= floor.last_id
  }

  open_new_rings(edit floor)
  reply
}

spec fn yes_given_by(garage: Word, command: Command) -> (Word, Id)? {
  if command is :accept(ring) { (garage, ring) } else { none }
}

spec fn post_edited_by(command: Command) -> Id? {
  if command is :edit_post(id, _, _, _) { id } else { none }
}

spec fn ring_answered_by(command: Command) -> Id? {
  if command is :accept(ring) | :decline(ring) { ring } else { none }
}

// The garages that have posts, but are neither listed nor known to have left.
pub data Unlisted { post_counts: Map<Text, Int> }

// Withdraws the posts of the garages that have left. Returns how many there were.
pub fn clear_out(edit floor: Floor, listed: [Text], former: [Text]) -> Int {
  // Rule 8: A slip in the list costs me nothing.
  claim succeeds == all_posts_are_from(old floor, listed + former)
  claim if fails { identical(floor, old floor) }
  claim if succeeds {
    every id: Id {
      floor.posts.row(id)
        == if (old floor).posts.row(id) is some(post) and not former.has(post.garage) {
          post
        } else {
          none
        }
    }
  }

  // It leaves everything else alone, and keeps rule 1.
  claim identical(floor.swaps, old floor.swaps) and identical(floor.reports, old floor.reports)
  claim keeps_other_rings(old floor, floor, none) and forges_no_yes(old floor, floor, none)
  claim if is_sound(old floor) { keeps_terms_of_open_rings(old floor, floor) }

  check_all_posts_are_from(floor, listed + former)
  count = floor.withdraw_all_of(former)
  open_new_rings(edit floor)
  count
}

fn check_all_posts_are_from(floor: Floor, garages: [Text]) {
  claim succeeds == all_posts_are_from(floor, garages)

  strays = floor.posts.all().to_list().filter(((_, post)) => not garages.has(post.garage))
  if strays.is_empty() { return }

  var post_counts = Map<Text, Int>()
  for (_, post) in strays { post_counts.increment(post.garage) }
  fail Unlisted { post_counts }
}

fn open_new_rings(edit floor: Floor) {
  claim if is_sound(old floor) { is_sound(floor) }
  claim only_opens_rings(old floor, floor)

  for legs in matching.new_rings(floor) {
    invariant only_opens_rings(old floor, floor)

    // allow(slow-guard): this is the check on the search, and a ring has four legs at most.
    floor.open_ring(legs)
  }
}

spec fn only_opens_rings(before: Floor, after: Floor) -> Bool {
  keeps_posts_and_swaps(before, after)
    and identical(after.reports, before.reports)
    and after.last_id >= before.last_id
    and every id: Id {
      after.rings.row(id) == before.rings.row(id)
        or (id > before.last_id
          and before.rings.row(id) is none
          and after.rings.row(id) is some(ring)
          and ring.accepted.is_empty())
    }
}

fn apply(edit floor: Floor, garage: Word, command: Command) -> Text {
  match command {
    :post(kind, item, remark) => "OK {floor.add_post(Post { garage, kind, item, remark })}"
    :edit_post(id, kind, item, remark) => {
      floor.edit_post(id, Post { garage, kind, item, remark })
      "OK"
    }
    :withdraw(id) => {
      floor.withdraw(garage, id)
      "OK"
    }
    :decline(id) => {
      floor.decline(garage, id)
      "OK"
    }
    :accept(id) => if floor.accept(garage, id) is some(swap) {
      "OK closed {swap}"
    } else {
      "OK open"
    }
    :report(swap, outcome, remark) => floor.report(garage, swap, outcome, remark).reply()
  }
}
