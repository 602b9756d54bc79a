// How the things on the floor are written for a client. Each takes one line.
import ./floor { Floor }
import ./news { Event }
import ./posts { Id, Post, Remark, Word }
import ./reports { Outcome }
import ./rings { Leg, Ring, Swap }

const swaps_per_page = 50

fn with_remark(take line: Text, remark: Remark) -> Text {
  if remark.is_empty() { line } else { "{line} : {remark}" }
}

fn post_line(id: Id, post: Post) -> Text {
  subject = "{id} {post.garage} {post.item.part} {post.item.engine}"
  line = match post.kind {
    :offer => "HAVE {subject}"
    :want => "NEED {subject}"
    :fit(target) => "FITS {subject} {target}"
    :nofit(target) => "NOFIT {subject} {target}"
  }

  with_remark(line, post.remark)
}

fn leg_text(leg: Leg) -> Text {
  gift = "{leg.giver} gives {leg.receiver} {leg.item.part} {leg.item.engine}"
  note = leg.note else return "{gift} (have {leg.offer}, need {leg.want})"
  "{gift} for {leg.needed_for} (have {leg.offer}, need {leg.want}, fits {note})"
}

fn legs_text(legs: [Leg]) -> Text { legs.map(leg => leg_text(leg)).join("; ") }

fn ring_line(id: Id, legs: [Leg]) -> Text { "RING {id} {legs_text(legs)}" }

fn acceptance_line(ring: Id, garage: Word) -> Text { "ACCEPTED {ring} {garage}" }

fn swap_line(id: Id, swap: Swap) -> Text {
  "SWAP {id} ring {swap.ring_id} {legs_text(swap.ring.legs)}"
}

fn report_line(swap: Id, garage: Word, outcome: Outcome, remark: Remark) -> Text {
  with_remark("REPORT {swap} {garage} {outcome.name}", remark)
}

pub fn event_line(event: Event) -> Text {
  match event {
    :posted(id, post) => post_line(id, post)
    :edited(id, post) => "EDITED {post_line(id, post)}"
    :opened(id, legs) => ring_line(id, legs)
    :accepted(ring, garage) => acceptance_line(ring, garage)
    :closed(id, swap) => swap_line(id, swap)
    :gone(id, :withdrawn(post)) => "GONE {id} withdrawn {post}"
    :gone(id, :declined(garage)) => "GONE {id} declined {garage}"
    :gone(id, :swapped(swap)) => "GONE {id} swapped {swap}"
    :gone(id, :nofit(post)) => "GONE {id} nofit {post}"
    :gone(id, :edited(post)) => "GONE {id} edited {post}"
    :reported(swap, garage, outcome, remark) => report_line(swap, garage, outcome, remark)
  }
}

fn emit_ring<E>(id: Id, ring: Ring, emit: fn(Str) fails E) fails E {
  emit(ring_line(id, ring.legs))
  for garage in ring.accepted { emit(acceptance_line(id, garage)) }
}

fn emit_swap<E>(floor: Floor, id: Id, swap: Swap, emit: fn(Str) fails E) fails E {
  emit(swap_line(id, swap))
  for leg in swap.ring.legs {
    report = floor.reports.get((id, leg.receiver)) else continue
    emit(report_line(id, leg.receiver, report.outcome, report.remark))
  }
}

// Passes each line of the board to `emit`. A full board is megabytes, so it's never built whole.
pub fn board<E>(floor: Floor, emit: fn(Str) fails E) fails E {
  for row in floor.posts.all() { emit(post_line(row.key(), row.value())) }
  for row in floor.rings.all() { emit_ring(row.key(), row.value(), emit) }
}

// The same for what concerns one garage, followed by its latest swaps, newest first.
pub fn own_board<E>(floor: Floor, garage: Word, emit: fn(Str) fails E) fails E {
  for row in floor.posts.all_with_key(it => it.garage, garage) {
    emit(post_line(row.key(), row.value()))
  }

  for row in floor.rings.all() {
    ring = row.value()
    if ring.has_member(garage) { emit_ring(row.key(), ring, emit) }
  }

  for row in floor.swaps.all_with_key(it => it.member, garage).reversed().limit(swaps_per_page) {
    emit_swap(floor, row.key(), row.value(), emit)
  }
}

// A page of everyone's swaps, newest first.
pub fn swaps<E>(floor: Floor, before: Id, emit: fn(Str) fails E) fails E {
  for row in floor.swaps.all().before(before).reversed().limit(swaps_per_page) {
    emit_swap(floor, row.key(), row.value(), emit)
  }
}

// The unreported legs that a garage gives or receives, from a page of the swaps that have one.
pub fn owed<E>(floor: Floor, garage: Word, before: Id, emit: fn(Str) fails E) fails E {
  var swaps_listed = 0
  for row in floor.swaps.all_with_key(it => it.member, garage).before(before).reversed() {
    id = row.key()
    legs = row.value().ring.legs.filter(leg => {
      (leg.giver == garage or leg.receiver == garage) and not floor.reports.has((id, leg.receiver))
    })

    if legs.is_empty() { continue }

    for leg in legs { emit("OWED {id} {leg_text(leg)}") }
    swaps_listed += 1
    if swaps_listed == swaps_per_page { return }
  }
}
