// The saved data, and the rules that every change to it has to follow.
import server/saved_state
import server/store
import ./floor { Floor }
import ./promises { is_sound, keeps_terms_of_open_rings }

pub data State { floor: Floor = Floor.new() }
pub State is store.Tables

pub const database = saved_state.Database<State>.new()

pub State is saved_state.Stored {
  fn rules(before: State, after: State, edit tx: saved_state.Tx) {
    check_rings(before.floor, after.floor, edit tx)
    check_swaps(before.floor, after.floor, edit tx)
    if not tx.skips_proof {
      proved require after.floor.last_id >= before.floor.last_id
      proved require if is_sound(before.floor) { is_sound(after.floor) }
    }
  }
}

// A yes is given to a ring's number, so that number has to go on meaning the same thing.
fn check_rings(before: Floor, after: Floor, edit tx: saved_state.Tx) {
  is_fixed = after.rings.all_changes(before.rings, (_, old_ring, new_ring) => {
    if old_ring is some(was) and new_ring is some(now) { now.legs == was.legs } else { true }
  })

  tx.guard_rule("a ring's legs never change", is_fixed)
  if not tx.skips_proof {
    proved require if is_sound(before) { is_fixed }
    proved require if is_sound(before) { keeps_terms_of_open_rings(before, after) }
  }

  starts_afresh = after.rings.all_changes(before.rings, (id, old_ring, new_ring) => {
    if old_ring is none and new_ring is some(ring) {
      id > before.last_id and ring.accepted.is_empty()
    } else {
      true
    }
  })

  kept_starts_afresh =
    tx.keeps_rule("a new ring has a new number and no acceptances", starts_afresh)
  proved require kept_starts_afresh
}

fn check_swaps(before: Floor, after: Floor, edit tx: saved_state.Tx) {
  is_final = after.swaps.all_old_rows(before.swaps, _ => false)
  kept_is_final = tx.keeps_rule("a swap is final", is_final)
  proved require kept_is_final

  is_agreed = after.swaps.all_changes(before.swaps, (_, _, new_swap) => {
    swap = new_swap else return true
    before.rings.get(swap.ring_id) is some(ring)
      and ring.legs == swap.ring.legs
      and ring.legs.count(leg => not ring.accepted.has(leg.giver)) <= 1
      and swap.ring.is_accepted_by_all()
  })

  tx.guard_rule("a swap is an open ring that has just had its last yes", is_agreed)

  uses_up_parts = after.swaps.all_changes(before.swaps, (_, _, new_swap) => {
    swap = new_swap else return true
    swap.ring.legs.all(leg => before.posts.has(leg.offer) and not after.posts.has(leg.offer))
  })

  tx.guard_rule("a swap takes its parts off the floor", uses_up_parts)
}
