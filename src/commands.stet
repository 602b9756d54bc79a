// Carries out the commands that change the floor. Each edits a draft, which is discarded if the
// command is rejected.
import ./floor { Floor }
import ./matching
import ./posts { Post, Word }
import ./protocol { Command }

// Returns the reply.
pub fn run(edit floor: Floor, garage: Word, command: Command) -> Text {
  reply = apply(edit floor, garage, command)
  for legs in matching.new_rings(floor) { floor.open_ring(legs) }

  reply
}

fn apply(edit floor: Floor, garage: Word, command: Command) -> Text {
  match command {
    :post(kind, item, remark) => "OK {floor.add_post(Post { garage, kind, item, remark })}"
    :withdraw(id) => {
      floor.withdraw(garage, id)
      "OK"
    }
    :decline(id) => {
      floor.decline(garage, id)
      "OK"
    }
    :accept(id) => if floor.accept(garage, id) is some(swap) {
      "OK closed {swap}"
    } else {
      "OK open"
    }
  }
}
