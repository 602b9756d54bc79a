// Carries out the commands that change the floor. Each edits a draft, which is discarded if the
// command is rejected.
import ./floor { Floor }
import ./matching
import ./posts { Post, Word }
import ./protocol { Command }

// Returns the reply.
pub fn run(edit floor: Floor, garage: Word, command: Command) -> Text {
  reply = apply(edit floor, garage, command)
  open_new_rings(edit floor)
  reply
}

// Withdraws the posts of every garage but these. Returns how many there were.
pub fn keep_only(edit floor: Floor, garages: [Text]) -> Int {
  strays = floor.posts.all().to_list().filter(((_, post)) => not garages.has(post.garage))
  for (id, post) in strays { floor.withdraw(post.garage, id) }

  open_new_rings(edit floor)
  strays.size
}

fn open_new_rings(edit floor: Floor) {
  for legs in matching.new_rings(floor) { floor.open_ring(legs) }
}

fn apply(edit floor: Floor, garage: Word, command: Command) -> Text {
  match command {
    :post(kind, item, remark) => "OK {floor.add_post(Post { garage, kind, item, remark })}"
    :withdraw(id) => {
      floor.withdraw(garage, id)
      "OK"
    }
    :decline(id) => {
      floor.decline(garage, id)
      "OK"
    }
    :accept(id) => if floor.accept(garage, id) is some(swap) {
      "OK closed {swap}"
    } else {
      "OK open"
    }
  }
}
