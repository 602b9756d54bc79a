// How the things on the floor are written for a client. Each takes one line.
import ./floor { Floor }
import ./posts { Id, Post }

fn post_line(id: Id, post: Post) -> Text {
  subject = "{id} {post.garage} {post.item.part} {post.item.engine}"
  line = match post.kind {
    :offer => "HAVE {subject}"
    :want => "NEED {subject}"
    :fit(target) => "FITS {subject} {target}"
  }

  if post.remark.is_empty() { line } else { "{line} {post.remark}" }
}

// Passes each line of the board to `emit`. A full board is megabytes, so it's never built whole.
pub fn board<E>(floor: Floor, emit: fn(Str) fails E) fails E {
  for row in floor.posts.all() { emit(post_line(row.key(), row.value())) }
}
