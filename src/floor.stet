// Everything that's on the floor. Only this module can change it.
import server/store
import ./posts { Id, Post }

pub type Floor {
  pub readonly last_id: Id = 0,
  pub readonly posts: store.Table<Id, Post> = store.Table(),
}

pub Floor is store.Tables

pub fn Floor.new() -> Floor { Floor {} }

pub fn Floor.add_post(edit self, post: Post) -> Id {
  @last_id += 1
  @posts.insert(@last_id, post)
  @last_id
}
