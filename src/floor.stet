// Everything that's on the floor. Only this module can change it.
import server/store
import ./posts { Id, Kind, Post, Word }
import ./rejection { Rejection }

pub data PostIndexes { garage: store.Index<Text> }

pub PostIndexes is store.Indexes<Id, Post> {
  fn add_keys(edit self, _id: Id, post: Post) { @garage.add(post.garage) }
}

pub type Floor {
  pub readonly last_id: Id = 0,
  pub readonly posts: store.Table<Id, Post, store.InMemory, PostIndexes> = store.Table(),
}

pub Floor is store.Tables

pub fn Floor.new() -> Floor { Floor {} }

fn Floor.new_id(edit self) -> Id {
  @last_id += 1
  @last_id
}

// ## Posts

// How many posts of each kind a garage may have on the floor at once.
table quota(kind: Kind) -> Int {
  :offer or :want => 50
  :fit(_)         => 100
}

pub fn Floor.add_post(edit self, post: Post) -> Id {
  @check_room_for(post)
  id = @new_id()
  @posts.insert(id, post)
  id
}

fn Floor.check_room_for(self, post: Post) {
  earlier = @posts.all_with_key(it => it.garage, post.garage).values()

  // A post that's sent again, as after a lost reply, mustn't turn one part into two.
  if earlier.has(post) { fail Rejection.duplicate }
  if earlier.count(other => other.kind.is_like(post.kind)) >= quota(post.kind) {
    fail Rejection.quota
  }
}

pub fn Floor.withdraw(edit self, garage: Word, id: Id) {
  post = @posts.get(id) else fail Rejection.missing
  if post.garage != garage { fail Rejection.not_yours }
  @posts.remove(id)
}
