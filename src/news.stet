// The latest changes to the board, numbered from 1. They're saved along with the board itself, so a
// watcher is never told of a change that a power cut then undoes.
import server/store
import ./posts { Id, Post, Remark, Word }
import ./reports { Outcome }
import ./rings { Legs, Swap }

// Why a post or a ring left the board.
pub type Cause =
  | withdrawn(post: Id)
  | declined(by: Word)
  | swapped(swap: Id)
  | nofit(post: Id)
  | edited(post: Id)

pub type Event =
  | posted(id: Id, post: Post)
  | opened(id: Id, legs: Legs)
  | accepted(ring: Id, garage: Word)
  | closed(id: Id, swap: Swap)
  | gone(id: Id, cause: Cause)
  | reported(swap: Id, garage: Word, outcome: Outcome, remark: Remark)
  | edited(id: Id, post: Post)

// A watcher who falls further behind than this is sent the whole board again.
const events_kept = 10_000

pub type News { pub readonly latest: Int = 0, events: store.Table<Int, Event> = store.Table() }
pub News is store.Tables

pub fn News.new() -> News { News {} }

pub fn News.add(edit self, take event: Event) {
  @latest += 1
  @events.put(@latest, event)
  @events.remove(@latest - events_kept)
}

// Returns none if some of those events are no longer kept. They're read one at a time, since a list
// of them can be megabytes for each watcher.
pub fn News.after(self, seen: Int) -> store.Iter<Int, Event>? {
  if @latest - seen > events_kept { return none }
  @events.all().after(seen)
}

test "a watcher gets every event that it missed, or is told that it can't" {
  var news = News()
  for id in 1..=10_002 { news.add(:gone(id, :withdrawn(id))) }

  expect news.after(10_002)?.values() == []
  expect news.after(10_001)?.values() == [:gone(10_002, :withdrawn(10_002))]
  expect news.after(2)?.values() is some(missed)
    and missed.size == 10_000
    and missed[0] is :gone(3, _)
  expect news.after(1) is none
}
