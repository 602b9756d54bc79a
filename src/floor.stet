// Everything that's on the floor. Only this module can change it.
import server/store
import ./command_specs {
  closes_ring, does_first_report, does_late_misfit, is_member, keeps_other_rings, may_edit,
  may_post, posts_like,
}
import ./news { Cause, News }
import ./posts { Id, Item, Kind, Post, Remark, Word }
import ./promises { is_barred, is_real, is_sound, keeps_terms_of_open_rings, rules_out }
import ./rejection { Rejection }
import ./reports { Outcome, Report }
import ./rings { Leg, Legs, Ring, Swap }

pub data PostIndexes {
  garage: store.Index<Text>,
  nofit: store.Index<(Text, Text, Text, Text)>,  // by garage, part, engine and target
}

pub PostIndexes is store.Indexes<Id, Post> {
  fn add_keys(edit self, _id: Id, post: Post) {
    @garage.add(post.garage)
    if post.kind is :nofit(target) {
      @nofit.add((post.garage, post.item.part, post.item.engine, target))
    }
  }
}

pub data RingIndexes { route: store.Index<Text> }

pub RingIndexes is store.Indexes<Id, Ring> {
  fn add_keys(edit self, _id: Id, ring: Ring) { @route.add_unique(rings.route_of(ring.legs)) }
}

pub data SwapIndexes { ring: store.Index<Id>, post: store.Index<Id>, member: store.Index<Text> }

pub SwapIndexes is store.Indexes<Id, Swap> {
  fn add_keys(edit self, _id: Id, swap: Swap) {
    claim every id: Id { @ring.has(id) == ((old @ring).has(id) or id == swap.ring_id) }
    claim every id: Id {
      @post.has(id)
        == ((old @post).has(id) or any leg in swap.ring.legs { leg.offer == id or leg.want == id })
    }

    @ring.add_unique(swap.ring_id)
    for leg in swap.ring.legs { @member.add(leg.giver) }

    // This also makes the store refuse a second swap of the same part.
    for leg in swap.ring.legs {
      @post.add_unique(leg.offer)
      @post.add_unique(leg.want)
    }
  }
}

// A ring that was turned down, which is kept so that it isn't offered again.
data Decline { garage: Word, legs: Legs }

data DeclineIndexes {
  garage: store.Index<Text>,
  named_route: store.Index<Text>,
  party: store.Index<Text>,
}

DeclineIndexes is store.Indexes<Id, Decline> {
  fn add_keys(edit self, _id: Id, decline: Decline) {
    @garage.add(decline.garage)
    @named_route.add(rings.named_route_of(decline.legs))
    @party.add(rings.party_of(decline.legs.map(leg => leg.giver)))
  }
}

// Everything takes its number from one count, so that a mistyped command can't hit the wrong kind
// of thing.
pub type Floor {
  pub readonly last_id: Id = 0,
  pub readonly posts: store.Table<Id, Post, store.InMemory, PostIndexes> = store.Table(),
  pub readonly rings: store.Table<Id, Ring, store.InMemory, RingIndexes> = store.Table(),
  pub readonly swaps: store.Table<Id, Swap, store.InMemory, SwapIndexes> = store.Table(),
  pub readonly reports: store.Table<(Id, Text), Report> = store.Table(),  // by swap and receiver
  pub readonly news: News = News(),
  declines: store.Table<Id, Decline, store.InMemory, DeclineIndexes> = store.Table(),
}

pub Floor is store.Tables

pub fn Floor.new() -> Floor { Floor {} }

fn Floor.new_id(edit self) -> Id {
  @last_id += 1
  @last_id
}

// ## Posts

// How many posts of each kind a garage may have on the floor at once.
table quota(kind: Kind) -> Int {
  :offer or :want      => 50
  :fit(_) or :nofit(_) => 100
}

pub fn Floor.add_post(edit self, post: Post) -> Id {
  claim keeps_other_rings(old self, self, none)
  claim if is_sound(old self) { keeps_terms_of_open_rings(old self, self) }
  claim if is_sound(old self) { is_sound(self) }

  // A post that's sent again, as after a lost reply, mustn't turn one part into two.
  if @place_for(post) is :taken(_) { fail Rejection.duplicate }
  @put_up(post)
}

// The caller has checked that there's room.
fn Floor.put_up(edit self, post: Post) -> Id {
  claim if is_sound(old self) { is_sound(self) }

  id = @new_id()
  @posts.insert(id, post)
  @news.add(:posted(id, post))
  if post.kind is :nofit(_) { @end_rings_barred_by(id, post) }
  id
}

// Where a post would go. A place is taken if a post that stands for it has a number already.
type Place = taken(by: Id) | free(post: Post)

// An identical post takes the place. If there's none, this fails unless the garage has room.
fn Floor.place_for(self, post: Post) -> Place {
  claim (succeeds and result is :free(_)) == may_post(self, post)
  claim if succeeds and result is :taken(id) {
    @posts.row(id) == post
  } else {
    every id: Id { @posts.row(id) != post }
  }

  own = @posts_of(post.garage)
  if number_of(post, own) is some(id) { return :taken(id) }
  alike = own.filter(((_, other)) => other.kind.is_like(post.kind))

  // The index finds each post that counts toward the quota, and finds it once.
  spec counted = posts_like(self, post.garage, post.kind)
  prove @posts.entries().all_distinct(row => row.0)
  prove counted.all_distinct(row => row.0)
  prove own.all_distinct(row => row.0)
  prove every row in own { @posts.row(row.0) == row.1 and row.1.garage == post.garage }
  prove every row in own { @posts.entries().has(row) }
  prove every row in alike { counted.has(row) }
  prove every row in counted { own.map(it => it.0).has(row.0) }
  proof pigeonhole(alike, row => row.0, counted.map(row => row.0))
  proof pigeonhole(counted, row => row.0, alike.map(row => row.0))

  if alike.size >= quota(post.kind) { fail Rejection.quota }
  :free(post)
}

fn Floor.posts_of(self, garage: Word) -> List<(Id, Post)> {
  @posts.all_with_key(it => it.garage, garage).to_list()
}

// Returns the number of an identical post, if there's one among these.
fn number_of(post: Post, among: [(Id, Post)]) -> Id? {
  (try among.first_where(((_, other)) => other == post)).0
}

// Replaces the post that has this number.
pub fn Floor.edit_post(edit self, id: Id, post: Post) {
  claim succeeds == may_edit(old self, id, post)
  claim if is_sound(old self) { keeps_terms_of_open_rings(old self, self) }
  claim keeps_other_rings(old self, self, none)
  claim if is_sound(old self) { is_sound(self) }
  claim @last_id == old @last_id and identical(@declines, old @declines)

  was = @posts.get(id) else fail @why_post_is_gone(post.garage, id)
  if was.garage != post.garage { fail Rejection.not_yours }
  if not was.kind.is_like(post.kind) { fail Rejection.wrong_kind }
  if was == post { return }
  if number_of(post, @posts_of(post.garage)) is not none { fail Rejection.duplicate }

  @posts.put(id, post)
  @news.add(:edited(id, post))

  // A yes is given to a ring's names, and to all that its offers and fit notes say.
  has_new_names = was.item != post.item or was.kind != post.kind
  match post.kind {
    :offer | :fit(_) => @end_rings_relying_on([id], _ => Cause.edited(id))
    :want => if has_new_names { @end_rings_relying_on([id], _ => Cause.edited(id)) }
    :nofit(_) => if has_new_names { @end_rings_barred_by(id, post) }
  }
}

pub fn Floor.withdraw(edit self, garage: Word, id: Id) {
  claim keeps_other_rings(old self, self, none)
  claim if is_sound(old self) { keeps_terms_of_open_rings(old self, self) }
  claim if is_sound(old self) { is_sound(self) }

  post = @posts.get(id) else fail @why_post_is_gone(garage, id)
  if post.garage != garage { fail Rejection.not_yours }
  @remove_posts([id], withdrawn => Cause.withdrawn(withdrawn))
}

// A garage that's told only that its post is missing could take a promised part to be free.
fn Floor.why_post_is_gone(self, garage: Word, post: Id) -> Rejection {
  (id, swap) = @swaps.find(it => it.post, post) else return :missing
  is_own = swap.ring.legs.any(leg => {
    (leg.offer == post and leg.giver == garage) or (leg.want == post and leg.receiver == garage)
  })

  if is_own { :swapped(id) } else { :missing }
}

// Withdraws every post of these garages. Returns how many there were.
pub fn Floor.withdraw_all_of(edit self, garages: [Text]) -> Int {
  claim if is_sound(old self) { is_sound(self) }

  theirs = @posts.all().to_list().filter(((_, post)) => garages.has(post.garage))
  @remove_posts(theirs.map(row => row.0), post => Cause.withdrawn(post))
  theirs.size
}

// Removes these posts, and every ring that relies on one of them. `cause` says why a post went.
fn Floor.remove_posts(edit self, ids: [Id], cause: fn(Id) -> Cause) {
  claim @last_id == old @last_id and identical(@swaps, old @swaps)
  claim every id: Id {
    @posts.row(id) == if ids.has(id) { none } else { (old @posts).row(id) }
  }

  claim every id: Id {
    @rings.row(id) == if (old self).needs_any(id, ids) { none } else { (old @rings).row(id) }
  }

  @end_rings_relying_on(ids, cause)
  for post in ids {
    @posts.remove(post)
    @news.add(:gone(post, cause(post)))
  }
}

// ## Rings

// Whether the posts on the floor say just what this leg does. A substitute needs a single note that
// leads straight from the offered item to the receiver's engine.
pub fn Floor.backs(self, leg: Leg) -> Bool {
  claim result == is_real(self, leg)

  offer = @posts.get(leg.offer) else return false
  want = @posts.get(leg.want) else return false
  is_offered = offer.kind is :offer and offer.garage == leg.giver and offer.item == leg.item
  is_wanted = want.kind is :want
    and want.garage == leg.receiver
    and want.item == Item { part: leg.item.part, engine: leg.needed_for }
  fits = match leg.note {
    none => leg.item.engine == leg.needed_for
    some(id) => {
      @posts.get(id) is some(note) and note.item == leg.item and note.kind == :fit(leg.needed_for)
    }
  }

  is_offered and is_wanted and fits
}

// Whether the receiver has a NOFIT for what this leg would give it.
pub fn Floor.bars(self, leg: Leg) -> Bool {
  claim result == is_barred(self, leg)

  if not leg.is_substitute() { return false }
  key = (leg.receiver, leg.item.part, leg.item.engine, leg.needed_for)
  @posts.count_by(it => it.nofit, key) > 0
}

// Whether this ring is on the board, or has been declined under the names that it has now.
pub fn Floor.knows_ring(self, legs: [Leg]) -> Bool {
  @declines.count_by(it => it.named_route, rings.named_route_of(legs)) > 0
    or @rings.count_by(it => it.route, rings.route_of(legs)) > 0
}

// Returns the number of the latest decline of a ring among just these garages.
pub fn Floor.latest_decline_among(self, garages: [Word]) -> Id? {
  @declines.all_with_key(it => it.party, rings.party_of(garages)).reversed().limit(1).keys().first()
}

pub fn Floor.open_ring(edit self, legs: Legs) {
  require legs.all(leg => @backs(leg))
  claim if is_sound(old self) { is_sound(self) }

  for leg in legs {
    if @bars(leg) { panic("the search proposed a ring that a NOFIT bars") }
  }

  id = @new_id()
  @rings.insert(id, Ring { legs })
  @news.add(:opened(id, legs))
}

// ## Ending rings

fn Floor.remove_ring(edit self, id: Id, cause: Cause) {
  @rings.remove(id)
  @news.add(:gone(id, cause))
}

// Ends each open ring for which `cause_for` has a cause.
fn Floor.end_rings(edit self, cause_for: fn(Ring) -> Cause?) {
  ring_ids = @rings.keys_in(:all)
  for done, ring_id in ring_ids {
    invariant every id: Id {
      @rings.row(id)
        == if ring_ids[..done].has(id)
            and (old @rings).row(id) is some(ring)
            and cause_for(ring) is not none {
              none
            } else {
              (old @rings).row(id)
            }
    }

    ring = @rings.get(ring_id) else panic("it was just listed")
    if cause_for(ring) is some(cause) { @remove_ring(ring_id, cause) }
  }
}

// This reads every open ring, so give it all the posts at once.
fn Floor.end_rings_relying_on(edit self, ids: [Id], cause: fn(Id) -> Cause) {
  claim every id: Id {
    @rings.row(id) == if (old self).needs_any(id, ids) { none } else { (old @rings).row(id) }
  }

  leaving = Set.of(ids)
  @end_rings(ring => cause(try ring.first_post_in(leaving)))
}

spec fn Floor.needs_any(self, ring_id: Id, ids: [Id]) -> Bool {
  @rings.row(ring_id) is some(ring) and any leg in ring.legs {
    ids.has(leg.offer) or ids.has(leg.want) or (leg.note is some(note) and ids.has(note))
  }
}

fn Floor.end_rings_barred_by(edit self, nofit_id: Id, nofit: Post) {
  claim every id: Id {
    @rings.row(id) == if (old self).is_ended_by(id, nofit) { none } else { (old @rings).row(id) }
  }

  @end_rings(ring => {
    if ring.legs.any(leg => leg.is_barred_by(nofit)) { Cause.nofit(nofit_id) } else { none }
  })
}

spec fn Floor.is_ended_by(self, ring_id: Id, nofit: Post) -> Bool {
  @rings.row(ring_id) is some(ring) and any leg in ring.legs { rules_out(nofit, leg) }
}

// What became of a ring that isn't on the board, as one garage sees it.
type Fate = own_swap(Id) | others_swap | no_swap

fn Floor.fate_of(self, ring_id: Id, garage: Word) -> Fate {
  (id, swap) = @swaps.find(it => it.ring, ring_id) else return :no_swap
  if swap.ring.has_member(garage) { :own_swap(id) } else { :others_swap }
}

// ## Accepting

// Records a member's yes. Returns the number of the swap, if the ring has now closed.
pub fn Floor.accept(edit self, garage: Word, id: Id) -> Id? {
  // A member's yes is never refused, and it closes the ring exactly when it's the last.
  claim if (old @rings).row(id) is some(was)
      and is_member(old self, id, garage)
      and not was.accepted.has(garage) {
    succeeds
      and (result is not none)
        == every leg in was.legs { leg.giver == garage or was.accepted.has(leg.giver) }
  }

  claim if (old @rings).row(id) is not none and succeeds and result is some(swap) {
    @swaps.row(swap)?.ring_id == id and @rings.row(id) is none
  }

  claim if is_sound(old self) { is_sound(self) }
  claim keeps_other_rings(old self, self, id)
  claim if is_sound(old self) { keeps_terms_of_open_rings(old self, self) }

  var ring = @rings.get(id) else match @fate_of(id, garage) {
    :own_swap(swap) => return swap  // A member whose reply was lost can accept again.
    :others_swap => fail Rejection.not_yours
    :no_swap => fail Rejection.missing
  }

  if not ring.has_member(garage) { fail Rejection.not_yours }
  if ring.accepted.has(garage) { return none }

  ring.accepted.push(garage)
  @news.add(:accepted(id, garage))
  if ring.is_accepted_by_all() { return @close(id, ring) }
  @rings.put(id, ring)
  none
}

// The swap uses up its offers and wants, which ends every ring that competed for them.
fn Floor.close(edit self, ring_id: Id, ring: Ring) -> Id {
  claim if is_sound(old self) and (old @rings).row(ring_id)?.legs == ring.legs { is_sound(self) }
  claim if (old @rings).row(ring_id)?.legs == ring.legs {
    closes_ring(old self, self, ring_id, result)
  }

  id = @new_id()
  want_remarks = ring.legs.map(leg => @posts.get(leg.want)?.remark else panic("the ring is open"))
  swap = Swap { ring_id, ring, want_remarks }
  @swaps.insert(id, swap)
  @news.add(:closed(id, swap))

  @remove_ring(ring_id, :swapped(id))
  used_up = ring.legs.map(leg => leg.offer) + ring.legs.map(leg => leg.want)
  @remove_posts(used_up, _ => Cause.swapped(id))
  id
}

// ## Declining

// The search has to step over each declined ring, so a garage can't pile them up without end.
const max_declines_per_garage = 200

// Takes a ring off the board, even if this member had accepted it.
pub fn Floor.decline(edit self, garage: Word, id: Id) {
  claim succeeds == is_member(old self, id, garage)
  claim if succeeds { @rings.row(id) is none }
  claim if is_sound(old self) { is_sound(self) }

  ring = @rings.get(id) else match @fate_of(id, garage) {
    :own_swap(swap) => fail Rejection.swapped(swap)
    :others_swap | :no_swap => fail Rejection.missing
  }

  if not ring.has_member(garage) { fail Rejection.not_yours }

  @remove_ring(id, :declined(garage))
  @make_room_for_decline(garage)
  @declines.insert(@new_id(), Decline { garage, legs: ring.legs })
}

// Forgets a decline whose ring can never form again, if there's one, and otherwise the oldest.
fn Floor.make_room_for_decline(edit self, garage: Word) {
  if @declines.count_by(it => it.garage, garage) < max_declines_per_garage { return }

  earlier = @declines.all_with_key(it => it.garage, garage).to_list()
  spent = earlier.find_where(((_, decline)) => {
    decline.legs.any(leg => not @posts.has(leg.offer) or not @posts.has(leg.want))
  })

  @declines.remove(earlier[spent else 0].0)
}

// ## Reporting

// Records what became of the part that a swap promised this garage, and returns its current report.
pub fn Floor.report(edit self, garage: Word, id: Id, outcome: Outcome, remark: Remark) -> Report {
  claim if is_sound(old self) { is_sound(self) }
  claim keeps_other_rings(old self, self, none)
  claim if is_sound(old self) { keeps_terms_of_open_rings(old self, self) }
  claim does_first_report(old self, self, garage, id, outcome, succeeds)
  claim does_late_misfit(old self, self, garage, id, outcome, succeeds)

  swap = @swaps.get(id) else fail Rejection.missing
  at = swap.ring.legs.find_where(leg => leg.receiver == garage) else fail Rejection.not_yours
  earlier = @reports.get((id, garage))
  if earlier is some(current) {
    if current.outcome == outcome { return current }
    if not outcome.may_replace(current.outcome) { fail Rejection.reported }
  }

  // Both places are found before either is filled, so that a full quota changes nothing.
  want = @place_for_want(swap.want_at(at), outcome, earlier)
  nofit = @place_for_nofit(swap.ring.legs[at], outcome, remark)

  @news.add(:reported(id, garage, outcome, remark))
  report = Report { outcome, remark, want: @fill(want), nofit: @fill(nofit) }
  @reports.put((id, garage), report)
  report
}

// A want comes back with the first report, unless the part came. A late misfit names that one.
fn Floor.place_for_want(self, want: Post, outcome: Outcome, earlier: Report?) -> Place? {
  match (outcome, earlier) {
    (:got, _) => none
    (:missed | :misfit, none) => @place_for(want)
    (:missed | :misfit, some(report)) => :taken(try report.want)
  }
}

// A substitute that doesn't fit is ruled out.
fn Floor.place_for_nofit(self, leg: Leg, outcome: Outcome, remark: Remark) -> Place? {
  if outcome is not :misfit or not leg.is_substitute() { return none }
  @place_for(Post { garage: leg.receiver, kind: :nofit(leg.needed_for), item: leg.item, remark })
}

// Puts a post up if its place is free. Returns the number of the one that's there.
fn Floor.fill(edit self, place: Place?) -> Id? {
  claim @last_id >= old @last_id
  claim if is_sound(old self) { is_sound(self) }

  match try place {
    :taken(id) => id
    :free(post) => @put_up(post)
  }
}
