// Plays generated days on the real floor and on a plain model that's written from SPEC.md and
// README.md. The model knows only the protocol's text, and finds rings by trying everything.
import random
import ./commands
import ./floor { Floor }
import ./lines
import ./protocol
import ./rejection { Rejection }

// ## The model

// `ending` is empty, or a remark with its colon.
data Call {
  verb: Text,
  garage: Text,
  part: Text,
  engine: Text,
  target: Text = "",
  ending: Text = "",
}

// A ring, by the numbers of its posts. Each hand-over is an offer and the want that it meets.
data Proposal { pairs: List<(Int, Int)>, notes: List<Int>, legs: Text, yeses: Set<Text> = Set() }

// A ring that was declined, with the names that each of its offers and wants had then.
data Decline { pairs: List<(Int, Int)>, names: List<Text> }

data Verdict { outcome: Text, ending: Text, reply: Text }

data Model {
  calls: Map<Int, Call> = Map(),
  open: Map<Int, Proposal> = Map(),
  closed: Map<Int, (Int, Proposal)> = Map(),  // by ring, with the swap's number
  declined: List<Decline> = [],  // oldest first
  history: Map<Int, Call> = Map(),  // every post that there has ever been, as it last read
  verdicts: Map<Int, Verdict> = Map(),  // the current reports, by the want that the part was for
}

fn Model.call(self, id: Int) -> read Call {
  @calls.get(id) else panic("post {id} isn't on the floor")
}

fn Model.members(self, ring: Proposal) -> Set<Text> { @givers(ring.pairs) }

fn Model.givers(self, pairs: [(Int, Int)]) -> Set<Text> {
  Set.of(pairs.filter_map(((offer, _)) => @history.get(offer)?.garage))
}

fn Model.names(self, pairs: [(Int, Int)]) -> List<Text> {
  posts = pairs.flat_map(((offer, want)) => [offer, want])
  posts.map(post => "{@call(post).part} {@call(post).engine}")
}

fn Model.is_declined(self, pairs: [(Int, Int)]) -> Bool {
  @declined.any(decline => decline.pairs == pairs and decline.names == @names(pairs))
}

fn says_it_fits(note: Call, offer: Call, want: Call) -> Bool {
  note.verb == "FITS"
    and (note.part, note.engine, note.target) == (offer.part, offer.engine, want.engine)
}

fn rules_it_out(nofit: Call, offer: Call, want: Call) -> Bool {
  nofit.verb == "NOFIT"
    and nofit.garage == want.garage
    and (nofit.part, nofit.engine, nofit.target) == (offer.part, offer.engine, want.engine)
}

fn Model.meets(self, offer: Call, want: Call) -> Bool {
  offer.part == want.part
    and (offer.engine == want.engine or @calls.any((_, note) => says_it_fits(note, offer, want)))
    and not @calls.any((_, nofit) => rules_it_out(nofit, offer, want))
}

// Every ring that the posts allow, with its pairs sorted.
fn Model.possible_rings(self) -> Set<List<(Int, Int)>> {
  var pairs = List<(Int, Int)>(), found = Set<List<(Int, Int)>>()
  wants = @calls.filter((_, call) => call.verb == "NEED")
  for offer_id, offer in @calls.filter((_, call) => call.verb == "HAVE") {
    for want_id, want in wants {
      if @meets(offer, want) { pairs.push((offer_id, want_id)) }
    }
  }

  for pair in pairs { @grow([pair], pairs, edit found) }
  found
}

fn Model.grow(self, chain: [(Int, Int)], pairs: [(Int, Int)], edit found: Set<List<(Int, Int)>>) {
  givers = chain.map(((offer, _)) => @call(offer).garage)
  holder = @call(chain[chain.size - 1].1).garage
  if holder == givers[0] and chain.size >= 3 { found.add(chain.sorted()) }
  if givers.has(holder) or chain.size == 4 { return }

  for pair in pairs {
    if pair.0 > chain[0].0 and @call(pair.0).garage == holder {
      @grow(chain + [pair], pairs, edit found)
    }
  }
}

// How many open rings each offer and want is in.
fn Model.ring_counts(self) -> Map<Int, Int> {
  var counts = Map<Int, Int>()
  for _, ring in @open {
    for (offer, want) in ring.pairs {
      for post in [offer, want] { counts.increment(post) }
    }
  }

  counts
}

fn Model.remove_post(edit self, post: Int) {
  _ = @calls.swap_remove(post)
  @end_rings_of(post)
}

fn Model.end_rings_of(edit self, post: Int) {
  @open.retain((_, ring) => {
    not ring.notes.has(post) and ring.pairs.all(((offer, want)) => post != offer and post != want)
  })
}

fn Model.remove_garage(edit self, garage: Str) -> Int {
  posts = @calls.filter_map((id, call) => if call.garage == garage { id } else { none })
  for post in posts { @remove_post(post) }
  posts.size
}

// ## Following the replies

fn number(text: Str) -> Int {
  text.trim_chars(ascii_set(",)")).to_int() else panic("not a number")
}

fn Model.post(edit self, call: Call, id: Int) {
  expect not @history.has(id) and not @open.has(id) and not @closed.has(id)
  @write(call, id)
}

fn Model.write(edit self, call: Call, id: Int) {
  @calls[id] = call
  @history[id] = call
  @open = @open.filter((_, ring) => {
    not ring.pairs.any(((offer, want)) => rules_it_out(call, @call(offer), @call(want)))
  })
}

// Each of these returns the reply that the server should have given.
fn Model.withdraw(edit self, garage: Str, id: Int) -> Text {
  if (@calls.get(id) else return @why_gone(garage, id)).garage != garage { return "not_yours" }
  @remove_post(id)
  "OK"
}

fn Model.why_gone(self, garage: Str, post: Int) -> Text {
  if @history.get(post)?.garage != garage { return "missing" }
  for _, (swap, ring) in @closed {
    if ring.pairs.any(((offer, want)) => post == offer or post == want) { return "swapped {swap}" }
  }

  "missing"
}

fn Model.edit_post(edit self, call: Call, id: Int) -> Text {
  was = @calls.get(id) else return @why_gone(call.garage, id)
  if was.garage != call.garage { return "not_yours" }
  if was.verb != call.verb { return "wrong_kind" }
  if @calls.any((other_id, other) => other_id != id and other == call) { return "duplicate" }

  is_just_a_remark = Call { ..was, ending: call.ending } == call
  if was != call and (call.verb is "HAVE" | "FITS" or not is_just_a_remark) { @end_rings_of(id) }
  @write(call, id)
  "OK"
}

fn Model.decline(edit self, garage: Str, id: Int) -> Text {
  if @closed.get(id) is some((swap, ring)) and @members(ring).has(garage) {
    return "swapped {swap}"
  }

  ring = @open.get(id) else return "missing"
  if not @members(ring).has(garage) { return "not_yours" }
  @declined.push(Decline { pairs: ring.pairs, names: @names(ring.pairs) })
  _ = @open.swap_remove(id)
  "OK"
}

// The server chooses the number of a new swap, so that's taken from `reply`.
fn Model.accept(edit self, garage: Str, id: Int, reply: Str) -> Text {
  if @closed.get(id) is some((swap, ring)) {
    return if @members(ring).has(garage) { "OK closed {swap}" } else { "not_yours" }
  }

  var ring = @open.get(id) else return "missing"
  if not @members(ring).has(garage) { return "not_yours" }
  ring.yeses.add(garage)
  @open[id] = ring
  if ring.yeses != @members(ring) { return "OK open" }

  for (offer, want) in ring.pairs {
    for post in [offer, want] { @remove_post(post) }
  }

  swap = number(reply.strip_prefix("OK closed ") else return "OK closed")
  @closed[id] = (swap, ring)
  "OK closed {swap}"
}

// The server chooses the numbers of new posts too.
fn Model.report(edit self, garage: Str, id: Int, outcome: Str, ending: Str, reply: Str) -> Text {
  swaps = @closed.values()
  (_, ring) = swaps.first_where(((swap, _)) => swap == id) else return "missing"
  (offer_id, want_id) =
    ring.pairs.first_where(((_, want)) => @history[want].garage == garage) else return "not_yours"
  earlier = @verdicts.get(want_id)
  if earlier is some(current) {
    if current.outcome == outcome { return current.reply }
    if current.outcome != "missed" { return "reported" }
  }

  (offer, want) = (@history[offer_id], @history[want_id])
  var expected = "OK"
  if outcome != "got" {
    expected = earlier?.reply else "OK need {@name_or_post(want, reply.words().get(2))}"
  }

  if outcome == "misfit" and offer.engine != want.engine {
    nofit = Call { ..offer, verb: "NOFIT", garage, target: want.engine, ending }
    expected += " nofit {@name_or_post(nofit, reply.words().get(4))}"
  }

  @verdicts[want_id] = Verdict { outcome, ending, reply: expected }
  expected
}

fn Model.name_or_post(edit self, call: Call, new_id: Str?) -> Int {
  for id, other in @calls {
    if other == call { return id }
  }

  id = number(new_id else panic("the reply names no such post"))
  @post(call, id)
  id
}

// ## Judging the board

// Reads a ring's legs, and checks that each says what its posts do.
fn Model.read_ring(self, legs: Str) -> Proposal {
  var ring = Proposal { pairs: [], notes: [], legs }
  for leg in legs.split_text("; ") {
    cited = (leg.cut('(').1 else "").words().list()
    (offer_id, want_id) = (number(cited[1]), number(cited[3]))
    (offer, want) = (@call(offer_id), @call(want_id))
    gift = "{offer.garage} gives {want.garage} {offer.part} {offer.engine}"
    if offer.engine == want.engine {
      expect leg == "{gift} (have {offer_id}, need {want_id})"
    } else {
      note = number(cited[5])
      expect says_it_fits(@call(note), offer, want)
      expect not @calls.any((id, other) => id < note and says_it_fits(other, offer, want))
      expect leg == "{gift} for {want.engine} (have {offer_id}, need {want_id}, fits {note})"
      ring.notes.push(note)
    }

    ring.pairs.push((offer_id, want_id))
  }

  ring.pairs.sort()
  ring
}

// The server may choose among the possible rings, so the model takes on those that it has opened.
fn Model.judge(edit self, board: [Text]) {
  possible = @possible_rings()

  var opened = List<(Int, Proposal)>()
  for line in board {
    (id, legs) = (line.strip_prefix("RING ") else continue).cut(' ')
    if not @open.has(number(id)) { opened.push((number(id), @read_ring(legs else ""))) }
  }

  // A new ring mustn't be the reason that one whose turn comes earlier has no room.
  expect opened.all(((_, ring)) => possible.has(ring.pairs))
  decliners = @declined.map(decline => @givers(decline.pairs))
  by_turn = possible.keys().group_by(pairs => @turn(pairs, decliners))
  for turn in by_turn.keys().sorted() {
    for (id, ring) in opened {
      if @turn(ring.pairs, decliners) != turn { continue }

      expect not @is_declined(ring.pairs)
      expect not @open.any((_, other) => other.pairs == ring.pairs)
      @open[id] = ring
    }

    counts = @ring_counts()
    for pairs in by_turn[turn] { expect @is_accounted_for(pairs, counts) }
  }

  expect board.sorted() == @board().sorted()
  expect @ring_counts().all((_, count) => count <= 5)
}

// Garages among whom no ring has been declined come first, in threes and then fours. The others
// follow in the order of their latest declines.
fn Model.turn(self, pairs: [(Int, Int)], decliners: [Set<Text>]) -> (Int, Int) {
  garages = @givers(pairs)
  (decliners.find_last_where(others => others == garages) else -1, pairs.size)
}

// Whether this ring is open, has been declined, or has a post with no room.
fn Model.is_accounted_for(self, pairs: [(Int, Int)], counts: Map<Int, Int>) -> Bool {
  @is_declined(pairs)
    or pairs.any(((offer, want)) => counts.get(offer) == 5 or counts.get(want) == 5)
    or @open.any((_, ring) => ring.pairs == pairs)
}

fn Model.board(self) -> List<Text> {
  var board = @calls.map((id, call) => {
    "{call.verb} {id} {call.garage} {call.part} {call.engine} {call.target}".trim_end()
      + call.ending
  })

  for id, ring in @open {
    board.push("RING {id} {ring.legs}")
    for garage in ring.yeses { board.push("ACCEPTED {id} {garage}") }
  }

  board
}

// ## Judging the swaps

// Returns each leg as it's written, with the number of its want.
fn Proposal.written_legs(self) -> List<(Text, Int)> {
  @legs.split_text("; ").map(leg => {
    ("{leg}", number((leg.cut('(').1 else "").words().list()[3]))
  })
}

fn Model.swaps(self) -> List<Text> {
  var listing = List<Text>()
  for id in @closed.keys().reversed() {
    (swap, ring) = @closed[id]
    listing.push("SWAP {swap} ring {id} {ring.legs}")
    for (_, want) in ring.written_legs() {
      verdict = @verdicts.get(want) else continue
      listing.push("REPORT {swap} {@history[want].garage} {verdict.outcome}{verdict.ending}")
    }
  }

  listing
}

fn Model.owed(self, garage: Str) -> List<Text> {
  var listing = List<Text>()
  for (swap, ring) in @closed.values().reversed() {
    for (leg, want) in ring.written_legs() {
      is_mine = leg.starts_with("{garage} gives ") or leg.contains(" gives {garage} ")
      if is_mine and not @verdicts.has(want) { listing.push("OWED {swap} {leg}") }
    }
  }

  listing
}

// ## Talking to the real floor

fn reply_to(edit floor: Floor, garage: Str, line: Str) -> Text {
  :command(command) = protocol.parse(line) else panic("that changes nothing")
  commands.run(edit floor, garage, command) catch Rejection(reason) {
    reason.line().trim_prefix("ERR ").trim_suffix(" {reason.advice}\n")
  }
}

fn board_of(floor: Floor) -> List<Text> {
  var board = List<Text>()
  lines.board(floor, line => board.push(line))
  board
}

// Applies one line of news to a watcher's own copy of the board.
fn follow(edit board: List<Text>, news: Str) {
  match news.words().list() {
    ["SWAP" | "REPORT", ..] => {}
    ["GONE", id, ..] => board.retain(line => line.words().get(1) != id)
    ["EDITED", verb, id, ..] => {
      at = board.find_where(line => line.starts_with("{verb} {id} ")) else panic("it isn't up")
      expect board[at] != news.trim_prefix("EDITED ")
      board[at] = news.trim_prefix("EDITED ")
    }
    else => board.push(news)
  }
}

// ## Picking at random

fn one_of(edit rng: random.Rng, words: Str) -> Text {
  rng.choice(words.words().list()) else panic("there are no words")
}

fn some_ending(edit rng: random.Rng) -> Text {
  if rng.below(5) == 0 { " : ask me" } else { "" }
}

// Returns none in place of a note that names one engine twice.
fn some_call(edit rng: random.Rng, verb: Str, garage: Str) -> Call? {
  (part, engine) = (one_of(edit rng, "pump valve"), one_of(edit rng, "lada volga chevy"))
  target = if verb is "FITS" | "NOFIT" { one_of(edit rng, "lada volga chevy") } else { "" }
  call = Call { verb, garage, part, engine, target, ending: some_ending(edit rng) }
  if target == engine { none } else { call }
}

fn Call.typed(self) -> Text { "{@verb} {@part} {@engine} {@target}{@ending}" }

// Returns the number of a swap, or of its ring or one of its posts.
fn some_swapped_number(edit rng: random.Rng, model: Model) -> Int? {
  ring_id = try rng.choice(model.closed.keys())
  (swap, ring) = model.closed[ring_id]
  (offer, want) = try rng.choice(ring.pairs)
  rng.choice([swap, ring_id, ring_id, offer, want] + ring.notes)
}

// Returns an offer or a want from the ring that was declined last, if it's still up.
fn some_declined_post(edit rng: random.Rng, model: Model) -> Int? {
  (offer, want) = try rng.choice((try model.declined.last()).pairs)
  post = try rng.choice([offer, want])
  if model.calls.has(post) { post } else { none }
}

// ## Playing
// Each move is made on both the floor and the model, and their replies are compared.

// `watched` is the board of a watcher who has followed the news.
data Day {
  rng: random.Rng,
  floor: Floor = Floor.new(),
  model: Model = Model {},
  watched: List<Text> = [],
}

fn play_day(seed: Int) -> Model {
  var day = Day { rng: random.new(seed) }
  for _ in 0..195 {
    seen = day.floor.news.latest
    day.play_move()
    day.check_boards(seen)
  }

  var swaps = List<Text>()
  lines.swaps(day.floor, Int.max_value(), line => swaps.push(line))
  expect swaps == day.model.swaps()
  day.model
}

fn Day.play_move(edit self) {
  garage = one_of(edit @rng, "a b c d e")
  verb = one_of(
    edit @rng,
    "HAVE HAVE NEED NEED FITS NOFIT WITHDRAW DECLINE ACCEPT ACCEPT ACCEPT REPORT EDIT",
  )
  if @rng.below(100) == 0 { return @play_removal(garage) }

  match verb {
    "HAVE" | "NEED" | "FITS" | "NOFIT" => @play_post(garage, verb)
    "EDIT" => @play_edit(garage)
    "REPORT" => @play_report(garage)
    else => @play_numbered(garage, verb)
  }
}

// Judges the floor's board, and that of the watcher once it has heard what came after `seen`.
fn Day.check_boards(edit self, seen: Int) {
  board = board_of(@floor)
  @model.judge(board)
  for event in @floor.news.after(seen)?.values() else [] {
    follow(edit @watched, lines.event_line(event))
  }

  expect @watched.sorted() == board.sorted()
}

// The garage is taken off the list, and is put back later. Its posts go once it's named.
fn Day.play_removal(edit self, garage: Text) {
  listed: List<Text> = "a b c d e".words().filter(name => name != garage).map(name => "{name}")
  count = @model.remove_garage(garage)
  if count > 0 {
    post_counts = Map.of_pairs([(garage, count)])
    expect commands.clear_out(edit @floor, listed, []) fails commands.Unlisted { post_counts }
  }

  expect commands.clear_out(edit @floor, listed, [garage]) == count
}

fn Day.play_post(edit self, garage: Str, verb: Str) {
  call = some_call(edit @rng, verb, garage) else return
  reply = reply_to(edit @floor, garage, call.typed())
  expect (reply == "duplicate") == @model.calls.values().has(call)
  if reply != "duplicate" { @model.post(call, number(reply.trim_prefix("OK "))) }
}

// Any garage edits any number, or more often one of its posts. At times it changes just the remark,
// or just the engine of a post in a declined ring.
fn Day.play_edit(edit self, garage: Str) {
  var id = @rng.below(@floor.last_id + 2)
  if @rng.below(2) == 0 and some_swapped_number(edit @rng, @model) is some(swapped) { id = swapped }

  var call = some_call(edit @rng, one_of(edit @rng, "HAVE NEED FITS NOFIT"), garage) else return
  if @rng.below(3) == 0 and some_declined_post(edit @rng, @model) is some(post) {
    id = post
    call = Call { ..@model.call(post), engine: call.engine }
  } else if @rng.below(5) > 0 and @rng.choice(@model.calls.entry_list()) is some(entry) {
    id = entry.key
    call = if @rng.below(3) == 0 {
      Call { ..entry.value, ending: " : {one_of(edit @rng, "new used")}" }
    } else {
      some_call(edit @rng, entry.value.verb, entry.value.garage) else return
    }
  }

  expect reply_to(edit @floor, call.garage, "EDIT {id} {call.typed()}")
    == @model.edit_post(call, id)
}

// Any garage reports on any number, or more often on a swap.
fn Day.play_report(edit self, garage: Str) {
  var id = @rng.below(@floor.last_id + 2)
  if @rng.below(5) > 0 and @rng.choice(@model.closed.values()) is some((swap, _)) { id = swap }

  (outcome, ending) = (one_of(edit @rng, "got missed misfit"), some_ending(edit @rng))
  reply = reply_to(edit @floor, garage, "REPORT {id} {outcome}{ending}")
  expect reply == @model.report(garage, id, outcome, ending, reply)

  var owed = List<Text>()
  lines.owed(@floor, garage, Int.max_value(), line => owed.push(line))
  expect owed == @model.owed(garage)
}

// A WITHDRAW, a DECLINE or an ACCEPT names any number at all, or more often one of the first few
// rings, and then comes from one of its members.
fn Day.play_numbered(edit self, take anyone: Text, verb: Str) {
  var garage = anyone, id = @rng.below(@floor.last_id + 2)
  ring = @rng.choice(@model.open.entry_list().first_items(3))
  if verb != "WITHDRAW" and @rng.below(5) > 0 and ring is some(entry) {
    id = entry.key
    garage = @rng.choice(@model.members(entry.value).keys()) else panic("it has members")
  } else if @rng.below(4) == 0 and some_swapped_number(edit @rng, @model) is some(swapped) {
    id = swapped
  } else if @rng.below(2) == 0 and @model.history.get(id) is some(call) {
    garage = call.garage
  }

  reply = reply_to(edit @floor, garage, "{verb} {id}")
  expect reply == match verb {
    "WITHDRAW" => @model.withdraw(garage, id)
    "DECLINE" => @model.decline(garage, id)
    else => @model.accept(garage, id, reply)
  }
}

test "the floor does what the model says" (seed: Int) {
  set_time_limit(120s)
  _ = play_day(seed)
}

test "the days that are played do close swaps, and get each kind of reply to a report" {
  set_time_limit(120s)
  days = List.filled_by(14, seed => play_day(seed))
  expect days.sum(day => day.closed.size) >= 10

  verdicts = days.flat_map(day => day.verdicts.values())
  for size in [1, 3, 5] {
    expect verdicts.any(verdict => verdict.reply.words().count() == size)
  }
}
