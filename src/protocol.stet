// Parses a client's line into a request.
import ./posts { Id, Item, Kind, Remark, Word }
import ./rejection { Rejection }
import ./reports { Outcome }

// A request that changes the floor. It names no garage, since it's always the signed-in one's.
pub type Command =
  | post(kind: Kind, item: Item, remark: Remark)
  | edit_post(post: Id, kind: Kind, item: Item, remark: Remark)  // `edit` is a reserved word.
  | withdraw(Id)
  | accept(Id)
  | decline(Id)
  | report(swap: Id, outcome: Outcome, remark: Remark)

// A request whose reply has a line for each thing that it lists.
pub type Listing = board | mine | swaps(before: Id) | owed(before: Id) | help

pub type Request = login(token: Text) | list(Listing) | watch | quit | command(Command)

pub const help = """
  BOARD                           every post and open ring
  WATCH                           the same, and then each change as it happens
  SWAPS [BEFORE]                  the latest closed swaps, or those before that number
  LOGIN TOKEN                     sign in as a garage, for the commands below
  HAVE PART ENGINE [: REMARK]     offer one part, made for that engine: HAVE water-pump lada : used
  NEED PART ENGINE [: REMARK]     ask for one part, for that engine: NEED water-pump lada
  FITS PART FROM TO [: REMARK]    record that the part made for FROM also fits TO
  NOFIT PART FROM TO [: REMARK]   never be offered the part made for FROM as a substitute for TO
  EDIT POST LINE                  correct one of your posts: EDIT 4 NEED pump lada : red taxi
  WITHDRAW POST                   take back one of your posts
  MINE                            your posts, rings and latest swaps
  ACCEPT RING                     say yes to a ring, which closes once all its members have
  DECLINE RING                    say no to a ring, which takes it off the board
  OWED [BEFORE]                   the parts that you give or receive and that have no report yet
  REPORT SWAP OUTCOME [: REMARK]  say what became of your promised part: got, missed or misfit
  QUIT                            close the connection
  """

pub fn parse(line: [u8]) -> Request fails Rejection {
  // Rule 10: A remark is just what follows the first colon, and no word before that is left over.
  claim if succeeds and result is :command(:post(kind, _, remark)) {
    (head, tail) = line.cut(':')
    remark.bytes == (tail else []).word_list().join(" ")
      and head.word_list().size == if kind is :fit(_) | :nofit(_) { 4 } else { 3 }
  }

  claim if succeeds and result is :command(:edit_post(_, kind, _, remark)) {
    (head, tail) = line.cut(':')
    remark.bytes == (tail else []).word_list().join(" ")
      and head.word_list().size == if kind is :fit(_) | :nofit(_) { 6 } else { 5 }
  }

  claim if succeeds and result is :command(:report(_, _, remark)) {
    (head, tail) = line.cut(':')
    remark.bytes == (tail else []).word_list().join(" ") and head.word_list().size == 3
  }

  text = line.utf8() else fail Rejection.encoding
  if parse_remarked(text) is some(command) { return :command(command) }

  words = text.words().list()
  verb = words.first() else fail Rejection.unknown
  arguments = words[1..]
  match verb.upper_ascii() {
    "LOGIN" => {
      [token] = arguments else fail Rejection.usage
      :login(token)
    }
    "WITHDRAW" => :command(:withdraw(parse_id(arguments)))
    "ACCEPT" => :command(:accept(parse_id(arguments)))
    "DECLINE" => :command(:decline(parse_id(arguments)))
    "BOARD" => without_arguments(arguments, :list(:board))
    "MINE" => without_arguments(arguments, :list(:mine))
    "SWAPS" => :list(:swaps(parse_before(arguments)))
    "OWED" => :list(:owed(parse_before(arguments)))
    "HELP" => :list(:help)
    "QUIT" => without_arguments(arguments, :quit)
    "WATCH" => without_arguments(arguments, :watch)
    else => fail Rejection.unknown
  }
}

// Whether the line's first word is LOGIN. The rest may be anything, and needn't be UTF-8.
pub fn is_login_attempt(line: [u8]) -> Bool {
  line.words().first() is some(verb) and verb.equals_no_case_ascii("LOGIN")
}

fn without_arguments(arguments: [Str], take request: Request) -> Request {
  if not arguments.is_empty() { fail Rejection.usage }
  request
}

fn parse_id(arguments: [Str]) -> Id {
  [digits] = arguments else fail Rejection.usage
  Id.of(digits.parse_digits(10) else fail Rejection.usage) else fail Rejection.usage
}

fn parse_before(arguments: [Str]) -> Id {
  if arguments.is_empty() { Id.max_value() } else { parse_id(arguments) }
}

// Parses a post, an edit or a report. Returns none for any other command, in which a colon is
// nothing special. A token may have one.
fn parse_remarked(line: Str) -> Command? {
  (head, tail) = line.cut(':')
  words = head.words().list()
  verb = try words.first()
  match verb.upper_ascii() {
    "EDIT" => parse_edit(words[1..], tail else "")
    "REPORT" => parse_report(words[1..], tail else "")
    else => {
      (kind, item) = try parse_subject(verb, words[1..])
      :post(kind, item, parse_remark(tail else ""))
    }
  }
}

// Parses what a post says before its remark. Returns none if the verb isn't a post's.
fn parse_subject(verb: Str, names: [Str]) -> (Kind, Item)? {
  match verb.upper_ascii() {
    "HAVE" => (Kind.offer, parse_item(names))
    "NEED" => (Kind.want, parse_item(names))
    "FITS" => parse_substitute(names, target => Kind.fit(target))
    "NOFIT" => parse_substitute(names, target => Kind.nofit(target))
    else => none
  }
}

fn parse_edit(arguments: [Str], remark: Str) -> Command {
  [_, verb, ..] = arguments else fail Rejection.usage
  id = parse_id(arguments[..1])
  (kind, item) = parse_subject(verb, arguments[2..]) else fail Rejection.usage
  :edit_post(id, kind, item, parse_remark(remark))
}

fn parse_report(arguments: [Str], remark: Str) -> Command {
  [_, typed] = arguments else fail Rejection.usage
  outcome = Outcome.from_name(typed.lower_ascii()) else fail Rejection.usage
  :report(parse_id(arguments[..1]), outcome, parse_remark(remark))
}

fn parse_substitute(names: [Str], kind_for: fn(Word) -> Kind) -> (Kind, Item) {
  check_count(names, 3)
  item = parse_item(names[..2])
  target = parse_word(names[2])
  if target == item.engine { fail Rejection.same_engine }
  (kind_for(target), item)
}

fn parse_item(names: [Str]) -> Item {
  check_count(names, 2)
  Item { part: parse_word(names[0]), engine: parse_word(names[1]) }
}

fn check_count(names: [Str], count: Int) {
  if names.size < count { fail Rejection.usage }
  if names.size > count { fail Rejection.extra_words }
}

fn parse_word(typed: Str) -> Word { posts.to_word(typed) else fail Rejection.bad_name }

fn parse_remark(typed: Str) -> Remark {
  Remark.of(typed.words().list().join(" ")) else fail Rejection.bad_remark
}

test "a post's names are folded, and its remark is kept" {
  item = Item { part: "bomba", engine: "lada" }
  expect parse("have  Bomba LADA : casi  Nueva") == :command(:post(:offer, item, "casi Nueva"))
  expect parse("Need bomba lada : para Hoy") == :command(:post(:want, item, "para Hoy"))
}

test "a malformed line is rejected with its reason" {
  expect parse("HELLO") fails :unknown
  expect parse("HAVE pump") fails :usage
  expect parse("FITS pump lada") fails :usage
  expect parse("FITS pump lada LADA") fails :same_engine
  expect parse("WITHDRAW {each("", "x", "-1", "1 2", "99999999999999999999")}") fails :usage
  expect parse(each("BOARD 1", "MINE ana", "SWAPS all", "SWAPS 1 2")) fails :usage
  expect parse("HAVE pump; lada") fails :bad_name
  expect parse("HAVE pump lada : \u{1b}[2J") fails :bad_remark
  expect parse("HAVE pump lada : {"x".repeat(201)}") fails :bad_remark
  expect parse([0xff]) fails :encoding
}
