// What a garage can call out on the floor, and the words that it's written in.
import unicode

pub const max_word_size = 48  // in bytes, as is the next
pub const max_remark_size = 200

// The number of a post, a ring, a swap or a decline. A number is never given out twice.
pub type Id = Int

// The name of a garage, a part or an engine. It can't hold a space or the protocol's punctuation.
pub type Word = Text where is_word(it)

// Free text for other mechanics to read. It can't move a terminal's cursor or begin a new line.
pub type Remark = Text where is_remark(it)

// These checks run each time the store unpacks a row, so they try the quick case of ASCII first.
fn is_word(text: Str) -> Bool {
  if not 1 <= text.size <= max_word_size { return false }
  text.skip(0, plain_word_bytes) == text.size or text.char_list().all(c => is_word_char(c))
}

fn is_remark(text: Str) -> Bool {
  if text.size > max_remark_size { return false }
  text.skip(0, plain_remark_bytes) == text.size
    or not text.char_list().any(c => c.is_unsafe_to_print())
}

const plain_word_bytes = ascii_set_where(byte => is_word_char(Char(byte)))
const plain_remark_bytes = ascii_set_where(byte => not Char(byte).is_unsafe_to_print())

fn is_word_char(c: Char) -> Bool {
  unicode.is_letter(c) or c is '0'..='9' | '-' | '_' | '.' | '/'
}

// Names are compared in lower case, however their accents were encoded.
pub fn to_word(typed: Str) -> Word? { Word.of(unicode.name_key(typed)) }

// A kind of part, and the engine that it was made for, such as a Lada's carburetor.
pub data Item { part: Word, engine: Word }

pub type Kind =
  | offer              // The garage has one such item.
  | want               // The garage needs one such item, or a recorded substitute.
  | fit(target: Word)  // The garage knows that such an item also fits the target engine.
  // The garage won't take such an item as a substitute for the target engine.
  | nofit(target: Word)

pub fn Kind.is_like(self, other: Kind) -> Bool {
  (self, other) is (:offer, :offer) | (:want, :want) | (:fit(_), :fit(_)) | (:nofit(_), :nofit(_))
}

pub data Post { garage: Word, kind: Kind, item: Item, remark: Remark = "" }

test to_word {
  "Lada-2107"    => "lada-2107"
  "CIGÜEÑAL"     => "cigüeñal"
  "buji\u{301}a" => "bujía"
  "PISTÓN"       => "pistón"
  "v8_4.6/b"     => "v8_4.6/b"
  ""             => none
  "a;b"          => none
  "a\u{1b}"      => none
  "a".repeat(49) => none
}

test is_remark {
  ""                 => true
  "casi nueva (90%)" => true
  "¡de mi cuñado!"   => true
  "a\rb"             => false
  "a\u{7f}"          => false
  "ñ\u{9b}2J"        => false
  "ñ".repeat(101)    => false
}
