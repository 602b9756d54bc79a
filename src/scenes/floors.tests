// The floors that scenes begin with. In each, ana gives beto a pump, beto gives caro a piston, and
// caro gives ana a valve.
import ../main { accept_without_closing, garage_names, on_board, send, sign_in }

// What follows the verb in the posts that differ from one test to another.
pub data Wording {
  pump_offer: Text = "pump lada",     // ana's, and usually post 1
  valve_want: Text = "valve chevy",   // ana's, and usually post 2
  pump_want: Text = "pump moskvich",  // beto's, and usually post 4
}

pub const good_pump = Wording { pump_offer: "pump lada : like new" }

pub const remarked_wants = Wording {
  valve_want: "valve chevy : urgent",
  pump_want: "pump moskvich : blue taxi",
}

pub const pump_leg = "ana gives beto pump lada for moskvich (have 1, need 4, fits 7)"
pub const piston_leg = "beto gives caro piston volga (have 3, need 6)"
pub const valve_leg = "caro gives ana valve chevy (have 5, need 2)"
pub const substitute_legs = "{pump_leg}; {piston_leg}; {valve_leg}"
pub const triangle = "ana gives beto pump lada (have 1, need 4); {piston_leg}; {valve_leg}"

// Makes six posts, which are numbered from `first`.
pub fn post_offers_and_wants(wording: Wording = Wording {}, first: Int = 1) {
  for at, (garage, line) in [
    ("ana", "HAVE {wording.pump_offer}"),
    ("ana", "NEED {wording.valve_want}"),
    ("beto", "HAVE piston volga"),
    ("beto", "NEED {wording.pump_want}"),
    ("caro", "HAVE valve chevy"),
    ("caro", "NEED piston volga"),
  ] {
    expect send(garage, line) == "OK {first + at}"
  }
}

// Makes those six, and then dani's note that a Lada's pump fits a Moskvich.
pub fn post_with_note(wording: Wording, first: Int = 1) {
  post_offers_and_wants(wording, first)
  expect send("dani", "FITS pump lada moskvich") == "OK {first + 6}"
}

// Makes posts 1 to 6, which form ring 7 with no substitute.
pub fn form_triangle() {
  sign_in(garage_names)
  post_offers_and_wants(Wording { pump_want: "pump lada" })
}

// Adds ring 10 to the triangle. In it, dani and not caro stands between beto and ana.
pub fn form_rival() {
  expect send("dani", "HAVE valve chevy\nNEED piston volga") == "OK 8\nOK 9"
  expect on_board("RING").size == 2
}

// Makes posts 1 to 7, which form ring 8. In it, beto gets a substitute.
pub fn form_substitute_ring(wording: Wording = Wording {}) {
  sign_in(garage_names)
  post_with_note(wording)
}

// Forms ring 8 with a pump that's like new, and has beto and caro accept it.
pub fn accept_good_pump() {
  form_substitute_ring(good_pump)
  accept_without_closing(["beto", "caro"], 8)
}

// Forms ring 8, and closes it as swap 9.
pub fn close_substitute_ring(wording: Wording = Wording {}) {
  form_substitute_ring(wording)
  accept_without_closing(["ana", "beto"], 8)
  expect send("caro", "ACCEPT 8") == "OK closed 9"
}
