// Returns the word that would follow ERR.
fn rejection_of(line: Str) -> Text? {
  _ = parse(line) catch reason { return reason.name }
  none
}

test "a post has just its names before the first colon, and just its remark after it" {
  (verb, kind, needed) = each(
    ("HAVE", Kind.offer, 2),
    ("need", Kind.want, 2),
    ("FITS", Kind.fit("volga"), 3),
    ("NoFit", Kind.nofit("volga"), 3),
  )
  count = each(0..=5)
  names = [" pump", " lada", "\tvolga", " used", " new!"][..count].join("")
  (ending, remark) = each(
    ("", ""),
    (":", ""),
    (" :  ", ""),
    (":chevy", "chevy"),
    (": casi  Nueva", "casi Nueva"),
    (" :call at 8:30", "call at 8:30"),
    (" : : a : b:", ": a : b:"),
  )

  line = "{verb}{names}{ending}"
  if count == needed {
    expect parse(line) == :command(:post(kind, Item { part: "pump", engine: "lada" }, remark))
  } else {
    expect rejection_of(line) == if count < needed { "usage" } else { "extra_words" }
  }
}

test "a remark's 200 bytes count each colon but the first" {
  post = "HAVE pump lada{each(":", " : ")}"
  expect rejection_of(post + ":".repeat(200)) is none
  expect rejection_of(post + ":".repeat(201)) == "bad_remark"
}

test "a report has just a number and an outcome before its remark" {
  expect parse("report 9 GOT:runs  well: 8:30") == :command(:report(9, :got, "runs well: 8:30"))
  expect parse("REPORT 9 Missed :") == :command(:report(9, :missed, ""))
  expect parse("REPORT 9 misfit : {each("x".repeat(201), "\u{1b}[2J")}") fails :bad_remark

  arguments = each(
    "",
    "9",
    "got",
    "got 9",
    "9 lost",
    "-9 got",
    "9 got thanks",
    "9 : got",
    "{"9".repeat(20)} got",
  )
  expect parse("REPORT {arguments}{each("", ": thanks")}") fails :usage
}

test "a colon starts no remark in any other command" {
  expect parse("LOGIN 0123456789:bcdef") == :login("0123456789:bcdef")
  expect parse(each("ACCEPT 8 : if it's new", "WITHDRAW 1:", "BOARD :")) fails :usage
  expect parse(each("BOARD:", ":", ": HAVE pump lada")) fails :unknown
}
