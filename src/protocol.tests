// Returns the word that would follow ERR.
fn rejection_of(line: Str) -> Text? {
  _ = parse(line) catch reason { return reason.name }
  none
}

test "a post or an edit has just its names before the first colon, and just its remark after it" {
  (verb, kind, needed) = each(
    ("HAVE", Kind.offer, 2),
    ("need", Kind.want, 2),
    ("FITS", Kind.fit("volga"), 3),
    ("NoFit", Kind.nofit("volga"), 3),
  )
  count = each(0..=5)
  names = [" pump", " lada", "\tvolga", " used", " new!"][..count].join("")
  (ending, remark) = each(
    ("", ""),
    (":", ""),
    (" :  ", ""),
    (":chevy", "chevy"),
    (": casi  Nueva", "casi Nueva"),
    (" :call at 8:30", "call at 8:30"),
    (" : : a : b:", ": a : b:"),
  )

  line = "{verb}{names}{ending}"
  if count == needed {
    item = Item { part: "pump", engine: "lada" }
    expect parse(line) == :command(:post(kind, item, remark))
    expect parse("Edit 4 {line}") == :command(:edit_post(4, kind, item, remark))
  } else {
    expect rejection_of(line) == if count < needed { "usage" } else { "extra_words" }
    expect rejection_of("Edit 4 {line}") == rejection_of(line)
  }
}

test "a remark's 200 bytes count each colon but the first" {
  post = "HAVE pump lada{each(":", " : ")}"
  expect rejection_of(post + ":".repeat(200)) is none
  expect rejection_of(post + ":".repeat(201)) == "bad_remark"
}

test "an edit takes a number and then a post, which is refused as a new one is" {
  expect parse("EDIT 4 HAVE pump; lada") fails :bad_name
  expect parse("EDIT 4 NOFIT pump lada LADA") fails :same_engine
  expect parse("EDIT 4 HAVE pump lada : {each("x".repeat(201), "\u{1b}[2J")}") fails :bad_remark

  arguments = each(
    "",
    "4",
    "4 : HAVE pump lada",
    "HAVE pump lada",
    "-4 HAVE pump lada",
    "4 5 HAVE pump lada",
    "4 HAEV pump lada",
    "4 EDIT 4 HAVE pump lada",
    "4 REPORT 9 got",
    "4 BOARD",
    "{"9".repeat(20)} HAVE pump lada",
  )
  expect parse("EDIT {arguments}{each("", ": used", ": \u{1b}[2J")}") fails :usage
}

test "a report has just a number and an outcome before its remark" {
  expect parse("report 9 GOT:runs  well: 8:30") == :command(:report(9, :got, "runs well: 8:30"))
  expect parse("REPORT 9 Missed :") == :command(:report(9, :missed, ""))
  expect parse("REPORT 9 misfit : {each("x".repeat(201), "\u{1b}[2J")}") fails :bad_remark

  arguments = each(
    "",
    "9",
    "got",
    "got 9",
    "9 lost",
    "-9 got",
    "9 got thanks",
    "9 : got",
    "{"9".repeat(20)} got",
  )
  expect parse("REPORT {arguments}{each("", ": thanks")}") fails :usage
}

test "a colon starts no remark in any other command" {
  expect parse("LOGIN 0123456789:bcdef") == :login("0123456789:bcdef")
  expect parse(each("ACCEPT 8 : if it's new", "WITHDRAW 1:", "BOARD :")) fails :usage
  expect parse(each("BOARD:", ":", ": HAVE pump lada")) fails :unknown
}
