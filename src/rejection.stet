// Why a request was turned down. The client gets "ERR", the case's name, any number and its advice.
import ./posts { Id }

pub table Rejection | advice: Str {
  unknown           | "there's no such command; HELP lists them"
  usage             | "that command takes other arguments; HELP lists them"
  extra_words       | "use - in a name and : before a remark, as in HAVE water-pump lada : used"
  encoding          | "a line has to be UTF-8"
  bad_name          | "a name is up to 48 bytes of letters, digits and - _ . /"
  bad_remark        | "a remark is up to 200 bytes of plain text"
  bad_token         | "that's no garage's token; a token has at least 16 bytes"
  login             | "sign in first, with LOGIN"
  same_engine       | "a fit note names two different engines"
  duplicate         | "you've posted that already; if you have a second one, give it a remark"
  quota             | "you have too many posts of that kind, so withdraw one first"
  missing           | "there's no such thing on the board"
  swapped(swap: Id) | "it's too late, as that swap has closed; OWED lists the parts still due"
  not_yours         | "that's another garage's business"
  wrong_kind        | "an edit can't change a post's kind, so withdraw it and post again"
  reported          | "you've reported on that part already, and only missed can be replaced"
  too_fast          | "that was too many requests, so wait a second"
  later             | "nothing was done, so try again later"
  unsure            | "that may or may not have been saved, so look before you repeat it"
}

pub fn Rejection.line(self) -> Text {
  number = if self is :swapped(swap) { " {swap}" } else { "" }
  "ERR {@name}{number} {@advice}\n"
}
