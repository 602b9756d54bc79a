// What a garage says became of the part that a swap promised it.
import ./posts { Id, Remark }

pub type Outcome =
  | got     // It came and fits.
  | missed  // It never came.
  | misfit  // It doesn't fit.

// A part may come late, and then it either fits or doesn't.
pub fn Outcome.may_replace(self, earlier: Outcome) -> Bool {
  self is :got | :misfit and earlier is :missed
}

pub data Report {
  outcome: Outcome,
  remark: Remark,
  // The posts that the reply named, which may have gone since.
  want: Id? = none,
  nofit: Id? = none,
}

pub fn Report.reply(self) -> Text {
  want = @want else return "OK"
  nofit = @nofit else return "OK need {want}"
  "OK need {want} nofit {nofit}"
}
