// What a garage says became of the part that a swap promised it.
import ./posts { Id, Remark }

pub type Outcome =
  | got     // It came and fits.
  | missed  // It never came.
  | misfit  // It doesn't fit.

// Parts come late. Nothing may replace `got` in turn, or the want could come back twice.
pub fn Outcome.may_replace(self, earlier: Outcome) -> Bool { self is :got and earlier is :missed }

pub data Report {
  outcome: Outcome,
  remark: Remark,
  // The posts that the reply named, which may have gone since.
  want: Id? = none,
  nofit: Id? = none,
}

pub fn Report.reply(self) -> Text {
  want = @want else return "OK"
  nofit = @nofit else return "OK need {want}"
  "OK need {want} nofit {nofit}"
}
