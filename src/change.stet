// The change from one total to another, in whole percent. README.md gives the formulas.
import big { Integer }
import ./uncertainty { Ends }

// Nothing limits how many times larger one total is than another.
pub data Change { bottom: Integer, middle: Integer, top: Integer }

// Takes the totals and ranges as they're printed.
pub fn Change.new(before: i128, before_range: Ends, after: i128, after_range: Ends) -> Change {
  require before > 0 and after > 0

  (a, b) = (F64(before), F64(after))
  Change {
    bottom: as_change(percent_at_end(a, before_range.high, b, after_range.low, -1.0).floor()),
    middle: Integer.from_i128((200 * after + before) / (2 * before) - 100),
    top: as_change(percent_at_end(a, before_range.low, b, after_range.high, 1.0).ceil()),
  }
}

// One end of the range of b / a, in percent. `direction` is -1 for the bottom, and 1 for the top.
fn percent_at_end(a: F64, a_printed: Integer, b: F64, b_printed: Integer, direction: F64) -> F64 {
  (some(a_end), some(b_end)) =
    (a_printed.to_float(), b_printed.to_float()) else panic("a range is worked out in floats")

  // A range can end at its own total, as when the whole zone was searched. The formula then comes
  // to this, which may be a whole percent that ln and exp would leave on the wrong side.
  if a_end == a or b_end == b { return 100.0 * b_end / a_end }
  100.0 * b / a * (direction * (b_end / b).ln().hypot((a_end / a).ln())).exp()
}

fn as_change(percent: F64) -> Integer {
  (Integer.from_float(percent) else panic("no range that's compared reaches 0")).sub_int(100)
}

spec fn percent_text(percent: Int) -> [u8] {
  if percent > 0 { "+".bytes + signed_decimal(percent) } else { signed_decimal(percent) }
}

pub fn Change.describe(self) -> Text {
  // It says that numbers rose or fell exactly when the range that it prints excludes 0%.
  spec bottom = @bottom.value()
  spec top = @top.value()
  spec figures = percent_text(@middle.value())
    + "%, 95% range ".bytes
    + percent_text(bottom)
    + "% to ".bytes
    + percent_text(top)
    + "%: ".bytes
  claim if bottom <= 0 <= top { result.bytes == figures + "no clear change".bytes }
  claim if 0 < bottom { result.bytes == figures + "rose".bytes }
  claim if bottom <= top < 0 { result.bytes == figures + "fell".bytes }

  "{signed(@middle)}%, 95% range {signed(@bottom)}% to {signed(@top)}%: {@verdict()}"
}

// Its range excludes 0%.
pub fn Change.is_clear(self) -> Bool { @bottom.sign() > 0 or @top.sign() < 0 }

fn Change.verdict(self) -> Str {
  if not @is_clear() { "no clear change" } else if @bottom.sign() > 0 { "rose" } else { "fell" }
}

fn signed(percent: Integer) -> Text {
  claim result.bytes == percent_text(percent.value())

  if percent.sign() > 0 { "+{percent.decimal()}" } else { percent.decimal() }
}
