// The ground that an observer searched along a strip. Nothing here is told what was seen, so an
// empty strip counts the same as a busy one.
//
// The markers are fixed to the plane, so the width between them grows in step with its height. The
// plane is taken to fly at a steady speed, and each height reading stands for an equal share of the
// time.
import ./block { Flight }
import ./values { Feet, Length, Side, Time }

// It covers the seconds from `from` up to `to`, but not `to` itself.
pub data BlindPeriod { side: Side, from: Time, to: Time } where from < to

// How a strip was flown.
pub data Pass { length: Length, duration: Time, heights: List<Feet>, blind: List<BlindPeriod> }
  where duration > 0 and every period in blind { period.to <= duration }

pub spec fn is_blind(periods: [BlindPeriod], side: Side, second: Int) -> Bool {
  any period in periods { period.side == side and period.from <= second < period.to }
}

pub spec fn seconds_seeing(pass: Pass, side: Side) -> Int {
  opaque

  range_list(0, pass.duration).count(second => not is_blind(pass.blind, side, second))
}

// The height during one second, or 0 if the observer was blind then.
spec fn height_if_seeing(pass: Pass, side: Side, second: Int) -> Int {
  if is_blind(pass.blind, side, second) { return 0 }
  pass.heights.get(second * pass.heights.size / pass.duration) else 0
}

// In square meters, rounded up.
pub spec fn side_area(pass: Pass, flight: Flight, side: Side) -> Int {
  opaque

  foot_seconds = range_list(0, pass.duration).sum(second => height_if_seeing(pass, side, second))
  width = if side is :left { flight.left.width } else { flight.right.width }
  (foot_seconds * width * pass.length).ceil_div(flight.calibration_height * pass.duration)
}

pub fn searched(pass: Pass, flight: Flight, side: Side) -> Int {
  require not pass.heights.is_empty()
  claim result == side_area(pass, flight, side)

  // An observer who never saw the ground searched none of it, and one who saw any searched some.
  claim (result == 0) == every second in 0..pass.duration { is_blind(pass.blind, side, second) }

  (sum_heights(pass, side) * flight.seat(side).width * pass.length).ceil_div(
    flight.calibration_height * pass.duration
  )
}

// Adds up the height of every second in which the observer could see.
fn sum_heights(pass: Pass, side: Side) -> Int {
  require not pass.heights.is_empty()
  claim result == range_list(0, pass.duration).sum(second => height_if_seeing(pass, side, second))
  claim 0 <= result <= 10_000 * pass.duration
  claim (result == 0) == every second in 0..pass.duration { is_blind(pass.blind, side, second) }

  was_blind = blind_seconds(pass, side)
  var total = 0
  for second in 0..pass.duration {
    if not was_blind[second] {
      total += pass.heights[second * pass.heights.size / pass.duration]
    }
  }

  total
}

pub fn clear_seconds(pass: Pass, side: Side) -> Int {
  claim result == seconds_seeing(pass, side)

  blind_seconds(pass, side).count(was_blind => not was_blind)
}

// Marks each second, so that periods which overlap take no ground away twice.
fn blind_seconds(pass: Pass, side: Side) -> List<Bool> {
  claim result.size == pass.duration
  claim every second in 0..pass.duration { result[second] == is_blind(pass.blind, side, second) }

  var marks = List.filled(pass.duration, false)
  for period in pass.blind {
    if period.side != side { continue }
    for second in period.from..period.to { marks[second] = true }
  }

  marks
}
