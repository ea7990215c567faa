import ./block { Seat }

const crew = Flight {
  calibration_height: 300,
  left: Seat { observer: "asha", width: 150 },
  right: Seat { observer: "juma", width: 200 },
}

// The ground on each side of a strip of 10 km, flown in 200 seconds.
fn ground(heights: List<Feet>, blind: List<BlindPeriod> = []) -> (Int, Int) {
  pass = Pass { length: 10_000, duration: 200, heights, blind }
  (searched(pass, crew, :left), searched(pass, crew, :right))
}

fn left(from: Time, to: Time) -> BlindPeriod { BlindPeriod { side: :left, from, to } }

test "the width grows with the height" {
  expect ground([300]) == (1_500_000, 2_000_000)
  expect ground([600]) == (3_000_000, 4_000_000)
  expect ground([300, 360]) == (1_650_000, 2_200_000)
}

test "a blind period takes ground from its own side, at the height that was flown then" {
  expect ground([300], [left(0, 50)]) == (1_125_000, 2_000_000)
  expect ground([300, 600], [left(0, 100)]) == (1_500_000, 3_000_000)
  expect ground([300, 600], [left(100, 200)]) == (750_000, 3_000_000)
  expect ground([300], [left(0, 200)]) == (0, 2_000_000)
}

test "blind periods that overlap, touch or come out of order take their ground once" {
  periods: List<BlindPeriod> = each(
    [left(20, 80), left(60, 120)],
    [left(80, 120), left(20, 80)],
    [left(20, 120), left(30, 40), left(20, 120)],
  )
  expect ground([300], periods) == (750_000, 2_000_000)
}

test "the smallest glimpse is some ground, and the largest strip doesn't overflow" {
  narrow = Flight { ..crew, calibration_height: 10_000, left: Seat { observer: "a", width: 1 } }
  glimpse = Pass { length: 1, duration: 21_600, heights: [10], blind: [left(1, 21_600)] }
  expect searched(glimpse, narrow, :left) == 1

  wide = Flight { ..crew, calibration_height: 10, left: Seat { observer: "a", width: 5_000 } }
  longest = Pass { length: 1_000_000, duration: 21_600, heights: [10_000], blind: [] }
  expect searched(longest, wide, :left) == 5_000_000_000_000
}
