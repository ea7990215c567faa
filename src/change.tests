// A range's bottom, its total and its top.
type Printed = (Int, Int, Int)

fn change(before: Printed, after: Printed) -> Change {
  Change(before.1, range(before), after.1, range(after))
}

fn range(printed: Printed) -> Ends {
  Ends { low: Integer.from_int(printed.0), high: Integer.from_int(printed.2) }
}

fn described(before: Printed, after: Printed) -> Text { change(before, after).describe() }

test described {
  (12468, 15000, 18046), (6850, 8000, 9342) => "-47%, 95% range -59% to -32%: fell"
  (6850, 8000, 9342), (12468, 15000, 18046) => "+88%, 95% range +47% to +139%: rose"
  (3383, 5000, 7390), (4195, 5000, 5959)    => "0%, 95% range -35% to +54%: no clear change"

  // Halves go up, even in a fall, and a change that rounds to zero has no sign.
  (799, 800, 801), (699, 700, 701)          => "-12%, 95% range -13% to -12%: fell"
  (999, 1000, 1001), (994, 995, 996)        => "0%, 95% range -1% to 0%: no clear change"

  // The exact range excludes 0%, but the printed one doesn't.
  (999, 1000, 1001), (1004, 1005, 1006)     => "+1%, 95% range 0% to +1%: no clear change"
}

test "where a range ends at its total, a change of exactly 1% isn't rounded away" {
  for hundreds in 1..300 {
    (small, large) = (100 * hundreds, 101 * hundreds)
    expect change((1, 7, small), (large, large, 2 * large)).bottom.to_int() == 1
    expect change((small, small, 2 * small), (1, 7, 99 * hundreds)).top.to_int() == -1
  }
}

type Animals = Int where 1 <= it <= 1_000_000_000_000

fn in_order(figures: [Animals; 3]) -> Printed {
  sorted = figures.sorted()
  (sorted[0], sorted[1], sorted[2])
}

test "a change lies in its range, and no total has clearly changed from itself" (
  a: [Animals; 3],
  b: [Animals; 3],
) {
  Change { bottom, middle, top } = change(in_order(a), in_order(b))
  expect bottom.compare(middle) <= 0 and middle.compare(top) <= 0
  expect change(in_order(a), in_order(a)).verdict() == "no clear change"
}

test "the largest total that the limits allow can be compared with the smallest" {
  most = i128(300_000_000_000_000) * 1_000_000_000_000_000
  ten = Integer.from_int(10)
  (few, many) = (range((1, 1, 2)), Ends { low: ten.pow(20), high: ten.pow(40) })
  expect Change(1, few, most, many).verdict() == "rose"
  expect Change(most, many, 1, few).describe() == "-100%, 95% range -100% to -99%: fell"
}
