// The values that callers enter. Each one's range is part of its type, and is checked where it's
// read. The ranges are far wider than any real survey needs.
import ./refusal { Refusal }

pub type Name = Text where is_name(it)
pub type Feet = Int where 10 <= it <= 10_000  // A height above the ground.
pub type Width = Int where 1 <= it <= 5_000  // In meters.
pub type Area = Int where 1_000 <= it <= 1_000_000_000_000  // In square meters.
pub type Length = Int where 1 <= it <= 1_000_000  // In meters.
pub type Time = Int where 0 <= it <= 6 * 60 * 60  // In seconds since the strip began.
pub type Spoken = Int where 1 <= it <= 1_000_000  // The animals that an observer called out.
pub type Photographed = Int where 0 <= it <= 1_000_000  // 0 if all were outside the markers.

pub type Side = left | right

pub table other_side(side: Side) -> Side {
  :left  => :right
  :right => :left
}

// A value for each side of the plane.
pub data BySide<T> { left: T, right: T }

pub fn BySide.on(self, side: Side) -> edit T {
  if side is :left { @left } else { @right }
}

// Kilometers and square kilometers are entered and shown to three places.
type Thousandths = Decimal(3)

fn is_name(text: Str) -> Bool {
  1 <= text.size <= 40 and text.bytes.all(c => c is 'a'..='z' | '0'..='9' | '-' | '_' | '.')
}

pub fn read_name(word: Str) -> Name {
  Name.of(word) else fail Refusal(:invalid, "A name is 1 to 40 of a-z, 0-9, '-', '_' and '.'.")
}

pub fn read_side(word: Str) -> Side {
  Side.from_name(word) else fail Refusal(:invalid, "A side is left or right.")
}

pub fn read_feet(word: Str) -> Feet {
  if word.parse_digits(10) is some(n) and Feet.of(n) is some(feet) { return feet }
  fail Refusal(:invalid, "A height is a whole number of feet, from 10 to 10000.")
}

pub fn read_width(word: Str) -> Width {
  if word.parse_digits(10) is some(n) and Width.of(n) is some(width) { return width }
  fail Refusal(:invalid, "A width is a whole number of meters, from 1 to 5000.")
}

pub fn read_spoken(word: Str) -> Spoken {
  if word.parse_digits(10) is some(n) and Spoken.of(n) is some(count) { return count }
  fail Refusal(:invalid, "A spoken count is a whole number from 1 to 1000000.")
}

pub fn read_photographed(word: Str) -> Photographed {
  if word.parse_digits(10) is some(n) and Photographed.of(n) is some(count) { return count }
  fail Refusal(:invalid, "A photographed count is a whole number from 0 to 1000000.")
}

pub fn read_area(word: Str) -> Area {
  if Thousandths.read(word) is some(km2)
      and km2.units.checked_mul(1_000) is some(square_meters)
      and Area.of(square_meters) is some(area) {
    return area
  }

  fail Refusal(:invalid, "An area is in km2, from 0.001 to 1000000, with up to three decimals.")
}

pub fn read_length(word: Str) -> Length {
  if Thousandths.read(word) is some(km) and Length.of(km.units) is some(length) { return length }
  fail Refusal(:invalid, "A length is in km, from 0.001 to 1000, with up to three decimals.")
}

pub fn read_time(word: Str) -> Time {
  parse_time(word) else fail Refusal(:invalid, "A time is minutes:seconds, from 0:00 to 360:00.")
}

fn parse_time(word: Str) -> Time? {
  [minutes, seconds] = word.split(':').list()[..] else return none
  (m, s) = (try minutes.parse_digits(10), try seconds.parse_digits(10))
  if minutes.size > 3 or seconds.size != 2 or s >= 60 { return none }
  Time.of(m * 60 + s)
}

pub fn show_time(time: Time) -> Text { "{time / 60}:{(time % 60).zero_pad(2)}" }

pub fn show_length(length: Length) -> Text {
  "{Thousandths.units(length).text().without_trailing_zeros()} km"
}

pub fn show_area(square_meters: Int) -> Text {
  "{Thousandths.units(square_meters).div(1_000, :half_up).text().without_trailing_zeros()} km2"
}
