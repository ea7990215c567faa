// One strip, and the rules for entering it. Other modules can't write its fields.
import server/store
import ./block { Flight }
import ./ground { BlindPeriod, Pass }
import ./refusal { Refusal }
import ./values { BySide, Feet, Length, Name, Photographed, Side, Spoken, Time, show_time }

const max_blind_periods = 100
const max_sightings = 1_000

pub data Track { zone: Name, flight: Name, length: Length, duration: Time } where duration > 0

pub data Sighting { side: Side, time: Time, species: Name, spoken: Spoken, photo: Photographed? }

const neither_side = BySide { left: false, right: false }

pub type Strip {
  pub readonly zone: Name,
  pub readonly flight: Name,
  pub readonly pass: Pass,
  // By number. A number isn't used again, so a photograph can't be put on the wrong herd.
  pub readonly sightings: Map<Int, Sighting> = Map(),
  last_number: Int = 0,
  // A caller has said that there's no more to enter on that side.
  pub readonly is_signed_off: BySide<Bool> = neither_side,
  // How often each side's sightings or blind periods have been added to or removed.
  pub readonly changes: BySide<Int> = BySide { left: 0, right: 0 },
  // Tells it from any other strip that has had its name in the block.
  pub readonly serial: Int = 0,
}
  claim if @is_signed_off.left or @is_signed_off.right { not @pass.heights.is_empty() }
  // No animals are counted from ground that wasn't searched.
  claim every _, sighting in @sightings { could_see(@pass, sighting) }
  claim every number, _ in @sightings { number <= @last_number }
  // Any change to a side but a photograph undoes its sign-off, and only `sign_off` gives one.
  claim every method except [sign_off] {
    every side: Side {
      if @is_signed_off.on(side) {
        (old self).is_signed_off.on(side) and is_side_unchanged(old self, self, side)
      }
    }
  }
  claim every method except [sign_off] {
    if @is_finished() { differs_only_in_photos(old self, self) }
  }
  // No change to a side's herds or blind periods goes uncounted.
  claim every method {
    every side: Side {
      @changes.on(side) > (old self).changes.on(side)
        or (@changes.on(side) == (old self).changes.on(side)
          and has_side_of(self, old self, side)
          and has_side_of(old self, self, side))
    }
  }
  claim every method { @serial == (old self).serial }
  // A number never passes to another herd, even after its sighting is removed.
  claim every method {
    @last_number >= (old self).last_number and every number, sighting in @sightings {
      number > (old self).last_number
        or ((old self).sightings.get(number) is some(was) and is_same_herd(was, sighting))
    }
  }

pub Strip is store.Row {
  version = 2

  fn upgrade(take old: StripV1) -> Strip {
    Strip {
      zone: old.zone,
      flight: old.flight,
      pass: old.pass,
      sightings: old.sightings,
      last_number: old.last_number,
      is_signed_off: BySide { left: old.is_finished, right: old.is_finished },
      serial: old.serial,
    }
  }
}

// A strip as it was saved before each side had its own sign-off.
type StripV1 {
  zone: Name,
  flight: Name,
  pass: Pass,
  sightings: Map<Int, Sighting> = Map(),
  last_number: Int = 0,
  is_finished: Bool = false,
  serial: Int = 0,
}
  claim if @is_finished { not @pass.heights.is_empty() }
  claim every _, sighting in @sightings { could_see(@pass, sighting) }
  claim every number, _ in @sightings { number <= @last_number }

pub StripV1 is store.Row

spec fn is_same_herd(a: Sighting, b: Sighting) -> Bool { Sighting { ..a, photo: b.photo } == b }

pub spec fn differs_only_in_photos(before: Strip, after: Strip) -> Bool {
  after.zone == before.zone
    and after.flight == before.flight
    and after.pass == before.pass
    and after.sightings.keys() == before.sightings.keys()
    and every number, was in before.sightings {
      after.sightings.get(number) is some(now) and is_same_herd(was, now)
    }
}

// The track and heights are the same, and so are that side's blind periods and herds.
pub spec fn is_side_unchanged(before: Strip, after: Strip, side: Side) -> Bool {
  after.zone == before.zone
    and after.flight == before.flight
    and Pass { ..after.pass, blind: [] } == Pass { ..before.pass, blind: [] }
    and has_side_of(after, before, side)
    and has_side_of(before, after, side)
}

// It has each of the other's blind periods and herds on that side.
spec fn has_side_of(strip: Strip, other: Strip, side: Side) -> Bool {
  (every period in other.pass.blind { period.side != side or strip.pass.blind.has(period) })
    and every number, seen in other.sightings {
      seen.side != side or (strip.sightings.get(number) is some(own) and is_same_herd(seen, own))
    }
}

// A sighting at the strip's very end belongs to its last second.
fn could_see(pass: Pass, sighting: Sighting) -> Bool {
  claim result
    == (sighting.time <= pass.duration
      and not ground.is_blind(pass.blind, sighting.side, min(sighting.time, pass.duration - 1)))

  second = min(sighting.time, pass.duration - 1)
  sighting.time <= pass.duration
    and not pass.blind.any(
      period => period.side == sighting.side and period.from <= second < period.to
    )
}

pub fn Strip.new(track: Track, serial: Int) -> Strip {
  claim result.is_signed_off == neither_side and result.sightings.is_empty()

  Strip {
    zone: track.zone,
    flight: track.flight,
    pass: Pass { length: track.length, duration: track.duration, heights: [], blind: [] },
    serial,
  }
}

pub fn Strip.set_track(edit self, track: Track) {
  claim identical(@sightings, old @sightings)
  claim @pass.heights == old @pass.heights and @pass.blind == old @pass.blind
  claim if succeeds {
    @zone == track.zone
      and @flight == track.flight
      and @pass.length == track.length
      and @pass.duration == track.duration
  }

  if @pass.blind.any(period => period.to > track.duration) {
    fail Refusal(:conflict, "The strip would end before one of its blind periods.")
  }

  pass = Pass { ..@pass, length: track.length, duration: track.duration }
  @check_sightings_fit(pass)
  @is_signed_off = neither_side
  @pass = pass
  @zone = track.zone
  @flight = track.flight
}

pub fn Strip.set_heights(edit self, heights: List<Feet>) {
  claim succeeds and identical(self, Strip {
    ..old self,
    pass: Pass { ..old @pass, heights },
    is_signed_off: neither_side,
  })

  @is_signed_off = neither_side
  @pass = Pass { ..@pass, heights }
}

fn Strip.check_sightings_fit(self, pass: Pass) {
  claim succeeds == every _, sighting in @sightings { could_see(pass, sighting) }

  for number, sighting in @sightings {
    if not could_see(pass, sighting) {
      fail Refusal(
        :conflict,
        "That would rule out sighting {number}, at {show_time(sighting.time)}.",
      )
    }
  }
}

pub fn Strip.check_has_heights(self) {
  if @pass.heights.is_empty() {
    fail Refusal(:missing, "The strip needs at least one height.")
  }
}

// The ground searched on both sides, in square meters.
pub fn Strip.searched(self, flight: Flight) -> Int {
  require @is_finished()

  ground.searched(@pass, flight, :left) + ground.searched(@pass, flight, :right)
}

fn Strip.check_time(self, time: Time) {
  if time > @pass.duration {
    fail Refusal(:conflict, "The strip ends at {show_time(@pass.duration)}.")
  }
}

// ## Signing off

pub fn Strip.is_finished(self) -> Bool { @is_signed_off.left and @is_signed_off.right }

// Returns none unless just one side is signed off.
pub fn Strip.awaited_side(self) -> Side? {
  match (@is_signed_off.left, @is_signed_off.right) {
    (false, true) => :left
    (true, false) => :right
    else => none
  }
}

pub fn Strip.sign_off(edit self, side: Side) {
  claim succeeds == not (old @pass).heights.is_empty()
  claim identical(self, Strip { ..old self, is_signed_off: @is_signed_off })
  claim every each: Side {
    @is_signed_off.on(each) == ((succeeds and each == side) or (old @is_signed_off).on(each))
  }

  @check_has_heights()
  @is_signed_off.on(side) = true
}

// Call it for any change to a side's sightings or blind periods.
fn Strip.note_change(edit self, side: Side) {
  @is_signed_off.on(side) = false
  @changes.on(side) += 1
}

// ## Blind periods

pub fn Strip.add_blind_period(edit self, period: BlindPeriod) {
  claim identical(@sightings, old @sightings)
  claim if succeeds {
    every other: BlindPeriod {
      @pass.blind.has(other) == (other == period or (old @pass).blind.has(other))
    }
  }

  @check_time(period.to)
  if @pass.blind.has(period) { return }
  if @pass.blind.size >= max_blind_periods {
    fail Refusal(:full, "A strip holds {max_blind_periods} blind periods.")
  }

  // allow(slow-guard): it checks at most 100 periods.
  pass = Pass { ..@pass, blind: @pass.blind + [period] }
  @check_sightings_fit(pass)
  @note_change(period.side)
  @pass = pass
}

pub fn Strip.remove_blind_period(edit self, period: BlindPeriod) {
  claim identical(@sightings, old @sightings)
  claim if succeeds {
    every other: BlindPeriod {
      @pass.blind.has(other) == (other != period and (old @pass).blind.has(other))
    }
  }

  if not @pass.blind.has(period) { fail Refusal(:missing, "There's no such blind period.") }

  @note_change(period.side)
  @pass = Pass { ..@pass, blind: @pass.blind.filter(other => other != period) }
}

// ## Sightings

// Returns the sighting's number.
pub fn Strip.add_sighting(edit self, sighting: Sighting) -> Int {
  claim succeeds == (could_see(old @pass, sighting) and old @sightings.size < max_sightings)
  claim if succeeds {
    not (old @sightings).has(result) and @sightings.get(result) == some(sighting)
  }

  // It's added once, and the others stay as they were.
  claim if succeeds {
    @sightings.values() == (old @sightings).values() + [sighting]
  }

  claim @pass == old @pass

  @check_time(sighting.time)
  if not could_see(@pass, sighting) {
    fail Refusal(
      :conflict,
      "The {sighting.side.name} observer was blind at {show_time(sighting.time)}.",
    )
  }

  if @sightings.size >= max_sightings {
    fail Refusal(:full, "A strip holds {max_sightings} sightings.")
  }

  @note_change(sighting.side)
  @last_number += 1
  @sightings[@last_number] = sighting
  @last_number
}

pub fn Strip.sighting(self, number: Int) -> Sighting {
  @sightings.get(number) else fail Refusal(:missing, "There's no sighting {number}.")
}

pub fn Strip.remove_sighting(edit self, number: Int) {
  claim succeeds == (old @sightings).has(number)
  claim not @sightings.has(number) and @pass == old @pass
  claim every other: Int {
    other == number or @sightings.get(other) == (old @sightings).get(other)
  }

  @note_change(@sighting(number).side)
  @sightings.retain((other, _) => other != number)
}

// A recount replaces the earlier count, and none takes it back.
pub fn Strip.set_photo(edit self, number: Int, photo: Photographed?) {
  claim succeeds == (old @sightings).has(number)
  claim if succeeds {
    @sightings.get(number) is some(sighting) and sighting.photo == photo
  }

  // Nothing else changes: not the guess, another herd's photograph, or a sign-off.
  claim differs_only_in_photos(old self, self) and @is_signed_off == old @is_signed_off
  claim every other: Int {
    other == number or @sightings.get(other) == (old @sightings).get(other)
  }

  @sightings[number] = Sighting { ..@sighting(number), photo }
}
