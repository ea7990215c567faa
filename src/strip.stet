// One strip, and the rules for entering it. Other modules can't write its fields.
import server/store
import ./block { Flight }
import ./ground { BlindPeriod, Pass }
import ./refusal { Refusal }
import ./values { Feet, Length, Name, Photographed, Side, Spoken, Time, show_time }

const max_blind_periods = 100
const max_sightings = 1_000

pub data Track { zone: Name, flight: Name, length: Length, duration: Time } where duration > 0

pub data Sighting { side: Side, time: Time, species: Name, spoken: Spoken, photo: Photographed? }

pub type Strip {
  pub readonly zone: Name,
  pub readonly flight: Name,
  pub readonly pass: Pass,
  // By number. A number isn't used again, so a photograph can't be put on the wrong herd.
  pub readonly sightings: Map<Int, Sighting> = Map(),
  last_number: Int = 0,
  // The caller has said that there's no more to enter. Any edit but a photograph takes this back.
  pub readonly is_finished: Bool = false,
  // Tells it from any other strip that has had its name in the block.
  pub readonly serial: Int = 0,
}
  claim if @is_finished { not @pass.heights.is_empty() }
  // No animals are counted from ground that wasn't searched.
  claim every _, sighting in @sightings { could_see(@pass, sighting) }
  claim every number, _ in @sightings { number <= @last_number }
  // Any change but a photograph makes it unfinished, and only `finish` finishes it.
  claim every method except [finish] {
    if @is_finished {
      (old self).is_finished and differs_only_in_photos(old self, self)
    }
  }
  claim every method { @serial == (old self).serial }
  // A number never passes to another herd, even after its sighting is removed.
  claim every method {
    @last_number >= (old self).last_number and every number, sighting in @sightings {
      number > (old self).last_number
        or ((old self).sightings.get(number) is some(was) and is_same_herd(was, sighting))
    }
  }

pub Strip is store.Row

spec fn is_same_herd(a: Sighting, b: Sighting) -> Bool { Sighting { ..a, photo: b.photo } == b }

pub spec fn differs_only_in_photos(before: Strip, after: Strip) -> Bool {
  after.zone == before.zone
    and after.flight == before.flight
    and after.pass == before.pass
    and after.sightings.keys() == before.sightings.keys()
    and every number, was in before.sightings {
      after.sightings.get(number) is some(now) and is_same_herd(was, now)
    }
}

// A sighting at the strip's very end belongs to its last second.
fn could_see(pass: Pass, sighting: Sighting) -> Bool {
  claim result
    == (sighting.time <= pass.duration
      and not ground.is_blind(pass.blind, sighting.side, min(sighting.time, pass.duration - 1)))

  second = min(sighting.time, pass.duration - 1)
  sighting.time <= pass.duration
    and not pass.blind.any(
      period => period.side == sighting.side and period.from <= second < period.to
    )
}

pub fn Strip.new(track: Track, serial: Int) -> Strip {
  claim not result.is_finished and result.sightings.is_empty()

  Strip {
    zone: track.zone,
    flight: track.flight,
    pass: Pass { length: track.length, duration: track.duration, heights: [], blind: [] },
    serial,
  }
}

pub fn Strip.set_track(edit self, track: Track) {
  claim identical(@sightings, old @sightings)
  claim @pass.heights == old @pass.heights and @pass.blind == old @pass.blind
  claim if succeeds {
    @zone == track.zone
      and @flight == track.flight
      and @pass.length == track.length
      and @pass.duration == track.duration
  }

  if @pass.blind.any(period => period.to > track.duration) {
    fail Refusal(:conflict, "The strip would end before one of its blind periods.")
  }

  @set_pass(Pass { ..@pass, length: track.length, duration: track.duration })
  @zone = track.zone
  @flight = track.flight
}

pub fn Strip.set_heights(edit self, heights: List<Feet>) {
  claim succeeds and identical(self, Strip {
    ..old self,
    pass: Pass { ..old @pass, heights },
    is_finished: false,
  })

  @set_pass(Pass { ..@pass, heights })
}

fn Strip.set_pass(edit self, pass: Pass) {
  claim succeeds == every _, sighting in old @sightings { could_see(pass, sighting) }
  claim identical(
    self,
    if succeeds { Strip { ..old self, pass, is_finished: false } } else { old self },
  )

  for number, sighting in @sightings {
    if not could_see(pass, sighting) {
      fail Refusal(
        :conflict,
        "That would rule out sighting {number}, at {show_time(sighting.time)}.",
      )
    }
  }

  @is_finished = false
  @pass = pass
}

pub fn Strip.check_has_heights(self) {
  if @pass.heights.is_empty() {
    fail Refusal(:missing, "The strip needs at least one height.")
  }
}

pub fn Strip.finish(edit self) {
  claim succeeds == not (old @pass).heights.is_empty()
  claim identical(self, Strip { ..old self, is_finished: succeeds })

  @check_has_heights()
  @is_finished = true
}

// The ground searched on both sides, in square meters.
pub fn Strip.searched(self, flight: Flight) -> Int {
  require @is_finished

  ground.searched(@pass, flight, :left) + ground.searched(@pass, flight, :right)
}

fn Strip.check_time(self, time: Time) {
  if time > @pass.duration {
    fail Refusal(:conflict, "The strip ends at {show_time(@pass.duration)}.")
  }
}

// ## Blind periods

pub fn Strip.add_blind_period(edit self, period: BlindPeriod) {
  claim identical(@sightings, old @sightings)
  claim if succeeds {
    every other: BlindPeriod {
      @pass.blind.has(other) == (other == period or (old @pass).blind.has(other))
    }
  }

  @check_time(period.to)
  if @pass.blind.has(period) { return }
  if @pass.blind.size >= max_blind_periods {
    fail Refusal(:full, "A strip holds {max_blind_periods} blind periods.")
  }

  // allow(slow-guard): it checks at most 100 periods.
  @set_pass(Pass { ..@pass, blind: @pass.blind + [period] })
}

pub fn Strip.remove_blind_period(edit self, period: BlindPeriod) {
  claim identical(@sightings, old @sightings)
  claim if succeeds {
    every other: BlindPeriod {
      @pass.blind.has(other) == (other != period and (old @pass).blind.has(other))
    }
  }

  if not @pass.blind.has(period) { fail Refusal(:missing, "There's no such blind period.") }

  @set_pass(Pass { ..@pass, blind: @pass.blind.filter(other => other != period) })
}

// ## Sightings

// Returns the sighting's number.
pub fn Strip.add_sighting(edit self, sighting: Sighting) -> Int {
  claim succeeds == (could_see(old @pass, sighting) and old @sightings.size < max_sightings)
  claim if succeeds {
    not (old @sightings).has(result) and @sightings.get(result) == some(sighting)
  }

  // It's added once, and the others stay as they were.
  claim if succeeds {
    @sightings.values() == (old @sightings).values() + [sighting]
  }

  claim @pass == old @pass

  @check_time(sighting.time)
  if not could_see(@pass, sighting) {
    fail Refusal(
      :conflict,
      "The {sighting.side.name} observer was blind at {show_time(sighting.time)}.",
    )
  }

  if @sightings.size >= max_sightings {
    fail Refusal(:full, "A strip holds {max_sightings} sightings.")
  }

  @is_finished = false
  @last_number += 1
  @sightings[@last_number] = sighting
  @last_number
}

pub fn Strip.sighting(self, number: Int) -> Sighting {
  @sightings.get(number) else fail Refusal(:missing, "There's no sighting {number}.")
}

pub fn Strip.remove_sighting(edit self, number: Int) {
  claim succeeds == (old @sightings).has(number)
  claim not @sightings.has(number) and @pass == old @pass
  claim every other: Int {
    other == number or @sightings.get(other) == (old @sightings).get(other)
  }

  _ = @sighting(number)
  @is_finished = false
  @sightings.retain((other, _) => other != number)
}

// A recount replaces the earlier count, and none takes it back.
pub fn Strip.set_photo(edit self, number: Int, photo: Photographed?) {
  claim succeeds == (old @sightings).has(number)
  claim if succeeds {
    @sightings.get(number) is some(sighting) and sighting.photo == photo
  }

  // Nothing else changes: not the guess, another herd's photograph, or whether it's finished.
  claim differs_only_in_photos(old self, self) and @is_finished == old @is_finished
  claim every other: Int {
    other == number or @sightings.get(other) == (old @sightings).get(other)
  }

  @sightings[number] = Sighting { ..@sighting(number), photo }
}
