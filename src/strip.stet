// One strip, and the rules for entering it. Other modules can't write its fields.
import server/store
import ./block { Flight }
import ./ground { BlindPeriod, Pass }
import ./refusal { Refusal }
import ./values { Feet, Length, Name, Time, show_time }

const max_blind_periods = 100

pub data Track { zone: Name, flight: Name, length: Length, duration: Time } where duration > 0

pub type Strip {
  pub readonly zone: Name,
  pub readonly flight: Name,
  pub readonly pass: Pass,
  // The caller has said that there's no more to enter. Any edit but a photograph takes this back.
  pub readonly is_finished: Bool = false,
}
  claim if @is_finished { not @pass.heights.is_empty() }

pub Strip is store.Row

pub fn Strip.new(track: Track) -> Strip {
  Strip {
    zone: track.zone,
    flight: track.flight,
    pass: Pass { length: track.length, duration: track.duration, heights: [], blind: [] },
  }
}

pub fn Strip.set_track(edit self, track: Track) {
  if @pass.blind.any(period => period.to > track.duration) {
    fail Refusal(:conflict, "The strip would end before something that's entered on it.")
  }

  @is_finished = false
  @zone = track.zone
  @flight = track.flight
  @pass = Pass { ..@pass, length: track.length, duration: track.duration }
}

pub fn Strip.set_heights(edit self, heights: List<Feet>) {
  @is_finished = false
  @pass = Pass { ..@pass, heights }
}

pub fn Strip.check_has_heights(self) {
  if @pass.heights.is_empty() {
    fail Refusal(:missing, "The strip needs at least one height.")
  }
}

pub fn Strip.finish(edit self) {
  @check_has_heights()
  @is_finished = true
}

// The ground searched on both sides, in square meters.
pub fn Strip.searched(self, flight: Flight) -> Int {
  require @is_finished

  ground.searched(@pass, flight, :left) + ground.searched(@pass, flight, :right)
}

fn Strip.check_time(self, time: Time) {
  if time > @pass.duration {
    fail Refusal(:conflict, "The strip ends at {show_time(@pass.duration)}.")
  }
}

// ## Blind periods

pub fn Strip.add_blind_period(edit self, period: BlindPeriod) {
  @check_time(period.to)
  if @pass.blind.has(period) { return }
  if @pass.blind.size >= max_blind_periods {
    fail Refusal(:full, "A strip holds {max_blind_periods} blind periods.")
  }

  @is_finished = false
  @pass = Pass { ..@pass, blind: @pass.blind + [period] }
}

pub fn Strip.remove_blind_period(edit self, period: BlindPeriod) {
  if not @pass.blind.has(period) { fail Refusal(:missing, "There's no such blind period.") }
  @is_finished = false
  @pass = Pass { ..@pass, blind: @pass.blind.filter(other => other != period) }
}
