// The allowance for missed herds. A zone where little or none of a species was seen could hold
// herds that every strip missed. It's allowed three groups of the mean size, times its expansion.
import ./estimate { Estimate, ZoneEstimate }
import ./survey { Zone }

// With fewer sightings of a species, its largest herds are often all missed, and made-up surveys
// put the truth above the range about one time in ten.
pub const ample_sightings = 20

// If none were seen, up to this many groups could have been expected (the rule of three). A few
// sightings say little more, so a zone is allowed these until it has ample.
const groups_missed = 3

pub fn is_due(zone: ZoneEstimate) -> Bool {
  // A correction can bring any number of guesses down to no animals.
  zone.sightings < ample_sightings or zone.counts.sum() == 0
}

// The groups of a species that were seen in a block or a census, and their corrected animals.
pub type Groups { animals: Int, sightings: Int }

pub const no_groups = Groups { animals: 0, sightings: 0 }

pub fn Groups.new(estimate: Estimate) -> Groups {
  Groups { animals: estimate.animals(), sightings: estimate.sightings }
}

pub fn Groups.add(edit self, other: Groups) {
  @animals += other.animals
  @sightings += other.sightings
}

// Returns the top and the bottom of a fraction.
fn Groups.mean_size(self) -> (Int, Int) {
  // A correction can bring a group down to nothing, but one that was missed has an animal in it.
  if @animals <= @sightings { (1, 1) } else { (@animals, @sightings) }
}

// One zone's allowance. It isn't a number of animals yet, since a total goes by its census's
// groups.
pub type Allowance { expansion: F64 }

pub fn Allowance.new(area: Int, searched: Int) -> Allowance {
  Allowance { expansion: F64(area) / F64(searched) }
}

pub fn Allowance.with_more_ground(self, growth: F64) -> Allowance {
  Allowance { expansion: @expansion / growth }
}

// Each allowance in animals, squared, and added up.
pub fn sum_of_squares(allowances: [Allowance?], groups: Groups) -> F64 {
  (animals, sightings) = groups.mean_size()
  missed = F64(groups_missed) * (F64(animals) / F64(sightings))
  var squares = 0.0
  for zone in allowances {
    if zone is some(allowance) { squares += (missed * allowance.expansion).powi(2) }
  }

  squares
}

// Whether the zone's allowance is more than a fifth of the figure. It multiplies the same things as
// `sum_of_squares` does, but in whole numbers, since floats could tip one of exactly a fifth.
pub fn exceeds_a_fifth(zone: Zone, groups: Groups, figure: i128) -> Bool {
  (animals, sightings) = groups.mean_size()
  five_allowances = (5 * groups_missed * i128(animals) * zone.area).div_round(
    i128(zone.searched()) * sightings,
    :ceiling,
  ) else panic("animals are seen only on searched ground")
  five_allowances > figure
}
