// How much of a zone was searched, and whether its strips are enough. It's the same for every
// species.
import ./survey { Survey, Zone }
import ./values { Area }

pub const min_strips = 5  // In each zone, for there to be any range.

// This many strips miss a given tenth of a zone less than one time in twenty.
pub const ample_strips = 30

pub data Effort {
  zone: Text,  // What a reply calls it. In a total, that includes its block.
  area: Area,
  searched: Int,
  strips: Int,
  // A strip that was blind throughout says nothing about the zone.
  strips_with_ground: Int,
  // Those that were clear enough. The others are still in the estimate, but they say too little
  // about how much counts vary.
  strips_toward_five: Int,
  // The clear strips that searched at least a tenth as much ground as the zone's largest.
  strips_toward_thirty: Int,
}

pub fn Effort.new(zone: Zone) -> Effort {
  claim result.has_too_few_strips() == not zone.has_enough_strips()

  // It takes thirty clear strips, none of them dwarfed by any other.
  spec real_strips = zone.samples.count(sample => {
    sample.is_clear_enough
      and every other in zone.samples { other.searched <= 10 * sample.searched }
  })

  claim result.could_miss_a_gathering() == (real_strips < 30)

  Effort {
    zone: zone.name,
    area: zone.area,
    searched: zone.searched(),
    strips: zone.samples.size,
    strips_with_ground: zone.samples.count(sample => sample.searched > 0),
    strips_toward_five: zone.samples.count(sample => sample.is_clear_enough),
    strips_toward_thirty: count_toward_thirty(zone),
  }
}

fn count_toward_thirty(zone: Zone) -> Int {
  largest = zone.samples.max_by(sample => sample.searched) else return 0
  zone.samples.count(sample => sample.is_clear_enough and 10 * sample.searched >= largest.searched)
}

pub fn Effort.has_too_few_strips(self) -> Bool { @strips_toward_five < min_strips }

// Nothing on the strips shows that this has happened, so it depends only on how many there are.
pub fn Effort.could_miss_a_gathering(self) -> Bool { @strips_toward_thirty < ample_strips }

// The number of clear strips that were too small to count, if the zone falls short only for that.
pub fn Effort.too_small_strips(self) -> Int? {
  if not @strips_toward_thirty < ample_strips <= @strips_toward_five { return none }
  @strips_toward_five - @strips_toward_thirty
}

// In the order of the survey's zones.
pub fn in_each_zone(survey: Survey) -> List<Effort> {
  claim result.size == survey.zones.size
  claim allows_ranges(result) == survey.has_enough_strips()

  survey.zones.map(zone => Effort(zone))
}

pub fn allows_ranges(zones: [Effort]) -> Bool { not zones.any(zone => zone.has_too_few_strips()) }
