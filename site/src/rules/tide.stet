// The clock and the tide. A tide's height is in inches above low water, which is the chart's datum.

// Counted from the midnight before the voyage began.
pub type Minute = Int where it >= 0

pub const minutes_a_day = 24 * 60
pub const high_water = 48

pub type Height = Int where 0 <= it <= high_water

// The tide follows the sailor's rule of twelfths. In the six hours of a flood, it rises by 1, 2, 3,
// 3, 2 and 1 twelfths of its range. Those hours are the moon's, and so are a little long.
const tidal_hour = 62
const hourly_heights: [Int; 13] = [0, 4, 12, 24, 36, 44, 48, 44, 36, 24, 12, 4, 0]

pub const period = 12 * tidal_hour

// At 03:54, so that a boat that sets out at seven has half a tide, and rising.
const first_low_water = 234

fn since_low_water(minute: Minute) -> Int { (minute - first_low_water).floor_mod(period) }

// The tide in 62nds of an inch, added up from what each hour brings. A twelfth is 4 inches.
spec fn by_twelfths(minute: Minute) -> Int {
  elapsed = (minute - 234).floor_mod(744)
  from_low = min(elapsed, 744 - elapsed)
  4 * (
    part_of(0, from_low) + 2 * part_of(1, from_low) + 3 * part_of(2, from_low)
      + 3 * part_of(3, from_low) + 2 * part_of(4, from_low) + part_of(5, from_low)
  )
}

// How many of these minutes fall in that hour of the flood.
spec fn part_of(hour: Int, minutes: Int) -> Int { max(0, min(62, minutes - 62 * hour)) }

// Rounded to the nearest inch.
pub fn height(minute: Minute) -> Height {
  claim -31 < 62 * result - by_twelfths(minute) <= 31

  elapsed = since_low_water(minute)
  (hour, past) = (elapsed / tidal_hour, elapsed % tidal_hour)
  blended = hourly_heights[hour] * (tidal_hour - past) + hourly_heights[hour + 1] * past
  (blended + tidal_hour / 2) / tidal_hour
}

pub fn is_rising(minute: Minute) -> Bool { since_low_water(minute) < period / 2 }

pub fn next_high_water(minute: Minute) -> Minute {
  claim minute < result <= minute + period
  claim height(result) == high_water

  minute + period - (since_low_water(minute) + period / 2) % period
}

pub fn next_low_water(minute: Minute) -> Minute {
  claim minute < result <= minute + period
  claim height(result) == 0

  minute + period - since_low_water(minute)
}

// Returns the first minute, from this one on, at which the tide is at least `wanted`.
pub fn next_reaching(minute: Minute, wanted: Height) -> Minute {
  claim minute <= result <= minute + period
  claim height(result) >= wanted
  claim every earlier in minute..result { height(earlier) < wanted }

  latest = next_high_water(minute)
  for later in minute..latest {
    if height(later) >= wanted { return later }
  }

  latest
}

pub fn day(minute: Minute) -> Int { minute / minutes_a_day + 1 }

pub fn clock(minute: Minute) -> Text {
  "{(minute % minutes_a_day / 60).zero_pad(2)}:{(minute % 60).zero_pad(2)}"
}
