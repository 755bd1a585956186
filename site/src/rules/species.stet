// The trees that the nursery offers, and what the planner has entered about each.
import json { Json }
import ./landscape { Altitude }

pub table Species | label: Str | latin: Str {
  wanza           | "Wanza"    | "Cordia africana"
  girar           | "Girar"    | "Vachellia abyssinica"
  bisana          | "Bisana"   | "Croton macrostachyus"
  zigba           | "Zigba"    | "Afrocarpus falcatus"
  weira           | "Weira"    | "Olea europaea"
  tid             | "Tid"      | "Juniperus procera"
  koso            | "Koso"     | "Hagenia abyssinica"
}

pub const species_count = 7

// The percentage of seedlings that are expected to die. At 100, no order would be large enough.
pub type Loss = Int where 0 <= it <= 99

// In centimeters a year.
pub type Growth = Int where 1 <= it <= 300

// In meters.
pub type FullHeight = Int where 1 <= it <= 60

// A plan is followed for this many years after its first season.
pub const last_year = 30
pub type Year = Int where 0 <= it <= last_year

pub data Profile {
  lowest: Altitude,
  highest: Altitude,
  loss: Loss,
  growth: Growth,
  full_height: FullHeight,
} where lowest <= highest

pub Profile is Json

pub fn Profile.can_grow_at(self, altitude: Altitude) -> Bool { @lowest <= altitude <= @highest }

// A tree grows steadily until it reaches its full height. The result is in centimeters,
// rounded down.
pub fn Profile.height(self, altitude: Altitude, year: Year) -> Int {
  claim 0 <= result <= @full_height * 100
  claim if year == 0 { result == 0 }

  // This is in hundredths of a centimeter, and so has no rounding.
  spec exact = min(@growth * year * pace_at(altitude), @full_height * 100 * 100)
  claim result * 100 <= exact < (result + 1) * 100

  // No tree is ever taken to grow faster than was entered.
  claim result <= @growth * year

  min(@growth * year * pace_at(altitude) / 100, @full_height * 100)
}

// The percentage of its usual growth that a tree manages. Above 2,000 m the cold takes one point
// for each whole 30 m.
fn pace_at(altitude: Altitude) -> Int {
  claim 0 <= result <= 100
  claim if altitude <= 2000 {
    result == 100
  } else {
    (100 - result) * 30 <= altitude - 2000 < (101 - result) * 30
  }

  100 - max(0, altitude - 2000) / 30
}

// A tree is at least as tall if it's older, or lower down.
pub proof fn trees_only_grow(
  profile: Profile,
  high: Altitude,
  low: Altitude,
  early: Year,
  late: Year,
) {
  require low <= high and early <= late
  claim profile.height(high, early) <= profile.height(low, late)
}
