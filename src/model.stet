// What's assumed of one group of drives. Times are in years, and rates are per drive per year.
import ./group { Parity }
import ./pieces { max_width }

pub type Width = Int where 1 <= it <= max_width

pub data Model {
  width: Width,
  parity: Parity,
  stripes: Int,
  failure_rate: F64,
  damage_rate: F64,
  rebuild_time: F64,
  scrub_interval: F64,  // This is infinite if there are no scrubs.
  years: F64,
}
  where parity < width,
    stripes >= 1,
    failure_rate > 0.0,
    damage_rate >= 0.0,
    rebuild_time > 0.0,
    scrub_interval > 0.0,
    years > 0.0

// Returns how many faults of either kind the whole group has in a year, on average.
pub fn Model.fault_rate(self) -> F64 { F64(@width) * (@failure_rate + @damage_rate) }
