// What's assumed of one group of drives. Times are in years, and rates are for one drive or
// one shelf in a year.
import ./group { Parity }
import ./pieces { max_width }

pub type Width = Int where 1 <= it <= max_width
pub type Shelf = u8

pub data Model {
  width: Width,
  parity: Parity,
  stripes: Int,
  failure_rate: F64,
  damage_rate: F64,
  rebuild_time: F64,
  scrub_interval: F64,  // This is infinite if there are no scrubs.
  years: F64,
  shelves: Width = 1,  // If shelves aren't modeled, the group is on one that never fails.
  shelf_rate: F64 = 0.0,
}
  where parity < width,
    stripes >= 1,
    failure_rate > 0.0,
    damage_rate >= 0.0,
    rebuild_time > 0.0,
    scrub_interval > 0.0,
    years > 0.0,
    shelves <= width,
    shelf_rate >= 0.0

// Returns how many faults of any kind the whole group has in a year, on average.
pub fn Model.fault_rate(self) -> F64 {
  F64(@width) * (@failure_rate + @damage_rate) + F64(@shelves) * @shelf_rate
}

// The drives are shared out as evenly as possible, so this many shelves get one more than the rest.
// They come first.
pub fn Model.fuller_shelves(self) -> Int { @width % @shelves }

pub fn Model.shelf_size(self, shelf: Int) -> Int {
  @width / @shelves + if shelf < @fuller_shelves() { 1 } else { 0 }
}

// A shelf holds the drives from its start up to the next shelf's.
pub fn Model.shelf_start(self, shelf: Int) -> Int {
  require 0 <= shelf <= @shelves

  shelf * (@width / @shelves) + min(shelf, @fuller_shelves())
}

pub fn Model.is_on_shelf(self, drive: Int, shelf: Int) -> Bool {
  0 <= shelf < @shelves and @shelf_start(shelf) <= drive < @shelf_start(shelf + 1)
}

// The shelves share out the group's drives, with none left over and none on two shelves.
pub proof fn shelves_share_out_the_drives(model: Model, a: Int, b: Int) {
  require 0 <= a <= b < model.shelves
  claim model.shelf_start(0) == 0 and model.shelf_start(model.shelves) == model.width
  claim model.shelf_start(a + 1) - model.shelf_start(a) == model.shelf_size(a)
  claim every drive: Int {
    if a != b {
      not (model.is_on_shelf(drive, a) and model.is_on_shelf(drive, b))
    }
  }

  // No shelf is empty, or has two drives more than another.
  claim 1 <= model.shelf_size(b) <= model.shelf_size(a) <= model.shelf_size(b) + 1
}
