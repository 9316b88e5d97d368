// A plan in the user's units: how many drives it needs, what it costs, and its model.
import ./exact { product }
import ./group { Parity }
import ./model { Model, Width }

const days_per_year = 365.25
const seconds_per_day = 86_400.0
const seconds_per_year = days_per_year * seconds_per_day

// The simulation's clock is a float, which can't tell apart times much closer than the group's life
// over this. Shorter rebuilds would seem to overlap less than they do, and hide losses.
const max_steps = 1e9

// Within these ranges, no product of a few quantities can overflow or underflow.
pub type Positive = F64 where 1e-30 <= it <= 1e30, "has to be from 1e-30 to 1e30"
pub type Amount = F64 where it == 0.0 or 1e-30 <= it <= 1e30, "has to be 0, or from 1e-30 to 1e30"

// This is exact, so that data which just fills some groups isn't given one more.
pub type Terabytes = Decimal(3) where it > 0, "has to be above 0"
pub type Kilobytes = Int where it >= 1, "has to be at least 1"
pub type Money = Decimal(2)

// What all the plans have in common.
pub data Site {
  data_tb: Terabytes,
  drive_tb: Terabytes,
  piece_kb: Kilobytes,
  damage_rate: Amount,  // pieces for each drive in a year
  years: Positive,
  scrub_cost: Amount,    // for each TB that's reread
  rebuild_cost: Amount,  // for each MB/s of each drive in a year
}

// Failures for every 100 drives in a year, and the price of one drive for a year.
pub data DriveType { failure_percent: Positive, cost: Amount }

// The most drives on a shelf, failures for every 100 shelves in a year, and the price of one shelf
// for a year.
pub data Shelving { per_shelf: Width, failure_percent: Amount, cost: Amount }

pub data Plan {
  width: Width,
  parity: Parity,
  drive: DriveType,
  rebuild_speed: Positive,  // MB/s
  scrub_days: Positive?,
  shelving: Shelving? = none,
} where parity < width

// The drives that a plan needs for a site's data. The cost is for one year.
pub data Fleet { plan: Plan, model: Model, groups: Int, drives: Int, cost: Money }

pub fn Fleet.shelves(self) -> Int { @groups * @model.shelves }

// Whether one shelf failure alone can lose data. The first shelf is among the fullest.
pub fn Fleet.has_fatal_shelf(self) -> Bool {
  claim result
    == (@plan.shelving is not none
      and any shelf in 0..@model.shelves { @model.shelf_size(shelf) > @model.parity })

  @plan.shelving is not none and @model.shelf_size(0) > @model.parity
}

// Whether hidden damage is left to rebuilds: there are no scrubs, or a group averages more than one
// drive failure between them. Shelves don't count toward that.
pub fn Plan.relies_on_rebuilds(self, site: Site) -> Bool {
  if site.damage_rate == 0.0 { return false }
  days = @scrub_days else return true
  product([F64(@width), @drive.failure_percent, days]).is_above(product([100.0, days_per_year]))
}

// Whether the scrub interval is shorter than one drive's rebuild.
pub fn Plan.scrubs_outpace_rebuilds(self, site: Site) -> Bool {
  days = @scrub_days else return false
  product([drive_megabytes(site)]).is_above(product([@rebuild_speed, days, seconds_per_day]))
}

pub table Problem  | message: Str {
  too_many_drives  | "a plan needs too many drives to count"
  too_many_stripes | "a drive holds too many pieces to count"
  too_costly       | "a plan's cost is too large to count"
  rebuild_too_fast | "a rebuild has to take at least a billionth of --years"
  scrub_too_often  | "scrubs have to be at least a billionth of --years apart"
  too_many_faults  | "a group would have over a billion faults in --years"
}

pub fn Fleet.new(plan: Plan, site: Site) -> Fleet {
  // The fleet holds all of the data, and wouldn't with one group fewer.
  claim if succeeds {
    result.drives == result.groups * plan.width
      and result.groups * (plan.width - plan.parity) * site.drive_tb.units >= site.data_tb.units
      and (result.groups - 1) * (plan.width - plan.parity) * site.drive_tb.units
        < site.data_tb.units
  }

  // What's simulated has the layout that's printed.
  claim if succeeds {
    identical(result.plan, plan)
      and result.model.width == plan.width
      and result.model.parity == plan.parity
  }

  // No shelf is overfull, and there would be no room for the drives on one shelf fewer.
  claim if succeeds and plan.shelving is some(shelving) {
    (result.model.shelves - 1) * shelving.per_shelf < plan.width
      and every shelf in 0..result.model.shelves {
        result.model.shelf_size(shelf) <= shelving.per_shelf
      }
  }

  claim if succeeds and plan.shelving is none { result.model.shelf_rate == 0.0 }

  data_drives = site.data_tb.units.ceil_div(site.drive_tb.units)
  groups = data_drives.ceil_div(plan.width - plan.parity)
  drives = groups.checked_mul(plan.width) else fail Problem.too_many_drives
  shelves_cost = F64(groups * shelves_per_group(plan)) * (plan.shelving?.cost else 0.0)
  cost = Money.from_float(F64(drives) * cost_per_drive(plan, site) + shelves_cost, :half_even)
    else fail Problem.too_costly
  Fleet { plan, model: model_of(plan, site), groups, drives, cost }
}

fn shelves_per_group(plan: Plan) -> Width {
  if plan.shelving is some(shelving) { plan.width.ceil_div(shelving.per_shelf) } else { 1 }
}

fn cost_per_drive(plan: Plan, site: Site) -> F64 {
  scrubs_per_year = if plan.scrub_days is some(days) { days_per_year / days } else { 0.0 }
  plan.drive.cost
    + scrubs_per_year * drive_megabytes(site) / 1e6 * site.scrub_cost
    + plan.rebuild_speed * site.rebuild_cost
}

fn model_of(plan: Plan, site: Site) -> Model {
  drive_kb = site.drive_tb.units.checked_mul(1_000_000) else fail Problem.too_many_stripes
  model = Model {
    width: plan.width,
    parity: plan.parity,
    stripes: drive_kb.ceil_div(site.piece_kb),
    failure_rate: plan.drive.failure_percent / 100.0,
    damage_rate: site.damage_rate,
    rebuild_time: drive_megabytes(site) / plan.rebuild_speed / seconds_per_year,
    scrub_interval: if plan.scrub_days is some(days) {
      days / days_per_year
    } else {
      F64.infinity()
    },
    years: site.years,
    shelves: shelves_per_group(plan),
    shelf_rate: (plan.shelving?.failure_percent else 0.0) / 100.0,
  }

  if model.years / model.rebuild_time > max_steps { fail Problem.rebuild_too_fast }
  if model.years / model.scrub_interval > max_steps { fail Problem.scrub_too_often }
  if model.years * model.fault_rate() > max_steps { fail Problem.too_many_faults }
  model
}

fn drive_megabytes(site: Site) -> F64 { F64(site.drive_tb.units) * 1000.0 }
