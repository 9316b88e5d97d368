// The command line, and the plans that it asks for.
import cli
import ./estimate { Sampling, Trials }
import ./group { Parity }
import ./model { Width }
import ./odds { Target }
import ./plan { Amount, DriveType, Kilobytes, Plan, Positive, Shelving, Site, Terabytes }

// It starts at 1, so that 0.95 isn't taken for 95%.
pub type Confidence = F64
  where 1.0 <= it < 100.0, "has to be a percentage, at least 1 and below 100"

// Estimates the odds of losing data under each plan, and recommends the cheapest that meets a
// target. A LIST has commas between its values, and every combination of them is a plan.
pub data Options {
  width: Text,  // pieces in a stripe, counting parity
  parity: Text,  // parity pieces in a stripe
  target: Target,  // the highest acceptable odds of any loss within --years
  failure_percent: Text = "1.5",  // failures a year for every 100 drives, for each type of drive
  drive_cost: Text = "60",  // a drive's price for a year, for each type of drive
  rebuild_speed: Text = "100",  // MB/s at which a failed drive is rebuilt
  scrub_days: Text = "30",  // days between rereads of every block, or never
  per_shelf: Text? = none,  // the most drives on a shelf; give all three shelf options or none
  shelf_percent: Amount? = none,  // failures a year for every 100 shelves
  shelf_cost: Amount? = none,  // a shelf's price for a year
  damage_rate: Amount = 0.1,  // pieces with new hidden damage, for each drive in a year
  years: Positive = 5.0,  // how long the data has to last
  data_tb: Terabytes = 1000,  // the data to store, without parity
  drive_tb: Terabytes = 16,  // the size of a drive
  piece_kb: Kilobytes = 256,  // the size of a piece
  scrub_cost: Amount = 0.01,  // the price of rereading a TB
  rebuild_cost: Amount = 0.02,  // a year's price of 1 MB/s of rebuild speed, for each drive
  trials: Trials = 100_000,  // simulated lives for each plan
  confidence: Confidence = 95.0,  // how sure it is that every plan's range holds
  seed: Int = 1,  // chooses the random numbers
  durability: Bool = false,  // also show each plan's chance of losing nothing, as a percentage
}

pub Options is cli.Cli {
  width as "--width LIST",
  parity as "--parity LIST",
  target as "--target ODDS",
  failure_percent as "--failure-percent LIST",
  drive_cost as "--drive-cost LIST",
  rebuild_speed as "--rebuild-speed LIST",
  scrub_days as "--scrub-days LIST",
  per_shelf as "--per-shelf LIST",
  confidence as "--confidence PERCENT"
}

pub data InvalidOption { message: Text }

pub data Layout { width: Width, parity: Parity }

fn Layout.has_room(self) -> Bool { @parity < @width }

// `impossible` has the layouts that were left out, since they'd have no room for data.
pub data Request { plans: List<Plan>, impossible: List<Layout> }

pub fn Options.site(self) -> Site {
  Site {
    data_tb: @data_tb,
    drive_tb: @drive_tb,
    piece_kb: @piece_kb,
    damage_rate: @damage_rate,
    years: @years,
    scrub_cost: @scrub_cost,
    rebuild_cost: @rebuild_cost,
  }
}

// Picking the cheapest plan that passes favors lucky estimates. So the plans share the chance of a
// miss, and the confidence covers all of their ranges at once.
pub fn Options.sampling(self, plan_count: Size) -> Sampling {
  require plan_count >= 1
  claim result.trials == @trials and result.seed == @seed

  // Together, the plans may miss as often as the confidence allows, give or take a float's
  // rounding.
  claim (100.0 * result.miss_chance * F64(plan_count) - (100.0 - @confidence)).abs() <= 1e-12

  miss_chance = (100.0 - @confidence) / 100.0 / F64(plan_count)
  Sampling { trials: @trials, seed: @seed, miss_chance }
}

const positive_numbers = "numbers from 1e-30 to 1e30"

pub fn Options.request(self) -> Request {
  lists = @lists()
  layouts = lists.layouts()
  plans = layouts.filter(layout => layout.has_room()).flat_map(layout => lists.plans_with(layout))
  if plans.is_empty() {
    fail InvalidOption { message: "--parity has to be below --width, to leave room for data" }
  }

  Request { plans, impossible: layouts.filter(layout => not layout.has_room()) }
}

// The values that were listed. Every combination of them is a plan.
data Lists {
  widths: List<Width>,
  parities: List<Parity>,
  speeds: List<Positive>,
  scrubs: List<ScrubDays>,
  drives: List<DriveType>,
  shelvings: List<Shelving?>,
}

fn Lists.layouts(self) -> List<Layout> {
  @widths.flat_map(width => @parities.map(parity => Layout { width, parity }))
}

// Equally costly plans are reported in this order.
fn Lists.plans_with(self, layout: Layout) -> List<Plan> {
  Layout { width, parity } = layout
  var plans = List<Plan>()
  for drive in @drives {
    for rebuild_speed in @speeds {
      for scrub_days in @scrubs {
        for shelving in @shelvings {
          plans.push(Plan { width, parity, drive, rebuild_speed, scrub_days, shelving })
        }
      }
    }
  }

  plans
}

fn Options.lists(self) -> Lists {
  Lists {
    widths: read_drive_counts("--width", @width),
    parities: read_list("--parity", @parity, "whole numbers from 0 to 255", read_parity),
    speeds: read_list("--rebuild-speed", @rebuild_speed, positive_numbers, read_positive),
    scrubs: read_list("--scrub-days", @scrub_days, "never, or {positive_numbers}", read_scrub_days),
    drives: @drive_types(),
    shelvings: @shelvings(),
  }
}

// If one price stood for several failure rates, the best drive would always win for free.
fn Options.drive_types(self) -> List<DriveType> {
  percents = read_list("--failure-percent", @failure_percent, positive_numbers, read_positive)
  costs = read_list(
    "--drive-cost",
    @drive_cost,
    "0, or {positive_numbers}",
    word => Amount.of(try word.to_float()),
  )
  if costs.size != percents.size {
    fail InvalidOption { message: "--drive-cost needs one price for each --failure-percent" }
  }

  List.filled_by(costs.size, at => DriveType { failure_percent: percents[at], cost: costs[at] })
}

// Without the shelf options, the only choice is to have no shelving.
fn Options.shelvings(self) -> List<Shelving?> {
  if (@per_shelf, @shelf_percent, @shelf_cost) is (some(list), some(failure_percent), some(cost)) {
    return read_drive_counts("--per-shelf", list)
      .map(per_shelf => some(Shelving { per_shelf, failure_percent, cost }))
  }

  var missing = List<Str>()
  if @per_shelf is none { missing.push("--per-shelf") }
  if @shelf_percent is none { missing.push("--shelf-percent") }
  if @shelf_cost is none { missing.push("--shelf-cost") }
  if missing.size == 3 { return [none] }
  fail InvalidOption {
    message: "{missing.join(" and ")} must be given too, since the shelf options go together",
  }
}

// A group's drives and a shelf's have the same limits.
fn read_drive_counts(name: Str, text: Str) -> List<Width> {
  read_list(name, text, "whole numbers from 1 to 256", word => Width.of(try word.to_int()))
}

fn read_list<T: Plain>(name: Str, text: Str, expected: Str, read_value: fn(Str) -> T?) -> List<T> {
  var values = List<T>()
  for word in text.split(',') {
    value = read_value(word.trim())
      else fail InvalidOption { message: "{name} takes {expected}, with commas between them" }
    values.push(value)
  }

  values
}

fn read_parity(word: Str) -> Parity? { Parity.of(try word.to_int()) }

fn read_positive(word: Str) -> Positive? { Positive.of(try word.to_float()) }

// This is none if the plan is never scrubbed.
type ScrubDays = Positive?

// A bad word gives none, and "never" gives some(none).
fn read_scrub_days(word: Str) -> ScrubDays? {
  days: ScrubDays = if word == "never" { none } else { try read_positive(word) }
  some(days)
}
