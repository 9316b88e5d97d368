import cli
import ./estimate { CauseCount }
import ./helpers { Offer, candidates_of, default_options, estimate_of, fleet_costing }
import ./history { FaultKind }
import ./plan { Fleet, Shelving }

// The target is 1e-6.
fn report_of(offers: [Offer]) -> Report {
  Report { options: default_options(), candidates: candidates_of(offers), impossible: [] }
}

test "more trials are suggested only for unsure plans that are cheaper than the pick" {
  offers: List<Offer> = [
    (10, 2e-6, 3e-6),
    (20, 9e-7, 2e-6),
    (29.99, 0.0, 1e-3),
    (30, 9e-7, 2e-6),
    (30, 1e-7, 2e-7),
    (40, 9e-7, 2e-6),
    (50, 1e-9, 2e-9),
  ]

  expect report_of(offers).conclusion() == """
    Recommended: plan 5, 5 data + 2 parity on 1% drives, rebuilt at 50 MB/s and never scrubbed.
    It costs 30.00 a year, and its odds of a loss are at most 2.00e-7.
    This plan relies on rebuilds to repair hidden damage. If yours don't, its risk is higher.
    Plan 2 may meet the target. More --trials would narrow its range.
    Plan 3 may meet the target. More --trials would narrow its range.

    """
}

test "with no pick, more trials are suggested for every plan that starts below the target" {
  offers: List<Offer> = [(10, 1e-6, 2e-6), (20, 1.01e-6, 2e-6), (30, 0.0, 1.0), (40, 9.99e-7, 2e-6)]
  expect report_of(offers).conclusion() == """
    No plan is recommended, since none has an upper end that meets the target.
    Plan 3 may meet the target. More --trials would narrow its range.
    Plan 4 may meet the target. More --trials would narrow its range.

    """
}

// The shares that are shown for a plan whose causes have these counts.
fn shares(counts: [Int]) -> Text {
  var report = report_of([(10, 1e-7, 2e-7)])
  report.candidates[0].estimate.causes = counts.map(losses => CauseCount {
    cause: Cause { missing: 2, damaged: 0, last: :failure },
    losses,
  })

  report.cause_table().words().filter(word => word.ends_with("%")).join(" ")
}

test shares {
  [40, 30, 20, 10] => "40.0% 30.0% 20.0%"
  [981, 10, 9]     => "98.1% 1.0%"
  [1]              => "100.0%"
}

fn worded(missing: Int, damaged: Int, last: FaultKind, is_after_shelf: Bool) -> Text {
  describe_cause(Cause { missing, damaged, last, is_after_shelf })
}

test worded {
  0, 0, :shelf_failure, false => "a shelf fails"
  1, 0, :shelf_failure, false => "1 drive down, then a shelf fails"
  0, 2, :shelf_failure, false => "hidden damage in 2 pieces, then a shelf fails"
  3, 0, :damage, true         => "3 drives down after a shelf failure, then a piece is damaged"
  1, 1, :failure, true        => "1 drive down after a shelf failure and hidden damage in 1 piece, then a drive fails"
}

fn put_on_shelves(edit fleet: Fleet, per_shelf: Int) {
  shelving = Shelving { per_shelf, failure_percent: 0.0, cost: 0.0 }
  fleet = fleet_costing(fleet.cost, Plan { ..fleet.plan, shelving })
}

// All 4 of the pick's drives fit on one shelf, and it has only 2 parity pieces.
test "a shelf's warning comes after the cost, and before the hints" {
  var report = report_of([(10, 9e-7, 2e-6), (20, 1e-7, 2e-7)])
  put_on_shelves(edit report.candidates[1].fleet, per_shelf: 8)
  expect report.conclusion() == """
    Recommended: plan 2, 2 data + 2 parity on 1% drives, at most 8 to a shelf, rebuilt at 50 MB/s and never scrubbed.
    It costs 20.00 a year, and its odds of a loss are at most 2.00e-7.
    Under this plan, one shelf failure alone can lose data.
    This plan relies on rebuilds to repair hidden damage. If yours don't, its risk is higher.
    Plan 1 may meet the target. More --trials would narrow its range.

    """
}

test "the pick's durability comes after the cost, and before both the warnings and the hints" {
  var report = report_of([(10, 9e-7, 2e-6), (20, 1e-7, 2e-7), (30, 1e-9, 2e-9)])
  report.options.durability = true
  report.options.years = 0.5
  put_on_shelves(edit report.candidates[1].fleet, per_shelf: 8)
  expect report.conclusion().lines()[1..].join("\n") == """
    It costs 20.00 a year, and its odds of a loss are at most 2.00e-7.
    By that figure, its durability over 0.5 years is 99.999980000%.
    Under this plan, one shelf failure alone can lose data.
    This plan relies on rebuilds to repair hidden damage. If yours don't, its risk is higher.
    Plan 1 may meet the target. More --trials would narrow its range.
    """
}

// The lines after the cost, if this command's only plan is recommended.
fn after_cost(command: Str) -> Text {
  options = cli.parse<Options>("scrub-odds", "{command} --target 1".words().list())
  fleet = Fleet.new(options.request().plans[0], options.site())
  estimate = estimate_of(0.0, 0.5)
  report = Report { options, candidates: [Candidate { fleet, estimate }], impossible: [] }
  report.conclusion().lines()[2..].join("\n")
}

const relies_on_rebuilds =
  "This plan relies on rebuilds to repair hidden damage. If yours don't, its risk is higher."

// Rates are in tenths of a percent and days in millionths, so that this arithmetic is exact. The
// intervals are the three nearest to an average of one failure, which many of them hit exactly.
test "a pick relies on rebuilds exactly when it averages over one failure between scrubs" {
  one_failure = 1000 * 365_250_000
  for width in 1..=256 {
    for tenths in [1, 2, 4, 8, 15, 16, 32, 50, 64, 487] {
      for offset in -1..=1 {
        millionths = one_failure / (width * tenths) + offset
        plan =
          "--width {width} --parity 0 --failure-percent {tenths}e-1 --scrub-days {millionths}e-6"
        expect after_cost(plan).contains(relies_on_rebuilds)
          == (width * tenths * millionths > one_failure)
      }
    }
  }
}

test "a pick relies on rebuilds only if there's damage, and shelves don't count toward it" {
  (damage, is_damaged) = each(("0", false), ("-0", false), ("1e-30", true), ("0.1", true))
  (days, is_rare) =
    each(("365.25", false), ("365.2500000001", true), ("1e30", true), ("never", true))
  shelves = each("", "--per-shelf 1 --shelf-percent 1000 --shelf-cost 0")
  plan = "--width 20 --parity 3 --failure-percent 5 --scrub-days {days} {shelves}"
  expect after_cost("{plan} --damage-rate {damage}")
    == if is_damaged and is_rare { relies_on_rebuilds } else { "" }
}

const scrubs_too_fast =
  "This plan's scrubs have to read a drive faster than it's rebuilt. Check that your drives can."

// Speeds are in tenths of a MB/s, days in hundredths and sizes in GB, so that this arithmetic is
// exact. The sizes are the three nearest to what's rebuilt in one interval, and many are just that.
test "a pick's scrubs are too fast exactly when they're closer together than a rebuild is long" {
  for tenths in [15, 125, 625, 1000, 1875, 2500, 12_345] {
    for hundredths in 2..=300 {
      rebuilt_kb = tenths * hundredths * 86_400
      for offset in -1..=1 {
        gigabytes = rebuilt_kb / 1_000_000 + offset
        repairs = "--rebuild-speed {tenths}e-1 --scrub-days {hundredths}e-2"
        plan = "--width 8 --parity 2 --drive-tb {F64.from_decimal(gigabytes, -3)} {repairs}"
        expect after_cost(plan)
          == if rebuilt_kb < gigabytes * 1_000_000 { scrubs_too_fast } else { "" }
      }
    }
  }
}

test "scrubs are too fast even with no damage, but not if there are none" {
  (days, expected) = each(("1e30", ""), ("1e-5", scrubs_too_fast), ("never", ""))
  drives = "--damage-rate 0 --rebuild-speed {each(1e-20, 1000.0)}"
  expect after_cost("--width 8 --parity 2 {drives} --scrub-days {days}") == expected
}
