import ./estimate { CauseCount, Estimate }
import ./helpers { odds_of }
import ./history { FaultKind }
import ./plan { DriveType, Fleet, Money, Shelving }
import ./reference

// A plan's cost and the ends of its range, where a lower end of 0 is unknown. The target is 1e-6.
type Offer = (Money, F64, F64)

fn report_of(offers: [Offer], causes: [CauseCount] = []) -> Report {
  candidates = List.filled_by(offers.size, at => {
    (cost, low, high) = offers[at]
    drive = DriveType { failure_percent: 1.0, cost: 1.0 }
    plan = Plan { width: at + 3, parity: 2, drive, rebuild_speed: 50.0, scrub_days: none }
    lower = if low > 0.0 { some(odds_of(low)) } else { none }
    Candidate {
      fleet: Fleet { plan, model: reference.busy_model(), groups: 1, drives: plan.width, cost },
      estimate: Estimate { likely: lower, low: lower, high: odds_of(high), causes },
    }
  })

  options = Options { width: "", parity: "", target: odds_of(1e-6) }
  Report { options, candidates, impossible: [] }
}

test "more trials are suggested only for unsure plans that are cheaper than the pick" {
  offers: List<Offer> = [
    (10, 2e-6, 3e-6),
    (20, 9e-7, 2e-6),
    (29.99, 0.0, 1e-3),
    (30, 9e-7, 2e-6),
    (30, 1e-7, 2e-7),
    (40, 9e-7, 2e-6),
    (50, 1e-9, 2e-9),
  ]

  expect report_of(offers).conclusion() == """
    Recommended: plan 5, 5 data + 2 parity on 1% drives, rebuilt at 50 MB/s and never scrubbed.
    It costs 30.00 a year, and its odds of a loss are at most 2.00e-7.
    Plan 2 may meet the target. More --trials would narrow its range.
    Plan 3 may meet the target. More --trials would narrow its range.

    """
}

test "with no pick, more trials are suggested for every plan that starts below the target" {
  offers: List<Offer> = [(10, 1e-6, 2e-6), (20, 1.01e-6, 2e-6), (30, 0.0, 1.0), (40, 9.99e-7, 2e-6)]
  expect report_of(offers).conclusion() == """
    No plan is recommended, since none has an upper end that meets the target.
    Plan 3 may meet the target. More --trials would narrow its range.
    Plan 4 may meet the target. More --trials would narrow its range.

    """
}

// The shares that are shown for a plan whose causes have these counts.
fn shares(counts: [Int]) -> Text {
  causes = counts.map(losses => CauseCount {
    cause: Cause { missing: 2, damaged: 0, last: :failure },
    losses,
  })

  table = report_of([(10, 1e-7, 2e-7)], causes).cause_table()
  table.words().filter(word => word.ends_with("%")).join(" ")
}

test shares {
  [40, 30, 20, 10] => "40.0% 30.0% 20.0%"
  [981, 10, 9]     => "98.1% 1.0%"
  [1]              => "100.0%"
}

fn worded(missing: Int, damaged: Int, last: FaultKind, is_after_shelf: Bool) -> Text {
  describe_cause(Cause { missing, damaged, last, is_after_shelf })
}

test worded {
  0, 0, :shelf_failure, false => "a shelf fails"
  1, 0, :shelf_failure, false => "1 drive down, then a shelf fails"
  0, 2, :shelf_failure, false => "hidden damage in 2 pieces, then a shelf fails"
  3, 0, :damage, true         => "3 drives down after a shelf failure, then a piece is damaged"
  1, 1, :failure, true        => "1 drive down after a shelf failure and hidden damage in 1 piece, then a drive fails"
}

test "a shelf's warning comes after the cost, and before the hints" {
  var report = report_of([(10, 9e-7, 2e-6), (20, 1e-7, 2e-7)])
  report.candidates[1].fleet.plan.shelving = Shelving {
    per_shelf: 8,
    failure_percent: 0.0,
    cost: 0.0,
  }

  expect report.conclusion() == """
    Recommended: plan 2, 2 data + 2 parity on 1% drives, at most 8 to a shelf, rebuilt at 50 MB/s and never scrubbed.
    It costs 20.00 a year, and its odds of a loss are at most 2.00e-7.
    Under this plan, one shelf failure alone can lose data.
    Plan 1 may meet the target. More --trials would narrow its range.

    """
}

test "the pick's durability comes after the cost, and before both the warning and the hints" {
  var report = report_of([(10, 9e-7, 2e-6), (20, 1e-7, 2e-7), (30, 1e-9, 2e-9)])
  report.options.durability = true
  report.options.years = 0.5
  report.candidates[1].fleet.plan.shelving = Shelving {
    per_shelf: 8,
    failure_percent: 0.0,
    cost: 0.0,
  }

  expect report.conclusion().lines()[1..].join("\n") == """
    It costs 20.00 a year, and its odds of a loss are at most 2.00e-7.
    By that figure, its durability over 0.5 years is 99.999980000%.
    Under this plan, one shelf failure alone can lose data.
    Plan 1 may meet the target. More --trials would narrow its range.
    """
}
