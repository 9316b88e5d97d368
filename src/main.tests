// `run` runs the real main on a simulated machine. Most of the tests that do so are in end_to_end/,
// which has a file for each subject.
import server/scenarios { CommandResult, run_command, start_command }
import ./estimate { Estimate }
import ./odds { certain }
import ./plan { DriveType, Positive, Shelving }

fn with_tool(scene: fn()) { scenarios.run(main, autostart: false, scene) }

pub fn run(arguments: Str) -> CommandResult {
  var result = CommandResult {}
  with_tool(() => { result = run_command(arguments) })
  result
}

test "a whole report" with scenarios {
  expected = """
    Odds of losing any of 1000 TB within 5 years, against a target of 5.00e-7.
    A drive holds 16 TB in pieces of 256 KB. Hidden damage spoils 0.1 pieces a year on each.
    Trials per plan: 5,000. Seed: 1. Confidence that all ranges hold: 95%.
    Left out: width 3 with parity 3 has no room for data.

    plan  width  parity  fail %  MB/s  scrub days  drives  cost/year  estimate      low     high  target
       1     10       2     1.5   100       never      80   4,960.00   2.80e-3  2.61e-3  2.99e-3  misses
       2     10       2     1.5   100          30      80   5,115.84   1.41e-4  1.39e-4  1.43e-4  misses
       3     10       3     1.5   100       never      90   5,580.00   9.22e-7  8.66e-7  9.79e-7  misses
       4     10       3     1.5   100          30      90   5,755.32   4.13e-8  4.10e-8  4.17e-8  meets
       5      3       2     1.5   100       never     189  11,718.00   4.25e-4  4.14e-4  4.36e-4  misses
       6      3       2     1.5   100          30     189  12,086.17   9.42e-6  9.37e-6  9.46e-6  misses

    plan  losses  share  leading causes
       1   1,703  99.9%  1 drive down and hidden damage in 1 piece, then a drive fails
       2   4,550  93.4%  1 drive down and hidden damage in 1 piece, then a drive fails
             275   5.6%  2 drives down, then a piece is damaged
       3   1,870  99.8%  2 drives down and hidden damage in 1 piece, then a drive fails
       4   4,654  95.5%  2 drives down and hidden damage in 1 piece, then a drive fails
             197   4.0%  3 drives down, then a piece is damaged
       5   3,937  99.9%  1 drive down and hidden damage in 1 piece, then a drive fails
       6   4,636  93.5%  1 drive down and hidden damage in 1 piece, then a drive fails
             277   5.6%  2 drives down, then a piece is damaged

    Recommended: plan 4, 7 data + 3 parity on 1.5% drives, rebuilt at 100 MB/s and scrubbed every 30 days.
    It costs 5,755.32 a year, and its odds of a loss are at most 4.17e-8.

    """
  expect run("--width 3,10 --parity 2,3 --scrub-days 30,never --target 5e-7 --trials 5000")
    == CommandResult { stdout: expected }
}

test "a reader that goes away ends the tool with 141" with scenarios {
  arguments = each("--width 8 --parity 2 --target 1e-6 --trials 10", "--help")
  with_tool(() => {
    process = start_command(arguments)
    process.close_output()
    expect process.wait_for_exit(1m) == 141
  })
}

// Tries the widest stripe with these figures, at the ends of the ranges of parity and years.
fn expect_odds_or_refusal(
  failure_percent: F64,
  rebuild_speed: F64,
  scrub_days: Positive? = none,
  shelving: Shelving? = none,
  damage_rate: F64 = 0.1,
  confidence: F64 = 95.0,
) {
  (parity, years) = (each(0, 3, 255), each(1e-30, 1.0, 1e30))
  drive = DriveType { failure_percent, cost: 1.0 }
  plan = Plan { width: 256, parity, drive, rebuild_speed, scrub_days, shelving }
  options = Options {
    width: "",
    parity: "",
    target: certain,
    damage_rate,
    years,
    trials: 5,
    confidence,
  }

  [candidate] = (estimate_all([plan], options) catch Problem(_) { return }) else panic("one plan")
  Estimate { likely, low, high, .. } = candidate.estimate
  expect high.is_at_most(certain)
  if likely is some(middle) {
    expect low is some(lower) and lower.is_at_most(middle) and middle.is_at_most(high)
  }
}

test "the ends of every range give odds or a refusal, and never a panic" {
  expect_odds_or_refusal(
    failure_percent: each(1e-30, 1.0, 1e30),
    rebuild_speed: each(1e-30, 100.0, 1e30),
    scrub_days: each(some(1e-30), some(1e30), none),
    damage_rate: each(0.0, 1e-30, 1e30),
    confidence: each(1.0, 99.99999999999999),
  )
}

test "the ends of the shelves' ranges give odds or a refusal, and never a panic" {
  set_time_limit(120s)
  (per_shelf, shelf_percent) = (each(1, 100, 256), each(1e-30, 1e30))
  expect_odds_or_refusal(
    failure_percent: each(1e-30, 1e30),
    rebuild_speed: each(1e-30, 100.0),
    shelving: Shelving { per_shelf, failure_percent: shelf_percent, cost: 1.0 },
  )
}
