// These tests run the real main on a simulated machine.
import server/scenarios { CommandResult, run_command, start_command }
import ./end_to_end/reading { cause_table, leading_cause, plan_row }
import ./estimate { Estimate }
import ./helpers { odds_of }
import ./model { Model }
import ./plan { DriveType, Shelving }
import ./reference

fn with_tool(scene: fn()) { scenarios.run(main, autostart: false, scene) }

pub fn run(arguments: Str) -> CommandResult {
  var result = CommandResult {}
  with_tool(() => { result = run_command(arguments) })
  result
}

test "a whole report" with scenarios {
  expected = """
    Odds of losing any of 1000 TB within 5 years, against a target of 5.00e-7.
    A drive holds 16 TB in pieces of 256 KB. Hidden damage spoils 0.1 pieces a year on each.
    Trials per plan: 5,000. Seed: 1. Confidence that all ranges hold: 95%.
    Left out: width 3 with parity 3 has no room for data.

    plan  width  parity  fail %  MB/s  scrub days  drives  cost/year  estimate      low     high  target
       1     10       2     1.5   100       never      80   4,960.00   2.80e-3  2.61e-3  2.99e-3  misses
       2     10       2     1.5   100          30      80   5,115.84   1.41e-4  1.39e-4  1.43e-4  misses
       3     10       3     1.5   100       never      90   5,580.00   9.22e-7  8.66e-7  9.79e-7  misses
       4     10       3     1.5   100          30      90   5,755.32   4.13e-8  4.10e-8  4.17e-8  meets
       5      3       2     1.5   100       never     189  11,718.00   4.25e-4  4.14e-4  4.36e-4  misses
       6      3       2     1.5   100          30     189  12,086.17   9.42e-6  9.37e-6  9.46e-6  misses

    plan  losses  share  leading causes
       1   1,703  99.9%  1 drive down and hidden damage in 1 piece, then a drive fails
       2   4,550  93.4%  1 drive down and hidden damage in 1 piece, then a drive fails
             275   5.6%  2 drives down, then a piece is damaged
       3   1,870  99.8%  2 drives down and hidden damage in 1 piece, then a drive fails
       4   4,654  95.5%  2 drives down and hidden damage in 1 piece, then a drive fails
             197   4.0%  3 drives down, then a piece is damaged
       5   3,937  99.9%  1 drive down and hidden damage in 1 piece, then a drive fails
       6   4,636  93.5%  1 drive down and hidden damage in 1 piece, then a drive fails
             277   5.6%  2 drives down, then a piece is damaged

    Recommended: plan 4, 7 data + 3 parity on 1.5% drives, rebuilt at 100 MB/s and scrubbed every 30 days.
    It costs 5,755.32 a year, and its odds of a loss are at most 4.17e-8.

    """
  expect run("--width 3,10 --parity 2,3 --scrub-days 30,never --target 5e-7 --trials 5000")
    == CommandResult { stdout: expected }
}

// With no parity, any fault is a loss. Eight drives expect 8 * (0.01 + 0.02) * 2 of them.
test "the printed range holds an exact answer" with scenarios {
  drives = "--data-tb 8 --drive-tb 1 --failure-percent 1 --damage-rate 0.02 --years 2"
  row = plan_row(run("--width {each(1, 4, 8)} --parity 0 --target 0.5 {drives}").stdout, 1)
  exact = 1.0 - (-0.48).exp()
  expect exact - 0.01 < row.number("low") <= exact <= row.number("high") < exact + 0.01
}

test "the recommendation turns on the printed upper end, and not on the estimate" with scenarios {
  plan = "--width 10 --parity 2 --scrub-days never --trials 300"
  row = plan_row(run("{plan} --target 1").stdout, 1)
  expect row.number("estimate") < row.number("high")

  met = run("{plan} --target {row.cell("high")}")
  expect met.exit_code == 0 and met.stdout.contains("Recommended: plan 1")
  for target in [row.number("estimate"), row.number("high") * 0.99999] {
    unmet = run("{plan} --target {target}")
    expect unmet.exit_code == 1 and not unmet.stdout.contains("Recommended")
    expect unmet.stdout.ends_with(
      "Plan 1 may meet the target. More --trials would narrow its range.\n"
    )
  }
}

// The odds are 8 * 1.001e-11 * 5, or 4.004e-10. So the upper end can't get below 4.01e-10.
test "more trials aren't suggested when no number of them would do" with scenarios {
  plan = "--width 8 --parity 0 --data-tb 128 --failure-percent 1.001e-9 --damage-rate 0"
  result = run("{plan} --scrub-days never --trials 10000 --target {each("4e-10", "4.009e-10")}")
  expect plan_row(result.stdout, 1).cells_from("low").join(" ") == "4.00e-10 4.01e-10 unsure"
  expect result.exit_code == 1 and not result.stdout.contains("More --trials")
}

// This goes by the printed table alone, as a reader would. So few trials leave some plans unsure.
test "the verdicts, the pick, the hints and the exit code all follow from the table"
    with scenarios {
  target = each(1.0, 1.4e-4, 5e-6, 2e-9, 1.6e-10, 1.4e-13, 1.3e-13, 1e-40)
  plans = "--width 6,10,20 --parity 1,2,3,4 --scrub-days 7,30,never"
  result = run("{plans} --trials 100 --target {target}")
  rows = List.filled_by(36, at => plan_row(result.stdout, at + 1))
  for row in rows {
    (low, high) = (row.number("low"), row.number("high"))
    expect row.cell("target")
      == if high <= target { "meets" } else if low > target { "misses" } else { "unsure" }
  }

  expect rows.map(row => row.number("cost/year")).is_sorted()
  pick = rows
    .filter(row => row.cell("target") == "meets")
    .min_by(row => (row.number("cost/year"), row.number("high")))
  expect result.exit_code == if pick is none { 1 } else { 0 }
  if pick is some(row) {
    expect result.stdout.contains("\nRecommended: plan {row.cell("plan")}, ")
    expect result.stdout.contains(
      "costs {row.cell("cost/year")} a year, and its odds of a loss are at most {row.cell("high")}."
    )
  } else {
    expect not result.stdout.contains("Recommended")
  }

  cost_to_beat = if pick is some(row) { row.number("cost/year") } else { F64.infinity() }
  for row in rows {
    is_cheaper = row.number("cost/year") < cost_to_beat
    expect result.stdout.contains("Plan {row.cell("plan")} may meet")
      == (is_cheaper and row.cell("target") == "unsure" and row.number("low") < target)
  }
}

// As a float, either of the smaller targets would be rounded up to 5e-324.
test "a target that's too small for a float isn't loosened" with scenarios {
  plan = "--width 128 --parity 88 --trials 2000 --years 100"
  met = run("{plan} --target 5e-324")
  expect met.exit_code == 0 and met.stdout.ends_with("at most 4.39e-324.\n")
  for target in ["2.50e-324", "4.38e-324"] {
    unmet = run("{plan} --target {target}")
    expect unmet.exit_code == 1 and unmet.stdout.contains("against a target of {target}.")
  }
}

test "seeing no losses isn't reported as zero risk" with scenarios {
  result =
    run("--width 40 --parity 30 --rebuild-speed 0.01 --damage-rate 0 --trials 1 --target 1e-30")
  row = plan_row(result.stdout, 1)
  expect row.cell("estimate") == "none seen" and row.cell("low") == "unknown"
  expect row.number("high") > 1e-30
  expect row.cell("target") == "unsure" and result.exit_code == 1
  expect result.stdout.contains("no loss was seen, but there is still a risk")
}

fn main_cause(options: Str) -> Text {
  report = run("--width 8 --target 1 --trials 2000 {options}").stdout
  leading_cause(report, 1).cell("leading causes")
}

test "the leading cause follows the rates" with scenarios {
  expect main_cause("--parity 2 --damage-rate 0") == "2 drives down, then a drive fails"
  expect main_cause("--parity 1") == "hidden damage in 1 piece, then a drive fails"
  expect main_cause("--parity 1 --scrub-days 0.1") == "1 drive down, then a piece is damaged"
  expect main_cause("--parity 0") == "a piece is damaged"

  // Damage piles up in one stripe only if there are few stripes.
  expect main_cause("--parity 2 --piece-kb 16000000000")
    == "hidden damage in 2 pieces, then a piece is damaged"
}

test "more plans widen each range, and leave its estimate alone" with scenarios {
  plan = "--width 10 --parity 2 --scrub-days never --trials 300 --target 1"
  alone = plan_row(run(plan).stdout, 1)
  among = plan_row(run("{plan} --rebuild-speed 100,200,300,400").stdout, 1)
  expect among.cells_before("low") == alone.cells_before("low")
  expect among.number("low") < alone.number("low") and among.number("high") > alone.number("high")
}

// Faults are so rare here that every forced trial counts. The odds are 8 * 1e-11 * 5 for any speed.
const every_trial_counts =
  "--width 8 --parity 0 --data-tb 128 --failure-percent 1e-9 --damage-rate 0 --scrub-days never"

// If all of 10 trials count, the lower end is the chance at which that would be just plausible.
test "a range is as wide as the confidence and the number of plans call for" with scenarios {
  confidence = each(1.0, 80.0, 95.0, 99.0, 99.999999)
  plans = each(1, 3, 50)
  speeds = List.filled_by(plans, at => "{100 + at}").join(",")
  options = "--rebuild-speed {speeds} --confidence {confidence} --trials 10 --target 1"
  report = run("{every_trial_counts} {options}").stdout
  expect report.contains("Confidence that all ranges hold: {confidence}%.")

  miss_chance_at_each_end = (1.0 - confidence / 100.0) / F64(2 * plans)
  low = 4e-10 * miss_chance_at_each_end.pow(0.1)
  for plan in 1..=plans {
    expect 0.99 * low < plan_row(report, plan).number("low") <= low
  }
}

test "every trial that's asked for is run" with scenarios {
  trials = each(7, 250_001)
  report = run("{every_trial_counts} --trials {trials} --target 1").stdout
  expect report.contains("Trials per plan: {trials.with_commas()}.")
  expect leading_cause(report, 1).cell("losses") == trials.with_commas()
}

test "each seed gives its own trials, and the same ones every time" with scenarios {
  var seen = Set<Text>()
  for seed in [0, 1, 2, -1, 1 + (1 << 32), Int.max_value()] {
    command = "--width 10 --parity 1,2 --scrub-days 30,never --target 1 --trials 2000 --seed {seed}"
    report = run(command).stdout
    expect report.contains("Seed: {seed}.") and run(command).stdout == report
    seen.add(cause_table(report))
  }

  expect seen.size == 6
}

// Each plan has 80 drives of 16 TB. Of these four, only the slow one with rare scrubs misses.
fn recommendation(prices: Str) -> Text {
  plans = "--width 10 --parity 2 --rebuild-speed 100,1000 --scrub-days 3.6525,36.525"
  report = run("{plans} --target 1e-4 --trials 2000 {prices}").stdout
  (_, some(conclusion)) = report.cut_text("drives, rebuilt at ") else panic("none is recommended")
  conclusion.cut_text(" a year").0
}

test "the prices decide which plan is cheapest" with scenarios {
  // 80 * (60 + 100 * 16 * 0.01 + 100 * 0.02)
  expect recommendation("") == "100 MB/s and scrubbed every 3.6525 days.\nIt costs 6,240.00"

  // 80 * (60 + 10 * 16 * 0.5 + 1000 * 0.02)
  expect recommendation("--scrub-cost 0.5")
    == "1000 MB/s and scrubbed every 36.525 days.\nIt costs 12,800.00"

  // 80 * (60 + 10 * 16 * 0.01 + 1000 * 0.001)
  expect recommendation("--rebuild-cost 0.001")
    == "1000 MB/s and scrubbed every 36.525 days.\nIt costs 5,008.00"

  // 80 * (250.0001 + 100 * 16 * 0.01 + 100 * 0.02), to the nearest cent
  expect recommendation("--drive-cost 250.0001")
    == "100 MB/s and scrubbed every 3.6525 days.\nIt costs 21,440.01"
}

// No option has its default, and a rebuild takes over 12 years. The data fills 5000 / 4 drives.
test "a large fleet of wide groups gets the odds that its options describe" with scenarios {
  (width, parity, groups) = each((40, 3, 34), (130, 6, 11), (256, 45, 6), (9, 4, 250))
  drives = "--data-tb 5000 --drive-tb 4 --piece-kb 100 --failure-percent 0.02 --damage-rate 0.003"
  repairs = "--rebuild-speed 0.01 --scrub-days never --years 12"
  sampling = "--trials 20000 --confidence 99.9 --seed 5"
  result = run("--width {width} --parity {parity} --target 1 {drives} {repairs} {sampling}")
  model = Model {
    width,
    parity,
    stripes: 40_000_000,
    failure_rate: 0.0002,
    damage_rate: 0.003,
    rebuild_time: 12.7,
    scrub_interval: F64.infinity(),
    years: 12.0,
  }

  exact = reference.at_least_once(reference.odds_without_repairs(model), groups)
  row = plan_row(result.stdout, 1)
  expect row.cell("drives") == (groups * width).with_commas()
  expect 0.5 * exact < row.number("low") <= exact <= row.number("high") < 2.0 * exact
}

test "a reader that goes away ends the tool with 141" with scenarios {
  arguments = each("--width 8 --parity 2 --target 1e-6 --trials 10", "--help")
  with_tool(() => {
    process = start_command(arguments)
    process.close_output()
    expect process.wait_for_exit(1m) == 141
  })
}

test "the ends of every range give odds or a refusal, and never a panic" {
  drive = DriveType { failure_percent: each(1e-30, 1.0, 1e30), cost: 1.0 }
  plan = Plan {
    width: 256,
    parity: each(0, 3, 255),
    drive,
    rebuild_speed: each(1e-30, 100.0, 1e30),
    scrub_days: each(some(1e-30), some(1e30), none),
  }

  options = Options {
    width: "",
    parity: "",
    target: odds_of(1.0),
    damage_rate: each(0.0, 1e-30, 1e30),
    years: each(1e-30, 1.0, 1e30),
    trials: 5,
    confidence: each(1.0, 99.99999999999999),
  }

  [candidate] = (estimate_all([plan], options) catch Problem(_) { return }) else panic("one plan")
  Estimate { likely, low, high, .. } = candidate.estimate
  expect high.is_at_most(odds_of(1.0))
  if likely is some(middle) {
    expect low is some(lower) and lower.is_at_most(middle) and middle.is_at_most(high)
  }
}

test "the ends of the shelves' ranges give odds or a refusal, and never a panic" {
  set_time_limit(120s)
  plan = Plan {
    width: 256,
    parity: each(0, 3, 255),
    drive: DriveType { failure_percent: each(1e-30, 1e30), cost: 1.0 },
    rebuild_speed: each(1e-30, 100.0),
    scrub_days: none,
    shelving: Shelving {
      per_shelf: each(1, 100, 256),
      failure_percent: each(1e-30, 1e30),
      cost: 1.0,
    },
  }

  options = Options {
    width: "",
    parity: "",
    target: odds_of(1.0),
    years: each(1e-30, 1.0, 1e30),
    trials: 5,
  }

  [candidate] = (estimate_all([plan], options) catch Problem(_) { return }) else panic("one plan")
  Estimate { likely, low, high, .. } = candidate.estimate
  expect high.is_at_most(odds_of(1.0))
  if likely is some(middle) {
    expect low is some(lower) and lower.is_at_most(middle) and middle.is_at_most(high)
  }
}
