// The odds, ranges and causes that are printed.
import server/scenarios
import ../main { run }
import ../model { Model }
import ../reference
import ./reading { cause_table, leading_cause, plan_row }

// With no parity, any fault is a loss. Eight drives expect 8 * (0.01 + 0.02) * 2 of them.
test "the printed range holds an exact answer" with scenarios {
  drives = "--data-tb 8 --drive-tb 1 --failure-percent 1 --damage-rate 0.02 --years 2"
  row = plan_row(run("--width {each(1, 4, 8)} --parity 0 --target 0.5 {drives}").stdout, 1)
  exact = 1.0 - (-0.48).exp()
  expect exact - 0.01 < row.number("low") <= exact <= row.number("high") < exact + 0.01
}

// No option has its default, and a rebuild takes over 12 years. The data fills 5000 / 4 drives.
test "a large fleet of wide groups gets the odds that its options describe" with scenarios {
  (width, parity, groups) = each((40, 3, 34), (130, 6, 11), (256, 45, 6), (9, 4, 250))
  drives = "--data-tb 5000 --drive-tb 4 --piece-kb 100 --failure-percent 0.02 --damage-rate 0.003"
  repairs = "--rebuild-speed 0.01 --scrub-days never --years 12"
  sampling = "--trials 20000 --confidence 99.9 --seed 5"
  result = run("--width {width} --parity {parity} --target 1 {drives} {repairs} {sampling}")
  model = Model {
    width,
    parity,
    stripes: 40_000_000,
    failure_rate: 0.0002,
    damage_rate: 0.003,
    rebuild_time: 12.7,
    scrub_interval: F64.infinity(),
    years: 12.0,
  }

  exact = reference.at_least_once(reference.odds_without_repairs(model), groups)
  row = plan_row(result.stdout, 1)
  expect row.cell("drives") == (groups * width).with_commas()
  expect 0.5 * exact < row.number("low") <= exact <= row.number("high") < 2.0 * exact
}

test "seeing no losses isn't reported as zero risk" with scenarios {
  result =
    run("--width 40 --parity 30 --rebuild-speed 0.01 --damage-rate 0 --trials 1 --target 1e-30")
  row = plan_row(result.stdout, 1)
  expect row.cell("estimate") == "none seen" and row.cell("low") == "unknown"
  expect row.number("high") > 1e-30
  expect row.cell("target") == "unsure" and result.exit_code == 1
  expect result.stdout.contains("no loss was seen, but there is still a risk")
}

test "more plans widen each range, and leave its estimate alone" with scenarios {
  plan = "--width 10 --parity 2 --scrub-days never --trials 300 --target 1"
  alone = plan_row(run(plan).stdout, 1)
  among = plan_row(run("{plan} --rebuild-speed 100,200,300,400").stdout, 1)
  expect among.cells_before("low") == alone.cells_before("low")
  expect among.number("low") < alone.number("low") and among.number("high") > alone.number("high")
}

// Faults are so rare here that every forced trial counts. The odds are 8 * 1e-11 * 5 for any speed.
const every_trial_counts =
  "--width 8 --parity 0 --data-tb 128 --failure-percent 1e-9 --damage-rate 0 --scrub-days never"

// If all of 10 trials count, the lower end is the chance at which that would be just plausible.
test "a range is as wide as the confidence and the number of plans call for" with scenarios {
  confidence = each(1.0, 80.0, 95.0, 99.0, 99.999999)
  plans = each(1, 3, 50)
  speeds = List.filled_by(plans, at => "{100 + at}").join(",")
  options = "--rebuild-speed {speeds} --confidence {confidence} --trials 10 --target 1"
  report = run("{every_trial_counts} {options}").stdout
  expect report.contains("Confidence that all ranges hold: {confidence}%.")

  miss_chance_at_each_end = (1.0 - confidence / 100.0) / F64(2 * plans)
  low = 4e-10 * miss_chance_at_each_end.pow(0.1)
  for plan in 1..=plans {
    expect 0.99 * low < plan_row(report, plan).number("low") <= low
  }
}

test "every trial that's asked for is run" with scenarios {
  trials = each(7, 250_001)
  report = run("{every_trial_counts} --trials {trials} --target 1").stdout
  expect report.contains("Trials per plan: {trials.with_commas()}.")
  expect leading_cause(report, 1).cell("losses") == trials.with_commas()
}

test "each seed gives its own trials, and the same ones every time" with scenarios {
  var seen = Set<Text>()
  for seed in [0, 1, 2, -1, 1 + (1 << 32), Int.max_value()] {
    command = "--width 10 --parity 1,2 --scrub-days 30,never --target 1 --trials 2000 --seed {seed}"
    report = run(command).stdout
    expect report.contains("Seed: {seed}.") and run(command).stdout == report
    seen.add(cause_table(report))
  }

  expect seen.size == 6
}

fn main_cause(options: Str) -> Text {
  report = run("--width 8 --target 1 --trials 2000 {options}").stdout
  leading_cause(report, 1).cell("leading causes")
}

test "the leading cause follows the rates" with scenarios {
  expect main_cause("--parity 2 --damage-rate 0") == "2 drives down, then a drive fails"
  expect main_cause("--parity 1") == "hidden damage in 1 piece, then a drive fails"
  expect main_cause("--parity 1 --scrub-days 0.1") == "1 drive down, then a piece is damaged"
  expect main_cause("--parity 0") == "a piece is damaged"

  // Damage piles up in one stripe only if there are few stripes.
  expect main_cause("--parity 2 --piece-kb 16000000000")
    == "hidden damage in 2 pieces, then a piece is damaged"
}
