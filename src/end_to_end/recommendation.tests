// The verdicts, the pick and the hints.
import server/scenarios
import ../main { run }
import ./reading { conclusion, plan_row }
import ./saved { saved }

// This goes by the printed table alone, as a reader would. So few trials leave some plans unsure.
test "the verdicts, the pick, the hints and the exit code all follow from the table"
    with scenarios {
  target = each(1.0, 1.4e-4, 5e-6, 2e-9, 1.6e-10, 1.4e-13, 1.3e-13, 1e-40)
  plans = "--width 6,10,20 --parity 1,2,3,4 --scrub-days 7,30,never"
  result = run("{plans} --trials 100 --target {target}")
  rows = List.filled_by(36, at => plan_row(result.stdout, at + 1))
  for row in rows {
    (low, high) = (row.number("low"), row.number("high"))
    expect row.cell("target")
      == if high <= target { "meets" } else if low > target { "misses" } else { "unsure" }
  }

  expect rows.map(row => row.number("cost/year")).is_sorted()
  pick = rows
    .filter(row => row.cell("target") == "meets")
    .min_by(row => (row.number("cost/year"), row.number("high")))
  expect result.exit_code == if pick is none { 1 } else { 0 }
  if pick is some(row) {
    expect result.stdout.contains("\nRecommended: plan {row.cell("plan")}, ")
    expect result.stdout.contains(
      "costs {row.cell("cost/year")} a year, and its odds of a loss are at most {row.cell("high")}."
    )
  } else {
    expect not result.stdout.contains("Recommended")
  }

  cost_to_beat = if pick is some(row) { row.number("cost/year") } else { F64.infinity() }
  for row in rows {
    is_cheaper = row.number("cost/year") < cost_to_beat
    expect result.stdout.contains("Plan {row.cell("plan")} may meet")
      == (is_cheaper and row.cell("target") == "unsure" and row.number("low") < target)
  }
}

test "the recommendation turns on the printed upper end, and not on the estimate" with scenarios {
  plan = "--width 10 --parity 2 --scrub-days never --trials 300"
  row = plan_row(run("{plan} --target 1").stdout, 1)
  expect row.number("estimate") < row.number("high")

  met = run("{plan} --target {row.cell("high")}")
  expect met.exit_code == 0 and met.stdout.contains("Recommended: plan 1")
  for target in [row.number("estimate"), row.number("high") * 0.99999] {
    unmet = run("{plan} --target {target}")
    expect unmet.exit_code == 1 and not unmet.stdout.contains("Recommended")
    expect unmet.stdout.ends_with(
      "Plan 1 may meet the target. More --trials would narrow its range.\n"
    )
  }
}

// As a float, either of the smaller targets would be rounded up to 5e-324.
test "a target that's too small for a float isn't loosened" with scenarios {
  plan = "--width 128 --parity 88 --trials 2000 --years 100"
  met = run("{plan} --target 5e-324")
  expect met.exit_code == 0 and met.stdout.ends_with("at most 4.39e-324.\n")
  for target in ["2.50e-324", "4.38e-324"] {
    unmet = run("{plan} --target {target}")
    expect unmet.exit_code == 1 and unmet.stdout.contains("against a target of {target}.")
  }
}

test "a target and odds that are both too small for a float are still compared" with scenarios {
  plan = "--width 101 --parity 100 --data-tb 16 --damage-rate 0 --scrub-days never --years 1"
  result = run("{plan} --trials 10000 --target 2.509e-400")
  expect result.stdout.contains("against a target of 2.50e-400.")
  expect plan_row(result.stdout, 1).cells_from("high").join(" ") == "1.94e-412 meets"
  expect result == saved("odds-too-small-for-a-float.txt")
}

// The odds are 8 * 1.001e-11 * 5, or 4.004e-10. So the upper end can't get below 4.01e-10.
test "more trials aren't suggested when no number of them would do" with scenarios {
  plan = "--width 8 --parity 0 --data-tb 128 --failure-percent 1.001e-9 --damage-rate 0"
  result = run("{plan} --scrub-days never --trials 10000 --target {each("4e-10", "4.009e-10")}")
  expect plan_row(result.stdout, 1).cells_from("low").join(" ") == "4.00e-10 4.01e-10 unsure"
  expect result.exit_code == 1 and not result.stdout.contains("More --trials")
  expect result == saved("lower-end-at-the-target.txt", exit_code: 1)
}

// Each plan has 80 drives of 16 TB. Of these four, only the slow one with rare scrubs misses.
fn recommendation(prices: Str) -> Text {
  plans = "--width 10 --parity 2 --rebuild-speed 100,1000 --scrub-days 3.6525,36.525"
  report = run("{plans} --target 1e-4 --trials 2000 {prices}").stdout
  (_, some(conclusion)) = report.cut_text("drives, rebuilt at ") else panic("none is recommended")
  conclusion.cut_text(" a year").0
}

test "the prices decide which plan is cheapest" with scenarios {
  // 80 * (60 + 100 * 16 * 0.01 + 100 * 0.02)
  expect recommendation("") == "100 MB/s and scrubbed every 3.6525 days.\nIt costs 6,240.00"

  // 80 * (60 + 10 * 16 * 0.5 + 1000 * 0.02)
  expect recommendation("--scrub-cost 0.5")
    == "1000 MB/s and scrubbed every 36.525 days.\nIt costs 12,800.00"

  // 80 * (60 + 10 * 16 * 0.01 + 1000 * 0.001)
  expect recommendation("--rebuild-cost 0.001")
    == "1000 MB/s and scrubbed every 36.525 days.\nIt costs 5,008.00"

  // 80 * (250.0001 + 100 * 16 * 0.01 + 100 * 0.02), to the nearest cent
  expect recommendation("--drive-cost 250.0001")
    == "100 MB/s and scrubbed every 3.6525 days.\nIt costs 21,440.01"
}

test "each type of drive has its own price, so a worse one can be the pick" with scenarios {
  drives = "--failure-percent 1,2.5 --drive-cost 90,60"
  result = run("--width 3,12 --parity 2,3 {drives} --target 1e-6 --trials 20000")
  expect plan_row(result.stdout, 4).cell("fail %") == "1"
  expect plan_row(result.stdout, 4).cell("target") == "meets"
  expect conclusion(result.stdout)
    .starts_with("Recommended: plan 2, 9 data + 3 parity on 2.5% drives")
  expect result == saved("two-types-of-drive.txt")
}
