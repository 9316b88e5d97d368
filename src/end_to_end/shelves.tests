// What shelves do to the costs, the odds and the causes.
import server/scenarios
import ../main { run }
import ./reading { cause_table, conclusion, leading_cause, plan_row }
import ./saved { saved }

test "shelves that never fail only add to the cost" with scenarios {
  plans = "--width 20 --parity 2,3 --per-shelf 1,3 --shelf-percent 0 --shelf-cost 50"
  result = run("{plans} --data-tb 20000 --target 1e-5")
  (by_threes, by_ones) = (plan_row(result.stdout, 2), plan_row(result.stdout, 4))
  expect by_threes.cell("shelves") == "518" and by_ones.cell("shelves") == "1,480"
  expect (by_ones.number("cost/year") - by_threes.number("cost/year")).is_near(962.0 * 50.0, 0.001)
  expect by_ones.cells_from("estimate") == by_threes.cells_from("estimate")
  expect result == saved("shelves-that-never-fail.txt")
}

test "at a shelf rate of 0, a seed gives exactly the losses that it gives without shelves"
    with scenarios {
  // Parity 0 is run with natural trials, and the others with forced ones.
  plans =
    "--width 10 --parity 0,1,3 --scrub-days 30,never --trials 3000 --seed {each(1, 9)} --target 1"
  shelves = "--per-shelf {each(1, 4, 256)} --shelf-percent 0 --shelf-cost 0"
  (plain, shelved) = (run(plans).stdout, run("{plans} {shelves}").stdout)
  expect cause_table(shelved) == cause_table(plain)
  for plan in 1..=6 {
    expect plan_row(shelved, plan).cells_from("estimate")
      == plan_row(plain, plan).cells_from("estimate")
  }
}

test "equally costly spreads keep their order, and a fatal shelf is warned of" with scenarios {
  plans = "--width 6 --parity 2 --per-shelf 2,256,6 --shelf-percent 0 --shelf-cost 12.5"
  result = run("{plans} --target 1e-3")
  (first, second) = (plan_row(result.stdout, 1), plan_row(result.stdout, 2))
  expect first.cell("cost/year") == second.cell("cost/year")
  expect first.cell("per shelf") == "256" and second.cell("per shelf") == "6"
  expect conclusion(result.stdout).ends_with("one shelf failure alone can lose data.\n")
  expect result == saved("equally-costly-spreads.txt")
}

// Drives hardly ever fail by themselves here, there's no damage, and no rebuild ever ends.
const only_shelves_fail =
  "--shelf-percent 1000 --failure-percent 0.000001 --damage-rate 0 --rebuild-speed 0.01"

test "one shelf can lose the data by itself" with scenarios {
  plans = "--width 10 --parity 2 --per-shelf 4 --shelf-cost 50"
  result = run("{plans} {only_shelves_fail} --trials 200 --target 1e-6")
  expect leading_cause(result.stdout, 1).cell("leading causes") == "a shelf fails"
  expect result == saved("loss-to-one-shelf.txt", exit_code: 1)
}

test "a second shelf can fail during the first one's rebuilds" with scenarios {
  plans = "--width 4 --parity 2 --per-shelf 2 --shelf-cost 0"
  result = run("{plans} {only_shelves_fail} --trials 200 --target 1e-6")
  expect leading_cause(result.stdout, 1).cell("leading causes")
    == "2 drives down after a shelf failure, then a shelf fails"
  expect result == saved("loss-to-a-second-shelf.txt", exit_code: 1)
}

test "a shelf failure can uncover hidden damage" with scenarios {
  plans = "--width 4 --parity 2 --per-shelf 2 --shelf-percent 1000 --shelf-cost 50"
  rates = "--failure-percent 0.000001 --damage-rate 500000 --piece-kb 1 --scrub-days never"
  result = run("{plans} {rates} --trials 10 --target 1e-6")
  expect leading_cause(result.stdout, 1).cell("leading causes")
    == "hidden damage in 1 piece, then a shelf fails"
  expect result == saved("loss-to-a-shelf-and-damage.txt", exit_code: 1)
}

// The shelves hold 4, 3 and 3 drives in plan 1, and 3, 3, 2 and 2 in plan 2.
test "with uneven shelves, the fullest one sets the leading cause" with scenarios {
  shelves = "--per-shelf 3,4 --shelf-percent 0.1 --shelf-cost 50"
  result = run("--width 10 --parity 4 {shelves} --piece-kb 4 --target 1e-5")
  expect leading_cause(result.stdout, 1).cell("leading causes")
    == "hidden damage in 1 piece, then a shelf fails"
  expect leading_cause(result.stdout, 2).cell("leading causes")
    == "3 drives down after a shelf failure, then a shelf fails"
  expect result == saved("uneven-shelves.txt")
}

// The owner worked these out, to about 2%.
test "rare losses with shelves get the odds that were worked out by hand" with scenarios {
  (parity, odds) =
    each((3, [4.97e-7, 4.83e-5, 9.14e-3, 9.52e-2]), (6, [1.83e-17, 1.44e-11, 2.27e-7, 2.55e-6]))
  shelves = "--per-shelf 1,2,3,4 --shelf-percent 0.1 --shelf-cost 0"
  report = run("--width 20 --parity {parity} {shelves} --target 1").stdout
  for at, expected in odds {
    row = plan_row(report, at + 1)
    expect row.cell("per shelf") == "{at + 1}"
    expect 0.98 * expected < row.number("low") and row.number("high") < 1.02 * expected
  }
}
