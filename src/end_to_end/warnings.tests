// Which warnings follow the recommendation. src/report.tests tries their rules at the limits.
import server/scenarios
import ../main { run }
import ./reading { conclusion }
import ./saved { saved }

const shelf_warning = "Under this plan, one shelf failure alone can lose data."

const rebuild_warning =
  "This plan relies on rebuilds to repair hidden damage. If yours don't, its risk is higher."

const scrub_warning =
  "This plan's scrubs have to read a drive faster than it's rebuilt. Check that your drives can."

fn after_cost(report: Str) -> Text { conclusion(report).lines()[2..].join("\n") }

test "the shelf warning goes by the fullest shelf, and not by --per-shelf" with scenarios {
  (parity, per_shelf, is_warned) =
    each((3, 4, true), (4, 4, false), (5, 9, false), (4, 9, true), (0, 1, true))
  shelves = "--per-shelf {per_shelf} --shelf-percent {each(0, 1)} --shelf-cost 0"
  result = run("--width 10 --parity {parity} {shelves} --trials 100 --target 1")
  expect result.exit_code == 0
  expect result.stdout.contains("one shelf failure alone") == is_warned
}

// The cheaper plan has 9.52e-2 from its shelves alone. The other has 2.55e-6, and no fatal shelf.
test "the shelf warning is only for the recommended plan" with scenarios {
  plans = "--width 20 --parity 3,6 --per-shelf 4 --shelf-percent 0.1 --shelf-cost 50 --trials 1000"
  (target, is_warned) = each((1.0, true), (1e-3, false), (1e-9, false))
  expect run("{plans} --target {target}").stdout.contains("one shelf failure alone") == is_warned
}

test "a pick that's never scrubbed is said to rely on rebuilds" with scenarios {
  plan = "--width 100 --parity 2 --failure-percent 5 --damage-rate 0.001 --scrub-days never"
  result = run("{plan} --target 0.02")
  expect after_cost(result.stdout) == rebuild_warning
  expect result == saved("warning-of-rebuilds.txt")
}

// Twenty drives that fail at 5% average one failure a year.
test "a pick that averages exactly one failure between scrubs gets no warning" with scenarios {
  plan = "--width 20 --parity 4 --failure-percent 5 --scrub-days 365.25"
  result = run("{plan} --target 1e-6 --durability --durability")
  expect not result.stdout.contains(rebuild_warning)
  expect result == saved("one-failure-between-scrubs.txt")
}

// The cheaper plan is never scrubbed, and has odds of 4.51e-6. The other has 4.10e-7.
test "only the recommended plan is said to rely on rebuilds" with scenarios {
  plans = "--width 20 --parity 3 --scrub-days 30,never --trials 1000"
  (target, is_warned) = each((1.0, true), (1e-6, false), (1e-9, false))
  expect run("{plans} --target {target}").stdout.contains("relies on rebuilds") == is_warned
}

test "a pick whose scrubs outpace its rebuilds is warned of" with scenarios {
  result = run("--width 20 --parity 3 --scrub-days 30,1,0.25 --target 3e-8")
  expect after_cost(result.stdout) == scrub_warning
  expect result == saved("warning-of-scrubs.txt")
}

// At 100 MB/s, 8.64 TB take exactly a day.
test "a scrub that takes just as long as a rebuild gets no warning" with scenarios {
  result = run("--width 20 --parity 3 --drive-tb 8.64 --scrub-days never,1 --target 1e-7")
  expect conclusion(result.stdout).contains("scrubbed every 1 day.")
  expect after_cost(result.stdout) == ""
  expect result == saved("scrub-as-long-as-a-rebuild.txt")
}

// A rebuild takes 1.85 days. The cheaper plan has odds of 4.10e-7, and the other has 3.32e-8.
test "only the recommended plan's scrubs are warned of" with scenarios {
  plans = "--width 20 --parity 3 --scrub-days 30,1 --trials 1000"
  (target, is_warned) = each((1.0, false), (1e-7, true), (1e-9, false))
  expect run("{plans} --target {target}").stdout.contains("faster than it's rebuilt") == is_warned
}

test "all three warnings come in order, after the durability" with scenarios {
  plan = "--width 40 --parity 4 --failure-percent 8 --rebuild-speed 1.5 --scrub-days 120"
  shelves = "--per-shelf 5 --shelf-percent 0.001 --shelf-cost 50"
  result = run("{plan} {shelves} --years 1 --trials 10000 --target 0.9 --durability")
  expect after_cost(result.stdout) == """
    By that figure, its durability over 1 year is 82.400000000%.
    {shelf_warning}
    {rebuild_warning}
    {scrub_warning}
    """
  expect result == saved("all-warnings.txt")
}
