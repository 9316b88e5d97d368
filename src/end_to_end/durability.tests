// What --durability adds to a report.
import server/scenarios { CommandResult }
import ../main { run }
import ./reading { conclusion, plan_row }
import ./saved { saved }

// A plan's upper end, and the durability beside it.
fn high_and_durability(report: Str, plan: Int) -> Text {
  row = plan_row(report, plan)
  "{row.cell("high")} {row.cell("durability")}"
}

test "durability is left out unless it's asked for" with scenarios {
  result = run("--width 20 --parity 3 --target 1e-6")
  expect not result.stdout.contains("durability")
  expect result == saved("durability-left-out.txt")
}

test "durability gets a column, and a line after the cost" with scenarios {
  result = run("--width 10,20 --parity 2,3 --target 1e-6 --durability")
  expect high_and_durability(result.stdout, 3) == "4.11e-7 99.999958900%"
  expect result.stdout.ends_with(
    "at most 4.11e-7.\nBy that figure, its durability over 5 years is 99.999958900%.\n"
  )

  expect result == saved("durability.txt")
}

test "plans that miss have a durability, but no line follows" with scenarios {
  result = run("--width 10 --parity 0,1 --failure-percent 8 --target 1e-6 --durability")
  expect high_and_durability(result.stdout, 1) == "1.00e0 0.000000000%"
  expect not conclusion(result.stdout).contains("durability")
  expect result == saved("durability-with-no-pick.txt", exit_code: 1)
}

test "a plan with no losses has a durability, and the line comes before the hints" with scenarios {
  plans = "--width 10,20 --parity 2 --scrub-days never --drive-tb 16 --data-tb 1100"
  result = run("{plans} --trials 1 --seed 2 --target 1e-2 --durability")
  expect plan_row(result.stdout, 1).cell("estimate") == "none seen"
  expect high_and_durability(result.stdout, 1) == "3.81e-2 96.190000000%"
  [_pick, _cost, durability, .., hint] =
    conclusion(result.stdout).lines() else panic("a line is missing")
  expect durability.starts_with("By that figure") and hint.starts_with("Plan 1 may meet")
  expect result == saved("durability-with-no-losses.txt")
}

test "the durability comes before the shelf warning" with scenarios {
  plans = "--width 6 --parity 2 --per-shelf 2,6 --shelf-percent 0.001 --shelf-cost 12.5"
  result = run("{plans} --years 1 --durability --target 1e-3")
  expect conclusion(result.stdout).lines()[2..].join("\n") == """
    By that figure, its durability over 1 year is 99.983000000%.
    Under this plan, one shelf failure alone can lose data.
    """
  expect result == saved("durability-with-shelves.txt")
}

test "a durability is rounded down, even where the figure above is nearer" with scenarios {
  result = run("--durability --width 12,14,16,20 --parity 4 --trials 300000 --target 1e-10")
  expect high_and_durability(result.stdout, 3) == "7.06e-11 99.999999992%"
  expect result == saved("durability-rounded-down.txt")
}

test "a plan that misses eleven nines isn't shown with them" with scenarios {
  result = run("--width 12 --parity 4 --data-tb 600 --target 1e-11 --durability")
  expect high_and_durability(result.stdout, 1) == "1.09e-11 99.999999998%"
  expect result == saved("durability-short-of-eleven-nines.txt", exit_code: 1)
}

test "the pick's durability is rounded down, and a far safer plan's stays below 100%"
    with scenarios {
  result = run("--width 16 --parity 4,6 --target 1e-10 --durability")
  expect result.stdout.ends_with(
    "at most 7.07e-11.\nBy that figure, its durability over 5 years is 99.999999992%.\n"
  )

  expect high_and_durability(result.stdout, 2) == "2.61e-18 99.999999999%"
  expect result == saved("durability-of-a-far-safer-plan.txt")
}

test "a durability of 100% is never shown, however small the odds are" with scenarios {
  layout = each("--width 20 --parity 5", "--width 256 --parity 255")
  report = run("{layout} --trials 100 --target 1e-12 --durability").stdout
  expect plan_row(report, 1).cell("durability") == "99.999999999%"
  expect report.ends_with("By that figure, its durability over 5 years is 99.999999999%.\n")
}

// The report's lines, less the line on durability and the table's last cell before `target`.
fn without_durability(report: Str) -> List<Text> {
  report.lines().filter(line => not line.starts_with("By that figure")).map(line => {
    (figures, last) = line.cut_last(' ')
    if last is some(verdict) and ["target", "meets", "unsure", "misses"].has(verdict) {
      "{figures.trim_end().cut_last(' ').0.trim_end()}  {verdict}"
    } else {
      "{line}"
    }
  })
}

test "asking for durability changes nothing else" with scenarios {
  shelves = each("", " --per-shelf 1,4 --shelf-percent 0.1 --shelf-cost 50")
  plans = "--width 6,20 --parity 0,2,6 --scrub-days 30,never{shelves}"
  command = "{plans} --trials {each(1, 100)} --target {each(1.0, 1e-2, 1e-12, 1e-40)}"
  (plain, asked) = (run(command), run("{command} --durability"))
  expect asked.exit_code == plain.exit_code and asked.stderr == ""
  expect without_durability(asked.stdout).join("\n") == plain.stdout.trim_end()
}

test "--durability takes no value" with scenarios {
  option = each("--durability 11", "--durability=11")
  result = run("--width 20 --parity 3 --target 1e-6 {option}")
  expect result.exit_code == 2 and result.stdout == ""
}

test "--durability may be repeated, since it has no value to drop" with scenarios {
  command = "--width 20 --parity 3 --target 1e-6 --trials 100 --durability"
  expect run("{command} --durability") == CommandResult { stdout: run(command).stdout }
}

test "--help lists --durability" with scenarios {
  expect run("--help").stdout.contains("\n  --durability  ")
}
