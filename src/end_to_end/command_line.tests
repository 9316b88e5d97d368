// The commands that are refused, and the help.
import server/scenarios { CommandResult }
import ../main { run }

fn refused_as_repeated(option: Str) -> CommandResult {
  CommandResult { exit_code: 2, stderr: "scrub-odds: {option} was given twice (see --help)\n" }
}

test "a bad command line exits with 2, and prints no report" with scenarios {
  (name, value) = each(
    ("--target", "0"),
    ("--target", "1.5"),
    ("--parity", "8"),
    ("--trials", "0"),
    ("--confidence", "0.95"),
    ("--confidence", "100"),
    ("--years", "0"),
    ("--damage-rate", "-1"),
    ("--drive-tb", "0"),
    ("--piece-kb", "0"),
  )

  others = ["--width 8", "--parity 2", "--target 1e-6"].filter(other => not other.starts_with(name))
  result = run("{others.join(" ")} {name} {value}")
  expect result.exit_code == 2
    and result.stdout == ""
    and result.stderr.starts_with("scrub-odds: {name}")
    and result != refused_as_repeated(name)
}

test "bad shelf options exit with 2, and say what's wrong" with scenarios {
  (options, named) = each(
    ("--shelf-percent 0.1 --shelf-cost 50", "--per-shelf"),
    ("--per-shelf 2,0 --shelf-percent 0.1 --shelf-cost 50", "--per-shelf"),
    ("--per-shelf 2 --shelf-percent 3e9 --shelf-cost 50", "billion"),
    ("--per-shelf 2 --shelf-percent -1 --shelf-cost 50", "--shelf-percent"),
    ("--per-shelf 2 --shelf-percent 1e-31 --shelf-cost 50", "--shelf-percent"),
    ("--per-shelf 2 --shelf-percent 0.1 --shelf-cost 1e31", "--shelf-cost"),
  )

  result = run("--width 20 --parity 3 {options} --target 1e-6")
  expect result.exit_code == 2 and result.stdout == "" and result.stderr.contains(named)
}

test "a run is refused if none of its layouts has room for data" with scenarios {
  stderr = "scrub-odds: --parity has to be below --width, to leave room for data\n"
  expect run("--width 2,3 --parity 3,4 --target 1e-6") == CommandResult { exit_code: 2, stderr }
}

test "the default price doesn't stand for several types of drive" with scenarios {
  stderr = "scrub-odds: --drive-cost needs one price for each --failure-percent\n"
  expect run("--width 10 --parity 3 --failure-percent 1,2.5 --target 1e-6")
    == CommandResult { exit_code: 2, stderr }
}

test "one plan that can't be simulated stops the whole run" with scenarios {
  stderr = "scrub-odds: a rebuild has to take at least a billionth of --years\n"
  expect run("--width 8 --parity 2 --target 1e-6 --rebuild-speed 100,1e9")
    == CommandResult { exit_code: 2, stderr }
}

test "a repeated option is refused, and named" with scenarios {
  expect run("--width 10 --parity 3 --parity 4 --target 1e-6") == refused_as_repeated("--parity")
  expect run("--target 1e-9 --width 10 --parity 3 --target 1e-6") == refused_as_repeated("--target")
}

// The options come from the help, so that any which are added later are tried too.
test "every option that takes a value is refused if it's repeated, even with the same value"
    with scenarios {
  var options = List<Text>()
  for line in run("--help").stdout.lines() {
    usage = line.trim().cut_text("  ").0
    if usage.starts_with("--") and usage.cut(' ') is (name, some(_)) { options.push(name) }
  }

  expect options.size >= 20
  command = options.map(name => "{name} {if name == "--width" { 2 } else { 1 }}").join(" ")
  expect run(command).exit_code == 0
  for name in options {
    expect run("{command} {name} 1") == refused_as_repeated(name)
    expect run("{name}=1 {command}") == refused_as_repeated(name)
  }
}

test "the whole help" with scenarios {
  expected = """
    usage: scrub-odds [options]
    Estimates the odds of losing data under each plan, and recommends the cheapest that meets a
    target. A LIST has commas between its values, and every combination of them is a plan.
      --width LIST            pieces in a stripe, counting parity (required)
      --parity LIST           parity pieces in a stripe (required)
      --target ODDS           the highest acceptable odds of any loss within --years (required)
      --failure-percent LIST  failures a year for every 100 drives, for each type of drive (1.5 by default)
      --drive-cost LIST       a drive's price for a year, for each type of drive (60 by default)
      --rebuild-speed LIST    MB/s at which a failed drive is rebuilt (100 by default)
      --scrub-days LIST       days between rereads of every block, or never (30 by default)
      --per-shelf LIST        the most drives on a shelf; give all three shelf options or none
      --shelf-percent N       failures a year for every 100 shelves
      --shelf-cost N          a shelf's price for a year
      --damage-rate N         pieces with new hidden damage, for each drive in a year (0.1 by default)
      --years N               how long the data has to last (5 by default)
      --data-tb N             the data to store, without parity (1000.000 by default)
      --drive-tb N            the size of a drive (16.000 by default)
      --piece-kb N            the size of a piece (256 by default)
      --scrub-cost N          the price of rereading a TB (0.01 by default)
      --rebuild-cost N        a year's price of 1 MB/s of rebuild speed, for each drive (0.02 by default)
      --trials N              simulated lives for each plan (at least 1) (100000 by default)
      --confidence PERCENT    how sure it is that every plan's range holds (95 by default)
      --seed N                chooses the random numbers (1 by default)
      --durability            also show each plan's chance of losing nothing, as a percentage
      -h, --help

    """
  expect run(each("--help", "-h", "--width 8 --help")) == CommandResult { stdout: expected }
}
