fn request_for(line: Str) -> Request {
  cli.parse<Options>("scrub-odds", "--target 1e-6 {line}".words().list()).request()
}

fn refusal(others: Str = "", width: Str = "8", parity: Str = "2") -> Text {
  line = "--width {width} --parity {parity} {others}"
  _ = request_for(line) catch InvalidOption(e) { return e.message }
  "accepted"
}

test "every combination is a plan, and each failure rate keeps its own price" {
  lists = "--failure-percent 1,2.5 --drive-cost 90,60 --rebuild-speed 50,200 --scrub-days 7,never"
  plans = request_for("--width 6,10,14 --parity 1,2 {lists}").plans
  expect plans.size == 3 * 2 * 2 * 2 * 2
  expect plans.all(plan => plans.count(other => other == plan) == 1)
  expect plans.all(plan => (plan.drive.failure_percent == 1.0) == (plan.drive.cost == 90.0))
  expect plans.last() == Plan {
    width: 14,
    parity: 2,
    drive: DriveType { failure_percent: 2.5, cost: 60.0 },
    rebuild_speed: 200.0,
    scrub_days: none,
  }
}

test "a layout with no room for data is set aside" {
  request = request_for("--width 2,8 --parity 1,2")
  expect request.plans.map(plan => (plan.width, plan.parity)) == [(2, 1), (8, 1), (8, 2)]
  expect request.impossible == [Layout { width: 2, parity: 2 }]
  expect refusal(width: "2") == "--parity has to be below --width, to leave room for data"
}

test "a bad list is refused" {
  expect refusal("--drive-cost 0", width: "256", parity: "0,255") == "accepted"
  expect refusal(width: each("0", "257", "8,", "8.5", "x"))
    == "--width takes whole numbers from 1 to 256, with commas between them"
  expect refusal(parity: each("-1", "256")).starts_with("--parity takes")
  expect refusal("--failure-percent {each("0", "nan")}").starts_with("--failure-percent takes")
  expect refusal("--rebuild-speed 1e31").starts_with("--rebuild-speed takes")
  expect refusal("--scrub-days 0").starts_with("--scrub-days takes")
  expect refusal("--drive-cost -1").starts_with("--drive-cost takes")
  expect refusal("--failure-percent 1,2")
    == "--drive-cost needs one price for each --failure-percent"
}

test "each of the site's options is passed on, above its default or below" {
  (scale, piece_kb) = each((0.001, 4), (5000.0, 65_536))
  sizes = "--data-tb {2.0 * scale} --drive-tb {3.0 * scale} --piece-kb {piece_kb}"
  prices = "--scrub-cost {4.0 * scale} --rebuild-cost {5.0 * scale}"
  line = "--width 8 --parity 2 --target 1 --damage-rate {6.0 * scale} --years {7.0 * scale} {sizes} {prices}"
  site = cli.parse<Options>("scrub-odds", line.words().list()).site()
  expect F64(site.data_tb.units) == 2000.0 * scale and F64(site.drive_tb.units) == 3000.0 * scale
  expect site.piece_kb == piece_kb
  expect site.scrub_cost == 4.0 * scale and site.rebuild_cost == 5.0 * scale
  expect site.damage_rate == 6.0 * scale and site.years == 7.0 * scale
}

test "each spread is a plan, in the order that it's given" {
  shelves = "--per-shelf 3,256,1 --shelf-percent 0.5 --shelf-cost 7"
  plans = request_for("--width 6,10 --parity 2 {shelves}").plans
  expect plans.map(plan => plan.width) == [6, 6, 6, 10, 10, 10]
  for at, plan in plans {
    per_shelf = [3, 256, 1][at % 3]
    expect plan.shelving == Shelving { per_shelf, failure_percent: 0.5, cost: 7.0 }
  }
}

fn missing_from(line: Str) -> Text { refusal(line).cut_text(" must be given too").0 }

test missing_from {
  ""                                 => "accepted"
  "--per-shelf 2 --shelf-percent 0 --shelf-cost 0" => "accepted"
  "--per-shelf 2"                    => "--shelf-percent and --shelf-cost"
  "--shelf-percent 0"                => "--per-shelf and --shelf-cost"
  "--shelf-cost 0"                   => "--per-shelf and --shelf-percent"
  "--per-shelf 2 --shelf-percent 0"  => "--shelf-cost"
  "--per-shelf 2 --shelf-cost 0"     => "--shelf-percent"
  "--shelf-percent 0 --shelf-cost 0" => "--per-shelf"
}

test "a bad spread is refused" {
  expect refusal("--shelf-percent 1 --shelf-cost 1 --per-shelf {each("0", "257", "2,", "2.5")}")
    == "--per-shelf takes whole numbers from 1 to 256, with commas between them"
}
