const site = Site {
  data_tb: 1000,
  drive_tb: 18,
  piece_kb: 500,
  damage_rate: 0.25,
  years: 5.0,
  scrub_cost: 0.01,
  rebuild_cost: 0.02,
}

const plan = Plan {
  width: 10,
  parity: 2,
  drive: DriveType { failure_percent: 2.0, cost: 60.0 },
  rebuild_speed: 100.0,
  scrub_days: 36.525,
}

test "a plan's units become the model's" {
  model = Fleet.new(plan, site).model
  expect model.width == 10 and model.parity == 2 and model.stripes == 36_000_000
  expect model.failure_rate == 0.02 and model.damage_rate == 0.25 and model.years == 5.0
  expect (model.rebuild_time * 365.25 * 24.0).is_near(50.0, 1e-9)
  expect model.scrub_interval.is_near(0.1, 1e-12)
}

test "a plan pays for drives, scrubs and rebuild speed" {
  // Each drive costs 60, plus 1.80 to reread 18 TB ten times, plus 2 for 100 MB/s.
  fleet = Fleet.new(plan, site)
  expect fleet.groups == 7 and fleet.drives == 70 and fleet.cost == 4466.00

  unscrubbed = Fleet.new(Plan { ..plan, scrub_days: none }, site)
  expect unscrubbed.cost == 4340.00 and unscrubbed.model.scrub_interval == F64.infinity()
}

test "data that just fills its groups gets no more" {
  expect Fleet.new(plan, Site { ..site, data_tb: 16.8, drive_tb: 0.7 }).groups == 3
  expect Fleet.new(plan, Site { ..site, data_tb: 16.801, drive_tb: 0.7 }).groups == 4
}

test "what can't be counted or timed is refused" {
  expect Fleet.new(plan, Site { ..site, data_tb: 9e15, drive_tb: 0.001 }) fails :too_many_drives
  expect Fleet.new(plan, Site { ..site, drive_tb: 1e10 }) fails :too_many_stripes
  expect Fleet.new(plan, Site { ..site, scrub_cost: 1e20 }) fails :too_costly
  expect Fleet.new(Plan { ..plan, rebuild_speed: 1e9 }, site) fails :rebuild_too_fast
  expect Fleet.new(Plan { ..plan, scrub_days: 1e-6 }, site) fails :scrub_too_often
  expect Fleet.new(plan, Site { ..site, damage_rate: 1e8 }) fails :too_many_faults
}

test "the limits on the clock are at a billion steps" {
  // A rebuild at 100 MB/s takes 180,000 s, and five years are 157,788,000 s.
  expect Fleet.new(Plan { ..plan, rebuild_speed: 1.14e8 }, site) succeeds
  expect Fleet.new(Plan { ..plan, rebuild_speed: 1.15e8 }, site) fails :rebuild_too_fast
  expect Fleet.new(Plan { ..plan, scrub_days: 1.83e-6 }, site) succeeds
  expect Fleet.new(Plan { ..plan, scrub_days: 1.82e-6 }, site) fails :scrub_too_often
  expect Fleet.new(plan, Site { ..site, damage_rate: 1.99e7 }) succeeds
  expect Fleet.new(plan, Site { ..site, damage_rate: 2.01e7 }) fails :too_many_faults
}

test "a drive's last piece counts even if it's short" {
  (piece_kb, stripes) = each((1, 1_000_000), (300_000, 4), (1_000_000, 1), (2_000_000, 1))
  expect Fleet.new(plan, Site { ..site, drive_tb: 0.001, piece_kb }).model.stripes == stripes
}

fn shelved(per_shelf: Int, failure_percent: F64 = 0.5, cost: F64 = 12.5) -> Fleet {
  Fleet.new(Plan { ..plan, shelving: Shelving { per_shelf, failure_percent, cost } }, site)
}

fn spread(per_shelf: Int) -> Text {
  model = shelved(per_shelf).model
  List.filled_by(model.shelves, shelf => "{model.shelf_size(shelf)}").join(" ")
}

test spread {
  1   => "1 1 1 1 1 1 1 1 1 1"
  3   => "3 3 2 2"
  4   => "4 3 3"
  9   => "5 5"
  10  => "10"
  256 => "10"
}

test "each group has its own shelves, and pays for all of them" {
  // The drives cost 4,466, and each shelf adds 12.50.
  fleet = shelved(4)
  expect fleet.shelves() == 7 * 3 and fleet.cost == 4728.50
  expect fleet.model.shelf_rate == 0.005
  expect shelved(4, cost: 1e20) fails :too_costly
}

// The group has 3 shelves for 5 years.
test "a shelf failure is one fault toward the limit, however many drives it takes" {
  expect shelved(4, 6.66e9) succeeds
  expect shelved(4, 6.67e9) fails :too_many_faults
}
