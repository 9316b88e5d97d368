// Made-up values that several modules' tests use.
import ./choice { Candidate }
import ./estimate { Estimate }
import ./history { Fault }
import ./odds { Odds }
import ./options { Options }
import ./pieces { Drive }
import ./plan { DriveType, Fleet, Money, Plan }

pub fn odds_of(chance: F64) -> Odds { Odds.read("{chance}") else panic("{chance} isn't a chance") }

// A lower end of 0 stands for one that's unknown, because no loss was seen.
pub fn estimate_of(low: F64, high: F64) -> Estimate {
  lower = if low > 0.0 { some(odds_of(low)) } else { none }
  Estimate { likely: lower, low: lower, high: odds_of(high), causes: [] }
}

// A target of 1e-6, and the default for everything that has one.
pub fn default_options() -> Options { Options { width: "", parity: "", target: odds_of(1e-6) } }

// Only the cost is made up. The drives, the shelves and the model are the plan's own.
pub fn fleet_costing(cost: Money, plan: Plan) -> Fleet {
  Fleet { ..Fleet.new(plan, default_options().site()), cost }
}

// A plan's cost, and the ends of its range.
pub type Offer = (Money, F64, F64)

// The plans have 2 parity pieces. To tell them apart, plan 1 has 1 data piece, plan 2 has 2, and so
// on.
pub fn candidates_of(offers: [Offer]) -> List<Candidate> {
  List.filled_by(offers.size, at => {
    (cost, low, high) = offers[at]
    drive = DriveType { failure_percent: 1.0, cost: 1.0 }
    plan = Plan { width: at + 3, parity: 2, drive, rebuild_speed: 50.0, scrub_days: none }
    Candidate { fleet: fleet_costing(cost, plan), estimate: estimate_of(low, high) }
  })
}

pub const damaged_stripe = 7

pub fn failure(time: F64, drive: Drive) -> Fault { Fault { time, kind: :failure, drive } }

pub fn damage(time: F64, drive: Drive) -> Fault {
  Fault { time, kind: :damage, drive, stripe: damaged_stripe }
}

pub fn shelf_failure(time: F64, shelf: u8) -> Fault { Fault { time, kind: :shelf_failure, shelf } }
