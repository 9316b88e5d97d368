// scrub-odds --width LIST --parity LIST --target ODDS [options]
//
// Exits with 0 if a plan is recommended, 1 if none meets the target, 2 for a bad command line and 3
// if the report couldn't be written.
import cli
import io
import system
import ./choice { Candidate }
import ./estimate
import ./odds { Odds }
import ./options { InvalidOption, Options }
import ./plan { Fleet, Plan, Problem }
import ./report { Report }

fn compare_plans(options: Options) -> Report {
  request = options.request()
  candidates = estimate_all(request.plans, options)
  target = Odds.truncated(options.target)
  Report { options, target, candidates, impossible: request.impossible }
}

// Returns the plans in order of cost. A plan that's refused is found before any trial is run.
fn estimate_all(plans: [Plan], options: Options) -> List<Candidate> {
  claim before estimate.estimate(_, _, sampling) {
    identical(sampling, options.sampling(plans.size))
  }

  fleets = plans.map(plan => Fleet.new(plan, options.site())).sorted_by(fleet => fleet.cost)
  sampling = options.sampling(plans.size)
  fleets.map(fleet => Candidate {
    fleet,
    estimate: estimate.estimate(fleet.model, fleet.groups, sampling),
  })
}

fn complain(exit_code: u8, message: Str) -> u8 {
  io.report(exit_code, "scrub-odds: {system.unquoted_line(message)}")
}

fn main() -> u8 {
  options = cli.read<Options>("scrub-odds") catch e { return cli.report(e) }
  report = compare_plans(options) catch e {
    return match e {
      InvalidOption(invalid) => complain(2, invalid.message)
      Problem(problem) => complain(2, problem.message)
    }
  }

  io.with_stdout(add => add(report.text())) catch e {
    return complain(3, "the report is incomplete: {e.text()}")
  }

  if report.recommended() is none { 1 } else { 0 }
}
