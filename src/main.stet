// scrub-odds --width LIST --parity LIST --target ODDS [options]
//
// Exits with 0 if a plan is recommended, 1 if none meets the target, 2 for a bad command line and 3
// if the report or the help couldn't be written.
import cli
import io
import system
import tasks
import ./choice { Candidate }
import ./estimate
import ./options { InvalidOption, Options }
import ./plan { Fleet, Plan, Problem }
import ./report { Report }

fn compare_plans(options: Options) -> Report {
  // The report is about the target and all of the plans that were asked for.
  claim if succeeds {
    identical(result.options, options)
      and identical(result.candidates, estimate_all(options.request().plans, options))
  }

  request = options.request()
  candidates = estimate_all(request.plans, options)
  Report { options, candidates, impossible: request.impossible }
}

// Returns the plans in order of cost. A plan that's refused is found before any trial is run.
fn estimate_all(plans: [Plan], options: Options) -> List<Candidate> {
  claim before estimate.estimate(_, _, sampling) {
    identical(sampling, options.sampling(plans.size))
  }

  // No plan is dropped or made up, and each is judged by its own fleet's odds.
  claim if succeeds {
    result.size == plans.size and every plan in plans {
      any candidate in result { identical(candidate.fleet.plan, plan) }
    }
  }

  claim if succeeds {
    every candidate in result {
      identical(candidate.fleet, Fleet.new(candidate.fleet.plan, options.site()))
    }
  }

  claim if succeeds {
    every candidate in result {
      identical(
        candidate.estimate,
        estimate.estimate(
          candidate.fleet.model,
          candidate.fleet.groups,
          options.sampling(plans.size),
        ),
      )
    }
  }

  fleets = plans.map(plan => Fleet.new(plan, options.site())).sorted_by(fleet => fleet.cost)
  sampling = options.sampling(plans.size)
  fleets.map(fleet => Candidate {
    fleet,
    estimate: estimate.estimate(fleet.model, fleet.groups, sampling),
  })
}

// Turning --durability on or off changes no estimate, range or cause, and doesn't change the pick.
pub proof fn durability_changes_no_result(options: Options, durability: Bool) {
  claim if compare_plans(options) returns report {
    other = compare_plans(Options { ..options, durability })
    identical(other.candidates, report.candidates) and other.recommended() == report.recommended()
  }
}

fn complain(exit_code: u8, message: Str) -> u8 {
  io.report(exit_code, "scrub-odds: {system.unquoted_line(message)}")
}

fn help_text(request: cli.Error) -> Text {
  request.help.map(line => "{line.unquoted()}\n").join("")
}

fn print_help(request: cli.Error) -> u8 {
  io.with_stdout(add => add(help_text(request))) catch e {
    return complain(3, "the help is incomplete: {e.text()}")
  }

  0
}

fn main() -> u8 {
  // A script can trust the exit code. It's 0 or 1 only if the whole report was printed, and then
  // it's 0 exactly when a plan in that report meets the target. The one other way to 0 is to ask
  // for the help, and have all of it printed.
  claim result > 1
    or any compare_plans(_) returned report {
      io.printed() == report.text().bytes and (result == 0) == report.has_safe_plan()
    }
    or any cli.read<Options>(_, _, _, _, _) failed request {
      request.reason is :help and io.printed() == help_text(request).bytes and result == 0
    }

  // Nothing ends the program early, with a code that these claims don't cover.
  claim tasks.Exit.quit never called

  claim result <= 1
    or cli.read<Options> failed _
    or compare_plans failed _
    or io.with_stdout failed _
  claim before compare_plans(compared) {
    any cli.read<Options>(_, _, _, _, _) returned options { identical(compared, options) }
  }

  options = cli.read<Options>("scrub-odds", reject_repeats: true, prints_help: false) catch e {
    return if e.reason is :help { print_help(e) } else { cli.report(e) }
  }

  report = compare_plans(options) catch e {
    return match e {
      InvalidOption(invalid) => complain(2, invalid.message)
      Problem(problem) => complain(2, problem.message)
    }
  }

  io.with_stdout(add => add(report.text())) catch e {
    return complain(3, "the report is incomplete: {e.text()}")
  }

  if report.recommended() is none { 1 } else { 0 }
}
