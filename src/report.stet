// The report that's printed. Plans are numbered from 1, in the order of `candidates`.
import unicode { Align }
import ./choice { Candidate }
import ./durability { durability }
import ./history { Cause }
import ./options { Layout, Options }
import ./plan { Plan, Shelving }

const causes_shown = 3

const no_recommendation =
  "No plan is recommended, since none has an upper end that meets the target.\n"

const shelf_warning = "Under this plan, one shelf failure alone can lose data.\n"

const rebuild_warning =
  "This plan relies on rebuilds to repair hidden damage. If yours don't, its risk is higher.\n"

const scrub_warning =
  "This plan's scrubs have to read a drive faster than it's rebuilt. Check that your drives can.\n"

pub data Report { options: Options, candidates: List<Candidate>, impossible: List<Layout> }

pub fn Report.recommended(self) -> Int? { choice.recommend(@candidates, @options.target) }

pub spec fn Report.has_safe_plan(self) -> Bool {
  any candidate in @candidates { choice.is_safe(candidate.estimate, @options.target) }
}

pub fn Report.text(self) -> Text {
  claim result.ends_with(@conclusion())

  [@heading(), @plan_table(), @cause_table(), @conclusion()].join("\n")
}

// Either no plan has shelves, or all have ones that fail at the same rate, so the first plan will
// do.
fn Report.shelving(self) -> Shelving? { @candidates[0].fleet.plan.shelving }

fn Report.heading(self) -> Text {
  data_tb = @options.data_tb.text().without_trailing_zeros()
  drive_tb = @options.drive_tb.text().without_trailing_zeros()
  damage = quantity(@options.damage_rate, "piece")
  var text = """
    Odds of losing any of {data_tb} TB within {quantity(@options.years, "year")}, against a target of {@options.target}.
    A drive holds {drive_tb} TB in pieces of {@options.piece_kb} KB. Hidden damage spoils {damage} a year on each.

    """
  if @shelving() is some(shelving) {
    text.add("Shelves fail at {shelving.failure_percent}% a year, with all of their drives.\n")
  }

  text.add("Trials per plan: {@options.trials.with_commas()}. Seed: {@options.seed}. ")
  text.add("Confidence that all ranges hold: {@options.confidence}%.\n")
  for layout in @impossible {
    text.add("Left out: width {layout.width} with parity {layout.parity} has no room for data.\n")
  }

  text
}

// The table of plans has these columns, in this order.
table Column | title: Str {
  plan       | "plan"
  width      | "width"
  parity     | "parity"
  per_shelf  | "per shelf"
  failures   | "fail %"
  speed      | "MB/s"
  scrubs     | "scrub days"
  drives     | "drives"
  shelves    | "shelves"
  cost       | "cost/year"
  estimate   | "estimate"
  low        | "low"
  high       | "high"
  durability | "durability"
  verdict    | "target"
}

fn Report.plan_table(self) -> Text {
  columns = Column.all.filter(column => @shows(column))
  var rows: List<List<Text>> = [columns.map(column => "{column.title}")]
  for at in 0..@candidates.size { rows.push(columns.map(column => @cell(at, column))) }
  unicode.format_table(rows, List.filled(columns.size - 1, Align.right))
}

fn Report.shows(self, column: Column) -> Bool {
  match column {
    :per_shelf | :shelves => @shelving() is not none
    :durability => @options.durability
    else => true
  }
}

fn Report.cell(self, at: Int, column: Column) -> Text {
  Candidate { fleet, estimate } = @candidates[at]
  match column {
    :plan => "{at + 1}"
    :width => "{fleet.plan.width}"
    :parity => "{fleet.plan.parity}"
    :per_shelf =>
      "{fleet.plan.shelving?.per_shelf else panic("every plan has shelves if one does")}"
    :failures => "{fleet.plan.drive.failure_percent}"
    :speed => "{fleet.plan.rebuild_speed}"
    :scrubs => if fleet.plan.scrub_days is some(days) { "{days}" } else { "never" }
    :drives => fleet.drives.with_commas()
    :shelves => fleet.shelves().with_commas()
    :cost => fleet.cost.text().with_commas()
    :estimate => if estimate.likely is some(odds) { "{odds}" } else { "none seen" }
    :low => if estimate.low is some(odds) { "{odds}" } else { "unknown" }
    :high => "{estimate.high}"
    :durability => "{durability(estimate.high)}%"
    :verdict => choice.verdict(estimate, @options.target).name
  }
}

// Every trial has the same weight, so a cause's share of the losses is its share of the risk.
fn Report.cause_table(self) -> Text {
  var rows: List<List<Text>> = [["plan", "losses", "share", "leading causes"]]
  for at, candidate in @candidates {
    total = candidate.estimate.losses()
    if total == 0 {
      rows.push(["{at + 1}", "0", "", "no loss was seen, but there is still a risk"])
    }

    for rank, count in candidate.estimate.causes.first_items(causes_shown) {
      percent = 100.0 * F64(count.losses) / F64(total)
      if rank > 0 and percent < 1.0 { break }
      rows.push([
        if rank == 0 { "{at + 1}" } else { "" },
        count.losses.with_commas(),
        "{percent.to_fixed(1)}%",
        describe_cause(count.cause),
      ])
    }
  }

  unicode.format_table(rows, List.filled(3, Align.right))
}

fn describe_cause(cause: Cause) -> Text {
  var before = List<Text>()
  if cause.missing > 0 {
    down = if cause.is_after_shelf { "down after a shelf failure" } else { "down" }
    before.push("{cause.missing.with_noun("drive", "drives")} {down}")
  }

  if cause.damaged > 0 {
    before.push("hidden damage in {cause.damaged.with_noun("piece", "pieces")}")
  }

  last = match cause.last {
    :failure => "a drive fails"
    :damage => "a piece is damaged"
    :shelf_failure => "a shelf fails"
  }

  if before.is_empty() { last } else { "{before.join(" and ")}, then {last}" }
}

fn Report.conclusion(self) -> Text {
  // All that comes before the hints is about the plan that was picked.
  claim if choice.recommend(@candidates, @options.target) is some(at) {
    pick = @candidates[at]
    result == "{recommendation(at + 1, pick)}{@durability_line(pick)}{@warnings(pick)}{@hints()}"
  } else {
    result.starts_with("No plan is recommended") and result == "{no_recommendation}{@hints()}"
  }

  at = @recommended() else return "{no_recommendation}{@hints()}"
  pick = @candidates[at]
  "{recommendation(at + 1, pick)}{@durability_line(pick)}{@warnings(pick)}{@hints()}"
}

fn recommendation(number: Int, pick: Candidate) -> Text {
  // The layout, cost and odds that are printed are all the pick's own.
  claim result.starts_with("Recommended: plan {number}, {describe_plan(pick.fleet.plan)}.\n")
  claim result.ends_with(
    "It costs {pick.fleet.cost.text().with_commas()} a year, and its odds of a loss are at most {pick.estimate.high}.\n"
  )

  Candidate { fleet, estimate } = pick
  """
    Recommended: plan {number}, {describe_plan(fleet.plan)}.
    It costs {fleet.cost.text().with_commas()} a year, and its odds of a loss are at most {estimate.high}.

    """
}

fn Report.durability_line(self, pick: Candidate) -> Text {
  // It's there only if it was asked for, and it goes by the upper end.
  claim if @options.durability {
    result.ends_with(" is {durability(pick.estimate.high)}%.\n")
  } else {
    result == ""
  }

  if not @options.durability { return "" }
  percent = durability(pick.estimate.high)
  "By that figure, its durability over {quantity(@options.years, "year")} is {percent}%.\n"
}

fn Report.warnings(self, pick: Candidate) -> Text {
  // Each is there exactly when its rule holds, in this order, and nothing else is.
  claim result.bytes
    == line_if(pick.fleet.has_fatal_shelf(), shelf_warning)
      + line_if(pick.fleet.plan.relies_on_rebuilds(@options.site()), rebuild_warning)
      + line_if(pick.fleet.plan.scrubs_outpace_rebuilds(@options.site()), scrub_warning)

  var text = ""
  if pick.fleet.has_fatal_shelf() { text.add(shelf_warning) }
  if pick.fleet.plan.relies_on_rebuilds(@options.site()) { text.add(rebuild_warning) }
  if pick.fleet.plan.scrubs_outpace_rebuilds(@options.site()) { text.add(scrub_warning) }
  text
}

spec fn line_if(applies: Bool, line: Str) -> [u8] {
  if applies { line.bytes } else { [] }
}

fn Report.hints(self) -> Text {
  choice.worth_more_trials(@candidates, @options.target)
    .map(at => "Plan {at + 1} may meet the target. More --trials would narrow its range.\n")
    .join("")
}

fn describe_plan(plan: Plan) -> Text {
  layout = "{plan.width - plan.parity} data + {plan.parity} parity"
  spread = if plan.shelving is some(shelving) {
    ", at most {shelving.per_shelf} to a shelf"
  } else {
    ""
  }

  drives = "{plan.drive.failure_percent}% drives{spread}, rebuilt at {plan.rebuild_speed} MB/s"
  days = plan.scrub_days else return "{layout} on {drives} and never scrubbed"
  "{layout} on {drives} and scrubbed every {quantity(days, "day")}"
}

fn quantity(amount: F64, unit: Str) -> Text {
  if amount == 1.0 { "1 {unit}" } else { "{amount} {unit}s" }
}
