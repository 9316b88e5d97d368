// Importance sampling: every trial is forced to have enough faults for a loss.
//
// Call some faults a *chain* if they're on different drives, their damage is all in one stripe, and
// they're close enough together to overlap: each failure within a rebuild's time of the last fault,
// and all damage since the last scrub. They also have to hit just enough drives, where a shelf
// failure hits all of its own. That's parity + 1, except that a chain of nothing but shelves may
// pass that with its last one. A group's first loss can always be blamed on exactly one chain, and
// the blame module says which. So, since faults are independent,
//
//     odds of a loss = expected number of chains * chance that a given chain is the one to blame
//
// The first factor has a formula, and is the weight of every trial. The trials measure the second,
// by drawing a chain and playing it among natural faults. One weight for all means that no rare,
// heavy trial can be lurking unseen, so a plain count of losses gives a sound confidence interval.
import random { Rng }
import ./history { Fault, FaultKind }
import ./model { Model }
import ./pieces { Pieces }

// Stripes are interchangeable, so a chain always uses this one. So are shelves of the same size, so
// it takes fuller shelves from the group's start and the others from its end.
pub const forced_stripe = 0

// The sorts of fault in a chain. A group's shelves come in at most two sizes.
table Link     | kind: FaultKind {
  failure      | :failure
  damage       | :damage
  fuller_shelf | :shelf_failure
  other_shelf  | :shelf_failure
}

// What a chain is made of: how many faults of each sort come before its last, and what that is.
pub type Pattern {
  pub readonly earlier_failures: Int,
  earlier_damage: Int,
  earlier_fuller_shelves: Int,
  earlier_other_shelves: Int,
  last: Link,
}

fn Pattern.earlier(self, link: Link) -> Int {
  match link {
    :failure => @earlier_failures
    :damage => @earlier_damage
    :fuller_shelf => @earlier_fuller_shelves
    :other_shelf => @earlier_other_shelves
  }
}

fn Pattern.total(self, link: Link) -> Int {
  @earlier(link) + if link == @last { 1 } else { 0 }
}

pub fn Pattern.has_damage(self) -> Bool { @total(:damage) > 0 }
pub fn Pattern.has_shelves(self) -> Bool { @total(:fuller_shelf) + @total(:other_shelf) > 0 }

// Returns the start and the end of the drives that aren't on the chain's shelves.
fn Pattern.other_drives(self, model: Model) -> (Int, Int) {
  (
    model.shelf_start(@total(:fuller_shelf)),
    model.shelf_start(model.shelves - @total(:other_shelf)),
  )
}

pub type Forcing {
  model: Model,
  period_count: Int,
  patterns: List<Pattern>,
  running_shares: List<F64>,    // Each pattern's share of the chains, added to those before it.
  pub readonly ln_weight: F64,  // It's kept as a logarithm, since it can be too small for a float.
}

pub fn Forcing.new(model: Model) -> Forcing {
  patterns = possible_patterns(model)
  ln_counts = patterns.map(pattern => ln_chain_count(model, pattern))
  ln_largest =
    ln_counts.max_by(ln_count => ln_count) else panic("failures alone are always a pattern")
  var total = 0.0, running_totals = List<F64>()
  for ln_count in ln_counts {
    total += (ln_count - ln_largest).exp()
    running_totals.push(total)
  }

  Forcing {
    model,
    period_count: period_count(model),
    patterns,
    running_shares: running_totals.map(running => running / total),
    ln_weight: ln_largest + total.ln(),
  }
}

// Fills `chain` with faults in order of time, and returns their pattern. Returns none if the chain
// sticks out of the group's life, which still counts as a trial.
pub inline fn Forcing.draw(self, edit chain: List<Fault>, edit rng: Rng) -> Pattern? {
  pick = rng.float()
  pattern = @patterns[@running_shares.partition_point(share => share <= pick)]
  period = scrub_period(@model)
  last_scrub = F64(rng.below(@period_count)) * period

  // The last fault comes after all of the damage, so it's the latest of that many draws and one.
  var latest = 0.0
  for _ in 0..=pattern.earlier_damage { latest = max(latest, rng.float()) }
  since_scrub = latest * period
  end = last_scrub + since_scrub
  if end >= @model.years { return none }

  chain.clear()
  for link in Link.all {
    for nth in 0..pattern.earlier(link) {
      time = if link == :damage {
        last_scrub + rng.float() * since_scrub
      } else {
        end - rng.float() * rebuild_window(@model)
      }

      if time < 0.0 { return none }
      chain.push(nth_fault(@model, link, nth, time))
    }
  }

  chain.push(nth_fault(@model, pattern.last, pattern.earlier(pattern.last), end))
  @arrange(pattern, edit chain, edit rng)
  pattern
}

// A chain's nth fault of this sort, counting from 0. It has no drive yet.
inline fn nth_fault(model: Model, link: Link, nth: Int, time: F64) -> Fault {
  shelf = match link {
    :failure | :damage => 0
    :fuller_shelf => nth
    :other_shelf => model.shelves - 1 - nth
  }

  Fault { time, kind: link.kind, shelf: u8(shelf), stripe: forced_stripe }
}

// Puts the chain in order of time, and gives each failure and damaged piece a drive of its own.
// Either could be done first, but swapping them would change every seed's trials.
inline fn Forcing.arrange(self, pattern: Pattern, edit chain: List<Fault>, edit rng: Rng) {
  if @model.shelf_rate == 0.0 {
    // Drives are interchangeable, so the first ones will do, which is quicker than drawing them.
    for at, edit fault in chain { fault.drive = at }
    sort_by_time(edit chain)
  } else {
    // It matters which drives share a shelf, so the weight needs every choice to be as likely.
    sort_by_time(edit chain)
    scatter(edit chain, pattern.other_drives(@model), edit rng)
  }
}

// Gives each fault that isn't a shelf's its own drive in this range, at random.
fn scatter(edit chain: List<Fault>, drives: (Int, Int), edit rng: Rng) {
  (start, end) = drives
  var used = Pieces.empty()
  for edit fault in chain {
    if fault.kind == :shelf_failure { continue }
    fault.drive = start + rng.below(end - start)
    while used.has(fault.drive) { fault.drive = start + rng.below(end - start) }
    used.add(fault.drive)
  }
}

// Faults at equal times keep their order, so the last one stays last.
inline fn sort_by_time(edit chain: List<Fault>) { chain.sort_with((a, b) => a.time < b.time) }

fn possible_patterns(model: Model) -> List<Pattern> {
  var patterns = List<Pattern>()
  for fuller_shelves in 0..=shelves_that_fail(model, :fuller_shelf) {
    for other_shelves in 0..=shelves_that_fail(model, :other_shelf) {
      // This much parity is left after the earlier shelves.
      spare = model.parity
        - fuller_shelves * drives_hit(model, :fuller_shelf)
        - other_shelves * drives_hit(model, :other_shelf)
      for damaged in 0..=spare {
        for last in Link.all {
          pattern = Pattern {
            earlier_failures: single_faults_needed(spare, drives_hit(model, last)) - damaged,
            earlier_damage: damaged,
            earlier_fuller_shelves: fuller_shelves,
            earlier_other_shelves: other_shelves,
            last,
          }

          if pattern.is_possible(model) { patterns.push(pattern) }
        }
      }
    }
  }

  patterns
}

// How many failures and damaged pieces have to come before a last fault that hits this many drives.
// Together with it, they have to hit one drive more than the `spare` parity. A large shelf may pass
// that by itself, and then none is needed, so its chain has nothing but shelves.
fn single_faults_needed(spare: Int, last_hits: Int) -> Int { max(spare + 1 - last_hits, 0) }

// The count of failures is below 0 if there's more damage than the chain needs.
fn Pattern.is_possible(self, model: Model) -> Bool {
  @earlier_failures >= 0
    and (model.damage_rate > 0.0 or not @has_damage())
    and @total(:fuller_shelf) <= shelves_that_fail(model, :fuller_shelf)
    and @total(:other_shelf) <= shelves_that_fail(model, :other_shelf)
}

fn drives_hit(model: Model, link: Link) -> Int {
  match link {
    :failure | :damage => 1
    :fuller_shelf => model.shelf_size(0)
    :other_shelf => model.shelf_size(model.shelves - 1)
  }
}

fn shelves_that_fail(model: Model, link: Link) -> Int {
  if model.shelf_rate == 0.0 { return 0 }
  match link {
    :failure | :damage => 0
    :fuller_shelf => model.fuller_shelves()
    :other_shelf => model.shelves - model.fuller_shelves()
  }
}

// The logarithm of the expected number of chains that `draw` could give for this pattern, on any
// shelves and drives and in any stripe. It includes those that stick out of the group's life.
fn ln_chain_count(model: Model, pattern: Pattern) -> F64 {
  period = scrub_period(model)
  piece_damage_rate = model.damage_rate / F64(model.stripes)
  (start, end) = pattern.other_drives(model)
  drive_choices = ln_orderings(end - start, pattern.total(:failure) + pattern.total(:damage))
    - ln_factorial(pattern.earlier_failures)
    - ln_factorial(pattern.earlier_damage)
  shelf_choices = ln_shelf_orderings(model, pattern, :fuller_shelf)
    + ln_shelf_orderings(model, pattern, :other_shelf)
    - ln_factorial(pattern.earlier_fuller_shelves)
    - ln_factorial(pattern.earlier_other_shelves)
  stripe_choices = if pattern.has_damage() { F64(model.stripes).ln() } else { 0.0 }
  window = rebuild_window(model)
  failures = ln_power(model.failure_rate * window, pattern.earlier_failures) + ln_power(
    model.shelf_rate * window,
    pattern.earlier_fuller_shelves + pattern.earlier_other_shelves,
  )

  // A fraction x into a period, each piece has had x of a period to be damaged in, and the mean of
  // x^n is 1 / (n + 1).
  damage = ln_power(piece_damage_rate * period, pattern.earlier_damage)
    - F64(pattern.earlier_damage + 1).ln()
  last_rate = match pattern.last.kind {
    :failure => model.failure_rate
    :damage => piece_damage_rate
    :shelf_failure => model.shelf_rate
  }

  last_fault = (last_rate * F64(period_count(model)) * period).ln()
  drive_choices + shelf_choices + stripe_choices + failures + damage + last_fault
}

fn ln_shelf_orderings(model: Model, pattern: Pattern, link: Link) -> F64 {
  ln_orderings(shelves_that_fail(model, link), pattern.total(link))
}

// No fault is older than the group, however slow its rebuilds or rare its scrubs.
fn rebuild_window(model: Model) -> F64 { min(model.rebuild_time, model.years) }
fn scrub_period(model: Model) -> F64 { min(model.scrub_interval, model.years) }

fn period_count(model: Model) -> Int {
  (model.years / scrub_period(model)).ceil().to_int() else panic("too many scrubs to count")
}

fn ln_factorial(n: Int) -> F64 { F64(n + 1).ln_gamma() }

// The ways to pick `count` things out of `total`, in order.
fn ln_orderings(total: Int, count: Int) -> F64 { ln_factorial(total) - ln_factorial(total - count) }

fn ln_power(base: F64, exponent: Int) -> F64 {
  if exponent == 0 { 0.0 } else { F64(exponent) * base.ln() }
}
