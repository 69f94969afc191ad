// Runs sample years under a plan's release table.

import ./inputs { is_amount }
import ./plan { Plan }
import ./problem { Problem, SampleWeek }
import ./stage { Stage }
import ./water { Units }

// One week of a sample year, for a plan that has conditions.
pub data Sample { condition: Int, inflow: Int }

// What happened in one week of a sample year.
pub data Step {
  starting: Units,
  inflow: Units,
  release: Units,
  // What went down the river without passing through the turbines.
  spill: Int,
  ending: Units,
  // How far release and spill together fell short of the required flow.
  shortage: Units,
  // What the caller said that the release earns. The cost of a shortage isn't taken off.
  earnings: F64,
  // The week's condition, which is 0 if the sample years gave none.
  condition: Size,
}

// A week in which the river went short in at least one sample year.
pub data Threat { week: Size, years_short: Size, worst_shortage: Units }

// A week that ended below its minimum pool in at least one sample year. That isn't a shortage.
pub data UnderPool { week: Size, years_under: Size, worst_depth: Units }

pub data Replay {
  // For each sample year, a step for each week.
  years: List<List<Step>>,
  // Earliest week first.
  threats: List<Threat>,
  // Earliest week first. Use it to see which earlier pools to raise.
  under_pool: List<UnderPool>,
}

// Replays each sample year, which has an inflow for each of the plan's weeks. Every year begins
// with `start` in storage. A start or an inflow that isn't from 0 to 2^56 is refused, and so is a
// plan that has several conditions.
export fn replay(plan: Plan, start: Int, years: [List<Int>]) -> Replay fails Problem {
  spec samples = in_condition_0(years)

  claim succeeds == (plan.conditions == 1 and can_be_replayed(plan, start, samples))
  claim if fails fault {
    (fault is :conditions_needed and plan.conditions > 1)
      or is_true_refusal(fault, plan, start, samples)
  }

  claim if succeeds { is_true_replay(result, plan, start, samples, :apart) }

  if plan.conditions > 1 { fail :conditions_needed }
  replay_years(plan, start, years, :apart)
}

// Like `replay`, but only the first year begins with `start`. Each later one begins with what the
// year before left.
export fn replay_end_to_end(plan: Plan, start: Int, years: [List<Int>]) -> Replay fails Problem {
  spec samples = in_condition_0(years)

  claim succeeds == (plan.conditions == 1 and can_be_replayed(plan, start, samples))
  claim if fails fault {
    (fault is :conditions_needed and plan.conditions > 1)
      or is_true_refusal(fault, plan, start, samples)
  }

  claim if succeeds { is_true_replay(result, plan, start, samples, :end_to_end) }

  if plan.conditions > 1 { fail :conditions_needed }
  replay_years(plan, start, years, :end_to_end)
}

// Like `replay`, but each week gives its condition, which has to be one of the plan's. Any
// condition may follow any other, even if the plan gave that change a weight of 0.
export fn replay_with_conditions(plan: Plan, start: Int, years: [List<Sample>]) -> Replay
    fails Problem {
  claim succeeds == can_be_replayed(plan, start, years)
  claim if fails fault { is_true_refusal(fault, plan, start, years) }
  claim if succeeds { is_true_replay(result, plan, start, years, :apart) }

  replay_years(plan, start, years, :apart)
}

// Like `replay_end_to_end`, but each week gives its condition.
export fn replay_end_to_end_with_conditions(plan: Plan, start: Int, years: [List<Sample>]) -> Replay
    fails Problem {
  claim succeeds == can_be_replayed(plan, start, years)
  claim if fails fault { is_true_refusal(fault, plan, start, years) }
  claim if succeeds { is_true_replay(result, plan, start, years, :end_to_end) }

  replay_years(plan, start, years, :end_to_end)
}

// How the sample years follow each other. No export takes one, since a number from C that's neither
// case would abort the call.
type Run = apart | end_to_end

// A week of a sample year, as the caller gave it. With this, a long record of bare inflows needn't
// be copied into samples first.
trait Recorded { sample(self) -> Sample }

Sample is Recorded {
  fn sample(self) -> Sample { self }
}

Int is Recorded {
  fn sample(self) -> Sample { Sample { condition: 0, inflow: self } }
}

fn replay_years<T: Recorded>(plan: Plan, start: Int, years: [List<T>], run: Run) -> Replay
    fails Problem {
  spec samples = samples_of(years)

  claim succeeds == can_be_replayed(plan, start, samples)
  claim if fails fault { is_true_refusal(fault, plan, start, samples) }
  claim if succeeds { is_true_replay(result, plan, start, samples, run) }

  check_input(plan, start, years)
  report(plan, run_years(plan, start, years, run))
}

fn check_input<T: Recorded>(plan: Plan, start: Int, years: [List<T>]) fails Problem {
  spec samples = samples_of(years)

  claim succeeds == can_be_replayed(plan, start, samples)
  claim if fails fault { is_true_refusal(fault, plan, start, samples) }

  if not water.is_in_range(start) { fail :bad_start }
  if start > plan.capacity { fail :start_over_capacity }
  if years.find_where(weeks => weeks.size != plan.stages.size) is some(year) {
    fail :wrong_year_length(year)
  }

  for year, weeks in years {
    for week, given in weeks {
      sample = given.sample()
      if not 0 <= sample.condition < plan.conditions {
        fail :bad_sample_condition(SampleWeek { year, week })
      }

      if not water.is_in_range(sample.inflow) { fail :bad_sample_inflow(SampleWeek { year, week }) }
    }
  }
}

fn run_years<T: Recorded>(plan: Plan, start: Int, years: [List<T>], run: Run) -> List<List<Step>> {
  spec samples = samples_of(years)

  proved require can_be_replayed(plan, start, samples)

  claim are_true_accounts(result, plan, start, samples, run)

  var replayed = List<List<Step>>(), storage = start
  for year, weeks in years {
    invariant storage == start_of(year, replayed, start, run)
    invariant 0 <= storage <= plan.capacity and replayed.size == year
    invariant every done, steps in replayed {
      is_true_account(steps, plan, start_of(done, replayed, start, run), samples[done])
    }

    steps = replay_year(plan, storage, weeks.map(given => given.sample()))
    if run is :end_to_end and steps.last() is some(last) { storage = last.ending }
    replayed.push(steps)
  }

  replayed
}

fn report(plan: Plan, take years: List<List<Step>>) -> Replay {
  proved require are_years_of(plan, years)

  claim identical(result.years, years) and has_true_lists(result, plan)

  threats = find_weeks_with(:shortage, plan, years).map(tally => {
    Threat { week: tally.week, years_short: tally.years, worst_shortage: tally.worst }
  })

  under_pool = find_weeks_with(:low_pool, plan, years).map(tally => {
    UnderPool { week: tally.week, years_under: tally.years, worst_depth: tally.worst }
  })

  Replay { years, threats, under_pool }
}

spec fn samples_of<T: Recorded>(years: [List<T>]) -> [List<Sample>] {
  years.map(weeks => weeks.map(given => given.sample()))
}

spec fn in_condition_0(years: [List<Int>]) -> [List<Sample>] {
  years.map(inflows => inflows.map(inflow => Sample { condition: 0, inflow }))
}

spec fn can_be_replayed(plan: Plan, start: Int, years: [List<Sample>]) -> Bool {
  0 <= start <= plan.capacity and years.all(year => is_a_year_for(plan, year))
}

spec fn is_true_replay(
  shown: Replay,
  plan: Plan,
  start: Int,
  years: [List<Sample>],
  run: Run,
) -> Bool {
  are_true_accounts(shown.years, plan, start, years, run) and has_true_lists(shown, plan)
}

spec fn are_true_accounts(
  replayed: [List<Step>],
  plan: Plan,
  start: Int,
  years: [List<Sample>],
  run: Run,
) -> Bool {
  replayed.size == years.size and every year, steps in replayed {
    is_true_account(steps, plan, start_of(year, replayed, start, run), years[year])
  }
}

// End to end, no water appears or vanishes between one year and the next.
spec fn start_of(year: Int, years: [List<Step>], start: Int, run: Run) -> Int {
  if run is :end_to_end and years.get(year - 1) is some(steps) and steps.last() is some(last) {
    last.ending
  } else {
    start
  }
}

spec fn is_a_year_for(plan: Plan, samples: [Sample]) -> Bool {
  samples.size == plan.stages.size and every sample in samples {
    0 <= sample.condition < plan.conditions and is_amount(sample.inflow)
  }
}

// Whether the replay really has this problem, in the place that it names.
spec fn is_true_refusal(fault: Problem, plan: Plan, start: Int, years: [List<Sample>]) -> Bool {
  match fault {
    :bad_start => not is_amount(start)
    :start_over_capacity => start > plan.capacity
    :wrong_year_length(year) =>
      years.get(year) is some(samples) and samples.size != plan.stages.size
    :bad_sample_inflow(at) => years.get(at.year) is some(samples)
      and samples.get(at.week) is some(sample)
      and not is_amount(sample.inflow)
    :bad_sample_condition(at) => years.get(at.year) is some(samples)
      and samples.get(at.week) is some(sample)
      and not 0 <= sample.condition < plan.conditions
    else => false
  }
}

spec fn is_true_account(steps: [Step], plan: Plan, start: Int, samples: [Sample]) -> Bool {
  steps.size == samples.size and every week, step in steps {
    step.inflow == samples[week].inflow
      and step.condition == samples[week].condition
      and step.starting == (if week == 0 { start } else { steps[week - 1].ending })
      and keeps_the_rules(step, plan, week)
  }
}

spec fn keeps_the_rules(step: Step, plan: Plan, week: Int) -> Bool {
  if not 0 <= week < plan.stages.size or step.condition >= plan.conditions { return false }

  solved = plan.stages[week][step.condition]
  required = solved.rules.required_flow
  available = step.starting + step.inflow
  river = step.release + step.spill

  is_balanced =
    available == river + step.ending and step.spill >= 0 and step.ending <= plan.capacity
  is_river_first = if available >= required { river >= required } else { step.ending == 0 }
  is_spill_needed = step.spill == 0 or river <= required or step.ending == plan.capacity
  is_pool_kept = step.ending >= solved.rules.minimum_pool or river <= required
  is_balanced
    and is_river_first
    and is_pool_kept
    and is_spill_needed
    and step.shortage == max(required - river, 0)
    and plan.release_in(week, step.starting, step.condition, step.inflow) == step.release
    and earns_its_entry(step, solved)
}

// Planning claims that an entry's earnings are what the caller gave for its release.
spec fn earns_its_entry(step: Step, solved: Stage) -> Bool {
  step.starting < solved.rows.size and any column, offer in solved.rows[step.starting] {
    stage.is_column_for(solved.inflows, column, step.inflow)
      and offer.release == step.release
      and identical(offer.earnings, step.earnings)
  }
}

fn replay_year(plan: Plan, start: Units, samples: [Sample]) -> List<Step> {
  require start <= plan.capacity
  proved require is_a_year_for(plan, samples)

  claim is_true_account(result, plan, start, samples)

  var steps = List<Step>(), storage = start
  steps.reserve(samples.size)
  for week, sample in samples {
    invariant storage == if week == 0 { start } else { steps[week - 1].ending }

    step = replay_week(plan, week, storage, sample.condition, sample.inflow)
    steps.push(step)
    storage = step.ending
  }

  steps
}

fn replay_week(plan: Plan, week: Size, starting: Units, condition: Size, inflow: Units) -> Step {
  require week < plan.stages.size, starting <= plan.capacity, condition < plan.conditions

  claim result.starting == starting and result.condition == condition and result.inflow == inflow
  claim keeps_the_rules(result, plan, week)

  solved = plan.stages[week][condition]
  offer = solved.entry(starting, inflow)
  outflow = solved.rules.route(starting + inflow, offer.release)
  Step {
    starting,
    inflow,
    release: offer.release,
    spill: outflow.spill,
    ending: outflow.ending,
    shortage: outflow.shortage,
    earnings: offer.earnings,
    condition,
  }
}

// What a week can lack: some of the river's required flow, or some of the lake's minimum pool.
type Deficit = shortage | low_pool

// In how many years a week had a deficit, and the worst amount.
data Tally { week: Size, years: Size, worst: Units }

// No shortage or week under its pool is hidden, and none is made up.
spec fn has_true_lists(shown: Replay, plan: Plan) -> Bool {
  threats = shown.threats.map(threat => {
    Tally { week: threat.week, years: threat.years_short, worst: threat.worst_shortage }
  })

  under_pool = shown.under_pool.map(under => {
    Tally { week: under.week, years: under.years_under, worst: under.worst_depth }
  })

  are_the_tallies(threats, :shortage, plan, shown.years)
    and are_the_tallies(under_pool, :low_pool, plan, shown.years)
}

// A week is listed exactly when it has the deficit in some year, once and earliest first.
spec fn are_the_tallies(
  tallies: [Tally],
  deficit: Deficit,
  plan: Plan,
  years: [List<Step>],
) -> Bool {
  (every week in 0..plan.stages.size {
    tallies.any(tally => tally.week == week)
      == years.any(steps => amount_in(deficit, plan, steps, week) > 0)
  })
    and (every tally in tallies {
      tally.years > 0 and tally.worst > 0 and is_accurate(tally, deficit, plan, years)
    })
    and every at in 1..tallies.size { tallies[at - 1].week < tallies[at].week }
}

spec fn is_accurate(tally: Tally, deficit: Deficit, plan: Plan, years: [List<Step>]) -> Bool {
  tally.years == years.count(steps => amount_in(deficit, plan, steps, tally.week) > 0)
    and years.all(steps => amount_in(deficit, plan, steps, tally.week) <= tally.worst)
    and (tally.worst == 0
      or years.any(steps => amount_in(deficit, plan, steps, tally.week) == tally.worst))
}

// How much one week of a year lacked, which is 0 or less if it had enough.
spec fn amount_in(deficit: Deficit, plan: Plan, steps: [Step], week: Int) -> Int {
  step = steps.get(week) else return 0
  if deficit is :shortage { return step.shortage }

  stages = plan.stages.get(week) else return 0
  solved = stages.get(step.condition) else return 0
  solved.rules.minimum_pool - step.ending
}

spec fn are_years_of(plan: Plan, years: [List<Step>]) -> Bool {
  every steps in years {
    steps.size == plan.stages.size and every step in steps { step.condition < plan.conditions }
  }
}

fn find_weeks_with(deficit: Deficit, plan: Plan, years: [List<Step>]) -> List<Tally> {
  proved require are_years_of(plan, years)

  claim are_the_tallies(result, deficit, plan, years)

  // A plan that has no pools needs no pass over the years.
  has_no_pools = plan.stages.all(week => week.all(solved => solved.rules.minimum_pool == 0))
  if deficit is :low_pool and has_no_pools { return [] }

  var tallies = tally_every_week(deficit, plan, years)
  tallies.retain(tally => tally.years > 0)
  tallies
}

// This takes a year at a time, which reads a long record in the order that it lies in memory.
fn tally_every_week(deficit: Deficit, plan: Plan, years: [List<Step>]) -> List<Tally> {
  proved require are_years_of(plan, years)

  claim result.size == plan.stages.size
  claim every week, tally in result {
    tally.week == week and is_accurate(tally, deficit, plan, years)
  }

  var tallies = List.filled_by(plan.stages.size, week => Tally { week, years: 0, worst: 0 })
  for year, steps in years {
    invariant every week, tally in tallies {
      tally.week == week and is_accurate(tally, deficit, plan, years[..year])
    }

    for week, edit tally in tallies {
      step = steps[week]
      amount: Int = match deficit {
        :shortage => step.shortage
        :low_pool => plan.stages[week][step.condition].rules.minimum_pool - step.ending
      }

      if amount > 0 { tally.years += 1 }
      tally.worst = max(tally.worst, amount)
    }
  }

  tallies
}
