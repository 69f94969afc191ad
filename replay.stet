// Runs sample years under a plan's release table.

import ./inputs { is_amount }
import ./plan { Plan }
import ./problem { Problem, SampleWeek }
import ./stage { Stage }
import ./water { Units }

// One week of a sample year, for a plan that has conditions.
pub data Sample { condition: Int, inflow: Int }

// What happened in one week of a sample year.
pub data Step {
  starting: Units,
  inflow: Units,
  release: Units,
  // What went down the river without passing through the turbines.
  spill: Int,
  ending: Units,
  // How far release and spill together fell short of the required flow.
  shortage: Units,
  // What the caller said that the release earns. The cost of a shortage isn't taken off.
  earnings: F64,
  // The week's condition, which is 0 if the sample years gave none.
  condition: Size,
}

// A week in which the river went short in at least one sample year.
pub data Threat { week: Size, years_short: Size, worst_shortage: Units }

// A week that ended below its minimum pool in at least one sample year. That isn't a shortage.
pub data UnderPool { week: Size, years_under: Size, worst_depth: Units }

pub data Replay {
  // For each sample year, a step for each week.
  years: List<List<Step>>,
  // Earliest week first.
  threats: List<Threat>,
  // Earliest week first. Use it to see which earlier pools to raise.
  under_pool: List<UnderPool>,
}

// Replays each sample year, which has an inflow for each of the plan's weeks. Every year begins
// with `start` in storage. A start or an inflow that isn't from 0 to 2^56 is refused, and so is a
// plan that has several conditions.
export fn replay(plan: Plan, start: Int, years: [List<Int>]) -> Replay fails Problem {
  spec samples = in_condition_0(years)

  claim succeeds == (plan.conditions == 1 and can_be_replayed(plan, start, samples))
  claim if fails fault {
    (fault is :conditions_needed and plan.conditions > 1)
      or is_true_refusal(fault, plan, start, samples)
  }

  claim if succeeds { is_true_replay(result, plan, start, samples, :apart) }

  if plan.conditions > 1 { fail :conditions_needed }
  replay_years(plan, start, years, :apart)
}

// Like `replay`, but only the first year begins with `start`. Each later one begins with what the
// year before left.
export fn replay_end_to_end(plan: Plan, start: Int, years: [List<Int>]) -> Replay fails Problem {
  spec samples = in_condition_0(years)

  claim succeeds == (plan.conditions == 1 and can_be_replayed(plan, start, samples))
  claim if fails fault {
    (fault is :conditions_needed and plan.conditions > 1)
      or is_true_refusal(fault, plan, start, samples)
  }

  claim if succeeds { is_true_replay(result, plan, start, samples, :end_to_end) }

  if plan.conditions > 1 { fail :conditions_needed }
  replay_years(plan, start, years, :end_to_end)
}

// Like `replay`, but each week gives its condition, which has to be one of the plan's. Any
// condition may follow any other, even if the plan gave that change a weight of 0.
export fn replay_with_conditions(plan: Plan, start: Int, years: [List<Sample>]) -> Replay
    fails Problem {
  claim succeeds == can_be_replayed(plan, start, years)
  claim if fails fault { is_true_refusal(fault, plan, start, years) }
  claim if succeeds { is_true_replay(result, plan, start, years, :apart) }

  replay_years(plan, start, years, :apart)
}

// Like `replay_end_to_end`, but each week gives its condition.
export fn replay_end_to_end_with_conditions(plan: Plan, start: Int, years: [List<Sample>]) -> Replay
    fails Problem {
  claim succeeds == can_be_replayed(plan, start, years)
  claim if fails fault { is_true_refusal(fault, plan, start, years) }
  claim if succeeds { is_true_replay(result, plan, start, years, :end_to_end) }

  replay_years(plan, start, years, :end_to_end)
}

// How the sample years follow each other. No export takes one, since a number from C that's neither
// case would abort the call.
type Run = apart | end_to_end

// A week of a sample year, as the caller gave it. With this, a long record of bare inflows needn't
// be copied into samples first.
trait Recorded { sample(self) -> Sample }

Sample is Recorded {
  fn sample(self) -> Sample { self }
}

Int is Recorded {
  fn sample(self) -> Sample { Sample { condition: 0, inflow: self } }
}

fn replay_years<T: Recorded>(plan: Plan, start: Int, years: [List<T>], run: Run) -> Replay
    fails Problem {
  spec samples = years.map(weeks => weeks.map(given => given.sample()))

  claim succeeds == can_be_replayed(plan, start, samples)
  claim if fails fault { is_true_refusal(fault, plan, start, samples) }
  claim if succeeds { is_true_replay(result, plan, start, samples, run) }

  if not water.is_in_range(start) { fail :bad_start }
  if start > plan.capacity { fail :start_over_capacity }
  if years.find_where(weeks => weeks.size != plan.stages.size) is some(year) {
    fail :wrong_year_length(year)
  }

  for year, weeks in years {
    invariant every done in 0..year { is_a_year_for(plan, samples[done]) }

    for week, given in weeks {
      sample = given.sample()
      if not 0 <= sample.condition < plan.conditions {
        fail :bad_sample_condition(SampleWeek { year, week })
      }

      if not water.is_in_range(sample.inflow) { fail :bad_sample_inflow(SampleWeek { year, week }) }
    }
  }

  var replayed = List<List<Step>>(), storage = start
  for year, weeks in years {
    invariant storage == start_of(year, replayed, start, run)
    invariant 0 <= storage <= plan.capacity and replayed.size == year
    invariant every done, steps in replayed {
      is_true_account(steps, plan, start_of(done, replayed, start, run), samples[done])
    }

    steps = replay_year(plan, storage, weeks.map(given => given.sample()))
    if run is :end_to_end and steps.last() is some(last) { storage = last.ending }
    replayed.push(steps)
  }

  threats = find_threats(replayed, plan.stages.size)
  under_pool = find_weeks_under(plan, replayed)
  Replay { years: replayed, threats, under_pool }
}

spec fn in_condition_0(years: [List<Int>]) -> [List<Sample>] {
  years.map(inflows => inflows.map(inflow => Sample { condition: 0, inflow }))
}

spec fn can_be_replayed(plan: Plan, start: Int, years: [List<Sample>]) -> Bool {
  0 <= start <= plan.capacity and years.all(year => is_a_year_for(plan, year))
}

spec fn is_true_replay(
  shown: Replay,
  plan: Plan,
  start: Int,
  years: [List<Sample>],
  run: Run,
) -> Bool {
  are_true_accounts = shown.years.size == years.size and every year, steps in shown.years {
    is_true_account(steps, plan, start_of(year, shown.years, start, run), years[year])
  }

  // No shortage is hidden, and none is made up.
  are_true_threats = reports_every_shortage(shown.threats, shown.years, plan.stages.size)
    and every threat in shown.threats { is_accurate(threat, shown.years) }

  are_true_accounts
    and are_true_threats
    and are_in_order(shown.threats)
    and are_the_weeks_under(shown.under_pool, plan, shown.years)
}

// End to end, no water appears or vanishes between one year and the next.
spec fn start_of(year: Int, years: [List<Step>], start: Int, run: Run) -> Int {
  if run is :end_to_end and years.get(year - 1) is some(steps) and steps.last() is some(last) {
    last.ending
  } else {
    start
  }
}

spec fn is_a_year_for(plan: Plan, samples: [Sample]) -> Bool {
  samples.size == plan.stages.size and every sample in samples {
    0 <= sample.condition < plan.conditions and is_amount(sample.inflow)
  }
}

// Whether the replay really has this problem, in the place that it names.
spec fn is_true_refusal(fault: Problem, plan: Plan, start: Int, years: [List<Sample>]) -> Bool {
  match fault {
    :bad_start => not is_amount(start)
    :start_over_capacity => start > plan.capacity
    :wrong_year_length(year) =>
      years.get(year) is some(samples) and samples.size != plan.stages.size
    :bad_sample_inflow(at) => years.get(at.year) is some(samples)
      and samples.get(at.week) is some(sample)
      and not is_amount(sample.inflow)
    :bad_sample_condition(at) => years.get(at.year) is some(samples)
      and samples.get(at.week) is some(sample)
      and not 0 <= sample.condition < plan.conditions
    else => false
  }
}

spec fn is_true_account(steps: [Step], plan: Plan, start: Int, samples: [Sample]) -> Bool {
  steps.size == samples.size and every week, step in steps {
    step.inflow == samples[week].inflow
      and step.condition == samples[week].condition
      and step.starting == (if week == 0 { start } else { steps[week - 1].ending })
      and keeps_the_rules(step, plan, week)
  }
}

spec fn keeps_the_rules(step: Step, plan: Plan, week: Int) -> Bool {
  if not 0 <= week < plan.stages.size or step.condition >= plan.conditions { return false }

  solved = plan.stages[week][step.condition]
  required = solved.rules.required_flow
  available = step.starting + step.inflow
  river = step.release + step.spill

  is_balanced =
    available == river + step.ending and step.spill >= 0 and step.ending <= plan.capacity
  is_river_first = if available >= required { river >= required } else { step.ending == 0 }
  is_spill_needed = step.spill == 0 or river <= required or step.ending == plan.capacity
  is_pool_kept = step.ending >= solved.rules.minimum_pool or river <= required
  is_balanced
    and is_river_first
    and is_pool_kept
    and is_spill_needed
    and step.shortage == max(required - river, 0)
    and plan.release_in(week, step.starting, step.condition, step.inflow) == step.release
    and earns_its_entry(step, solved)
}

// Planning claims that an entry's earnings are what the caller gave for its release.
spec fn earns_its_entry(step: Step, solved: Stage) -> Bool {
  step.starting < solved.rows.size and any column, offer in solved.rows[step.starting] {
    stage.is_column_for(solved.inflows, column, step.inflow)
      and offer.release == step.release
      and identical(offer.earnings, step.earnings)
  }
}

fn replay_year(plan: Plan, start: Units, samples: [Sample]) -> List<Step> {
  require start <= plan.capacity
  proved require is_a_year_for(plan, samples)

  claim is_true_account(result, plan, start, samples)

  var steps = List<Step>(), storage = start
  steps.reserve(samples.size)
  for week, sample in samples {
    invariant storage == if week == 0 { start } else { steps[week - 1].ending }

    step = replay_week(plan, week, storage, sample.condition, sample.inflow)
    steps.push(step)
    storage = step.ending
  }

  steps
}

fn replay_week(plan: Plan, week: Size, starting: Units, condition: Size, inflow: Units) -> Step {
  require week < plan.stages.size, starting <= plan.capacity, condition < plan.conditions

  claim result.starting == starting and result.condition == condition and result.inflow == inflow
  claim keeps_the_rules(result, plan, week)

  solved = plan.stages[week][condition]
  offer = solved.entry(starting, inflow)
  outflow = solved.rules.route(starting + inflow, offer.release)
  Step {
    starting,
    inflow,
    release: offer.release,
    spill: outflow.spill,
    ending: outflow.ending,
    shortage: outflow.shortage,
    earnings: offer.earnings,
    condition,
  }
}

spec fn reports_every_shortage(threats: [Threat], years: [List<Step>], weeks: Int) -> Bool {
  every week in 0..weeks {
    threats.any(threat => threat.week == week) == years.any(steps => shortage_in(steps, week) > 0)
  }
}

spec fn is_accurate(threat: Threat, years: [List<Step>]) -> Bool {
  threat.years_short > 0
    and threat.years_short == years.count(steps => shortage_in(steps, threat.week) > 0)
    and years.all(steps => shortage_in(steps, threat.week) <= threat.worst_shortage)
    and years.any(steps => shortage_in(steps, threat.week) == threat.worst_shortage)
}

// Earliest first, and no week twice.
spec fn are_in_order(threats: [Threat]) -> Bool {
  every at in 1..threats.size { threats[at - 1].week < threats[at].week }
}

spec fn shortage_in(steps: [Step], week: Int) -> Int {
  if 0 <= week < steps.size { steps[week].shortage } else { 0 }
}

fn find_threats(years: [List<Step>], weeks: Size) -> List<Threat> {
  require years.all(steps => steps.size == weeks)

  claim reports_every_shortage(result, years, weeks)
  claim every threat in result { is_accurate(threat, years) }
  claim are_in_order(result)

  var threats = List<Threat>()
  for week in 0..weeks {
    invariant every threat in threats { threat.week < week and is_accurate(threat, years) }

    shortages = years.map(steps => steps[week].shortage)
    if shortages.max() is some(worst_shortage) and worst_shortage > 0 {
      threats.push(Threat {
        week,
        years_short: shortages.count(units => units > 0),
        worst_shortage,
      })
    }
  }

  threats
}

// A week is listed exactly when it ends below its pool in some year, once and earliest first.
spec fn are_the_weeks_under(listed: [UnderPool], plan: Plan, years: [List<Step>]) -> Bool {
  (every week in 0..plan.stages.size {
    listed.any(under => under.week == week) == years.any(steps => depth_in(plan, steps, week) > 0)
  })
    and (every under in listed { is_truly_under(under, plan, years) })
    and every at in 1..listed.size { listed[at - 1].week < listed[at].week }
}

spec fn is_truly_under(under: UnderPool, plan: Plan, years: [List<Step>]) -> Bool {
  under.years_under > 0
    and under.years_under == years.count(steps => depth_in(plan, steps, under.week) > 0)
    and years.all(steps => depth_in(plan, steps, under.week) <= under.worst_depth)
    and years.any(steps => depth_in(plan, steps, under.week) == under.worst_depth)
}

// How far the week ended below its pool, which is negative if it ended above.
spec fn depth_in(plan: Plan, steps: [Step], week: Int) -> Int {
  step = steps.get(week) else return 0
  stages = plan.stages.get(week) else return 0
  solved = stages.get(step.condition) else return 0
  solved.rules.minimum_pool - step.ending
}

fn find_weeks_under(plan: Plan, years: [List<Step>]) -> List<UnderPool> {
  require years.all(steps => steps.size == plan.stages.size)
  proved require every steps in years {
    every step in steps { step.condition < plan.conditions }
  }

  claim are_the_weeks_under(result, plan, years)

  var listed = List<UnderPool>()
  for week, stages in plan.stages {
    invariant every under in listed { under.week < week and is_truly_under(under, plan, years) }

    // A week that has no pool needs no pass over the years.
    if stages.all(solved => solved.rules.minimum_pool == 0) { continue }
    depths =
      years.map(steps => stages[steps[week].condition].rules.minimum_pool - steps[week].ending)
    if depths.max() is some(worst_depth) and worst_depth > 0 {
      listed.push(UnderPool { week, years_under: depths.count(depth => depth > 0), worst_depth })
    }
  }

  listed
}
