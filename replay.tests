import ./dam { Dam, Week }
import ./inputs { Inflow }
import ./offers { Proposal }
import ./samples {
  Few, SmallDam, SmallSpells, at_prices, bad_amounts, dam_of, dam_worth, dry, five_then_one,
  one_a_unit, pooled_dam, spells_dam, week_of, wet,
}

// Three weeks whose river needs 2 units, and of which only the last pays well.
fn three_weeks() -> Plan {
  week = week_of([0, 3], 2)
  Plan.new(dam_of(5, [week, week, week]), asked => at_prices(asked, [1.0, 2.0, 9.0]))
}

fn amounts(step: Step) -> [Int; 6] {
  [step.starting, step.inflow, step.release, step.spill, step.ending, step.shortage]
}

test "a year that's drier than every scenario runs out of water" {
  steps = replay(three_weeks(), 3, [[0, 0, 0]]).years[0]
  expect steps.map(amounts) == [[3, 0, 2, 0, 1, 0], [1, 0, 1, 0, 0, 1], [0, 0, 0, 0, 0, 2]]
  expect steps.map(step => step.earnings) == [2.0, 2.0, 0.0]
}

test "a flood that's wetter than every scenario is spilled" {
  most = 1 << 56
  steps = replay(three_weeks(), 5, [[most, 20, 3]]).years[0]
  expect steps.map(amounts)
    == [[5, most, 3, most - 3, 5, 0], [5, 20, 4, 16, 5, 0], [5, 3, 4, 0, 4, 0]]
}

test "an inflow just under the driest scenario is spilled, unless it's listed too" {
  var dam = dam_of(100, [Week { ..week_of([50, 80]), max_release: 100, minimum_pool: 100 }])
  unlisted = Plan.new(dam, one_a_unit)
  dam.weeks[0].inflows.push(Inflow { units: 49, weight: 0.0 })
  listed = Plan.new(dam, one_a_unit)
  expect replay(unlisted, 100, [[49]]).years[0].map(amounts) == [[100, 49, 0, 49, 100, 0]]
  expect replay(listed, 100, [[49]]).years[0].map(amounts) == [[100, 49, 49, 0, 100, 0]]
  expect unlisted.value(0, 100) == 65.0 and listed.value(0, 100) == 65.0
}

test "a step shows the earnings of the chosen release, and not of the best" {
  plan = Plan.new(dam_worth(999_999_998.25, week_of([0, 2])), asked => at_prices(asked, [1e9]))
  step = replay(plan, 4, [[0]]).years[0][0]
  expect step.release == 2 and step.ending == 2 and step.earnings == 2e9
}

test "the river gets its flow even if the turbines can't run" {
  plan =
    Plan.new(dam_of(5, [week_of([1], 3)]), asked => if asked.release == 0 { 0.0 } else { none })
  expect replay(plan, 4, [[1]]).years[0].map(amounts) == [[4, 1, 0, 3, 2, 0]]
}

test "water isn't spilled just because it costs money to keep" {
  dam = Dam { ..dam_of(2, [week_of([0])]), ending_values: [0.0, -10.0, -20.0] }
  plan = Plan.new(dam, asked => if asked.release == 0 { 0.0 } else { none })
  expect replay(plan, 2, [[0]]).years[0].map(amounts) == [[2, 0, 0, 0, 2, 0]]
  expect plan.value(0, 2) == -20.0
}

test "each threatened week has how many years went short, and the worst of them" {
  years: List<List<Int>> = [[0, 0, 0], [3, 3, 3], [0, 1, 1], [0, 0, 3]]
  expect replay(three_weeks(), 3, years).threats == [
    Threat { week: 1, years_short: 2, worst_shortage: 1 },
    Threat { week: 2, years_short: 2, worst_shortage: 2 },
  ]
}

test "a river that gets exactly its flow isn't threatened" {
  expect replay(three_weeks(), 0, [[2, 2, 2]]).threats == []
}

test "no sample years show no threats" {
  expect replay(three_weeks(), 0, []) == Replay { years: [], threats: [], under_pool: [] }
}

test "a replay that doesn't fit the plan is refused" {
  expect replay(three_weeks(), each(6, 1 << 56), []) fails :start_over_capacity
  expect replay(three_weeks(), 5, [[0, 0, 0], [0, 0]]) fails :wrong_year_length(1)
  expect replay(three_weeks(), 5, [[0, 0, 0, 0]]) fails :wrong_year_length(0)
}

test "a replay names the amount of water that's out of range" {
  bad = each(bad_amounts)
  expect replay(three_weeks(), bad, []) fails :bad_start

  (year, week) = (each(0..2), each(0..3))
  var years: List<List<Int>> = [[0, 1, 2], [3, 4, 5]]
  years[year][week] = bad
  expect replay(three_weeks(), 5, years) fails :bad_sample_inflow(problem.SampleWeek { year, week })
}

test "end to end, each year begins with what the year before left" {
  week = week_of([0, 4])
  dam = dam_of(4, [week, Week { ..week, required_flow: 2, shortage_cost: 10.0 }])
  plan = Plan.new(dam, five_then_one)
  expect List.filled_by(5, storage => plan.value(0, storage)) == [2.5, 7.75, 13.0, 15.75, 18.5]

  shown = replay_end_to_end(plan, 2, [[4, 5], [0, 0], [0, 0]])
  expect shown.years.map(steps => steps[0].starting) == [2, 3, 0]
  expect releases(shown) == [[4, 4], [1, 2], [0, 0]]
  expect shown.threats == [Threat { week: 1, years_short: 1, worst_shortage: 2 }]

  // All of that is the same with one condition.
  var one = dam.with_one_condition()
  for edit each_week in one.weeks { each_week.outlooks[0].next_weights = [7.0] }
  same = Plan.with_conditions(one, five_then_one)
  drought = year_of([(0, 0), (0, 0)])
  expect List.filled_by(5, storage => same.value_in(0, storage, 0))
    == [2.5, 7.75, 13.0, 15.75, 18.5]
  expect replay_end_to_end_with_conditions(same, 2, [year_of([(0, 4), (0, 5)]), drought, drought])
    == shown
  expect replay_end_to_end(same, 2, [[4, 5], [0, 0], [0, 0]]) == shown
}

test "years with no weeks can be run end to end" {
  plan = Plan.new(dam_of(2, []), _ => none)
  expect replay_end_to_end(plan, 1, [[], []])
    == Replay { years: [[], []], threats: [], under_pool: [] }
}

test "years that are run end to end are refused like any others" {
  expect replay_end_to_end(three_weeks(), -1, []) fails :bad_start
  expect replay_end_to_end(three_weeks(), 6, []) fails :start_over_capacity
  expect replay_end_to_end(three_weeks(), 5, [[0, 0, 0], [0, 0]]) fails :wrong_year_length(1)
  expect replay_end_to_end(three_weeks(), 5, [[0, 0, 0], [0, 0, -1]]) fails :bad_sample_inflow(
    problem.SampleWeek { year: 1, week: 2 }
  )
}

test "end to end, all the water that came in has left or is still there" (
  small: SmallDam,
  start: Few,
  drawn: [[Few; 3]; 4],
) {
  plan = Plan.new(small.dam(), proposal => small.earn(proposal))
  years = drawn[..].map(year => year[..].map(units => Int(units)))
  first = min(start, plan.capacity)
  shown = replay_end_to_end(plan, first, years).years
  river = shown.sum(steps => steps.sum(step => step.release + step.spill))
  expect first + years.sum(year => year.sum()) == river + shown[3][2].ending

  // Each year is what it would be alone, from where it began.
  for year, steps in shown {
    expect replay(plan, steps[0].starting, [years[year]]).years == [steps]
  }
}

test "a replay keeps to the pools, and a lake that's below one isn't short" {
  shown = replay_end_to_end(Plan.new(pooled_dam(3, 2), five_then_one), 4, [[0, 0], [0, 4], [5, 0]])
  expect releases(shown) == [[1, 1], [0, 4], [3, 2]]
  expect shown.years.map(steps => steps.map(step => step.ending)) == [[3, 2], [2, 2], [4, 2]]
  expect shown.years.all(steps => steps.all(step => step.spill == 0)) and shown.threats == []
}

test "the river comes before the pool, and the turbines take no more than its flow from there" {
  week = Week { ..week_of([0], 2), minimum_pool: 4 }
  plan = Plan.new(dam_of(5, [week, week, week]), asked => at_prices(asked, [9.0, 9.0, 9.0]))
  shown = replay(plan, 5, [[0, 0, 0]])
  expect shown.years[0].map(amounts) == [[5, 0, 2, 0, 3, 0], [3, 0, 2, 0, 1, 0], [1, 0, 1, 0, 0, 1]]
  expect shown.threats == [Threat { week: 2, years_short: 1, worst_shortage: 1 }]
}

// Two weeks with no inflow, whose river needs 2 units. The first pays more, so it sells all that's
// above its pool.
fn licensed_dam(minimum_pool: Units) -> Dam {
  dam_of(10, List.filled(2, Week { ..week_of([0], 2, 1000.0), max_release: 10, minimum_pool }))
}

fn endings(shown: Replay) -> List<List<Units>> {
  shown.years.map(steps => steps.map(step => step.ending))
}

test "a week that ends under its pool is listed, and isn't a threat" {
  shown = replay(Plan.new(licensed_dam(5), five_then_one), 10, [[0, 0]])
  expect endings(shown) == [[5, 3]] and shown.threats == []
  expect shown.under_pool == [UnderPool { week: 1, years_under: 1, worst_depth: 2 }]
}

// Water earns more from a fuller lake, and most in the second week, whose turbines take only 1.
fn drought_with_pools(first: Units, second: Units) -> Replay {
  week = week_of([0])
  weeks = [
    Week { ..week, minimum_pool: first },
    Week { ..week, max_release: 1, minimum_pool: second },
  ]
  plan =
    Plan.new(dam_of(4, weeks), asked => F64(asked.storage) * (try at_prices(asked, [1.0, 5.0])))
  replay(plan, 4, [[0, 0]])
}

test "the lake is emptied ahead of a pool, unless the earlier week has one too" {
  (neither, second, both) =
    (drought_with_pools(0, 0), drought_with_pools(0, 4), drought_with_pools(4, 4))
  expect releases(neither) == [[0, 1]] and neither.under_pool == []
  expect releases(second) == [[4, 0]]
  expect second.under_pool == [UnderPool { week: 1, years_under: 1, worst_depth: 4 }]
  expect releases(both) == [[0, 0]] and both.under_pool == []
  expect neither.threats == [] and second.threats == [] and both.threats == []
}

const lean_years: List<List<Int>> = [[0, 0], [0, 1], [0, 2]]

fn expect_of_lean_years(apart: Replay, joined: Replay) {
  expect apart.under_pool == [UnderPool { week: 1, years_under: 2, worst_depth: 2 }]
  expect apart.threats == []
  expect endings(joined) == [[5, 3], [1, 0], [0, 0]]
  expect joined.under_pool == [
    UnderPool { week: 0, years_under: 2, worst_depth: 5 },
    UnderPool { week: 1, years_under: 3, worst_depth: 5 },
  ]

  expect joined.threats == [Threat { week: 0, years_short: 1, worst_shortage: 2 }]
}

test "each week that's under its pool has how many years were, and the deepest of them" {
  plan = Plan.new(licensed_dam(5), five_then_one)
  expect_of_lean_years(replay(plan, 10, lean_years), replay_end_to_end(plan, 10, lean_years))
}

test "the same weeks are under their pools in conditions that are alike" {
  plan = Plan.with_conditions(samples.twinned(licensed_dam(5)), five_then_one)
  years = lean_years.map(year => year.map(inflow => Sample { condition: each(dry, wet), inflow }))
  expect_of_lean_years(
    replay_with_conditions(plan, 10, years),
    replay_end_to_end_with_conditions(plan, 10, years),
  )
}

test "with no pools, no week is under one, even if it goes short" {
  shown = replay_end_to_end(Plan.new(licensed_dam(0), five_then_one), 10, lean_years)
  expect shown.under_pool == [] and shown.threats != []
}

test "a replay that gives no conditions doesn't guess them" {
  plan = Plan.with_conditions(spells_dam(), five_then_one)
  years = List.filled(each(0, 1), List.filled(2, 0))
  expect replay(plan, 2, years) fails :conditions_needed
  expect replay_end_to_end(plan, 2, years) fails :conditions_needed
}

fn year_of(weeks: [(Int, Int)]) -> List<Sample> {
  weeks.map(((condition, inflow)) => Sample { condition, inflow })
}

fn wet_then_drought() -> List<List<Sample>> {
  [year_of([(wet, 4), (wet, 5)]), year_of([(dry, 0), (dry, 0)]), year_of([(dry, 0), (dry, 0)])]
}

fn releases(shown: Replay) -> List<List<Units>> {
  shown.years.map(steps => steps.map(step => step.release))
}

test "a replay follows each week's condition, and shows it" {
  plan = Plan.with_conditions(spells_dam(), five_then_one)
  shown = replay_with_conditions(plan, 2, wet_then_drought())
  expect releases(shown) == [[4, 4], [0, 2], [0, 2]] and shown.threats == []
  expect shown.years.map(steps => year_of(steps.map(step => (step.condition, step.inflow))))
    == wet_then_drought()
}

test "a drought that's run end to end goes short in its second year" {
  plan = Plan.with_conditions(spells_dam(), five_then_one)
  shown = replay_end_to_end_with_conditions(plan, 2, wet_then_drought())
  expect shown.years.map(steps => steps[0].starting) == [2, 3, 0]
  expect releases(shown) == [[4, 4], [1, 2], [0, 0]]
  expect shown.threats == [Threat { week: 1, years_short: 1, worst_shortage: 2 }]
}

test "conditions, pools and the river's flow are planned for and replayed together" {
  var dam = spells_dam()
  for number, edit week in dam.weeks {
    week.minimum_pool = [3, 2][number]
    week.required_flow = 1
    week.shortage_cost = 10.0
  }

  plan = Plan.with_conditions(dam, five_then_one)
  expect List.filled_by(5, storage => plan.value_in(0, storage, dry))
    == [-17.0, -2.0, 6.5, 6.75, 6.75]
  expect List.filled_by(5, storage => plan.value_in(0, storage, wet))
    == [8.25, 13.25, 18.25, 23.25, 23.5]

  years = [
    year_of([(wet, 4), (dry, 0)]),
    year_of([(dry, 0), (dry, 0)]),
    year_of([(dry, 0), (wet, 4)]),
  ]
  joined = replay_end_to_end_with_conditions(plan, 4, years)
  expect releases(joined) == [[4, 2], [1, 1], [0, 2]]
    and endings(joined) == [[4, 2], [1, 0], [0, 2]]
  expect joined.threats == [Threat { week: 0, years_short: 1, worst_shortage: 1 }]
  expect joined.under_pool == [
    UnderPool { week: 0, years_under: 2, worst_depth: 3 },
    UnderPool { week: 1, years_under: 1, worst_depth: 2 },
  ]

  apart = replay_with_conditions(plan, 4, years)
  expect apart.threats == [] and apart.under_pool == []
}

test "a change that had a weight of 0 is replayed like any other" {
  var dam = spells_dam()
  for edit outlook in dam.weeks[0].outlooks { outlook.next_weights = [0.0, 5.0] }
  plan = Plan.with_conditions(dam, five_then_one)
  shown = replay_with_conditions(plan, 4, [year_of([(dry, 0), (dry, 0)])])
  expect releases(shown) == [[4, 0]]
  expect shown.threats == [Threat { week: 1, years_short: 1, worst_shortage: 2 }]
}

test "a replay names a condition that doesn't exist, or an inflow that's out of range" {
  plan = Plan.with_conditions(spells_dam(), five_then_one)
  at = SampleWeek { year: each(0, 1), week: each(0, 1) }
  var condition = List.filled(2, year_of([(dry, 0), (dry, 0)])), inflow = copy condition
  condition[at.year][at.week].condition = each(2, -1, Int.max_value())
  inflow[at.year][at.week].inflow = -9999
  expect replay_with_conditions(plan, 2, condition) fails :bad_sample_condition(at)
  expect replay_end_to_end_with_conditions(plan, 2, condition) fails :bad_sample_condition(at)
  expect replay_with_conditions(plan, 2, inflow) fails :bad_sample_inflow(at)
  expect releases(replay_with_conditions(plan, 2, wet_then_drought()))[0] == [4, 4]
}

test "any year balances, serves the river and uses accepted releases" (
  small: SmallDam,
  start: Few,
  inflows: [Few; 3],
) {
  dam = small.dam()
  plan = Plan.new(dam, proposal => small.earn(proposal))
  var storage: Int = min(start, dam.capacity)
  for week, step in replay(plan, storage, [inflows.map(units => Int(units))]).years[0] {
    available = storage + inflows[week]
    expect step.release + step.spill + step.ending == available
    expect step.release + step.spill >= min(dam.weeks[week].required_flow, available)
    if step.ending < dam.capacity {
      expect step.spill == max(min(dam.weeks[week].required_flow, available) - step.release, 0)
    }

    expect small.earn(Proposal { week, storage, release: step.release }) == step.earnings
    storage = step.ending
  }
}

// The inflows needn't be listed ones, and the lake may start below its pool.
test "a week ends below its pool only if the river got no more than its required flow" (
  spells: SmallSpells,
  start: Few,
  drawn: [[(Few, Few); 3]; 4],
) {
  dam = SmallSpells { ..spells, small: SmallDam { ..spells.small, has_pools: true } }.dam()
  plan = Plan.with_conditions(dam, proposal => 1000.0 * F64(proposal.release))
  years = drawn[..].map(year => year[..].map(((pick, inflow)) => Sample {
    condition: pick % dam.conditions,
    inflow,
  }))

  for steps in replay_end_to_end_with_conditions(plan, min(start, dam.capacity), years).years {
    for number, step in steps {
      week = dam.weeks[number]
      expect step.ending >= week.minimum_pool or step.release + step.spill <= week.required_flow
      expect step.shortage == max(week.required_flow - step.starting - step.inflow, 0)
    }
  }
}

// This goes by the pools that the caller gave, where the claims go by the plan's copy of them.
test "the weeks that are listed are just those that end below their pools" (
  spells: SmallSpells,
  start: Few,
  drawn: List<[(Few, Few); 3]>,
) {
  small = SmallDam { ..spells.small, has_pools: true }
  dam = SmallSpells { ..spells, small }.dam()
  plan = Plan.with_conditions(dam, proposal => small.earn(proposal))
  years = drawn.map(year => year[..].map(((pick, inflow)) => Sample {
    condition: pick % dam.conditions,
    inflow,
  }))

  first = min(start, dam.capacity)
  shown = each(
    replay_with_conditions(plan, first, years),
    replay_end_to_end_with_conditions(plan, first, years),
  )

  var expected = List<UnderPool>()
  for week, given in dam.weeks {
    low = shown.years.map(steps => steps[week].ending).filter(ending => ending < given.minimum_pool)
    lowest = low.min() else continue
    expected.push(UnderPool {
      week,
      years_under: low.size,
      worst_depth: given.minimum_pool - lowest,
    })
  }

  expect shown.under_pool == expected
}

test "replaying every possible year averages to the plan's value" (small: SmallDam, start: Few) {
  dam = small.dam()
  plan = Plan.new(dam, proposal => small.earn(proposal))
  storage = min(start, dam.capacity)
  var sum = 0.0, weights = 0.0
  for pick in 0..27 {
    year = List.filled_by(3, week => dam.weeks[week].inflows[pick / 3.pow(week) % 3])
    steps = replay(plan, storage, [year.map(inflow => inflow.units)]).years[0]
    var value = dam.ending_values[steps[2].ending], weight = 1.0
    for week, step in steps {
      value += step.earnings - dam.weeks[week].shortage_cost * F64(step.shortage)
      weight *= year[week].weight
    }

    sum += weight * value
    weights += weight
  }

  expect plan.value(0, storage) is some(value) and value.is_near(sum / weights, 1e-9)
}

// A replay sees one week at a time, so a plan that peeked would promise more than this.
test "replaying every possible spell averages to the plan's value" (
  spells: SmallSpells,
  start: Few,
) {
  dam = spells.dam()
  plan = Plan.with_conditions(dam, proposal => spells.small.earn(proposal))
  storage = min(start, dam.capacity)
  first = start % dam.conditions

  // Each week picks one of its condition's two inflows, and the next condition.
  choices = 2 * dam.conditions
  var sum = 0.0
  for pick in 0..choices.pow(3) {
    var year = List<Sample>(), condition = first, chance = 1.0
    for number, week in dam.weeks {
      outlook = week.outlooks[condition]
      choice = pick / choices.pow(number) % choices
      inflow = outlook.inflows[choice % 2]
      year.push(Sample { condition, inflow: inflow.units })
      condition = choice / 2
      chance *= inflow.weight / outlook.inflows.sum(other => other.weight)
      chance *= outlook.next_weights[condition] / outlook.next_weights.sum()
    }

    steps = replay_with_conditions(plan, storage, [year]).years[0]
    var value = dam.ending_values[condition][steps[2].ending]
    for week, step in steps {
      value += step.earnings - dam.weeks[week].shortage_cost * F64(step.shortage)
    }

    sum += chance * value
  }

  expect plan.value_in(0, storage, first) is some(value) and value.is_near(sum, 1e-9)
}
