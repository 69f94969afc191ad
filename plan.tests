import ./dam { Week }
import ./plain_models { best_value, settle, stranded_at, too_large_at, try_releases, value_of }
import ./problem { ConditionalState }
import ./samples {
  SmallDam, SmallSpells, at_prices, bad_amounts, dam_of, dam_worth, dry, five_then_one, flooded_dam,
  one_a_unit, pooled_dam, spells_dam, week_of, wet,
}

test "water is saved for the week that pays more" {
  plan = Plan.new(dam_of(6, [week_of([0]), week_of([0])]), asked => at_prices(asked, [1.0, 3.0]))

  // The second week's turbines take only 4 units, so the rest is sold in the first.
  expect List.filled_by(7, storage => plan.release(0, storage, 0)) == [0, 0, 0, 0, 0, 1, 2]
  expect List.filled_by(7, storage => plan.water_value(0, storage))
    == [3.0, 3.0, 3.0, 3.0, 1.0, 1.0, none]
  expect plan.value(0, 6) == 14.0 and plan.value(1, 6) == 12.0
}

// The second week is dry half the time, and its river needs 2 units.
fn first_release(shortage_cost: F64) -> Units? {
  dam = dam_of(4, [week_of([0]), week_of([0, 4], 2, shortage_cost)])
  Plan.new(dam, asked => at_prices(asked, [10.0, 0.0])).release(0, 4, 0)
}

test "water is kept for the river if a shortage is expected to cost more than the water earns" {
  expect first_release(0.0) == 4 and first_release(19.0) == 4
  expect first_release(21.0) == 2
}

// The last week is short whatever is done. Until then, the river takes 2 units and then a flood
// overflows, so running the turbines costs no water. Near the limit, the lower price rounds away.
test "water that leaves anyway is sold, however dear a later shortage is" {
  dam = dam_of(3, [week_of([0], 2), week_of([9]), week_of([0], 4, each(1e3, 1e12, 1e14, 2.5e14))])
  price = each(10.0, 0.001)
  plan = Plan.new(dam, asked => at_prices(asked, [price, price, price]))
  expect plan.release(0, 2, 0) == 2 and plan.release(1, 0, 9) == 4
}

test "water that leaves anyway is sold, however dear it is to end the year low" {
  dam = Dam { ..dam_of(3, [week_of([0], 2)]), ending_values: [-1e15, -1e15, 0.0, 0.0] }
  price = each(10.0, 0.001)
  expect Plan.new(dam, asked => at_prices(asked, [price])).release(0, 2, 0) == 2
}

// The flood refills the reservoir, so the first week's water can't ease the last week's shortage.
test "a shortage that costs 1e12 doesn't hide a difference of 1 in earnings" {
  dam = dam_of(3, [week_of([0]), week_of([9]), week_of([0], 4, 1e12)])
  plan = Plan.new(dam, asked => at_prices(asked, [1.0, 1.0, 1.0]))
  expect plan.release(0, 3, 0) == 3 and plan.water_value(0, 2) == 1.0
}

test "a shortage that takes a value just to the limit doesn't hide a difference of 1" {
  plan = Plan.new(flooded_dam(4, 250_000_000_000_000.0), one_a_unit)
  expect plan.value(2, 0) == -1e15
  expect plan.release(0, 3, 0) == 3 and plan.water_value(0, 2) == 1.0
}

test "a shortage that takes a value beyond the limit is refused" {
  dam = flooded_dam(4, each(1e30, 1e18, 250_000_000_000_001.0))
  expect Plan.new(dam, one_a_unit) fails :overflow(problem.State { week: 2, storage: 0 })
}

test "a huge cost is accepted if that shortage can't happen" {
  var dam = flooded_dam()
  dam.weeks[1] = week_of([9, 0], 4, 1e30)
  dam.weeks[1].inflows[1].weight = 0.0
  expect Plan.new(dam, one_a_unit).value(0, 3) == 10.0
}

test "huge earnings are accepted if no value is beyond the limit" {
  plan =
    Plan.new(flooded_dam(), asked => if asked.release == 3 { -1e30 } else { one_a_unit(asked) })
  expect plan.value(0, 3) == 8.0
}

test "ending values may be at the limit, so long as earnings don't take a value beyond it" {
  low = Dam { ..flooded_dam(), ending_values: List.filled(4, -1e15) }
  expect Plan.new(low, one_a_unit).value(0, 3) == -999_999_999_999_990.0

  high = Dam { ..flooded_dam(), ending_values: List.filled(4, 1e15) }
  expect Plan.new(high, one_a_unit) fails :overflow(problem.State { week: 2, storage: 1 })
}

test "an average that rounds to just beyond the limit is refused" {
  dam = Dam { ..dam_of(0, [week_of(List.filled_by(12, units => units))]), ending_values: [-1e15] }
  expect Plan.new(dam, _ => 0.0) fails :overflow(problem.State { week: 0, storage: 0 })
}

test "a shortage whose cost is too large for a float is refused, however unlikely it is" {
  var dam = dam_of(0, [week_of([9, 0], 4, F64.max_value())])
  dam.weeks[0].inflows[1].weight = 1e-300
  expect Plan.new(dam, one_a_unit) fails :overflow(problem.State { week: 0, storage: 0 })
}

test "an ending value beyond the limit is refused" {
  dam = Dam { ..flooded_dam(), ending_values: [0.0, 0.0, -1e30, 0.0] }
  expect Plan.new(dam, one_a_unit) fails :bad_ending_value(2)
}

test "water is kept for next year if it's worth more then" {
  dam = Dam { ..dam_of(3, [week_of([0])]), ending_values: [0.0, 9.0, 15.0, 16.0] }
  expect Plan.new(dam, asked => at_prices(asked, [5.0])).release(0, 3, 0) == 1
}

test "the one release that pays is found, however large it is" {
  paying = each(1, 21, 256, 69_999, 70_000)
  dam = dam_of(1, [Week { ..week_of([70_000]), max_release: 70_000 }])
  plan = Plan.new(dam, asked => if asked.release == paying { 8.0 } else { 0.0 })
  expect plan.release(0, 0, 70_000) == paying and plan.value(0, 0) == 8.0
}

test "water is carried through a whole year to the one week that pays more" {
  plan = Plan.new(dam_of(4, List.filled(52, week_of([0]))), asked => {
    F64(asked.release) * if asked.week == 51 { 3.0 } else { 2.0 }
  })

  for week in 0..52 {
    expect plan.release(week, 4, 0) == if week == 51 { 4 } else { 0 }
    expect plan.value(week, 4) == 12.0 and plan.water_value(week, 3) == 3.0
  }
}

test "there are no answers outside the table" {
  plan = Plan.new(dam_of(2, [week_of([1])]), asked => at_prices(asked, [1.0]))
  (week, storage) =
    each((-1, 0), (1, 0), (0, -1), (0, 3), (0, Int.max_value()), (Int.min_value(), 0))
  expect plan.release(week, storage, 0) is none
  expect plan.value(week, storage) is none and plan.water_value(week, storage) is none
}

test "there's no release for an inflow that's out of range" {
  expect Plan.new(flooded_dam(), one_a_unit).release(1, 0, each(bad_amounts)) is none
}

test "the largest inflow and required flow get a plan" {
  most = 1 << 56
  plan = Plan.new(dam_of(1, [week_of([0, most], most, 0.0078125)]), one_a_unit)
  expect plan.release(0, 1, most) == 4 and plan.value(0, 0) == 2.0 - F64(most / 256)
}

test "a year with no weeks has an empty table" {
  expect Plan.new(dam_of(2, []), _ => none).release(0, 0, 0) is none
}

test "a bad dam is refused before the caller is asked anything" {
  expect Plan.new(dam_of(2, [week_of([]), week_of([1])]), _ => panic("asked")) fails :bad_weights(0)
}

test "a value is refused only once it's too large, and the problem says where" {
  most = 1e15
  dam = Dam {
    ..dam_of(3, [week_of([0]), week_of([0]), week_of([0])]),
    ending_values: [0.0, 0.0, most, 0.0],
  }

  expect Plan.new(dam, _ => 0.0).value(0, 2) == most

  // This is the smallest step that a value of that size can take.
  expect Plan.new(dam, asked => if asked.week == 1 { 0.125 } else { 0.0 }) fails :overflow(
    problem.State { week: 1, storage: 2 }
  )
}

test "a water value may be beyond the limit, if its two values are far enough apart" {
  dam = Dam { ..dam_of(1, [week_of([0])]), ending_values: [-1e15, 1e15] }
  expect Plan.new(dam, _ => 0.0).water_value(0, 0) == 2e15
}

fn values_in(plan: Plan, week: Int, condition: Int) -> List<F64> {
  List.filled_by(5, storage => plan.value_in(week, storage, condition) else panic("it's there"))
}

// A plan that knew the next condition would have 15 in place of 12.5.
test "each condition has its own values, and the next condition isn't known" {
  plan = Plan.with_conditions(spells_dam(), five_then_one)
  expect values_in(plan, 1, dry) == [-20.0, -9.0, 2.0, 3.0, 4.0]
  expect values_in(plan, 1, wet) == [4.0, 4.0, 4.0, 4.0, 4.0]
  expect values_in(plan, 0, dry) == [-14.0, -5.75, 2.5, 7.5, 12.5]
  expect values_in(plan, 0, wet) == [18.0, 20.75, 23.5, 23.75, 24.0]
  expect plan.water_value_in(0, 0, dry) == 8.25 and plan.water_value_in(0, 0, wet) == 2.75
}

test "a second condition brings no more questions" {
  var asked = List<Proposal>()
  _ = Plan.with_conditions(spells_dam(), proposal => {
    expect not asked.has(proposal)
    asked.push(proposal)
    five_then_one(proposal)
  })

  expect asked.map(proposal => proposal.week) == List.filled(25, 1) + List.filled(25, 0)
}

test "a release goes by the condition, and by that condition's own inflows" {
  plan = Plan.with_conditions(spells_dam(), five_then_one)
  expect plan.release_in(0, 4, dry, 0) == 2 and plan.release_in(0, 4, wet, 0) == 4
  expect plan.release_in(0, 0, dry, 4) == 0
  expect [3, 4, 9].map(inflow => plan.release_in(0, 0, wet, inflow)) == [0, 4, 4]
}

test "there are no answers for a condition that doesn't exist" {
  plan = Plan.with_conditions(spells_dam(), five_then_one)
  condition = each(2, -1, Int.max_value(), Int.min_value())
  expect plan.release_in(0, 0, condition, 0) is none
  expect plan.value_in(0, 0, condition) is none and plan.water_value_in(0, 0, condition) is none
}

test "a lookup that gives no condition doesn't guess one" {
  plan = Plan.with_conditions(spells_dam(), five_then_one)
  expect plan.release(0, 0, 0) is none
  expect plan.value(0, 0) is none and plan.water_value(0, 0) is none
}

test "the last week's next weights choose among the ending values" {
  var dam = spells_dam()
  dam.ending_values[dry] = [0.0, 8.0, 16.0, 24.0, 32.0]
  plan = Plan.with_conditions(dam, five_then_one)
  expect values_in(plan, 1, dry) == [-20.0, -9.0, 2.0, 8.0, 14.0]
  expect values_in(plan, 1, wet) == [6.0, 8.0, 10.0, 11.0, 12.0]
  expect List.filled_by(5, storage => plan.release_in(1, storage, wet, 4)) == [2, 2, 2, 3, 4]
}

test "a next condition with a weight of 0 counts for nothing" {
  var dam = spells_dam()
  for edit outlook in dam.weeks[0].outlooks { outlook.next_weights = [0.0, 5.0] }
  plan = Plan.with_conditions(dam, five_then_one)
  expect values_in(plan, 0, dry) == [4.0, 9.0, 14.0, 19.0, 24.0]

  // Week 1 can't be dry now, but is still planned for that.
  expect values_in(plan, 1, dry) == [-20.0, -9.0, 2.0, 3.0, 4.0]
}

test "a dam with a bad condition is refused before the caller is asked anything" {
  at = problem.WeekCondition { week: 0, condition: wet }
  var weights = spells_dam(), count = spells_dam(), scenario = spells_dam(), ending = spells_dam()
  weights.weeks[0].outlooks[wet].next_weights = each([0.0, 0.0], [-1.0, 2.0])
  count.weeks[0].outlooks[wet].next_weights = [1.0]
  scenario.weeks[1].outlooks[wet].inflows[0].units = -9999
  ending.ending_values[wet][3] = 1e30
  expect Plan.with_conditions(weights, _ => panic("asked")) fails :bad_next_weights(at)
  expect Plan.with_conditions(count, _ => panic("asked")) fails :wrong_next_count(at)
  expect Plan.with_conditions(scenario, _ => panic("asked")) fails :bad_scenario_inflow_in(
    problem.ConditionalScenario { week: 1, condition: wet, index: 0 }
  )

  expect Plan.with_conditions(ending, _ => panic("asked")) fails :bad_ending_value_in(
    problem.Ending { storage: 3, condition: wet }
  )
}

// Dry's first such storage is 2.
test "a value that's too large is named by its storage, and only then by its condition" {
  dam = ConditionalDam { ..spells_dam(), ending_values: List.filled(2, List.filled(5, 1e15)) }
  expect Plan.with_conditions(dam, five_then_one) fails :overflow_in(ConditionalState {
    week: 1,
    storage: 0,
    condition: wet,
  })
}

fn releases_for(plan: Plan, week: Int, inflow: Int) -> List<Units> {
  List.filled_by(5, storage => plan.release(week, storage, inflow) else panic("it's there"))
}

test "a pool of 0, or none given, changes nothing" {
  dam = each(pooled_dam(0, 0), dam_of(4, [week_of([0, 4]), week_of([0, 4])]))
  plan = Plan.new(dam, five_then_one)
  expect values_in(plan, 0, 0) == [12.0, 14.75, 17.5, 20.25, 23.0]
  expect values_in(plan, 1, 0) == [2.0, 2.5, 3.0, 3.5, 4.0]
}

test "water is held back to end the week with its pool, counting the week's inflow" {
  plan = Plan.new(pooled_dam(3, 0), five_then_one)
  expect values_in(plan, 0, 0) == [5.25, 8.0, 10.75, 13.5, 16.25]
  expect releases_for(plan, 0, each(0, 3)) == [0, 0, 0, 0, 1]
  expect releases_for(plan, 0, each(4, 9)) == [1, 2, 3, 4, 4]
  expect values_in(plan, 1, 0) == [2.0, 2.5, 3.0, 3.5, 4.0]
}

test "a pool is kept, however much selling it would earn" {
  plan = Plan.new(pooled_dam(3, 0), asked => at_prices(asked, [1e14, 1.0]))
  expect releases_for(plan, 0, 0) == [0, 0, 0, 0, 1]
}

test "a pool binds only its own week, though earlier values allow for it" {
  plan = Plan.new(pooled_dam(0, 4), five_then_one)
  expect releases_for(plan, 1, 0) == [0, 0, 0, 0, 0] and releases_for(plan, 1, 4) == [0, 1, 2, 3, 4]
  expect values_in(plan, 1, 0) == [0.0, 0.5, 1.0, 1.5, 2.0]
  expect releases_for(plan, 0, 0) == [0, 1, 2, 3, 4]
  expect values_in(plan, 0, 0) == [10.0, 12.75, 15.5, 18.25, 21.0]
  expect plan.water_value(1, 0) == 0.5 and plan.water_value(0, 0) == 2.75
}

test "a rejected release gives way to a smaller one, and not to one that draws on the pool" {
  plan = Plan.new(pooled_dam(3, 0), asked => if asked.release == 1 {
    none
  } else {
    five_then_one(asked)
  })

  expect releases_for(plan, 0, 0) == [0, 0, 0, 0, 0] and releases_for(plan, 0, 4) == [0, 2, 3, 4, 4]
  expect values_in(plan, 0, 0) == [3.0, 7.75, 10.75, 13.5, 14.0]
}

fn must_run_at_2(asked: Proposal) -> F64? {
  if asked == Proposal { week: 0, storage: 2, release: 0 } { none } else { five_then_one(asked) }
}

test "planning fails if the pool rules out all that the caller accepts at some storage" {
  expect Plan.new(pooled_dam(0, 0), must_run_at_2).release(0, 2, 0) == 2
  expect Plan.new(pooled_dam(1, 0), must_run_at_2).release(0, 2, 0) == 1

  dam = pooled_dam(each(2, 3), 0)
  state = problem.State { week: 0, storage: 2 }
  expect Plan.new(dam, must_run_at_2) fails :no_release_keeps_pool(state)
  expect Plan.with_conditions(dam.with_one_condition(), must_run_at_2) fails :no_release_keeps_pool(
    state
  )
}

test "a pool isn't blamed if the caller rejects all that the storage can supply" {
  expect Plan.new(
    pooled_dam(2, 0),
    asked => if asked.week == 0 and asked.release <= 2 and asked.storage == 2 { none } else { 0.0 },
  ) fails :no_release(problem.State { week: 0, storage: 2 })
}

fn plan_with_flood_rule(minimum_pool: Units) -> Plan {
  dam = dam_of(4, [Week { ..week_of([4]), minimum_pool }])
  Plan.new(dam, asked => {
    if asked.storage == 4 and asked.release == 0 { none } else { one_a_unit(asked) }
  })
}

// The certain inflow would keep a pool of 4, but a week with no inflow needs a release too.
test "a full lake that must release can't have a pool at the capacity" {
  expect plan_with_flood_rule(4) fails :no_release_keeps_pool(problem.State { week: 0, storage: 4 })

  plan = plan_with_flood_rule(3)
  expect releases_for(plan, 0, 0) == [0, 0, 0, 0, 1] and releases_for(plan, 0, 4) == [1, 2, 3, 4, 4]
}

test "turbines that must run may carry the river's flow from below the pool" {
  var dam = pooled_dam(4, 0)
  dam.weeks[0].required_flow = 1
  expect releases_for(Plan.new(dam, must_run_at_2), 0, 0) == [0, 1, 1, 1, 1]
}

test "a pool is the same in every condition" {
  var dam = spells_dam()
  dam.weeks[0].minimum_pool = 3
  plan = Plan.with_conditions(dam, five_then_one)
  expect values_in(plan, 0, dry) == [-14.0, -5.75, 2.5, 3.25, 8.25]
  expect values_in(plan, 0, wet) == [8.75, 13.75, 18.75, 23.75, 24.0]
  expect plan.release_in(0, 4, dry, 0) == 1
}

test "a pool below 0 or over the capacity is refused before the caller is asked anything" {
  bad = each([5] + bad_amounts)
  var spells = spells_dam()
  spells.weeks[1].minimum_pool = bad
  expect Plan.new(pooled_dam(0, bad), _ => panic("asked")) fails :bad_minimum_pool(1)
  expect Plan.new(pooled_dam(bad, 4), _ => panic("asked")) fails :bad_minimum_pool(0)
  expect Plan.with_conditions(spells, _ => panic("asked")) fails :bad_minimum_pool(1)
}

// The second week can sell all the water that there is, so the first gains nothing by selling any.
fn roomy_dam() -> Dam {
  dam_of(10, [week_of([0]), week_of([0, 1, 2])].map(week => Week { ..week, max_release: 20 }))
}

test "water that's worth the same later is kept, whatever the unit of money" {
  price = each(1.0, 55.0, 55_000.0)
  plan = Plan.new(roomy_dam(), asked => at_prices(asked, [price, price]))
  for storage in 0..=10 { expect plan.release(0, storage, 0) == 0 }
}

test "water that's worth the same later is kept in every condition" {
  price = each(1.0, 55.0, 55_000.0)
  plan =
    Plan.with_conditions(samples.twinned(roomy_dam()), asked => at_prices(asked, [price, price]))
  for storage in 0..=10 {
    expect plan.release_in(0, storage, dry, 0) == 0 and plan.release_in(0, storage, wet, 0) == 0
  }
}

// A unit earns 1e9, which is 1.75 more than it's worth if it's kept. So each unit that could be
// sold adds 1 to the margin.
fn close_call(minimum_pool: Units, added: F64 = 0.0) -> Plan {
  dam = Dam {
    ..dam_of(4, [Week { ..week_of([0]), minimum_pool }]),
    ending_values: List.filled_by(5, storage => 999_999_998.25 * F64(storage) + added),
  }

  Plan.new(dam, asked => at_prices(asked, [1e9]))
}

test "the smallest release within the margin is chosen, however large the values are" {
  expect releases_for(close_call(0, each(0.0, 1e14)), 0, 0) == [0, 1, 1, 2, 2]
}

test "values go by the best worth, and not by the release that's chosen" {
  expect values_in(close_call(0), 0, 0) == [0.0, 1e9, 2e9, 3e9, 4e9]
  expect close_call(0).water_value(0, each(0..4)) == 1e9
}

test "a release that the pool rules out doesn't widen the margin" {
  expect releases_for(close_call(1), 0, 0) == [0, 0, 1, 1, 2]
}

test "each inflow has its own margin" {
  dam = dam_worth(999_999_998.25, week_of([0, 2]))
  plan = Plan.new(dam, asked => at_prices(asked, [1e9]))
  expect releases_for(plan, 0, each(0, 1)) == [0, 1, 1, 2, 2]
  expect releases_for(plan, 0, each(2, 3)) == [1, 2, 2, 2, 2]
}

test "a release that gives up just the margin is tied, and one that gives up more isn't" {
  (kept, releases) = each((999_999_999.0, [0, 0, 0, 0, 0]), (999_999_998.75, [0, 1, 1, 1, 1]))
  plan = Plan.new(dam_worth(kept, week_of([0])), asked => at_prices(asked, [1e9]))
  expect releases_for(plan, 0, 0) == releases
}

test "a rejected release doesn't widen the margin" {
  dam = dam_worth(999_999_998.25, week_of([0]))
  plan = Plan.new(dam, asked => if asked.release >= 3 { none } else { at_prices(asked, [1e9]) })
  expect releases_for(plan, 0, 0) == [0, 1, 1, 1, 1] and plan.value(0, 4) == 3_999_999_996.5
}

test "a large fixed payment widens the margin" {
  dam = dam_of(4, [week_of([0])])
  expect releases_for(Plan.new(dam, asked => at_prices(asked, [0.25])), 0, 0) == [0, 1, 2, 3, 4]

  paid = Plan.new(dam, asked => 3e8 + 0.25 * F64(asked.release))
  expect releases_for(paid, 0, 0) == [0, 0, 1, 2, 3] and paid.value(0, 4) == 300_000_001.0
}

fn releases_at_a_quarter(fixed: F64, required_flow: Units) -> List<Units> {
  dam = dam_of(4, [Week { ..week_of([0], required_flow), max_release: 2 }])
  releases_for(Plan.new(dam, asked => fixed + 0.25 * F64(asked.release)), 0, 0)
}

test "a gain within the margin counts only if it takes no more water" {
  expect releases_at_a_quarter(1e9, 0) == [0, 0, 0, 0, 0]
  expect releases_at_a_quarter(1e9, 2) == [0, 1, 2, 2, 2]
}

test "there's no margin if every release loses money" {
  expect releases_at_a_quarter(-1e9, 0) == [0, 1, 2, 2, 2]
}

// The claims only see the questions that go through `offers.ask`, and this sees them all.
test "the caller is asked about the last week first, and about nothing twice" (small: SmallDam) {
  var asked = List<Proposal>()
  _ = Plan.new(small.dam(), proposal => {
    expect asked.all(earlier => earlier.week >= proposal.week and earlier != proposal)
    asked.push(proposal)
    small.earn(proposal)
  })
}

test "with conditions, the questions are those that some wettest inflow could supply" (
  spells: SmallSpells,
) {
  dam = spells.dam()
  var asked = List<Proposal>(), expected = List<Proposal>()
  _ = Plan.with_conditions(dam, proposal => {
    asked.push(proposal)
    spells.small.earn(proposal)
  })

  for number, week in reverse dam.weeks {
    inflows = week.outlooks.flat_map(outlook => outlook.inflows)
    for storage in 0..=dam.capacity {
      for release in 0..=week.max_release {
        if inflows.any(inflow => release <= storage + inflow.units) {
          expected.push(Proposal { week: number, storage, release })
        }
      }
    }
  }

  expect asked == expected
}

fn expect_the_best(plan: Plan, small: SmallDam, dam: ConditionalDam, at: ConditionalState) {
  best = best_value(small, dam, at)
  expect plan.value_in(at.week, at.storage, at.condition) is some(value)
    and value.is_near(best, 1e-9)

  // The table's own releases have to reach that value, and the caller has to accept them.
  var sum = 0.0, weights = 0.0
  for inflow in dam.weeks[at.week].outlooks[at.condition].inflows {
    release = plan.release_in(at.week, at.storage, at.condition, inflow.units)
      else panic("it's in the table")
    reached = value_of(small, dam, at, inflow.units, release)
    sum += inflow.weight * (reached else panic("the caller or the pool rules it out"))
    weights += inflow.weight
  }

  expect (sum / weights).is_near(best, 1e-9)
}

test "no policy is expected to earn more than the table" (small: SmallDam, start: samples.Few) {
  dam = small.dam()
  plan = Plan.new(dam, proposal => small.earn(proposal))
  storage = min(start, dam.capacity)
  for week in 0..dam.weeks.size {
    at = ConditionalState { week, storage, condition: 0 }
    expect_the_best(plan, small, dam.with_one_condition(), at)
  }
}

test "no policy that knows only this week's condition is expected to earn more" (
  spells: SmallSpells,
  start: samples.Few,
) {
  dam = spells.dam()
  plan = Plan.with_conditions(dam, proposal => spells.small.earn(proposal))
  storage = min(start, dam.capacity)
  for week in 0..dam.weeks.size {
    for condition in 0..dam.conditions {
      expect_the_best(plan, spells.small, dam, ConditionalState { week, storage, condition })
    }
  }
}

// Sells at one price all year, so that true ties are common. Any other two worths are much more
// than the margin apart.
fn plan_at_flat_price(spells: SmallSpells, price: F64) -> Plan {
  var dam = spells.dam()
  for edit week in dam.weeks { week.shortage_cost *= price }
  for edit values in dam.ending_values {
    for storage, edit value in values { value = price * F64(storage) }
  }

  Plan.with_conditions(dam, asked => spells.small.earn(asked).map(_ => price * F64(asked.release)))
}

fn all_releases(plan: Plan) -> List<List<Units>> {
  rows = plan.stages.flat_map(week => week.flat_map(solved => solved.rows))
  rows.map(row => row.map(offer => offer.release))
}

test "the unit of money changes no release" (spells: SmallSpells) {
  expect all_releases(plan_at_flat_price(spells, each(1e-12, 0.055, 55.0, 55_000.0, 7e11)))
    == all_releases(plan_at_flat_price(spells, 1.0))
}

// A unit is worth about `price` whenever it's sold, give or take a few quarters. Only the first
// inflow can happen, and each condition lasts, so that no value is rounded.
fn dam_of_close_calls(spells: SmallSpells, price: F64) -> ConditionalDam {
  var dam = spells.dam()
  for edit values in dam.ending_values {
    for storage, edit value in values { value = price * F64(storage) + value.floor_mod(8.0) / 4.0 }
  }

  for edit week in dam.weeks {
    for condition, edit outlook in week.outlooks {
      for edit inflow in outlook.inflows[1..] { inflow.weight = 0.0 }
      for next, edit weight in outlook.next_weights {
        weight = if next == condition { 1.0 } else { 0.0 }
      }
    }
  }

  dam
}

fn earn_about(fixed: F64, price: F64, small: SmallDam, asked: Proposal) -> F64? {
  fixed + price * F64(asked.release) + (try small.earn(asked)).floor_mod(16.0) / 4.0
}

// Worths fall inside the margin, outside it and right on its edge.
test "each release is the smallest that's tied, and each value is the best worth" (
  spells: SmallSpells,
) {
  (fixed, price) = each((0.0, 1e9), (3e9, 0.0), (-2e9, 1e9), (4e9, -1e9))
  dam = dam_of_close_calls(spells, price)
  plan = Plan.with_conditions(dam, asked => earn_about(fixed, price, spells.small, asked))
  for number, week in dam.weeks {
    for condition, outlook in week.outlooks {
      later = plan.stages.get(number + 1).map(next => next[condition].values)
        else dam.ending_values[condition]
      for storage in 0..=dam.capacity {
        for inflow in outlook.inflows {
          allowed = try_releases(week, storage + inflow.units, later, release => {
            earn_about(fixed, price, spells.small, Proposal { week: number, storage, release })
          })

          (chosen, best) = settle(allowed) else panic("some release is always accepted")
          expect plan.release_in(number, storage, condition, inflow.units) == chosen
          if inflow.weight > 0.0 {
            cost = week.shortage_cost * F64(max(week.required_flow - storage - inflow.units, 0))
            expect plan.value_in(number, storage, condition) == F64(best) / 4.0 - cost
          }
        }
      }
    }
  }
}

test "one condition gives exactly the plan that none does, whatever its weight" (small: SmallDam) {
  var dam = small.dam().with_one_condition()
  weight = each(7.0, 0.1, 1e-320, F64.max_value())
  for edit week in dam.weeks { week.outlooks[0].next_weights = [weight] }

  one = Plan.with_conditions(dam, proposal => small.earn(proposal))
  plain = Plan.new(small.dam(), proposal => small.earn(proposal))
  for week in 0..dam.weeks.size {
    for storage in 0..=dam.capacity {
      expect one.value_in(week, storage, 0) == plain.value(week, storage)
      expect one.value(week, storage) == plain.value(week, storage)
      expect one.water_value_in(week, storage, 0) == plain.water_value(week, storage)
      for inflow in 0..=6 {
        expect one.release_in(week, storage, 0, inflow) == plain.release(week, storage, inflow)
      }
    }
  }
}

// Like the dam's own model, but in this week it won't let the turbines stand still at this storage.
fn must_run(small: SmallDam, week: Int, storage: Int, asked: Proposal) -> F64? {
  if asked == Proposal { week, storage, release: 0 } { none } else { small.earn(asked) }
}

test "planning fails exactly when some storage is left with no release, and says why" (
  spells: SmallSpells,
) {
  dam = spells.dam()
  (week, storage) = (each(0..3), each(0..=5))
  expected = stranded_at(dam, asked => must_run(spells.small, week, storage, asked))
  _ = Plan.with_conditions(dam, asked => must_run(spells.small, week, storage, asked)) catch fault {
    expect expected == fault
    return
  }

  expect expected is none
}

type Exponent = Int where 0 <= it <= 30

// A sum that's paid whatever is done can't change what water is worth. Near the limit, each of the
// three weeks may round each of a water value's two values by about a third.
test "a penalty of any size is refused, or leaves the water values as they were" (
  small: SmallDam,
  exponent: Exponent,
) {
  dam = small.dam()
  penalty = 10.0.powi(exponent) * each(1.0, -1.0)
  penalized = Dam { ..dam, ending_values: dam.ending_values.map(value => value - penalty) }
  plan = Plan.new(penalized, proposal => small.earn(proposal)) catch _ {
    expect exponent >= 15
    return
  }

  plain = Plan.new(dam, proposal => small.earn(proposal))
  for week in 0..dam.weeks.size {
    for storage in 0..dam.capacity {
      expect plan.water_value(week, storage) is some(extra)
        and plain.water_value(week, storage) is some(right)
        and (extra - right).abs() <= 2.0
    }
  }
}

fn problem_with(make_plan: fn() -> Plan fails Problem) -> Problem? {
  _ = make_plan() catch fault { return fault }
  none
}

// Multiplying all the money by a power of 2 multiplies each value by just that. These keep the
// ending values within the limit.
test "planning fails exactly when a value is beyond the limit, and says where" (
  drawn: SmallSpells,
) {
  var spells = drawn
  for edit value in spells.small.ending_values { value /= 16 }
  for edit values in spells.ending_values {
    for edit value in values { value /= 16 }
  }

  small = spells.small
  scale = 2.0.powi(each(43..=46))
  without = problem_with(() => Plan.new(small.dam(scale), asked => small.earn(asked, scale)))
  expect without
    == too_large_at(small, small.dam().with_one_condition(), scale)
      .map(at => Problem.overflow(problem.State { week: at.week, storage: at.storage }))

  in_spells =
    problem_with(() => Plan.with_conditions(spells.dam(scale), asked => small.earn(asked, scale)))
  expect in_spells == too_large_at(small, spells.dam(), scale).map(at => Problem.overflow_in(at))
}
