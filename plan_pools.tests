// Tests plans that have minimum pools.

import ./dam { Week }
import ./offers { Proposal }
import ./plan { Plan }
import ./problem
import ./samples {
  at_prices, bad_amounts, dam_of, dry, five_then_one, one_a_unit, pooled_dam, releases_for,
  spells_dam, values_in, week_of, wet,
}
import ./water { Units }

test "a pool of 0, or none given, changes nothing" {
  dam = each(pooled_dam(0, 0), dam_of(4, [week_of([0, 4]), week_of([0, 4])]))
  plan = Plan.new(dam, five_then_one)
  expect values_in(plan, 0, 0) == [12.0, 14.75, 17.5, 20.25, 23.0]
  expect values_in(plan, 1, 0) == [2.0, 2.5, 3.0, 3.5, 4.0]
}

test "water is held back to end the week with its pool, counting the week's inflow" {
  plan = Plan.new(pooled_dam(3, 0), five_then_one)
  expect values_in(plan, 0, 0) == [5.25, 8.0, 10.75, 13.5, 16.25]
  expect releases_for(plan, 0, each(0, 3)) == [0, 0, 0, 0, 1]
  expect releases_for(plan, 0, each(4, 9)) == [1, 2, 3, 4, 4]
  expect values_in(plan, 1, 0) == [2.0, 2.5, 3.0, 3.5, 4.0]
}

test "a pool is kept, however much selling it would earn" {
  plan = Plan.new(pooled_dam(3, 0), asked => at_prices(asked, [1e14, 1.0]))
  expect releases_for(plan, 0, 0) == [0, 0, 0, 0, 1]
}

test "a pool binds only its own week, though earlier values allow for it" {
  plan = Plan.new(pooled_dam(0, 4), five_then_one)
  expect releases_for(plan, 1, 0) == [0, 0, 0, 0, 0] and releases_for(plan, 1, 4) == [0, 1, 2, 3, 4]
  expect values_in(plan, 1, 0) == [0.0, 0.5, 1.0, 1.5, 2.0]
  expect releases_for(plan, 0, 0) == [0, 1, 2, 3, 4]
  expect values_in(plan, 0, 0) == [10.0, 12.75, 15.5, 18.25, 21.0]
  expect plan.water_value(1, 0) == 0.5 and plan.water_value(0, 0) == 2.75
}

test "a rejected release gives way to a smaller one, and not to one that draws on the pool" {
  plan = Plan.new(pooled_dam(3, 0), asked => if asked.release == 1 {
    none
  } else {
    five_then_one(asked)
  })

  expect releases_for(plan, 0, 0) == [0, 0, 0, 0, 0] and releases_for(plan, 0, 4) == [0, 2, 3, 4, 4]
  expect values_in(plan, 0, 0) == [3.0, 7.75, 10.75, 13.5, 14.0]
}

fn must_run_at_2(asked: Proposal) -> F64? {
  if asked == Proposal { week: 0, storage: 2, release: 0 } { none } else { five_then_one(asked) }
}

test "planning fails if the pool rules out all that the caller accepts at some storage" {
  expect Plan.new(pooled_dam(0, 0), must_run_at_2).release(0, 2, 0) == 2
  expect Plan.new(pooled_dam(1, 0), must_run_at_2).release(0, 2, 0) == 1

  dam = pooled_dam(each(2, 3), 0)
  state = problem.State { week: 0, storage: 2 }
  expect Plan.new(dam, must_run_at_2) fails :no_release_keeps_pool(state)
  expect Plan.with_conditions(dam.with_one_condition(), must_run_at_2) fails :no_release_keeps_pool(
    state
  )
}

test "a pool isn't blamed if the caller rejects all that the storage can supply" {
  expect Plan.new(
    pooled_dam(2, 0),
    asked => if asked.week == 0 and asked.release <= 2 and asked.storage == 2 { none } else { 0.0 },
  ) fails :no_release(problem.State { week: 0, storage: 2 })
}

fn plan_with_flood_rule(minimum_pool: Units) -> Plan {
  dam = dam_of(4, [Week { ..week_of([4]), minimum_pool }])
  Plan.new(dam, asked => {
    if asked.storage == 4 and asked.release == 0 { none } else { one_a_unit(asked) }
  })
}

// The certain inflow would keep a pool of 4, but a week with no inflow needs a release too.
test "a full lake that must release can't have a pool at the capacity" {
  expect plan_with_flood_rule(4) fails :no_release_keeps_pool(problem.State { week: 0, storage: 4 })

  plan = plan_with_flood_rule(3)
  expect releases_for(plan, 0, 0) == [0, 0, 0, 0, 1] and releases_for(plan, 0, 4) == [1, 2, 3, 4, 4]
}

test "turbines that must run may carry the river's flow from below the pool" {
  var dam = pooled_dam(4, 0)
  dam.weeks[0].required_flow = 1
  expect releases_for(Plan.new(dam, must_run_at_2), 0, 0) == [0, 1, 1, 1, 1]
}

test "a pool is the same in every condition" {
  var dam = spells_dam()
  dam.weeks[0].minimum_pool = 3
  plan = Plan.with_conditions(dam, five_then_one)
  expect values_in(plan, 0, dry) == [-14.0, -5.75, 2.5, 3.25, 8.25]
  expect values_in(plan, 0, wet) == [8.75, 13.75, 18.75, 23.75, 24.0]
  expect plan.release_in(0, 4, dry, 0) == 1
}

test "a pool below 0 or over the capacity is refused before the caller is asked anything" {
  bad = each([5] + bad_amounts)
  var spells = spells_dam()
  spells.weeks[1].minimum_pool = bad
  expect Plan.new(pooled_dam(0, bad), _ => panic("asked")) fails :bad_minimum_pool(1)
  expect Plan.new(pooled_dam(bad, 4), _ => panic("asked")) fails :bad_minimum_pool(0)
  expect Plan.with_conditions(spells, _ => panic("asked")) fails :bad_minimum_pool(1)
}
