// Tests plans that have conditions.

import ./conditions { ConditionalDam }
import ./offers { Proposal }
import ./plan { Plan }
import ./problem { ConditionalState }
import ./samples { SmallDam, dry, five_then_one, spells_dam, values_in, wet }

// A plan that knew the next condition would have 15 in place of 12.5.
test "each condition has its own values, and the next condition isn't known" {
  plan = Plan.with_conditions(spells_dam(), five_then_one)
  expect values_in(plan, 1, dry) == [-20.0, -9.0, 2.0, 3.0, 4.0]
  expect values_in(plan, 1, wet) == [4.0, 4.0, 4.0, 4.0, 4.0]
  expect values_in(plan, 0, dry) == [-14.0, -5.75, 2.5, 7.5, 12.5]
  expect values_in(plan, 0, wet) == [18.0, 20.75, 23.5, 23.75, 24.0]
  expect plan.water_value_in(0, 0, dry) == 8.25 and plan.water_value_in(0, 0, wet) == 2.75
}

test "a second condition brings no more questions" {
  var asked = List<Proposal>()
  _ = Plan.with_conditions(spells_dam(), proposal => {
    expect not asked.has(proposal)
    asked.push(proposal)
    five_then_one(proposal)
  })

  expect asked.map(proposal => proposal.week) == List.filled(25, 1) + List.filled(25, 0)
}

test "a release goes by the condition, and by that condition's own inflows" {
  plan = Plan.with_conditions(spells_dam(), five_then_one)
  expect plan.release_in(0, 4, dry, 0) == 2 and plan.release_in(0, 4, wet, 0) == 4
  expect plan.release_in(0, 0, dry, 4) == 0
  expect [3, 4, 9].map(inflow => plan.release_in(0, 0, wet, inflow)) == [0, 4, 4]
}

test "there are no answers for a condition that doesn't exist" {
  plan = Plan.with_conditions(spells_dam(), five_then_one)
  condition = each(2, -1, Int.max_value(), Int.min_value())
  expect plan.release_in(0, 0, condition, 0) is none
  expect plan.value_in(0, 0, condition) is none and plan.water_value_in(0, 0, condition) is none
}

test "a lookup that gives no condition doesn't guess one" {
  plan = Plan.with_conditions(spells_dam(), five_then_one)
  expect plan.release(0, 0, 0) is none
  expect plan.value(0, 0) is none and plan.water_value(0, 0) is none
}

test "the last week's next weights choose among the ending values" {
  var dam = spells_dam()
  dam.ending_values[dry] = [0.0, 8.0, 16.0, 24.0, 32.0]
  plan = Plan.with_conditions(dam, five_then_one)
  expect values_in(plan, 1, dry) == [-20.0, -9.0, 2.0, 8.0, 14.0]
  expect values_in(plan, 1, wet) == [6.0, 8.0, 10.0, 11.0, 12.0]
  expect List.filled_by(5, storage => plan.release_in(1, storage, wet, 4)) == [2, 2, 2, 3, 4]
}

test "a next condition with a weight of 0 counts for nothing" {
  var dam = spells_dam()
  for edit outlook in dam.weeks[0].outlooks { outlook.next_weights = [0.0, 5.0] }
  plan = Plan.with_conditions(dam, five_then_one)
  expect values_in(plan, 0, dry) == [4.0, 9.0, 14.0, 19.0, 24.0]

  // Week 1 can't be dry now, but is still planned for that.
  expect values_in(plan, 1, dry) == [-20.0, -9.0, 2.0, 3.0, 4.0]
}

test "a dam with a bad condition is refused before the caller is asked anything" {
  at = problem.WeekCondition { week: 0, condition: wet }
  var weights = spells_dam(), count = spells_dam(), scenario = spells_dam(), ending = spells_dam()
  weights.weeks[0].outlooks[wet].next_weights = each([0.0, 0.0], [-1.0, 2.0])
  count.weeks[0].outlooks[wet].next_weights = [1.0]
  scenario.weeks[1].outlooks[wet].inflows[0].units = -9999
  ending.ending_values[wet][3] = 1e30
  expect Plan.with_conditions(weights, _ => panic("asked")) fails :bad_next_weights(at)
  expect Plan.with_conditions(count, _ => panic("asked")) fails :wrong_next_count(at)
  expect Plan.with_conditions(scenario, _ => panic("asked")) fails :bad_scenario_inflow_in(
    problem.ConditionalScenario { week: 1, condition: wet, index: 0 }
  )

  expect Plan.with_conditions(ending, _ => panic("asked")) fails :bad_ending_value_in(
    problem.Ending { storage: 3, condition: wet }
  )
}

// Dry's first such storage is 2.
test "a value that's too large is named by its storage, and only then by its condition" {
  dam = ConditionalDam { ..spells_dam(), ending_values: List.filled(2, List.filled(5, 1e15)) }
  expect Plan.with_conditions(dam, five_then_one) fails :overflow_in(ConditionalState {
    week: 1,
    storage: 0,
    condition: wet,
  })
}

test "one condition gives exactly the plan that none does, whatever its weight" (small: SmallDam) {
  var dam = small.dam().with_one_condition()
  weight = each(7.0, 0.1, 1e-320, F64.max_value())
  for edit week in dam.weeks { week.outlooks[0].next_weights = [weight] }

  one = Plan.with_conditions(dam, proposal => small.earn(proposal))
  plain = Plan.new(small.dam(), proposal => small.earn(proposal))
  for week in 0..dam.weeks.size {
    for storage in 0..=dam.capacity {
      expect one.value_in(week, storage, 0) == plain.value(week, storage)
      expect one.value(week, storage) == plain.value(week, storage)
      expect one.water_value_in(week, storage, 0) == plain.water_value(week, storage)
      for inflow in 0..=6 {
        expect one.release_in(week, storage, 0, inflow) == plain.release(week, storage, inflow)
      }
    }
  }
}
