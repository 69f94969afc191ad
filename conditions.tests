import ./samples { bad_amounts, dry, spells_dam, wet }

test "a dam needs a condition" {
  empty = ConditionalDam { capacity: 4, conditions: 0, weeks: [], ending_values: [] }
  expect empty.check() fails :no_conditions
  expect ConditionalDam { ..spells_dam(), conditions: each(0, -1) }.check() fails :no_conditions
}

test "each condition needs one full set of ending values, from -1e15 to 1e15" {
  dam = spells_dam()
  sets = List.filled(each(0, 1, 3), dam.ending_values[dry])
  expect ConditionalDam { ..dam, ending_values: sets }.check() fails :wrong_ending_set_count
  expect ConditionalDam { ..dam, conditions: Int.max_value() }.check() fails :wrong_ending_set_count

  condition = each(dry, wet)
  var partial = spells_dam(), large = spells_dam()
  partial.ending_values[condition] = List.filled(each(4, 6), 0.0)
  large.ending_values[condition][3] = each(1e30, -1e15 - 0.125, F64.nan())
  expect partial.check() fails :wrong_ending_count_in(condition)
  expect large.check() fails :bad_ending_value_in(problem.Ending { storage: 3, condition })
}

test "a week needs one outlook for each condition" {
  var dam = spells_dam()
  dam.weeks[1].outlooks = List.filled(each(0, 1, 3), dam.weeks[1].outlooks[dry])
  expect dam.check() fails :wrong_outlook_count(1)
}

fn with_next_weights(at: WeekCondition, weights: [F64]) -> ConditionalDam {
  var dam = spells_dam()
  dam.weeks[at.week].outlooks[at.condition].next_weights = copy weights
  dam
}

test "next weights may have any positive total, and some may be 0" {
  with_next_weights(WeekCondition { week: 0, condition: wet }, [0.0, each(5.0, 1e-320)]).check()
}

test "an outlook needs one next weight for each condition" {
  at = WeekCondition { week: each(0, 1), condition: each(dry, wet) }
  expect with_next_weights(at, List.filled(each(0, 1, 3), 1.0)).check() fails :wrong_next_count(at)
}

test "next weights that give no probabilities are refused" {
  at = WeekCondition { week: each(0, 1), condition: each(dry, wet) }
  most = F64.max_value()
  (first, second) =
    each((0.0, 0.0), (-1.0, 2.0), (2.0, F64.nan()), (2.0, F64.infinity()), (most, most))
  expect with_next_weights(at, [first, second]).check() fails :bad_next_weights(at)
}

test "a condition's scenarios are checked, even if it can't be reached" {
  var dam = spells_dam()
  for edit outlook in dam.weeks[0].outlooks { outlook.next_weights = [1.0, 0.0] }

  var amount = copy dam, weight = copy dam
  amount.weeks[1].outlooks[wet].inflows[0].units = each(bad_amounts)
  weight.weeks[1].outlooks[wet].inflows[0].weight = each(0.0, -1.0, F64.nan())
  expect amount.check() fails :bad_scenario_inflow_in(problem.ConditionalScenario {
    week: 1,
    condition: wet,
    index: 0,
  })

  expect weight.check() fails :bad_weights_in(WeekCondition { week: 1, condition: wet })
}

test "what doesn't depend on the condition is refused without naming one" {
  var capacity = spells_dam(), flow = spells_dam(), limit = spells_dam(), cost = spells_dam()
  capacity.capacity = -1
  flow.weeks[1].required_flow = -1
  limit.weeks[1].max_release = -1
  cost.weeks[1].shortage_cost = -1.0
  expect capacity.check() fails :bad_capacity
  expect flow.check() fails :bad_required_flow(1)
  expect limit.check() fails :bad_max_release(1)
  expect cost.check() fails :bad_shortage_cost(1)
}
