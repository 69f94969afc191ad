import ./plan
import ./samples { bad_amounts }

// Plans a year in which nothing earns anything.
fn Dam.make_plan(self) { _ = plan.Plan.new(self, _ => 0.0) }

// A dam whose second week has these weights and this cost.
fn dam_with(weights: [F64], shortage_cost: F64 = 0.0, ending_values: [F64] = [0.0, 1.0]) -> Dam {
  first = Week {
    inflows: [Inflow { units: 1, weight: 1.0 }],
    required_flow: 0,
    max_release: 1,
    shortage_cost: 0.0,
  }

  inflows = weights.map(weight => Inflow { units: 1, weight })
  Dam { capacity: 1, weeks: [first, Week { ..first, inflows, shortage_cost }], ending_values }
}

test "weights may have any positive total, and some may be 0" {
  dam_with([3.0, 0.0, 0.25]).make_plan()
  dam_with([1e-320]).make_plan()
}

test "weights that give no probabilities are refused" {
  expect dam_with([]).make_plan() fails :bad_weights(1)
  expect dam_with([0.0, 0.0]).make_plan() fails :bad_weights(1)
  expect dam_with([2.0, each(-1.0, F64.nan(), F64.infinity())]).make_plan() fails :bad_weights(1)
  expect dam_with([F64.max_value(), F64.max_value()]).make_plan() fails :bad_weights(1)
}

test "a shortage can't be rewarded, or cost without limit" {
  expect dam_with([1.0], each(-0.5, F64.nan(), F64.infinity()))
    .make_plan() fails :bad_shortage_cost(1)
}

test "each storage needs one ending value, from -1e15 to 1e15" {
  dam_with([1.0], ending_values: [-5.0, -9.0]).make_plan()
  dam_with([1.0], ending_values: [-1e15, 1e15]).make_plan()
  expect dam_with([1.0], ending_values: [0.0]).make_plan() fails :wrong_ending_count
  expect dam_with([1.0], ending_values: [0.0, 1.0, 2.0]).make_plan() fails :wrong_ending_count

  bad = each(F64.nan(), -F64.infinity(), 1e15 + 0.125, -1e15 - 0.125)
  expect dam_with([1.0], ending_values: [0.0, bad]).make_plan() fails :bad_ending_value(1)
}

test "a capacity that's out of range is refused, whatever the ending values are" {
  dam = dam_with([1.0], ending_values: List.filled(each(0, 2), 0.0))
  expect Dam { ..dam, capacity: each(bad_amounts) }.make_plan() fails :bad_capacity
  expect Dam { ..dam, capacity: 1 << 56 }.make_plan() fails :wrong_ending_count
}

test "a week's amount of water that's out of range is refused, and named" {
  bad = each(bad_amounts)
  var flow = dam_with([1.0])
  var limit = dam_with([1.0])
  var scenario = dam_with([1.0, 1.0, each(0.0, 1.0)])
  flow.weeks[1].required_flow = bad
  limit.weeks[1].max_release = bad
  scenario.weeks[1].inflows[2].units = bad
  expect flow.make_plan() fails :bad_required_flow(1)
  expect limit.make_plan() fails :bad_max_release(1)
  expect scenario.make_plan() fails :bad_scenario_inflow(problem.Scenario { week: 1, index: 2 })
}
