// Tests plans whose values are near the limit of 1e15, or beyond it.

import ./dam { Dam }
import ./plain_models { too_large_at }
import ./plan { Plan }
import ./problem { Problem }
import ./samples { SmallDam, SmallSpells, at_prices, dam_of, flooded_dam, one_a_unit, week_of }

// The last week is short whatever is done. Until then, the river takes 2 units and then a flood
// overflows, so running the turbines costs no water. Near the limit, the lower price rounds away.
test "water that leaves anyway is sold, however dear a later shortage is" {
  dam = dam_of(3, [week_of([0], 2), week_of([9]), week_of([0], 4, each(1e3, 1e12, 1e14, 2.5e14))])
  price = each(10.0, 0.001)
  plan = Plan.new(dam, asked => at_prices(asked, [price, price, price]))
  expect plan.release(0, 2, 0) == 2 and plan.release(1, 0, 9) == 4
}

test "water that leaves anyway is sold, however dear it is to end the year low" {
  dam = Dam { ..dam_of(3, [week_of([0], 2)]), ending_values: [-1e15, -1e15, 0.0, 0.0] }
  price = each(10.0, 0.001)
  expect Plan.new(dam, asked => at_prices(asked, [price])).release(0, 2, 0) == 2
}

// The flood refills the reservoir, so the first week's water can't ease the last week's shortage.
test "a shortage that costs 1e12 doesn't hide a difference of 1 in earnings" {
  dam = dam_of(3, [week_of([0]), week_of([9]), week_of([0], 4, 1e12)])
  plan = Plan.new(dam, asked => at_prices(asked, [1.0, 1.0, 1.0]))
  expect plan.release(0, 3, 0) == 3 and plan.water_value(0, 2) == 1.0
}

test "a shortage that takes a value just to the limit doesn't hide a difference of 1" {
  plan = Plan.new(flooded_dam(4, 250_000_000_000_000.0), one_a_unit)
  expect plan.value(2, 0) == -1e15
  expect plan.release(0, 3, 0) == 3 and plan.water_value(0, 2) == 1.0
}

test "a shortage that takes a value beyond the limit is refused" {
  dam = flooded_dam(4, each(1e30, 1e18, 250_000_000_000_001.0))
  expect Plan.new(dam, one_a_unit) fails :overflow(problem.State { week: 2, storage: 0 })
}

test "a huge cost is accepted if that shortage can't happen" {
  var dam = flooded_dam()
  dam.weeks[1] = week_of([9, 0], 4, 1e30)
  dam.weeks[1].inflows[1].weight = 0.0
  expect Plan.new(dam, one_a_unit).value(0, 3) == 10.0
}

test "huge earnings are accepted if no value is beyond the limit" {
  plan =
    Plan.new(flooded_dam(), asked => if asked.release == 3 { -1e30 } else { one_a_unit(asked) })
  expect plan.value(0, 3) == 8.0
}

test "ending values may be at the limit, so long as earnings don't take a value beyond it" {
  low = Dam { ..flooded_dam(), ending_values: List.filled(4, -1e15) }
  expect Plan.new(low, one_a_unit).value(0, 3) == -999_999_999_999_990.0

  high = Dam { ..flooded_dam(), ending_values: List.filled(4, 1e15) }
  expect Plan.new(high, one_a_unit) fails :overflow(problem.State { week: 2, storage: 1 })
}

test "an average that rounds to just beyond the limit is refused" {
  dam = Dam { ..dam_of(0, [week_of(List.filled_by(12, units => units))]), ending_values: [-1e15] }
  expect Plan.new(dam, _ => 0.0) fails :overflow(problem.State { week: 0, storage: 0 })
}

test "a shortage whose cost is too large for a float is refused, however unlikely it is" {
  var dam = dam_of(0, [week_of([9, 0], 4, F64.max_value())])
  dam.weeks[0].inflows[1].weight = 1e-300
  expect Plan.new(dam, one_a_unit) fails :overflow(problem.State { week: 0, storage: 0 })
}

test "an ending value beyond the limit is refused" {
  dam = Dam { ..flooded_dam(), ending_values: [0.0, 0.0, -1e30, 0.0] }
  expect Plan.new(dam, one_a_unit) fails :bad_ending_value(2)
}

test "a value is refused only once it's too large, and the problem says where" {
  most = 1e15
  dam = Dam {
    ..dam_of(3, [week_of([0]), week_of([0]), week_of([0])]),
    ending_values: [0.0, 0.0, most, 0.0],
  }

  expect Plan.new(dam, _ => 0.0).value(0, 2) == most

  // This is the smallest step that a value of that size can take.
  expect Plan.new(dam, asked => if asked.week == 1 { 0.125 } else { 0.0 }) fails :overflow(
    problem.State { week: 1, storage: 2 }
  )
}

test "a water value may be beyond the limit, if its two values are far enough apart" {
  dam = Dam { ..dam_of(1, [week_of([0])]), ending_values: [-1e15, 1e15] }
  expect Plan.new(dam, _ => 0.0).water_value(0, 0) == 2e15
}

type Exponent = Int where 0 <= it <= 30

// A sum that's paid whatever is done can't change what water is worth. Near the limit, each of the
// three weeks may round each of a water value's two values by about a third.
test "a penalty of any size is refused, or leaves the water values as they were" (
  small: SmallDam,
  exponent: Exponent,
) {
  dam = small.dam()
  penalty = 10.0.powi(exponent) * each(1.0, -1.0)
  penalized = Dam { ..dam, ending_values: dam.ending_values.map(value => value - penalty) }
  plan = Plan.new(penalized, proposal => small.earn(proposal)) catch _ {
    expect exponent >= 15
    return
  }

  plain = Plan.new(dam, proposal => small.earn(proposal))
  for week in 0..dam.weeks.size {
    for storage in 0..dam.capacity {
      expect plan.water_value(week, storage) is some(extra)
        and plain.water_value(week, storage) is some(right)
        and (extra - right).abs() <= 2.0
    }
  }
}

fn problem_with(make_plan: fn() -> Plan fails Problem) -> Problem? {
  _ = make_plan() catch fault { return fault }
  none
}

// Multiplying all the money by a power of 2 multiplies each value by just that. These keep the
// ending values within the limit.
test "planning fails exactly when a value is beyond the limit, and says where" (
  drawn: SmallSpells,
) {
  var spells = drawn
  for edit value in spells.small.ending_values { value /= 16 }
  for edit values in spells.ending_values {
    for edit value in values { value /= 16 }
  }

  small = spells.small
  scale = 2.0.powi(each(43..=46))
  without = problem_with(() => Plan.new(small.dam(scale), asked => small.earn(asked, scale)))
  expect without
    == too_large_at(small, small.dam().with_one_condition(), scale)
      .map(at => Problem.overflow(problem.State { week: at.week, storage: at.storage }))

  in_spells =
    problem_with(() => Plan.with_conditions(spells.dam(scale), asked => small.earn(asked, scale)))
  expect in_spells == too_large_at(small, spells.dam(), scale).map(at => Problem.overflow_in(at))
}
