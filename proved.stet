// Choosing the best release a week at a time gives the best table for the whole year.

import ./conditions { ConditionalDam }
import ./inputs { are_weights, is_within_limit }
import ./offers { Offer }
import ./optimal {
  Forecast, blend_of, blended, chance_of, expected_value, forecast_of, is_best_row, is_possible,
  rules_of,
}
import ./plan { Plan, values_at }
import ./stage { Stage }
import ./water { Rules, Units }

// No table is expected to earn more than the plan's value, from any week, storage and condition.
// Planning claims what this requires of the dam and the plan. The rival has a release for each
// week, condition, storage and column, so like the plan it can't go by the next condition.
pub proof fn no_table_earns_more(
  plan: Plan,
  dam: ConditionalDam,
  rival: [List<Rows>],
  number: Int,
) {
  require dam.is_valid(),
    plan.solves(dam),
    is_allowed(rival, plan, dam),
    0 <= number <= dam.weeks.size
  decreases dam.weeks.size - number

  claim are_nowhere_above(
    values_under(rival, plan, dam, number),
    values_at(plan.stages, number, dam),
  )

  if dam.weeks.get(number) is some(week) and rules_of(week, dam.capacity) is some(rules) {
    no_table_earns_more(plan, dam, rival, number + 1)
    theirs = values_under(rival, plan, dam, number + 1)
    ours = values_at(plan.stages, number + 1, dam)
    prove every condition, solved in plan.stages[number] {
      forecast = forecast_of(week, week.outlooks[condition], rules, theirs)
      is_nowhere_above(
        row_values(rival[number][condition], solved.inflows, forecast),
        solved.values,
      )
    } by {
      outlook = week.outlooks[condition]
      blending_keeps_order(outlook.next_weights, rules.capacity, theirs, ours)
      no_stage_earns_more(
        rival[number][condition],
        solved,
        forecast_of(week, outlook, rules, theirs),
        forecast_of(week, outlook, rules, ours),
      )
    }
  }
}

// The table of the best releases is one of those rivals, and it earns exactly the plan's values.
pub proof fn some_table_earns_the_values(plan: Plan, dam: ConditionalDam, number: Int) {
  spec best = plan.stages.map(week => week.map(solved => solved.best_rows))

  require plan.solves(dam), 0 <= number <= dam.weeks.size
  decreases dam.weeks.size - number

  claim is_allowed(best, plan, dam)
  claim identical(values_under(best, plan, dam, number), values_at(plan.stages, number, dam))

  if number < dam.weeks.size { some_table_earns_the_values(plan, dam, number + 1) }
}

// The plan's own table is a rival too, so it earns no more than the values.
pub proof fn own_table_is_allowed(plan: Plan, dam: ConditionalDam) {
  require plan.solves(dam)

  claim is_allowed(plan.stages.map(week => week.map(solved => solved.rows)), plan, dam)
}

// A lone condition follows itself for certain, whatever its weight. So each week is solved by the
// next week's own values, as it would be without conditions.
pub proof fn one_condition_changes_nothing(weight: F64, values: List<F64>) {
  spec later = blended([weight], values.size - 1, [values])

  require are_weights([weight]), every value in values { is_within_limit(value) }

  claim later.size == values.size and every storage, value in values { later[storage] == value }

  prove [weight].sum() == weight and weight / weight == 1.0
  prove every storage, value in values { blend_of([weight], weight, [values], storage) == value }
}

// One week's releases in one condition, for each storage and column.
pub type Rows = List<List<Offer>>

// Whether each of the table's releases was accepted and within the limit, has the water it needs,
// and keeps to its week's pool.
pub spec fn is_allowed(rival: [List<Rows>], plan: Plan, dam: ConditionalDam) -> Bool {
  rival.size == plan.stages.size
    and dam.weeks.size == plan.stages.size
    and every number, week in plan.stages {
      rival[number].size == week.size and every condition, solved in week {
        rules_of(dam.weeks[number], dam.capacity) is some(rules)
          and are_rows_allowed(rival[number][condition], solved, rules)
      }
    }
}

spec fn are_rows_allowed(rows: [List<Offer>], solved: Stage, rules: Rules) -> Bool {
  rows.size == solved.offered.size and every storage, row in rows {
    is_row_allowed(row, solved.offered[storage], storage, solved.inflows, rules)
  }
}

spec fn is_row_allowed(
  row: [Offer],
  accepted: [Offer],
  storage: Int,
  inflows: [Units],
  rules: Rules,
) -> Bool {
  row.size == inflows.size and every column, offer in row {
    is_possible(rules, storage + inflows[column], offer, accepted)
  }
}

// For each condition and storage, what following the table from this week on is expected to earn.
// The plan only says which inflow each column is for.
pub spec fn values_under(
  rival: [List<Rows>],
  plan: Plan,
  dam: ConditionalDam,
  number: Int,
) -> [List<F64>] {
  decreases max(dam.weeks.size - number, 0)

  week = dam.weeks.get(number) else return dam.ending_values
  rules = rules_of(week, dam.capacity) else return []
  tables = rival.get(number) else return []
  stages = plan.stages.get(number) else return []
  if tables.size != week.outlooks.size or stages.size != week.outlooks.size { return [] }

  later = values_under(rival, plan, dam, number + 1)
  range_list(0, tables.size).map(condition => {
    forecast = forecast_of(week, week.outlooks[condition], rules, later)
    row_values(tables[condition], stages[condition].inflows, forecast)
  })
}

spec fn row_values(rows: [List<Offer>], inflows: [Units], forecast: Forecast) -> List<F64> {
  range_list(0, rows.size).map(storage => expected_value(rows[storage], storage, inflows, forecast))
}

// Whether the two are for the same week, and no storage is worth more later in theirs.
spec fn is_no_richer(theirs: Forecast, ours: Forecast) -> Bool {
  identical(theirs, Forecast { ..ours, later: theirs.later })
    and is_nowhere_above(theirs.later, ours.later)
}

pub spec fn are_nowhere_above(theirs: [List<F64>], ours: [List<F64>]) -> Bool {
  theirs.size == ours.size
    and every condition, values in ours { is_nowhere_above(theirs[condition], values) }
}

pub spec fn is_nowhere_above(theirs: [F64], ours: [F64]) -> Bool {
  theirs.size == ours.size
    and every storage, value in ours { value.is_finite() and not theirs[storage] > value }
}

proof fn blending_keeps_order(
  weights: [F64],
  capacity: Int,
  theirs: [List<F64>],
  ours: [List<F64>],
) {
  require are_weights(weights), are_nowhere_above(theirs, ours)
  require every values in ours {
    every value in values { is_within_limit(value) }
  }

  claim is_nowhere_above(blended(weights, capacity, theirs), blended(weights, capacity, ours))

  no_weight_exceeds_the_total(weights)
  prove every storage in 0..capacity + 1 {
    our_blend = blend_of(weights, weights.sum(), ours, storage)
    our_blend.is_finite() and not blend_of(weights, weights.sum(), theirs, storage) > our_blend
  } by {
    no_blend_is_above(weights, weights.sum(), theirs, ours, storage)
  }
}

proof fn no_weight_exceeds_the_total(weights: [F64]) {
  require every weight in weights { weight >= 0.0 }
  decreases weights.size

  claim weights.sum() >= 0.0 and every weight in weights { weight <= weights.sum() }

  if weights.last() is some(last) {
    earlier = weights[..weights.size - 1]
    no_weight_exceeds_the_total(earlier)
    prove identical(weights.sum(), earlier.sum() + last)
  }
}

// Adding a value to 1e40 leaves it as it is, so a blend stays finite however many conditions it
// has.
proof fn no_blend_is_above(
  weights: [F64],
  total: F64,
  theirs: [List<F64>],
  ours: [List<F64>],
  storage: Int,
) {
  spec our_blend = blend_of(weights, total, ours, storage)

  require total > 0.0, every weight in weights { weight <= total }
  require are_nowhere_above(theirs, ours)
  require every values in ours {
    every value in values { is_within_limit(value) }
  }

  decreases weights.size

  claim -1e40 <= our_blend <= 1e40 and not blend_of(weights, total, theirs, storage) > our_blend

  if weights.last() is some(weight) and weights.size <= ours.size {
    last = weights.size - 1
    no_blend_is_above(weights[..last], total, theirs, ours, storage)
    prove not weight / total > 1.0
    if weight / total > 0.0 {
      adding_a_share_keeps_order(
        blend_of(weights[..last], total, theirs, storage),
        blend_of(weights[..last], total, ours, storage),
        theirs[last].get(storage) else 0.0,
        ours[last].get(storage) else 0.0,
        weight / total,
      )
    }
  }
}

proof fn adding_a_share_keeps_order(
  their_sum: F64,
  our_sum: F64,
  theirs: F64,
  ours: F64,
  chance: F64,
) {
  require 0.0 < chance <= 1.0, -1e40 <= our_sum <= 1e40, is_within_limit(ours)
  require not their_sum > our_sum, not theirs > ours

  claim -1e40 <= our_sum + chance * ours <= 1e40
  claim not their_sum + chance * theirs > our_sum + chance * ours

  prove is_within_limit(chance * ours)
  prove not chance * theirs > chance * ours
  prove not their_sum + chance * ours > our_sum + chance * ours
}

proof fn no_stage_earns_more(
  rival: [List<Offer>],
  solved: Stage,
  theirs: Forecast,
  ours: Forecast,
) {
  require are_rows_allowed(rival, solved, ours.rules),
    solved.is_solved(ours),
    is_no_richer(theirs, ours)

  claim is_nowhere_above(row_values(rival, solved.inflows, theirs), solved.values)

  prove every storage, row in rival {
    not expected_value(row, storage, solved.inflows, theirs) > solved.values[storage]
  } by {
    no_row_earns_more(
      row,
      solved.best_rows[storage],
      solved.offered[storage],
      storage,
      solved.inflows,
      theirs,
      ours,
      solved.inflows.size,
    )
  }
}

// This is about the first `columns` of the row, since the proof adds one at a time.
proof fn no_row_earns_more(
  rival: [Offer],
  best: [Offer],
  accepted: [Offer],
  storage: Int,
  inflows: [Units],
  theirs: Forecast,
  ours: Forecast,
  columns: Int,
) {
  spec their_value = expected_value(rival, storage, inflows[..columns], theirs)
  spec our_value = expected_value(best, storage, inflows[..columns], ours)

  require 0 <= columns <= inflows.size, is_no_richer(theirs, ours)
  require is_row_allowed(rival, accepted, storage, inflows, ours.rules)
  require is_best_row(best, accepted, ours.situations(storage, inflows))
  decreases columns

  claim if our_value.is_finite() { not their_value > our_value }

  if columns > 0 {
    last = columns - 1
    no_row_earns_more(rival, best, accepted, storage, inflows, theirs, ours, last)
    available = storage + inflows[last]
    their_worth = theirs.situation(available).worth_of(rival[last])
    our_worth = ours.situation(available).worth_of(best[last])

    // The rival's release would be worth at least as much with our future.
    between = ours.situation(available).worth_of(rival[last])
    prove not between.is_nan() and not their_worth > between

    // Ours beats that, and so it beats the rival's with their future.
    prove not between > our_worth and not their_worth > our_worth
    rounding_keeps_order(
      expected_value(rival, storage, inflows[..last], theirs),
      expected_value(best, storage, inflows[..last], ours),
      their_worth,
      our_worth,
      chance_of(inflows[last], ours.scenarios),
      ours.penalty(available),
    )
  }
}

proof fn rounding_keeps_order(
  their_sum: F64,
  our_sum: F64,
  their_worth: F64,
  our_worth: F64,
  chance: F64,
  cost: F64,
) {
  spec theirs = chance * (their_worth - cost)
  spec ours = chance * (our_worth - cost)

  require not their_worth > our_worth

  claim if (our_sum + ours).is_finite() { our_sum.is_finite() }
  claim if chance > 0.0 and (our_sum + ours).is_finite() and not their_sum > our_sum {
    not their_sum + theirs > our_sum + ours
  } by {
    prove our_sum.is_finite() and ours.is_finite()
    prove not their_worth - cost > our_worth - cost
    prove not theirs > ours
    prove not their_sum + theirs > their_sum + ours
    prove not their_sum + ours > our_sum + ours
  }
}
