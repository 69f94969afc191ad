// One week of the release table, worked out from what water is worth a week later.

import ./dam { Week, value_limit }
import ./offers { Offer, Proposal }
import ./optimal { chance_of, expected_value, is_best_row, is_within_limit, share_of }
import ./problem { Problem }
import ./water { Units }

pub type Stage {
  pub readonly required_flow: Units,
  // The inflow that each column is for, driest first.
  pub readonly inflows: List<Units>,
  // A row for each storage, which has the chosen release for each column.
  pub readonly rows: List<List<Offer>>,
  // For each storage, what the rest of the year is expected to be worth as this week begins.
  pub readonly values: List<F64>,
  // For each storage, the offers that its row was chosen from.
  pub readonly offered: ProofOnly<List<List<Offer>>>,
}
  // There's a column for any inflow, however dry.
  claim not @inflows.is_empty() and @inflows[0] == 0
  claim is_rising(@inflows)
  claim @values.size == @rows.size
  claim every value in @values { is_within_limit(value) }
  claim every accepted in @offered {
    every offer in accepted { offer.earnings.is_finite() }
  }
  // The table never asks for water that isn't there.
  claim every storage, row in @rows { can_be_followed(row, storage, @inflows) }

spec fn is_rising(inflows: [Units]) -> Bool {
  every wetter in 0..inflows.size {
    every drier in 0..wetter { inflows[drier] < inflows[wetter] }
  }
}

// Whether there's a column for each of the week's inflows, and none for any other but 0.
pub spec fn are_columns_of(inflows: [Units], week: Week) -> Bool {
  (every inflow in week.inflows { inflows.has(inflow.units) }) and every units in inflows {
    units == 0 or week.inflows.any(inflow => inflow.units == units)
  }
}

// Whether the column is for this very inflow, or else for the next drier one.
pub spec fn is_column_for(inflows: [Units], column: Int, inflow: Int) -> Bool {
  0 <= column < inflows.size
    and inflows[column] <= inflow
    and every units in inflows { units <= inflows[column] or units > inflow }
}

spec fn can_be_followed(row: [Offer], storage: Int, inflows: [Units]) -> Bool {
  row.size == inflows.size
    and every column, offer in row { offer.release <= storage + inflows[column] }
}

// Whether the caller accepted each release in the stage, and each is within the week's limit.
pub spec fn Stage.is_approved(self, number: Int, max_release: Int) -> Bool {
  every storage, row in @rows { is_row_approved(row, number, storage, max_release) }
}

spec fn is_row_approved(row: [Offer], number: Int, storage: Int, max_release: Int) -> Bool {
  every offer in row {
    offer.release <= max_release and offers.was_accepted(number, storage, offer)
  }
}

// Whether each row was chosen from all that the caller accepts, up to the week's limit or to what
// its wettest inflow could supply.
pub spec fn Stage.overlooks_nothing(self, number: Int, max_release: Int) -> Bool {
  @offered.size == @rows.size and every storage, accepted in @offered {
    offers.are_the_accepted(
      accepted,
      number,
      storage,
      min(max_release, storage + @inflows[@inflows.size - 1]),
    )
  }
}

// Whether each release is the best of those offered, and each value is what its row is expected to
// be worth, if `later` is what water is worth a week later.
pub spec fn Stage.is_best(self, week: Week, later: [F64]) -> Bool {
  @offered.size == @rows.size and every storage, row in @rows {
    is_best_row(row, @offered[storage], storage, @inflows, week.required_flow, later)
      and identical(@values[storage], expected_value(row, storage, @inflows, week, later))
  }
}

// `later` has the worth of ending the week with each storage, from 0 to the capacity.
pub fn Stage.solve(number: Size, week: Week, later: [F64], earn: fn(Proposal) -> F64?) -> Stage
    fails Problem {
  require not later.is_empty()
  proved require week.has_good_amounts()

  claim if succeeds { result.is_approved(number, week.max_release) }
  claim if succeeds { result.overlooks_nothing(number, week.max_release) }
  claim if succeeds { result.is_best(week, later) }
  claim if succeeds {
    result.rows.size == later.size and result.required_flow == week.required_flow
  }

  claim if succeeds { are_columns_of(result.inflows, week) }
  claim if fails fault {
    fault is :overflow(_) or offers.answers_have(fault, number, week.max_release)
  }

  claim every offers.ask(asked_week, _, _, _) returned _ { asked_week == number }

  inflows = column_inflows(week)
  chances = column_chances(week, inflows)
  var rows = List<List<Offer>>(), values = List<F64>()
  spec var offered = List<List<Offer>>()
  for storage in 0..later.size {
    invariant offered.size == storage and rows.size == storage
    invariant every done, accepted in offered {
      offers.are_the_accepted(
        accepted,
        number,
        done,
        min(week.max_release, done + inflows[inflows.size - 1]),
      )
    }

    invariant every offers.ask(asked_week, asked_storage, _, _) returned _ {
      asked_week == number and asked_storage < storage
    }

    // Each row holds only what the caller accepted at that row's own storage.
    invariant every done, row in rows { is_row_approved(row, number, done, week.max_release) }

    most = min(week.max_release, storage + inflows[inflows.size - 1])
    accepted = offers.collect(number, storage, most, earn)
    row = choose_row(accepted, storage, inflows, week.required_flow, later)
      else fail :no_release(problem.State { week: number, storage })

    value = row_value(row, storage, inflows, chances, week, later)
    if not value.abs() <= value_limit { fail :overflow(problem.State { week: number, storage }) }
    rows.push(row)
    values.push(value)
    spec offered = offered + [accepted]
  }

  Stage { required_flow: week.required_flow, inflows, rows, values, offered: proof_only(offered) }
}

// Returns the best offer for each inflow, or none if one of them leaves too little water for any.
fn choose_row(
  accepted: [Offer],
  storage: Units,
  inflows: [Units],
  required_flow: Units,
  later: [F64],
) -> List<Offer>? {
  require not later.is_empty()

  claim if result is none { accepted.all(offer => offer.release > storage) }
  claim if result is some(row) { can_be_followed(row, storage, inflows) }
  claim if result is some(row) {
    every chosen in row {
      any offer in accepted { identical(offer, chosen) }
    }
  }

  claim if result is some(row) and offers.are_smallest_first(accepted) {
    is_best_row(row, accepted, storage, inflows, required_flow, later)
  }

  var row = List<Offer>()
  for inflow in inflows {
    row.push(try offers.best(accepted, storage + inflow, required_flow, later))
  }

  row
}

// What the rest of the year is expected to be worth, if the week begins with `storage` and follows
// `row`.
fn row_value(
  row: [Offer],
  storage: Units,
  inflows: [Units],
  chances: [F64],
  week: Week,
  later: [F64],
) -> F64 {
  require chances.size == inflows.size, not later.is_empty()
  proved require week.has_good_amounts()
  proved require can_be_followed(row, storage, inflows), are_chances_of(chances, inflows, week)

  claim identical(result, expected_value(row, storage, inflows, week, later))

  var value = 0.0
  for column, offer in row {
    // An inflow that can't happen is left out, since its penalty may overflow, and 0 × ∞ is NaN.
    if chances[column] > 0.0 {
      available = storage + inflows[column]
      penalty = week.shortage_cost * F64(max(week.required_flow - available, 0))
      value += chances[column]
        * (offers.worth(offer, available, week.required_flow, later) - penalty)
    }
  }

  value
}

// The week's distinct inflows, and also 0, since a real week may be drier than every scenario.
fn column_inflows(week: Week) -> List<Units> {
  proved require week.has_good_amounts()

  claim not result.is_empty() and result[0] == 0
  claim is_rising(result) and are_columns_of(result, week)

  var inflows = week.inflows.map(inflow => Units(inflow.units))
  inflows.push(0)
  inflows.sort()
  inflows.dedup()
  inflows
}

spec fn are_chances_of(chances: [F64], inflows: [Units], week: Week) -> Bool {
  chances.size == inflows.size
    and every column, chance in chances { identical(chance, chance_of(inflows[column], week)) }
}

fn column_chances(week: Week, inflows: [Units]) -> List<F64> {
  require not inflows.is_empty(), inflows[0] == 0
  proved require week.has_good_amounts()

  claim if is_rising(inflows) and are_columns_of(inflows, week) {
    are_chances_of(result, inflows, week)
  }

  total = week.total_weight()
  var chances = List.filled(inflows.size, 0.0)
  for at, inflow in week.inflows {
    invariant if is_rising(inflows) and are_columns_of(inflows, week) {
      every column, chance in chances {
        identical(chance, share_of(inflows[column], week.inflows[..at], total))
      }
    }

    chances[column_for(inflows, inflow.units)] += inflow.weight / total
  }

  chances
}

// An inflow between two columns goes by the drier one, whose release it can always supply.
fn column_for(inflows: [Units], inflow: Units) -> Size {
  require not inflows.is_empty(), inflows[0] == 0

  claim result < inflows.size and inflows[result] <= inflow
  claim if is_rising(inflows) {
    every column in 0..inflows.size { is_column_for(inflows, column, inflow) == (column == result) }
  }

  inflows.partition_point(units => units <= inflow) - 1
}

// Returns the table's entry for a week that begins with this storage and brings this inflow.
pub fn Stage.entry(self, storage: Units, inflow: Units) -> Offer {
  require storage < @rows.size

  claim result.release <= storage + inflow
  claim any column, offer in @rows[storage] {
    is_column_for(@inflows, column, inflow) and identical(offer, result)
  }

  @rows[storage][column_for(@inflows, inflow)]
}
