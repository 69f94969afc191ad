// What the claims mean by the best release and by an expected value. None of this runs.
//
// It calls none of the code that it judges, so that one slip can't change both.

import ./conditions { ConditionalWeek, Outlook }
import ./inputs { Inflow }
import ./offers { Offer }
import ./water { Rules, Units }

// What the turbines, the river and the spillway leave in the reservoir.
pub spec fn left_by(offer: Offer, available: Int, required_flow: Int, capacity: Int) -> Int {
  min(max(available - max(offer.release, required_flow), 0), capacity)
}

// What an offer earns now, plus the worth of the water that it leaves.
pub spec fn worth_of(offer: Offer, available: Int, required_flow: Int, later: [F64]) -> F64 {
  offer.earnings + (later.get(left_by(offer, available, required_flow, later.size - 1)) else 0.0)
}

// Whether the week ends with at least its pool, or else with all that the river's required flow
// leaves. The spillway is left out, since it takes nothing from below the capacity.
pub spec fn keeps_pool(release: Int, available: Int, required_flow: Int, pool: Int) -> Bool {
  left = max(available - max(release, required_flow), 0)
  left >= pool or left == max(available - required_flow, 0)
}

// Whether there's water for a release, once the pool is held back.
pub spec fn has_water(release: Int, available: Int, required_flow: Int, pool: Int) -> Bool {
  release <= available and keeps_pool(release, available, required_flow, pool)
}

// Whether `chosen` is one of the offers, and there's water for it.
pub spec fn is_possible(
  chosen: Offer,
  accepted: [Offer],
  available: Int,
  required_flow: Int,
  pool: Int,
) -> Bool {
  has_water(chosen.release, available, required_flow, pool)
    and any offer in accepted { identical(offer, chosen) }
}

// No offer that there's water for is worth more than `chosen`.
pub spec fn is_unbeaten(
  chosen: Offer,
  accepted: [Offer],
  available: Int,
  required_flow: Int,
  pool: Int,
  later: [F64],
) -> Bool {
  every offer in accepted {
    not has_water(offer.release, available, required_flow, pool)
      or not (worth_of(offer, available, required_flow, later)
        > worth_of(chosen, available, required_flow, later))
  }
}

// No offer that there's water for leaves the same water as `chosen`, and earns more. This adds no
// floats, so it holds however large the values are.
pub spec fn wastes_nothing(
  chosen: Offer,
  accepted: [Offer],
  available: Int,
  required_flow: Int,
  pool: Int,
  capacity: Int,
) -> Bool {
  every offer in accepted {
    not has_water(offer.release, available, required_flow, pool)
      or not earns_more_for_the_water(offer, chosen, available, required_flow, capacity)
  }
}

spec fn earns_more_for_the_water(
  offer: Offer,
  other: Offer,
  available: Int,
  required_flow: Int,
  capacity: Int,
) -> Bool {
  offer.earnings > other.earnings
    and left_by(offer, available, required_flow, capacity)
      == left_by(other, available, required_flow, capacity)
}

// The most that any offer that there's water for earns, or 0 if that's more.
pub spec fn most_earned(accepted: [Offer], available: Int, required_flow: Int, pool: Int) -> F64 {
  claim result.is_finite() and result >= 0.0

  last = accepted.last() else return 0.0
  earlier = most_earned(accepted[..accepted.size - 1], available, required_flow, pool)
  is_more = has_water(last.release, available, required_flow, pool) and last.earnings > earlier
  if is_more { last.earnings } else { earlier }
}

// An offer is tied if its loss is at most this, which is a billionth of the most that can be
// earned.
pub spec fn margin_of(accepted: [Offer], available: Int, required_flow: Int, pool: Int) -> F64 {
  most_earned(accepted, available, required_flow, pool) / 1e9
}

// How much less an offer is worth than the best.
pub spec fn loss(
  offer: Offer,
  best: Offer,
  available: Int,
  required_flow: Int,
  later: [F64],
) -> F64 {
  worth_of(best, available, required_flow, later) - worth_of(offer, available, required_flow, later)
}

// Whether `chosen` belongs in the table, if no offer is worth more than `best`. It's tied with
// that, and any smaller release that's tied leaves the same water and earns less.
pub spec fn is_the_choice(
  chosen: Offer,
  best: Offer,
  accepted: [Offer],
  available: Int,
  required_flow: Int,
  pool: Int,
  later: [F64],
) -> Bool {
  margin = margin_of(accepted, available, required_flow, pool)
  is_possible(chosen, accepted, available, required_flow, pool)
    and not loss(chosen, best, available, required_flow, later) > margin
    and wastes_nothing(chosen, accepted, available, required_flow, pool, later.size - 1)
    and every offer in accepted {
      offer.release >= chosen.release
        or not loss(offer, best, available, required_flow, later) <= margin
        or earns_more_for_the_water(chosen, offer, available, required_flow, later.size - 1)
    }
}

// The rules that the caller gave for a week, or none if they aren't amounts of water.
pub spec fn rules_of(week: ConditionalWeek, capacity: Int) -> Rules? {
  Rules {
    capacity: try Units.of(capacity),
    required_flow: try Units.of(week.required_flow),
    minimum_pool: try Units.of(week.minimum_pool),
  }
}

// The planner's view of one week in one condition.
pub spec data Forecast {
  rules: Rules,
  scenarios: List<Inflow>,
  shortage_cost: F64,
  // What ending the week with each storage is expected to be worth.
  later: List<F64>,
}

// The forecast for the condition that has this outlook. For each condition that may come next,
// `later` has the worth of each storage.
pub spec fn forecast_of(
  week: ConditionalWeek,
  outlook: Outlook,
  rules: Rules,
  later: [List<F64>],
) -> Forecast {
  Forecast {
    rules,
    scenarios: outlook.inflows,
    shortage_cost: week.shortage_cost,
    later: blended(outlook.next_weights, rules.capacity, later),
  }
}

// Whether the row has the best of the accepted offers for each inflow.
pub spec fn is_best_row(
  row: [Offer],
  accepted: [Offer],
  storage: Int,
  inflows: [Units],
  forecast: Forecast,
) -> Bool {
  (flow, pool) = (forecast.rules.required_flow, forecast.rules.minimum_pool)
  row.size == inflows.size and every column, best in row {
    is_possible(best, accepted, storage + inflows[column], flow, pool)
      and is_unbeaten(best, accepted, storage + inflows[column], flow, pool, forecast.later)
  }
}

// Whether the row belongs in the table, if `best_row` has the best offer for each inflow.
pub spec fn is_chosen_row(
  row: [Offer],
  best_row: [Offer],
  accepted: [Offer],
  storage: Int,
  inflows: [Units],
  forecast: Forecast,
) -> Bool {
  (flow, pool) = (forecast.rules.required_flow, forecast.rules.minimum_pool)
  row.size == inflows.size and best_row.size == inflows.size and every column, chosen in row {
    available = storage + inflows[column]
    is_the_choice(chosen, best_row[column], accepted, available, flow, pool, forecast.later)
  }
}

// How likely the week is to bring exactly these units.
pub spec fn chance_of(units: Int, scenarios: [Inflow]) -> F64 {
  share_of(units, scenarios, scenarios.sum(inflow => inflow.weight))
}

pub spec fn share_of(units: Int, inflows: [Inflow], total: F64) -> F64 {
  last = inflows.last() else return 0.0
  earlier = share_of(units, inflows[..inflows.size - 1], total)
  if last.units == units { earlier + last.weight / total } else { earlier }
}

// The worth of a release for each inflow, less the cost of any shortage, weighted by its chance.
pub spec fn expected_value(
  row: [Offer],
  storage: Int,
  inflows: [Units],
  forecast: Forecast,
) -> F64 {
  inflow = inflows.last() else return 0.0
  offer = row.get(inflows.size - 1) else return 0.0
  drier = expected_value(row, storage, inflows[..inflows.size - 1], forecast)
  chance = chance_of(inflow, forecast.scenarios)
  worth = worth_of(offer, storage + inflow, forecast.rules.required_flow, forecast.later)
  if chance > 0.0 {
    drier + chance * (worth - forecast.penalty(storage + inflow))
  } else {
    drier
  }
}

pub spec fn Forecast.penalty(self, available: Int) -> F64 {
  @shortage_cost * F64((@rules.required_flow - available).clamp(0, @rules.required_flow))
}

// For each storage, its worth in each condition that may come next, weighted by that one's chance.
pub spec fn blended(next_weights: [F64], capacity: Int, later: [List<F64>]) -> [F64] {
  range_list(0, capacity + 1)
    .map(storage => blend_of(next_weights, next_weights.sum(), later, storage))
}

pub spec fn blend_of(weights: [F64], total: F64, later: [List<F64>], storage: Int) -> F64 {
  weight = weights.last() else return 0.0
  values = later.get(weights.size - 1) else return 0.0
  earlier = blend_of(weights[..weights.size - 1], total, later, storage)
  chance = weight / total
  if chance > 0.0 { earlier + chance * (values.get(storage) else 0.0) } else { earlier }
}
