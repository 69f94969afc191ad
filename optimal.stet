// What the claims mean by the best release and by an expected value. None of this runs.
//
// It calls none of the code that it judges, so that one slip can't change both.

import ./conditions { ConditionalWeek, Outlook }
import ./inputs { Inflow }
import ./offers { Offer }
import ./water { Rules, Units }

// Whether the week ends with at least its pool, or else with all that the river's required flow
// leaves. The spillway is left out, since it takes nothing from below the capacity.
pub spec fn keeps_pool(rules: Rules, available: Int, release: Int) -> Bool {
  left = max(available - max(release, rules.required_flow), 0)
  left >= rules.minimum_pool or left == max(available - rules.required_flow, 0)
}

// Whether there's water for a release, once the pool is held back.
pub spec fn has_water(rules: Rules, available: Int, release: Int) -> Bool {
  release <= available and keeps_pool(rules, available, release)
}

// Whether `chosen` is one of the offers, and there's water for it.
pub spec fn is_possible(rules: Rules, available: Int, chosen: Offer, accepted: [Offer]) -> Bool {
  has_water(rules, available, chosen.release) and any offer in accepted { identical(offer, chosen) }
}

// What decides one entry of the table. The code has its own, `choice.Situation`, which can't hold
// the sums and lists that a claim works out, since those have no limit.
pub spec data Situation { available: Int, rules: Rules, later: List<F64> }

// What the turbines, the river and the spillway leave in the reservoir.
pub spec fn Situation.left_by(self, offer: Offer) -> Int {
  min(max(@available - max(offer.release, @rules.required_flow), 0), @rules.capacity)
}

// What an offer earns now, plus the worth of the water that it leaves.
pub spec fn Situation.worth_of(self, offer: Offer) -> F64 {
  offer.earnings + (@later.get(@left_by(offer)) else 0.0)
}

pub spec fn Situation.has_water_for(self, offer: Offer) -> Bool {
  has_water(@rules, @available, offer.release)
}

// Whether `best` is possible, and no offer that there's water for is worth more.
pub spec fn Situation.is_best(self, best: Offer, accepted: [Offer]) -> Bool {
  is_possible(@rules, @available, best, accepted) and every offer in accepted {
    not @has_water_for(offer) or not @worth_of(offer) > @worth_of(best)
  }
}

// No offer that there's water for leaves the same water as `chosen`, and earns more. This adds no
// floats, so it holds however large the values are.
spec fn Situation.wastes_nothing(self, chosen: Offer, accepted: [Offer]) -> Bool {
  every offer in accepted {
    not @has_water_for(offer) or not @earns_more_for_the_water(offer, chosen)
  }
}

spec fn Situation.earns_more_for_the_water(self, offer: Offer, other: Offer) -> Bool {
  offer.earnings > other.earnings and @left_by(offer) == @left_by(other)
}

// The most that any offer that there's water for earns, or 0 if that's more.
pub spec fn Situation.most_earned(self, accepted: [Offer]) -> F64 {
  claim result.is_finite() and result >= 0.0
  claim every offer in accepted { not @has_water_for(offer) or offer.earnings <= result }
  claim identical(result, 0.0) or any offer in accepted {
    @has_water_for(offer) and offer.earnings > 0.0 and identical(result, offer.earnings)
  }

  last = accepted.last() else return 0.0
  earlier = @most_earned(accepted[..accepted.size - 1])
  if @has_water_for(last) and last.earnings > earlier { last.earnings } else { earlier }
}

// An offer is tied if its loss is at most this, which is a billionth of the most that can be
// earned.
pub spec fn Situation.margin(self, accepted: [Offer]) -> F64 { @most_earned(accepted) / 1e9 }

// How much less an offer is worth than the best.
pub spec fn Situation.loss(self, offer: Offer, best: Offer) -> F64 {
  @worth_of(best) - @worth_of(offer)
}

// Whether `chosen` belongs in the table, if no offer is worth more than `best`. It's tied with
// that, and any smaller release that's tied leaves the same water and earns less.
pub spec fn Situation.is_the_choice(self, chosen: Offer, best: Offer, accepted: [Offer]) -> Bool {
  margin = @margin(accepted)
  is_possible(@rules, @available, chosen, accepted)
    and not @loss(chosen, best) > margin
    and @wastes_nothing(chosen, accepted)
    and every offer in accepted {
      offer.release >= chosen.release
        or not @loss(offer, best) <= margin
        or @earns_more_for_the_water(chosen, offer)
    }
}

// The rules that the caller gave for a week, or none if they aren't amounts of water.
pub spec fn rules_of(week: ConditionalWeek, capacity: Int) -> Rules? {
  Rules {
    capacity: try Units.of(capacity),
    required_flow: try Units.of(week.required_flow),
    minimum_pool: try Units.of(week.minimum_pool),
  }
}

// The planner's view of one week in one condition.
pub spec data Forecast {
  rules: Rules,
  scenarios: List<Inflow>,
  shortage_cost: F64,
  // What ending the week with each storage is expected to be worth.
  later: List<F64>,
}

// The forecast for the condition that has this outlook. For each condition that may come next,
// `later` has the worth of each storage.
pub spec fn forecast_of(
  week: ConditionalWeek,
  outlook: Outlook,
  rules: Rules,
  later: [List<F64>],
) -> Forecast {
  Forecast {
    rules,
    scenarios: outlook.inflows,
    shortage_cost: week.shortage_cost,
    later: blended(outlook.next_weights, rules.capacity, later),
  }
}

pub spec fn Forecast.situation(self, available: Int) -> Situation {
  Situation { available, rules: @rules, later: @later }
}

// What decides each entry of the row for this storage.
pub spec fn Forecast.situations(self, storage: Int, inflows: [Units]) -> [Situation] {
  inflows.map(inflow => @situation(storage + inflow))
}

// Whether the row has the best of the accepted offers for each column.
pub spec fn is_best_row(row: [Offer], accepted: [Offer], columns: [Situation]) -> Bool {
  row.size == columns.size and every column, best in row { columns[column].is_best(best, accepted) }
}

// Whether the row belongs in the table, if `best_row` has the best offer for each column.
pub spec fn is_chosen_row(
  row: [Offer],
  best_row: [Offer],
  accepted: [Offer],
  columns: [Situation],
) -> Bool {
  row.size == columns.size and best_row.size == columns.size and every column, chosen in row {
    columns[column].is_the_choice(chosen, best_row[column], accepted)
  }
}

// How likely the week is to bring exactly these units.
pub spec fn chance_of(units: Int, scenarios: [Inflow]) -> F64 {
  share_of(units, scenarios, scenarios.sum(inflow => inflow.weight))
}

pub spec fn share_of(units: Int, inflows: [Inflow], total: F64) -> F64 {
  last = inflows.last() else return 0.0
  earlier = share_of(units, inflows[..inflows.size - 1], total)
  if last.units == units { earlier + last.weight / total } else { earlier }
}

// The worth of a release for each inflow, less the cost of any shortage, weighted by its chance.
pub spec fn expected_value(
  row: [Offer],
  storage: Int,
  inflows: [Units],
  forecast: Forecast,
) -> F64 {
  inflow = inflows.last() else return 0.0
  offer = row.get(inflows.size - 1) else return 0.0
  drier = expected_value(row, storage, inflows[..inflows.size - 1], forecast)
  chance = chance_of(inflow, forecast.scenarios)
  worth = forecast.situation(storage + inflow).worth_of(offer)
  if chance > 0.0 {
    drier + chance * (worth - forecast.penalty(storage + inflow))
  } else {
    drier
  }
}

pub spec fn Forecast.penalty(self, available: Int) -> F64 {
  @shortage_cost * F64((@rules.required_flow - available).clamp(0, @rules.required_flow))
}

// For each storage, its worth in each condition that may come next, weighted by that one's chance.
pub spec fn blended(next_weights: [F64], capacity: Int, later: [List<F64>]) -> [F64] {
  range_list(0, capacity + 1)
    .map(storage => blend_of(next_weights, next_weights.sum(), later, storage))
}

pub spec fn blend_of(weights: [F64], total: F64, later: [List<F64>], storage: Int) -> F64 {
  weight = weights.last() else return 0.0
  values = later.get(weights.size - 1) else return 0.0
  earlier = blend_of(weights[..weights.size - 1], total, later, storage)
  chance = weight / total
  if chance > 0.0 { earlier + chance * (values.get(storage) else 0.0) } else { earlier }
}
