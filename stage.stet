// One week of the release table, worked out from what water is worth a week later.

import ./choice { Situation, choose }
import ./conditions { ConditionalWeek, Outlook }
import ./inputs { Inflow, is_amount, is_within_limit, value_limit }
import ./offers { Offer, Proposal }
import ./optimal {
  Forecast, blend_of, blended, chance_of, expected_value, forecast_of, has_water, is_best_row,
  is_chosen_row, keeps_pool, rules_of, share_of,
}
import ./problem { ConditionalState, Problem }
import ./water { Rules, Units }

// A week's table for one condition.
pub type Stage {
  pub readonly rules: Rules,
  // The inflow that each column is for, driest first.
  pub readonly inflows: List<Units>,
  // A row for each storage, which has the chosen release for each column.
  pub readonly rows: List<List<Offer>>,
  // For each storage, what the rest of the year is expected to be worth as this week begins.
  pub readonly values: List<F64>,
  // Like `rows`, but with the offers that are worth most, which the values go by.
  pub readonly best_rows: ProofOnly<List<List<Offer>>>,
  // For each storage, the offers that its row was chosen from.
  pub readonly offered: ProofOnly<List<List<Offer>>>,
}
  // There's a column for any inflow, however dry.
  claim not @inflows.is_empty() and @inflows[0] == 0
  claim is_rising(@inflows)
  claim @values.size == @rows.size
  claim every value in @values { is_within_limit(value) }
  // The table never asks for water that isn't there.
  claim every storage, row in @rows { can_be_followed(row, storage, @inflows) }
  // Nor does it draw on the pool for more than the river needs.
  claim every storage, row in @rows { row_keeps_pool(row, storage, @inflows, @rules) }

spec fn is_rising(inflows: [Units]) -> Bool {
  every wetter in 0..inflows.size {
    every drier in 0..wetter { inflows[drier] < inflows[wetter] }
  }
}

// Whether there's a column for each of the week's inflows, and none for any other but 0.
spec fn are_columns_of(inflows: [Units], scenarios: [Inflow]) -> Bool {
  (every inflow in scenarios { is_amount(inflow.units) and inflows.has(inflow.units) })
    and every units in inflows { units == 0 or scenarios.any(inflow => inflow.units == units) }
}

// Whether the column is for this very inflow, or else for the next drier one.
pub spec fn is_column_for(inflows: [Units], column: Int, inflow: Int) -> Bool {
  0 <= column < inflows.size
    and inflows[column] <= inflow
    and every units in inflows { units <= inflows[column] or units > inflow }
}

spec fn can_be_followed(row: [Offer], storage: Int, inflows: [Units]) -> Bool {
  row.size == inflows.size
    and every column, offer in row { offer.release <= storage + inflows[column] }
}

spec fn row_keeps_pool(row: [Offer], storage: Int, inflows: [Units], rules: Rules) -> Bool {
  row.size == inflows.size
    and every column, offer in row { keeps_pool(rules, storage + inflows[column], offer.release) }
}

// Whether the caller accepted each release in the stage, and each is within the week's limit.
spec fn Stage.is_approved(self, number: Int, max_release: Int) -> Bool {
  every storage, row in @rows { is_row_approved(row, number, storage, max_release) }
}

spec fn is_row_approved(row: [Offer], number: Int, storage: Int, max_release: Int) -> Bool {
  every offer in row {
    offer.release <= max_release and offers.was_accepted(number, storage, offer)
  }
}

// Whether each row was chosen from all that the caller accepts, up to the week's limit or to what
// an inflow of `wettest` could supply.
spec fn Stage.overlooks_nothing(self, number: Int, max_release: Int, wettest: Int) -> Bool {
  @offered.size == @rows.size and every storage, accepted in @offered {
    offers.are_the_accepted(accepted, number, storage, min(max_release, storage + wettest))
  }
}

// Whether each value is what the best of the offers are expected to be worth, and each release is
// the smallest that's tied with the best.
pub spec fn Stage.is_solved(self, forecast: Forecast) -> Bool {
  @offered.size == @rows.size and @best_rows.size == @rows.size and every storage, row in @rows {
    best_row = @best_rows[storage]
    columns = forecast.situations(storage, @inflows)
    is_best_row(best_row, @offered[storage], columns)
      and is_chosen_row(row, best_row, @offered[storage], columns)
      and identical(@values[storage], expected_value(best_row, storage, @inflows, forecast))
  }
}

pub spec fn are_approved(stages: [Stage], number: Int, week: ConditionalWeek) -> Bool {
  every solved in stages { solved.is_approved(number, week.max_release) }
}

pub spec fn overlook_nothing(stages: [Stage], number: Int, week: ConditionalWeek) -> Bool {
  every solved in stages {
    solved.overlooks_nothing(number, week.max_release, week.wettest())
  }
}

// Whether there's a stage for each of the week's conditions, with the week's rules and that
// condition's inflows.
pub spec fn are_for(stages: [Stage], week: ConditionalWeek, capacity: Int) -> Bool {
  stages.size == week.outlooks.size and every condition, solved in stages {
    rules_of(week, capacity) == solved.rules
      and are_columns_of(solved.inflows, week.outlooks[condition].inflows)
  }
}

// Whether each condition's stage is solved for one who doesn't know which condition comes next.
pub spec fn are_solved(
  stages: [Stage],
  week: ConditionalWeek,
  capacity: Int,
  later: [List<F64>],
) -> Bool {
  rules = rules_of(week, capacity) else return false
  stages.size == week.outlooks.size and every condition, solved in stages {
    solved.is_solved(forecast_of(week, week.outlooks[condition], rules, later))
  }
}

// Returns a stage for each condition. For each that may come next, `later` has the worth of ending
// the week with each storage.
pub fn solve(
  number: Size,
  week: ConditionalWeek,
  capacity: Units,
  later: [List<F64>],
  earn: fn(Proposal) -> F64?,
) -> List<Stage> fails Problem {
  proved require week.is_valid(later.size, capacity), not later.is_empty()
  proved require every values in later { values.size == capacity + 1 }

  claim if succeeds { are_approved(result, number, week) }
  claim if succeeds { overlook_nothing(result, number, week) }
  claim if succeeds { are_solved(result, week, capacity, later) }
  claim if succeeds { are_for(result, week, capacity) }
  claim if succeeds {
    every solved in result { solved.rows.size == capacity + 1 }
  }

  claim if fails fault {
    fault is :overflow_in(_) or offers.answers_have(fault, number, week, capacity)
  }

  claim every offers.ask(asked_week, _, _, _) returned _ { asked_week == number }
  claim before offers.ask(asked_week, storage, release, _) {
    asked_week == number
      and storage <= capacity
      and release <= min(week.max_release, storage + week.wettest())
  }

  // No proposal is asked about twice.
  claim before offers.ask(_, storage, release, _) {
    every offers.ask(_, past_storage, past_release, _) returned _ {
      past_storage != storage or past_release != release
    }
  }

  wettest = week.wettest()
  rules = week.rules(capacity)
  var drafts = drafts_of(week, rules, later)

  // Every condition chooses from the same answers, so the caller is asked only once.
  spec var offered = List<List<Offer>>()
  for storage in 0..capacity + 1 {
    invariant are_drafts_of(drafts, week, rules, later)
    invariant offered.size == storage
      and every draft in drafts { identical(draft.stage.offered, offered) }
    invariant every done, accepted in offered {
      offers.are_the_accepted(accepted, number, done, min(week.max_release, done + wettest))
    }

    invariant every offers.ask(asked_week, asked_storage, _, _) returned _ {
      asked_week == number and asked_storage < storage
    }

    accepted = offers.collect(number, storage, min(week.max_release, storage + wettest), earn)
    add_rows(edit drafts, number, storage, accepted)
    spec offered = offered + [accepted]
  }

  stages_of(drafts)
}

spec fn are_drafts_of(
  drafts: [Draft],
  week: ConditionalWeek,
  rules: Rules,
  later: [List<F64>],
) -> Bool {
  drafts.size == week.outlooks.size and every condition, draft in drafts {
    identical(draft.forecast, forecast_of(week, week.outlooks[condition], rules, later))
  }
}

fn drafts_of(week: ConditionalWeek, rules: Rules, later: [List<F64>]) -> List<Draft> {
  proved require week.is_valid(later.size, rules.capacity)
  proved require every values in later { values.size == rules.capacity + 1 }

  claim are_drafts_of(result, week, rules, later)
  claim every draft in result { draft.stage.rows.is_empty() }

  var drafts = List<Draft>()
  for outlook in week.outlooks { drafts.push(Draft.new(week, outlook, rules, later)) }
  drafts
}

fn add_rows(edit drafts: List<Draft>, week: Size, storage: Units, accepted: [Offer]) fails Problem {
  proved require every draft in drafts { draft.stage.rows.size == storage }
  proved require offers.are_smallest_first(accepted)

  claim if succeeds {
    drafts.size == (old drafts).size and every condition, draft in drafts {
      draft.has_grown_from((old drafts)[condition], accepted)
    }
  }

  claim if fails fault {
    any draft in old drafts {
      is_true_of_row(fault, week, storage, draft.stage.rules, accepted)
    }
  }

  for condition, edit draft in drafts {
    draft.add_row(ConditionalState { week, storage, condition }, accepted)
  }
}

spec fn Draft.has_grown_from(self, earlier: Draft, accepted: [Offer]) -> Bool {
  identical(@forecast, earlier.forecast)
    and identical(@stage.offered, earlier.stage.offered + [accepted])
}

spec fn is_true_of_row(
  fault: Problem,
  number: Int,
  storage: Int,
  rules: Rules,
  accepted: [Offer],
) -> Bool {
  match fault {
    :no_release(state) => state.week == number
      and state.storage == storage
      and accepted.all(offer => offer.release > storage)
    :no_release_keeps_pool(state) => state.week == number
      and state.storage == storage
      and accepted.any(offer => offer.release <= storage)
      and accepted.all(offer => not has_water(rules, storage, offer.release))
    else => fault is :overflow_in(_)
  }
}

fn stages_of(take drafts: List<Draft>) -> List<Stage> {
  claim result.size == drafts.size
    and every condition, solved in result { identical(solved, drafts[condition].stage) }

  var stages = List<Stage>()
  for draft in take drafts { stages.push(take draft.stage) }
  stages
}

// A stage that has rows for only the lowest storages so far, and what's needed to add the rest.
type Draft {
  stage: Stage,
  // How likely each column's inflow is.
  chances: List<F64>,
  shortage_cost: F64,
  // What ending the week with each storage is expected to be worth.
  later: List<F64>,
  // What the claims judge the stage by.
  forecast: ProofOnly<Forecast>,
}
  claim @later.size == @stage.rules.capacity + 1
  claim @stage.rules == @forecast.rules and are_columns_of(@stage.inflows, @forecast.scenarios)
  claim are_chances_of(@chances, @stage.inflows, @forecast.scenarios)
  claim identical(@shortage_cost, @forecast.shortage_cost) and identical(@later, @forecast.later)
  claim @stage.is_solved(@forecast)

// Begins the stage for the condition that has this outlook.
fn Draft.new(week: ConditionalWeek, outlook: Outlook, rules: Rules, later: [List<F64>]) -> Draft {
  proved require outlook.is_valid(later.size)
  proved require every values in later { values.size == rules.capacity + 1 }

  claim identical(result.forecast, forecast_of(week, outlook, rules, later))
  claim result.stage.rows.is_empty()

  inflows = column_inflows(outlook.inflows)
  chances = column_chances(outlook.inflows, inflows)
  stage = Stage {
    rules,
    inflows,
    rows: [],
    values: [],
    best_rows: proof_only([]),
    offered: proof_only([]),
  }

  Draft {
    stage,
    chances,
    shortage_cost: week.shortage_cost,
    later: blend(outlook.next_weights, rules.capacity, later),
    forecast: proof_only(forecast_of(week, outlook, rules, later)),
  }
}

fn Draft.add_row(edit self, at: ConditionalState, accepted: [Offer]) fails Problem {
  proved require at.storage == @stage.rows.size, offers.are_smallest_first(accepted)

  claim if succeeds { @has_grown_from(old self, accepted) }
  claim if fails fault {
    is_true_of_row(fault, at.week, at.storage, (old self).stage.rules, accepted)
  }

  row = @choose_row(at.storage, accepted)
    else fail why_no_release(problem.State { week: at.week, storage: at.storage }, accepted)
  value = @row_value(at.storage, row.best)
  if not value.abs() <= value_limit { fail :overflow_in(at) }
  @stage.best_rows = proof_only(@stage.best_rows + [row.best])
  @stage.offered = proof_only(@stage.offered + [accepted])
  @stage.rows.push(row.chosen)
  @stage.values.push(value)
}

// The pool is only to blame if the caller accepted something that the storage could supply.
fn why_no_release(state: problem.State, accepted: [Offer]) -> Problem {
  if accepted.any(offer => offer.release <= state.storage) { return :no_release_keeps_pool(state) }
  :no_release(state)
}

// What ending the week with each storage is expected to be worth, before the next condition is
// known. Releases are chosen by this alone, so none can depend on which condition comes.
fn blend(next_weights: [F64], capacity: Units, later: [List<F64>]) -> List<F64> {
  proved require next_weights.size == later.size
  proved require every values in later { values.size == capacity + 1 }

  claim identical(result, blended(next_weights, capacity, later))

  total = next_weights.sum()
  var sums = List.filled(capacity + 1, 0.0)
  for next, weight in next_weights {
    invariant every storage, sum in sums {
      identical(sum, blend_of(next_weights[..next], total, later, storage))
    }

    // This takes no time for a condition that can't come next, as most can't if there are many.
    chance = weight / total
    if chance > 0.0 {
      for storage, edit sum in sums { sum += chance * later[next][storage] }
    }
  }

  sums
}

fn Draft.situation(self, available: Int) -> Situation {
  Situation { available, rules: @stage.rules, later: @later }
}

// Like a Choice, with an offer for each column.
data RowChoice { best: List<Offer>, chosen: List<Offer> }

// Returns none if one of the inflows leaves too little water for any offer.
fn Draft.choose_row(self, storage: Units, accepted: [Offer]) -> RowChoice? {
  proved require offers.are_smallest_first(accepted)

  claim if result is none {
    accepted.all(offer => not has_water(@stage.rules, storage, offer.release))
  }

  claim if result is some(row) { can_be_followed(row.chosen, storage, @stage.inflows) }
  claim if result is some(row) {
    row_keeps_pool(row.chosen, storage, @stage.inflows, @stage.rules)
  }

  claim if result is some(row) {
    every chosen in row.chosen {
      any offer in accepted { identical(offer, chosen) }
    }
  }

  claim if result is some(row) {
    columns = @forecast.situations(storage, @stage.inflows)
    is_best_row(row.best, accepted, columns)
      and is_chosen_row(row.chosen, row.best, accepted, columns)
  }

  var row = RowChoice { best: [], chosen: [] }
  row.best.reserve(@stage.inflows.size)
  row.chosen.reserve(@stage.inflows.size)
  for inflow in @stage.inflows {
    choice = try choose(accepted, @situation(storage + inflow))
    row.best.push(choice.best)
    row.chosen.push(choice.chosen)
  }

  row
}

// What the rest of the year is expected to be worth, if the week begins with `storage` and follows
// `row`.
fn Draft.row_value(self, storage: Units, row: [Offer]) -> F64 {
  proved require can_be_followed(row, storage, @stage.inflows)

  claim identical(result, expected_value(row, storage, @stage.inflows, @forecast))

  var value = 0.0
  for column, offer in row {
    // An inflow that can't happen is left out, since its penalty may overflow, and 0 × ∞ is NaN.
    if @chances[column] > 0.0 {
      available = storage + @stage.inflows[column]
      penalty = @shortage_cost * F64(max(@stage.rules.required_flow - available, 0))
      value += @chances[column] * (@situation(available).worth(offer) - penalty)
    }
  }

  value
}

// The week's distinct inflows, and also 0, since a real week may be drier than every scenario.
fn column_inflows(scenarios: [Inflow]) -> List<Units> {
  proved require every inflow in scenarios { is_amount(inflow.units) }

  claim not result.is_empty() and result[0] == 0
  claim is_rising(result) and are_columns_of(result, scenarios)

  var inflows = scenarios.map(inflow => Units(inflow.units))
  inflows.push(0)
  inflows.sort()
  inflows.dedup()
  inflows
}

spec fn are_chances_of(chances: [F64], inflows: [Units], scenarios: [Inflow]) -> Bool {
  chances.size == inflows.size
    and every column, chance in chances { identical(chance, chance_of(inflows[column], scenarios)) }
}

fn column_chances(scenarios: [Inflow], inflows: [Units]) -> List<F64> {
  require not inflows.is_empty(), inflows[0] == 0
  proved require every inflow in scenarios { is_amount(inflow.units) }

  claim if is_rising(inflows) and are_columns_of(inflows, scenarios) {
    are_chances_of(result, inflows, scenarios)
  }

  total = scenarios.sum(inflow => inflow.weight)
  var chances = List.filled(inflows.size, 0.0)
  for at, inflow in scenarios {
    invariant if is_rising(inflows) and are_columns_of(inflows, scenarios) {
      every column, chance in chances {
        identical(chance, share_of(inflows[column], scenarios[..at], total))
      }
    }

    chances[column_for(inflows, inflow.units)] += inflow.weight / total
  }

  chances
}

// An inflow between two columns goes by the drier one, whose release it can always supply.
fn column_for(inflows: [Units], inflow: Units) -> Size {
  require not inflows.is_empty(), inflows[0] == 0

  claim result < inflows.size and inflows[result] <= inflow
  claim if is_rising(inflows) {
    every column in 0..inflows.size { is_column_for(inflows, column, inflow) == (column == result) }
  }

  inflows.partition_point(units => units <= inflow) - 1
}

// Returns the table's entry for a week that begins with this storage and brings this inflow.
pub fn Stage.entry(self, storage: Units, inflow: Units) -> Offer {
  require storage < @rows.size

  claim result.release <= storage + inflow
  claim keeps_pool(@rules, storage + inflow, result.release)
  claim any column, offer in @rows[storage] {
    is_column_for(@inflows, column, inflow) and identical(offer, result)
  }

  @rows[storage][column_for(@inflows, inflow)]
}
