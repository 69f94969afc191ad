// The release table for a whole year, and what stored water is worth under it.

import ./conditions { ConditionalDam }
import ./dam { Dam }
import ./inputs
import ./offers { Proposal }
import ./problem { Problem }
import ./stage { Stage }
import ./water { Units }

// A solved year. It keeps nothing of the caller's, and never changes.
pub type Plan {
  pub readonly capacity: Units,
  pub readonly conditions: Size,
  // For each week, a stage for each condition.
  pub readonly stages: List<List<Stage>>,
}
  claim @conditions > 0
  claim every week in @stages {
    week.size == @conditions and every solved in week { solved.rows.size == @capacity + 1 }
  }
  claim every week in @stages {
    every solved in week {
      solved.rules.capacity == @capacity and solved.rules.minimum_pool <= @capacity
    }
  }

// A release that the caller rejects never enters the table.
spec fn Plan.is_approved(self, dam: ConditionalDam) -> Bool {
  @stages.size == dam.weeks.size
    and every number, week in @stages { stage.are_approved(week, number, dam.weeks[number]) }
}

// Every release that the caller accepts is considered.
spec fn Plan.overlooks_nothing(self, dam: ConditionalDam) -> Bool {
  @stages.size == dam.weeks.size
    and every number, week in @stages { stage.overlook_nothing(week, number, dam.weeks[number]) }
}

// The table has the smallest of those that's tied with the best, by what water is worth in the next
// week or else at the end of the year. Each value is what the best are expected to earn from there
// on.
pub spec fn Plan.solves(self, dam: ConditionalDam) -> Bool {
  @stages.size == dam.weeks.size and every number, week in @stages {
    stage.are_solved(week, dam.weeks[number], dam.capacity, values_at(@stages, number + 1, dam))
  }
}

// The plan is for this dam, its conditions, its river, its pools and its inflows.
spec fn Plan.is_for(self, dam: ConditionalDam) -> Bool {
  @capacity == dam.capacity
    and @conditions == dam.conditions
    and @stages.size == dam.weeks.size
    and every number, week in @stages { stage.are_for(week, dam.weeks[number], dam.capacity) }
}

// For each condition, the value of each storage.
pub spec fn values_at(stages: [List<Stage>], at: Int, dam: ConditionalDam) -> [List<F64>] {
  if 0 <= at < stages.size { stages[at].map(solved => solved.values) } else { dam.ending_values }
}

// Works backward from the last week, and chooses the releases with the highest expected value.
// A release is tied with the best if it's worth at most the margin less, which is a billionth of
// the most that any allowed release earns. The smallest tied release is chosen, unless another
// leaves the same water and earns more. Values go by the best.
//
// `earn` returns what a release earns, or none to reject it. It's asked about each proposal at most
// once. At each storage it has to accept a release that needs no inflow, which is usually 0.
export fn Plan.new(dam: Dam, earn: fn(Proposal) -> F64?) -> Plan fails Problem {
  claim if succeeds { result.is_approved(dam.with_one_condition()) }
  claim if succeeds { result.overlooks_nothing(dam.with_one_condition()) }
  claim if succeeds { result.solves(dam.with_one_condition()) }
  claim if succeeds { result.is_for(dam.with_one_condition()) }

  // These say of a Dam what `Plan.with_conditions` says of its own.
  claim if succeeds { dam.with_one_condition().is_valid() }
  claim if fails fault {
    dam.has(fault) or fault is :overflow(_) or any number, week in dam.with_one_condition().weeks {
      offers.answers_have(fault, number, week, dam.capacity)
    }
  }

  claim before offers.ask(_, _, _, _) { dam.with_one_condition().is_valid() }
  claim before offers.ask(week, storage, release, _) {
    every offers.ask(past_week, past_storage, past_release, _) returned _ {
      past_week != week or past_storage != storage or past_release != release
    }
  }

  claim before offers.ask(week, storage, release, _) {
    week < dam.weeks.size and storage <= dam.capacity and release <= dam.weeks[week].max_release
  }

  Plan.with_conditions(dam.with_one_condition(), earn) catch fault {
    fail fault.without_condition()
  }
}

// Like `Plan.new`, but with a table for each condition. A release is chosen knowing this week's
// condition and inflow, and not the next condition. `earn` is still asked about each proposal at
// most once in all.
export fn Plan.with_conditions(dam: ConditionalDam, earn: fn(Proposal) -> F64?) -> Plan
    fails Problem {
  claim if succeeds { result.is_approved(dam) }
  claim if succeeds { result.overlooks_nothing(dam) }
  claim if succeeds { result.solves(dam) }
  claim if succeeds { result.is_for(dam) }

  // A bad dam is refused, and any reason that's given for a refusal is true.
  // - When a value is too large is only tested.
  claim if succeeds { dam.is_valid() }
  claim if fails fault {
    dam.has(fault)
      or fault is :overflow_in(_)
      or any number, week in dam.weeks { offers.answers_have(fault, number, week, dam.capacity) }
  }

  // A bad dam is refused before the caller is asked anything.
  claim before offers.ask(_, _, _, _) { dam.is_valid() }

  // No proposal is asked about twice, so none can be both accepted and rejected.
  claim before offers.ask(week, storage, release, _) {
    every offers.ask(past_week, past_storage, past_release, _) returned _ {
      past_week != week or past_storage != storage or past_release != release
    }
  }

  // No proposal is outside the dam's limits, so the caller can index its own tables by one.
  claim before offers.ask(week, storage, release, _) {
    week < dam.weeks.size and storage <= dam.capacity and release <= dam.weeks[week].max_release
  }

  // The caller's model is slow, so it isn't asked about water that no condition could bring.
  claim before offers.ask(week, storage, release, _) {
    week < dam.weeks.size and release <= storage + dam.weeks[week].wettest()
  }

  dam.check()
  var stages = List<List<Stage>>(), later = dam.ending_values
  for number, week in reverse dam.weeks {
    invariant every offers.ask(asked_week, _, _, _) returned _ { asked_week >= number }
    invariant stages.size == dam.weeks.size - number
    invariant every back, solved in stages {
      stage.are_approved(solved, dam.weeks.size - 1 - back, dam.weeks[dam.weeks.size - 1 - back])
    }

    invariant every back, solved in stages {
      stage.overlook_nothing(
        solved,
        dam.weeks.size - 1 - back,
        dam.weeks[dam.weeks.size - 1 - back],
      )
    }

    // This gives `is_for`, which ties a replay's rules to the ones that the caller gave.
    invariant every back, solved in stages {
      stage.are_for(solved, dam.weeks[dam.weeks.size - 1 - back], dam.capacity)
    }

    // The stages are last week first here, so each is solved by the values of the one before it.
    invariant identical(later, values_at(stages, stages.size - 1, dam))
    invariant every back, solved in stages {
      stage.are_solved(
        solved,
        dam.weeks[dam.weeks.size - 1 - back],
        dam.capacity,
        values_at(stages, back - 1, dam),
      )
    }

    solved = stage.solve(number, week, dam.capacity, later, earn)
    later = solved.map(one => one.values)
    stages.push(solved)
  }

  stages.reverse()
  Plan { capacity: dam.capacity, conditions: dam.conditions, stages }
}

// Returns what to release in a week that begins with `storage` and brings `inflow`, or none if the
// plan has no such week or storage, or the inflow isn't from 0 to 2^56. An inflow that isn't one of
// the week's gets the release for the next drier one, or for no inflow at all. It's also none if
// the plan has several conditions.
export fn Plan.release(self, week: Int, storage: Int, inflow: Int) -> Units? {
  claim result == if @conditions == 1 { @release_in(week, storage, 0, inflow) } else { none }

  @release_in(week, storage, try @only_condition(), inflow)
}

// Returns what the rest of the year is expected to be worth as a week begins with `storage`, which
// is earnings less the cost of shortages, plus the ending value. It's none if the plan has no such
// week or storage, or has several conditions.
export fn Plan.value(self, week: Int, storage: Int) -> F64? {
  claim identical(result, if @conditions == 1 { @value_in(week, storage, 0) } else { none })

  @value_in(week, storage, try @only_condition())
}

// Returns what one more unit in storage would add to `value`, or none if that's none or the
// reservoir is already full.
export fn Plan.water_value(self, week: Int, storage: Int) -> F64? {
  claim identical(result, if @conditions == 1 { @water_value_in(week, storage, 0) } else { none })

  @water_value_in(week, storage, try @only_condition())
}

// The condition that's meant when the caller gives none. Among several, it's never guessed.
fn Plan.only_condition(self) -> Size? {
  if @conditions == 1 { 0 } else { none }
}

// Like `release`, for a week that's in this condition, and by that condition's own inflows. It's
// none if the plan has no such condition.
export fn Plan.release_in(self, week: Int, storage: Int, condition: Int, inflow: Int) -> Units? {
  claim (result is not none) == (@has(week, storage, condition) and inputs.is_amount(inflow))
  claim if result is some(release) {
    solved = @stages[week][condition]
    release <= storage + inflow and any column, offer in solved.rows[storage] {
      stage.is_column_for(solved.inflows, column, inflow) and offer.release == release
    }
  }

  // Nothing is sold from below the pool, whether or not the inflow is a listed one.
  claim if result is some(release) {
    solved = @stages[week][condition]
    release <= solved.rules.required_flow or storage + inflow - release >= solved.rules.minimum_pool
  }

  if not @has(week, storage, condition) { return none }
  @stages[week][condition].entry(storage, try Units.of(inflow)).release
}

// Like `value`, for a week that's in this condition. It's none if the plan has no such condition.
export fn Plan.value_in(self, week: Int, storage: Int, condition: Int) -> F64? {
  claim (result is not none) == @has(week, storage, condition)
  claim if result is some(value) { identical(value, @stages[week][condition].values[storage]) }
  claim if result is some(value) { inputs.is_within_limit(value) }

  if not @has(week, storage, condition) { return none }
  @stages[week][condition].values[storage]
}

// Like `water_value`, for a week that's in this condition. It's none if the plan has no such
// condition.
export fn Plan.water_value_in(self, week: Int, storage: Int, condition: Int) -> F64? {
  claim (result is not none) == (@has(week, storage, condition) and storage < @capacity)
  claim if result is some(extra) {
    values = @stages[week][condition].values
    identical(extra, values[storage + 1] - values[storage])
  }

  without = try @value_in(week, storage, condition)
  (try @value_in(week, storage + 1, condition)) - without
}

fn Plan.has(self, week: Int, storage: Int, condition: Int) -> Bool {
  claim result
    == (@stages.get(week) is some(stages)
      and stages.get(condition) is some(solved)
      and solved.rows.get(storage) is not none)

  0 <= week < @stages.size and 0 <= storage <= @capacity and 0 <= condition < @conditions
}
