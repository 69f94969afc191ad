// What plans are judged against: slow, plain models that are written from the spec.
//
// They call none of the code that they judge, so that one slip can't change both.

import ./conditions { ConditionalDam, ConditionalWeek }
import ./offers { Proposal }
import ./problem { ConditionalState, Problem }
import ./samples { SmallDam }
import ./water { Units }

// Whether a unit that the river doesn't need takes the lake below the week's pool.
fn draws_on_pool(week: ConditionalWeek, available: Int, release: Int) -> Bool {
  for unit in 1..=release {
    if unit > week.required_flow and available - unit < week.minimum_pool { return true }
  }

  false
}

// What the rest of the year is worth. This tries every release in every future, with no table.
pub fn best_value(small: SmallDam, dam: ConditionalDam, at: ConditionalState) -> F64 {
  if at.week == dam.weeks.size { return dam.ending_values[at.condition][at.storage] }

  var sum = 0.0, weights = 0.0
  for inflow in dam.weeks[at.week].outlooks[at.condition].inflows {
    var best = -F64.infinity()
    for release in 0..=min(dam.weeks[at.week].max_release, at.storage + inflow.units) {
      if value_of(small, dam, at, inflow.units, release) is some(value) { best = max(best, value) }
    }

    sum += inflow.weight * best
    weights += inflow.weight
  }

  sum / weights
}

// Moves the water a unit at a time: to the turbines, to the river, and then over the top. Only
// after that does the next condition come.
pub fn value_of(
  small: SmallDam,
  dam: ConditionalDam,
  at: ConditionalState,
  inflow: Size,
  release: Size,
) -> F64? {
  week = dam.weeks[at.week]
  if draws_on_pool(week, at.storage + inflow, release) { return none }

  var value = try small.earn(Proposal { week: at.week, storage: at.storage, release })
  var left = at.storage + inflow - release
  for _ in release..week.required_flow {
    if left > 0 { left -= 1 } else { value -= week.shortage_cost }
  }

  while left > dam.capacity { left -= 1 }

  var sum = 0.0, weights = 0.0
  for condition, weight in week.outlooks[at.condition].next_weights {
    sum += weight
      * best_value(small, dam, ConditionalState { week: at.week + 1, storage: left, condition })
    weights += weight
  }

  value + sum / weights
}

// The latest week in which the plain model has a value beyond the limit once it's multiplied by
// `scale`, that week's lowest such storage, and that storage's lowest such condition.
pub fn too_large_at(small: SmallDam, dam: ConditionalDam, scale: F64) -> ConditionalState? {
  for week in reverse 0..dam.weeks.size {
    for storage in 0..=dam.capacity {
      for condition in 0..dam.conditions {
        at = ConditionalState { week, storage, condition }
        if (scale * best_value(small, dam, at)).abs() > 1e15 { return at }
      }
    }
  }

  none
}

// The problem with the latest week's lowest storage that has no release for a week with no inflow.
pub fn stranded_at(dam: ConditionalDam, earn: fn(Proposal) -> F64?) -> Problem? {
  for number, week in reverse dam.weeks {
    for storage in 0..=dam.capacity {
      accepted = List
        .filled_by(min(storage, week.max_release) + 1, release => release)
        .filter(release => earn(Proposal { week: number, storage, release }) is not none)
      state = problem.State { week: number, storage }
      if accepted.is_empty() { return :no_release(state) }
      if accepted.all(release => draws_on_pool(week, storage, release)) {
        return :no_release_keeps_pool(state)
      }
    }
  }

  none
}

// An allowed release, as the plain model of ties sees it. Money is in whole quarters, so nothing
// rounds.
pub data Tried { release: Int, left: Int, earnings: Int, worth: Int }

fn in_quarters(money: F64) -> Int { (4.0 * money).to_int() else panic("it's within the limit") }

pub fn try_releases(
  week: ConditionalWeek,
  available: Int,
  later: [F64],
  earn: fn(Units) -> F64?,
) -> List<Tried> {
  var allowed = List<Tried>()
  for release in 0..=min(week.max_release, available) {
    if draws_on_pool(week, available, release) { continue }
    earnings = in_quarters(earn(release) else continue)
    left = (available - max(release, week.required_flow)).clamp(0, later.size - 1)
    allowed.push(Tried { release, left, earnings, worth: earnings + in_quarters(later[left]) })
  }

  allowed
}

// Returns the release that the rules on ties call for, and the best worth.
pub fn settle(allowed: [Tried]) -> (Int, Int)? {
  best = try allowed.map(tried => tried.worth).max()
  most_earned = max(try allowed.map(tried => tried.earnings).max(), 0)
  chosen = try allowed.first_where(tried => {
    i128(best - tried.worth) * 1_000_000_000 <= most_earned
      and not allowed.any(other => other.left == tried.left and other.earnings > tried.earnings)
  })

  (chosen.release, best)
}
