// Tests a plan's releases and values, its lookups and its questions. Conditions, the limit on
// values, pools and ties each have a file of their own, such as plan_ties.tests.

import ./dam { Week }
import ./plain_models { best_value, stranded_at, value_of }
import ./problem { ConditionalState }
import ./samples {
  SmallDam, SmallSpells, at_prices, bad_amounts, dam_of, flooded_dam, one_a_unit, week_of,
}

test "water is saved for the week that pays more" {
  plan = Plan.new(dam_of(6, [week_of([0]), week_of([0])]), asked => at_prices(asked, [1.0, 3.0]))

  // The second week's turbines take only 4 units, so the rest is sold in the first.
  expect List.filled_by(7, storage => plan.release(0, storage, 0)) == [0, 0, 0, 0, 0, 1, 2]
  expect List.filled_by(7, storage => plan.water_value(0, storage))
    == [3.0, 3.0, 3.0, 3.0, 1.0, 1.0, none]
  expect plan.value(0, 6) == 14.0 and plan.value(1, 6) == 12.0
}

// The second week is dry half the time, and its river needs 2 units.
fn first_release(shortage_cost: F64) -> Units? {
  dam = dam_of(4, [week_of([0]), week_of([0, 4], 2, shortage_cost)])
  Plan.new(dam, asked => at_prices(asked, [10.0, 0.0])).release(0, 4, 0)
}

test "water is kept for the river if a shortage is expected to cost more than the water earns" {
  expect first_release(0.0) == 4 and first_release(19.0) == 4
  expect first_release(21.0) == 2
}

test "water is kept for next year if it's worth more then" {
  dam = Dam { ..dam_of(3, [week_of([0])]), ending_values: [0.0, 9.0, 15.0, 16.0] }
  expect Plan.new(dam, asked => at_prices(asked, [5.0])).release(0, 3, 0) == 1
}

test "the one release that pays is found, however large it is" {
  paying = each(1, 21, 256, 69_999, 70_000)
  dam = dam_of(1, [Week { ..week_of([70_000]), max_release: 70_000 }])
  plan = Plan.new(dam, asked => if asked.release == paying { 8.0 } else { 0.0 })
  expect plan.release(0, 0, 70_000) == paying and plan.value(0, 0) == 8.0
}

test "water is carried through a whole year to the one week that pays more" {
  plan = Plan.new(dam_of(4, List.filled(52, week_of([0]))), asked => {
    F64(asked.release) * if asked.week == 51 { 3.0 } else { 2.0 }
  })

  for week in 0..52 {
    expect plan.release(week, 4, 0) == if week == 51 { 4 } else { 0 }
    expect plan.value(week, 4) == 12.0 and plan.water_value(week, 3) == 3.0
  }
}

test "there are no answers outside the table" {
  plan = Plan.new(dam_of(2, [week_of([1])]), asked => at_prices(asked, [1.0]))
  (week, storage) =
    each((-1, 0), (1, 0), (0, -1), (0, 3), (0, Int.max_value()), (Int.min_value(), 0))
  expect plan.release(week, storage, 0) is none
  expect plan.value(week, storage) is none and plan.water_value(week, storage) is none
}

test "there's no release for an inflow that's out of range" {
  expect Plan.new(flooded_dam(), one_a_unit).release(1, 0, each(bad_amounts)) is none
}

test "the largest inflow and required flow get a plan" {
  most = 1 << 56
  plan = Plan.new(dam_of(1, [week_of([0, most], most, 0.0078125)]), one_a_unit)
  expect plan.release(0, 1, most) == 4 and plan.value(0, 0) == 2.0 - F64(most / 256)
}

test "a year with no weeks has an empty table" {
  expect Plan.new(dam_of(2, []), _ => none).release(0, 0, 0) is none
}

test "a bad dam is refused before the caller is asked anything" {
  expect Plan.new(dam_of(2, [week_of([]), week_of([1])]), _ => panic("asked")) fails :bad_weights(0)
}

// The claims only see the questions that go through `offers.ask`, and this sees them all.
test "the caller is asked about the last week first, and about nothing twice" (small: SmallDam) {
  var asked = List<Proposal>()
  _ = Plan.new(small.dam(), proposal => {
    expect asked.all(earlier => earlier.week >= proposal.week and earlier != proposal)
    asked.push(proposal)
    small.earn(proposal)
  })
}

test "with conditions, the questions are those that some wettest inflow could supply" (
  spells: SmallSpells,
) {
  dam = spells.dam()
  var asked = List<Proposal>(), expected = List<Proposal>()
  _ = Plan.with_conditions(dam, proposal => {
    asked.push(proposal)
    spells.small.earn(proposal)
  })

  for number, week in reverse dam.weeks {
    inflows = week.outlooks.flat_map(outlook => outlook.inflows)
    for storage in 0..=dam.capacity {
      for release in 0..=week.max_release {
        if inflows.any(inflow => release <= storage + inflow.units) {
          expected.push(Proposal { week: number, storage, release })
        }
      }
    }
  }

  expect asked == expected
}

fn expect_the_best(plan: Plan, small: SmallDam, dam: ConditionalDam, at: ConditionalState) {
  best = best_value(small, dam, at)
  expect plan.value_in(at.week, at.storage, at.condition) is some(value)
    and value.is_near(best, 1e-9)

  // The table's own releases have to reach that value, and the caller has to accept them.
  var sum = 0.0, weights = 0.0
  for inflow in dam.weeks[at.week].outlooks[at.condition].inflows {
    release = plan.release_in(at.week, at.storage, at.condition, inflow.units)
      else panic("it's in the table")
    reached = value_of(small, dam, at, inflow.units, release)
    sum += inflow.weight * (reached else panic("the caller or the pool rules it out"))
    weights += inflow.weight
  }

  expect (sum / weights).is_near(best, 1e-9)
}

test "no policy is expected to earn more than the table" (small: SmallDam, start: samples.Few) {
  dam = small.dam()
  plan = Plan.new(dam, proposal => small.earn(proposal))
  storage = min(start, dam.capacity)
  for week in 0..dam.weeks.size {
    at = ConditionalState { week, storage, condition: 0 }
    expect_the_best(plan, small, dam.with_one_condition(), at)
  }
}

test "no policy that knows only this week's condition is expected to earn more" (
  spells: SmallSpells,
  start: samples.Few,
) {
  dam = spells.dam()
  plan = Plan.with_conditions(dam, proposal => spells.small.earn(proposal))
  storage = min(start, dam.capacity)
  for week in 0..dam.weeks.size {
    for condition in 0..dam.conditions {
      expect_the_best(plan, spells.small, dam, ConditionalState { week, storage, condition })
    }
  }
}

// Like the dam's own model, but in this week it won't let the turbines stand still at this storage.
fn must_run(small: SmallDam, week: Int, storage: Int, asked: Proposal) -> F64? {
  if asked == Proposal { week, storage, release: 0 } { none } else { small.earn(asked) }
}

test "planning fails exactly when some storage is left with no release, and says why" (
  spells: SmallSpells,
) {
  dam = spells.dam()
  (week, storage) = (each(0..3), each(0..=5))
  expected = stranded_at(dam, asked => must_run(spells.small, week, storage, asked))
  _ = Plan.with_conditions(dam, asked => must_run(spells.small, week, storage, asked)) catch fault {
    expect expected == fault
    return
  }

  expect expected is none
}
