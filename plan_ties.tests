// Tests the margin, and which of the tied releases a plan chooses.

import ./conditions { ConditionalDam }
import ./dam { Dam, Week }
import ./offers { Proposal }
import ./plain_models { settle, try_releases }
import ./plan { Plan }
import ./samples {
  SmallDam, SmallSpells, at_prices, dam_of, dam_worth, dry, releases_for, values_in, week_of, wet,
}
import ./water { Units }

// The second week can sell all the water that there is, so the first gains nothing by selling any.
fn roomy_dam() -> Dam {
  dam_of(10, [week_of([0]), week_of([0, 1, 2])].map(week => Week { ..week, max_release: 20 }))
}

test "water that's worth the same later is kept, whatever the unit of money" {
  price = each(1.0, 55.0, 55_000.0)
  plan = Plan.new(roomy_dam(), asked => at_prices(asked, [price, price]))
  for storage in 0..=10 { expect plan.release(0, storage, 0) == 0 }
}

test "water that's worth the same later is kept in every condition" {
  price = each(1.0, 55.0, 55_000.0)
  plan =
    Plan.with_conditions(samples.twinned(roomy_dam()), asked => at_prices(asked, [price, price]))
  for storage in 0..=10 {
    expect plan.release_in(0, storage, dry, 0) == 0 and plan.release_in(0, storage, wet, 0) == 0
  }
}

// A unit earns 1e9, which is 1.75 more than it's worth if it's kept. So each unit that could be
// sold adds 1 to the margin.
fn close_call(minimum_pool: Units, added: F64 = 0.0) -> Plan {
  dam = Dam {
    ..dam_of(4, [Week { ..week_of([0]), minimum_pool }]),
    ending_values: List.filled_by(5, storage => 999_999_998.25 * F64(storage) + added),
  }

  Plan.new(dam, asked => at_prices(asked, [1e9]))
}

test "the smallest release within the margin is chosen, however large the values are" {
  expect releases_for(close_call(0, each(0.0, 1e14)), 0, 0) == [0, 1, 1, 2, 2]
}

test "values go by the best worth, and not by the release that's chosen" {
  expect values_in(close_call(0), 0, 0) == [0.0, 1e9, 2e9, 3e9, 4e9]
  expect close_call(0).water_value(0, each(0..4)) == 1e9
}

test "a release that the pool rules out doesn't widen the margin" {
  expect releases_for(close_call(1), 0, 0) == [0, 0, 1, 1, 2]
}

test "each inflow has its own margin" {
  dam = dam_worth(999_999_998.25, week_of([0, 2]))
  plan = Plan.new(dam, asked => at_prices(asked, [1e9]))
  expect releases_for(plan, 0, each(0, 1)) == [0, 1, 1, 2, 2]
  expect releases_for(plan, 0, each(2, 3)) == [1, 2, 2, 2, 2]
}

test "a release that gives up just the margin is tied, and one that gives up more isn't" {
  (kept, releases) = each((999_999_999.0, [0, 0, 0, 0, 0]), (999_999_998.75, [0, 1, 1, 1, 1]))
  plan = Plan.new(dam_worth(kept, week_of([0])), asked => at_prices(asked, [1e9]))
  expect releases_for(plan, 0, 0) == releases
}

test "a rejected release doesn't widen the margin" {
  dam = dam_worth(999_999_998.25, week_of([0]))
  plan = Plan.new(dam, asked => if asked.release >= 3 { none } else { at_prices(asked, [1e9]) })
  expect releases_for(plan, 0, 0) == [0, 1, 1, 1, 1] and plan.value(0, 4) == 3_999_999_996.5
}

test "a large fixed payment widens the margin" {
  dam = dam_of(4, [week_of([0])])
  expect releases_for(Plan.new(dam, asked => at_prices(asked, [0.25])), 0, 0) == [0, 1, 2, 3, 4]

  paid = Plan.new(dam, asked => 3e8 + 0.25 * F64(asked.release))
  expect releases_for(paid, 0, 0) == [0, 0, 1, 2, 3] and paid.value(0, 4) == 300_000_001.0
}

fn releases_at_a_quarter(fixed: F64, required_flow: Units) -> List<Units> {
  dam = dam_of(4, [Week { ..week_of([0], required_flow), max_release: 2 }])
  releases_for(Plan.new(dam, asked => fixed + 0.25 * F64(asked.release)), 0, 0)
}

test "a gain within the margin counts only if it takes no more water" {
  expect releases_at_a_quarter(1e9, 0) == [0, 0, 0, 0, 0]
  expect releases_at_a_quarter(1e9, 2) == [0, 1, 2, 2, 2]
}

test "there's no margin if every release loses money" {
  expect releases_at_a_quarter(-1e9, 0) == [0, 1, 2, 2, 2]
}

// Sells at one price all year, so that true ties are common. Any other two worths are much more
// than the margin apart.
fn plan_at_flat_price(spells: SmallSpells, price: F64) -> Plan {
  var dam = spells.dam()
  for edit week in dam.weeks { week.shortage_cost *= price }
  for edit values in dam.ending_values {
    for storage, edit value in values { value = price * F64(storage) }
  }

  Plan.with_conditions(dam, asked => spells.small.earn(asked).map(_ => price * F64(asked.release)))
}

fn all_releases(plan: Plan) -> List<List<Units>> {
  rows = plan.stages.flat_map(week => week.flat_map(solved => solved.rows))
  rows.map(row => row.map(offer => offer.release))
}

test "the unit of money changes no release" (spells: SmallSpells) {
  expect all_releases(plan_at_flat_price(spells, each(1e-12, 0.055, 55.0, 55_000.0, 7e11)))
    == all_releases(plan_at_flat_price(spells, 1.0))
}

// A unit is worth about `price` whenever it's sold, give or take a few quarters. Only the first
// inflow can happen, and each condition lasts, so that no value is rounded.
fn dam_of_close_calls(spells: SmallSpells, price: F64) -> ConditionalDam {
  var dam = spells.dam()
  for edit values in dam.ending_values {
    for storage, edit value in values { value = price * F64(storage) + value.floor_mod(8.0) / 4.0 }
  }

  for edit week in dam.weeks {
    for condition, edit outlook in week.outlooks {
      for edit inflow in outlook.inflows[1..] { inflow.weight = 0.0 }
      for next, edit weight in outlook.next_weights {
        weight = if next == condition { 1.0 } else { 0.0 }
      }
    }
  }

  dam
}

fn earn_about(fixed: F64, price: F64, small: SmallDam, asked: Proposal) -> F64? {
  fixed + price * F64(asked.release) + (try small.earn(asked)).floor_mod(16.0) / 4.0
}

// Worths fall inside the margin, outside it and right on its edge.
test "each release is the smallest that's tied, and each value is the best worth" (
  spells: SmallSpells,
) {
  (fixed, price) = each((0.0, 1e9), (3e9, 0.0), (-2e9, 1e9), (4e9, -1e9))
  dam = dam_of_close_calls(spells, price)
  plan = Plan.with_conditions(dam, asked => earn_about(fixed, price, spells.small, asked))
  for number, week in dam.weeks {
    for condition, outlook in week.outlooks {
      later = plan.stages.get(number + 1).map(next => next[condition].values)
        else dam.ending_values[condition]
      for storage in 0..=dam.capacity {
        for inflow in outlook.inflows {
          allowed = try_releases(week, storage + inflow.units, later, release => {
            earn_about(fixed, price, spells.small, Proposal { week: number, storage, release })
          })

          (chosen, best) = settle(allowed) else panic("some release is always accepted")
          expect plan.release_in(number, storage, condition, inflow.units) == chosen
          if inflow.weight > 0.0 {
            cost = week.shortage_cost * F64(max(week.required_flow - storage - inflow.units, 0))
            expect plan.value_in(number, storage, condition) == F64(best) / 4.0 - cost
          }
        }
      }
    }
  }
}
