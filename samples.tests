// Dams, turbine models and lookups that several tests share.

import random
import ./conditions { ConditionalDam, ConditionalWeek, Outlook }
import ./dam { Dam, Week }
import ./inputs { Inflow }
import ./offers { Proposal }
import ./plan { Plan }
import ./water { Units }

// Numbers that aren't amounts of water.
pub const bad_amounts: List<Int> = [Int.min_value(), -9999, -1, (1 << 56) + 1, Int.max_value()]

// A week whose inflows are equally likely.
pub fn week_of(inflows: [Units], required_flow: Units = 0, shortage_cost: F64 = 0.0) -> Week {
  Week {
    inflows: inflows.map(units => Inflow { units, weight: 1.0 }),
    required_flow,
    max_release: 4,
    shortage_cost,
  }
}

// A dam whose water is worth nothing once the year is over.
pub fn dam_of(capacity: Units, weeks: [Week]) -> Dam {
  Dam { capacity, weeks, ending_values: List.filled(capacity + 1, 0.0) }
}

// A year of one week and a capacity of 4, after which each unit that's left is worth `kept`.
pub fn dam_worth(kept: F64, week: Week) -> Dam {
  Dam { ..dam_of(4, [week]), ending_values: List.filled_by(5, storage => kept * F64(storage)) }
}

// A dry week, a flood that fills the reservoir whatever is done, and a dry week whose river may
// need more than the reservoir holds.
pub fn flooded_dam(last_required_flow: Units = 0, shortage_cost: F64 = 0.0) -> Dam {
  dam_of(3, [week_of([0]), week_of([9]), week_of([0], last_required_flow, shortage_cost)])
}

// Two weeks that bring 0 or 4 units, with these minimum pools.
pub fn pooled_dam(first: Int, second: Int) -> Dam {
  week = week_of([0, 4])
  dam_of(4, [Week { ..week, minimum_pool: first }, Week { ..week, minimum_pool: second }])
}

pub const dry = 0
pub const wet = 1

// Two weeks that bring nothing when dry and 4 units when wet, in spells that last three times in
// four. The river needs 2 units in the second.
pub fn spells_dam() -> ConditionalDam {
  first = ConditionalWeek {
    outlooks: [
      Outlook { inflows: [Inflow { units: 0, weight: 1.0 }], next_weights: [3.0, 1.0] },
      Outlook { inflows: [Inflow { units: 4, weight: 1.0 }], next_weights: [1.0, 3.0] },
    ],
    required_flow: 0,
    max_release: 4,
    shortage_cost: 0.0,
  }

  ConditionalDam {
    capacity: 4,
    conditions: 2,
    weeks: [first, ConditionalWeek { ..first, required_flow: 2, shortage_cost: 10.0 }],
    ending_values: List.filled(2, List.filled(5, 0.0)),
  }
}

// The same dam with two conditions that are alike, of which the second is twice as likely.
pub fn twinned(plain: Dam) -> ConditionalDam {
  var dam = plain.with_one_condition()
  dam.conditions = 2
  dam.ending_values = List.filled(2, plain.ending_values)
  for edit week in dam.weeks {
    week.outlooks = List.filled(2, Outlook { ..week.outlooks[0], next_weights: [1.0, 2.0] })
  }

  dam
}

pub fn five_then_one(proposal: Proposal) -> F64? { at_prices(proposal, [5.0, 1.0]) }

pub fn one_a_unit(proposal: Proposal) -> F64? { F64(proposal.release) }

pub fn at_prices(proposal: Proposal, prices: [F64]) -> F64? {
  prices[proposal.week] * F64(proposal.release)
}

// These two read a plan for storages 0 to 4.
pub fn values_in(plan: Plan, week: Int, condition: Int) -> List<F64> {
  List.filled_by(5, storage => plan.value_in(week, storage, condition) else panic("it's there"))
}

pub fn releases_for(plan: Plan, week: Int, inflow: Int) -> List<Units> {
  List.filled_by(5, storage => plan.release(week, storage, inflow) else panic("it's there"))
}

// Amounts are small, so that full and empty reservoirs, shortages and ties are all common.
pub type Few = Int where 0 <= it <= 5

pub data SmallWeek {
  inflows: [(Few, Few); 3],
  required_flow: Few,
  max_release: Few,
  shortage_cost: Few,
  minimum_pool: Few,
}

// A dam to generate. Its earnings follow no pattern, so a plan can't rely on their shape.
pub data SmallDam {
  capacity: Few,
  weeks: [SmallWeek; 3],
  ending_values: [i8; 6],
  seed: u32,
  has_pools: Bool,
}

// `scale` multiplies all the money, here and below.
pub fn SmallDam.dam(self, scale: F64 = 1.0) -> Dam {
  weeks = @weeks.map(week => {
    var inflows = week.inflows.map(((units, weight)) => Inflow { units, weight: F64(weight) })
    inflows[0].weight += 1.0  // A dam is refused if all of a week's weights are 0.
    Week {
      inflows,
      required_flow: week.required_flow,
      max_release: week.max_release,
      shortage_cost: scale * 7.0 * F64(week.shortage_cost),
      minimum_pool: @pool_of(week),
    }
  })

  Dam {
    capacity: @capacity,
    weeks,
    ending_values: @ending_values[..=@capacity].map(value => scale * F64(value)),
  }
}

fn SmallDam.pool_of(self, week: SmallWeek) -> Units {
  if @has_pools { week.minimum_pool % (@capacity + 1) } else { 0 }
}

// Rejects about a third of the releases, and sometimes 0 too, if there's a unit in storage that
// the pool doesn't hold back.
pub fn SmallDam.earn(self, proposal: Proposal, scale: F64 = 1.0) -> F64? {
  var rng =
    random.new(((Int(@seed) * 8 + proposal.week) * 8 + proposal.storage) * 8 + proposal.release)
  week = @weeks[proposal.week]
  is_held_back = proposal.storage <= @pool_of(week) and week.required_flow == 0
  always_accepted = if is_held_back {
    0
  } else {
    min(min(proposal.storage, week.max_release), @seed % 2)
  }

  if proposal.release != always_accepted and rng.below(3) == 0 { return none }
  scale * F64(rng.below(60) - 10)
}

pub type FewConditions = Int where 1 <= it <= 3

pub data SmallOutlook { inflows: [(Few, Few); 2], next_weights: [Few; 3], likely: Few }

// A dam with conditions to generate. It has the river, the limits and the earnings of `small`.
pub data SmallSpells {
  small: SmallDam,
  conditions: FewConditions,
  outlooks: [[SmallOutlook; 3]; 3],
  ending_values: [[i8; 6]; 3],
}

pub fn SmallSpells.dam(self, scale: F64 = 1.0) -> ConditionalDam {
  var dam = @small.dam(scale).with_one_condition()
  dam.conditions = @conditions
  dam.ending_values = @ending_values[..@conditions].map(
    values => values[..=dam.capacity].map(value => scale * F64(value))
  )
  for number, edit week in dam.weeks {
    week.outlooks = @outlooks[number][..@conditions].map(drawn => {
      var inflows = drawn.inflows.map(((units, weight)) => Inflow { units, weight: F64(weight) })
      var next_weights = drawn.next_weights[..@conditions].map(weight => F64(weight))

      // A dam is refused if all of a set of weights are 0.
      inflows[0].weight += 1.0
      next_weights[drawn.likely % @conditions] += 1.0
      Outlook { inflows, next_weights }
    })
  }

  dam
}
