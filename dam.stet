// What the caller says about a dam that has no conditions, and its year.
//
// These types are only input. A Dam is checked and planned as a ConditionalDam with one condition.

import ./conditions { ConditionalDam, ConditionalWeek, Outlook }
import ./inputs { Inflow, gives_chances, is_a_cost, is_amount, is_within_limit }
import ./problem { Problem }

pub data Week {
  // In any order, and repeats are allowed, so a column of a historical record will do.
  inflows: List<Inflow>,
  // What the river must get, from release and spill together.
  required_flow: Int,
  // The most that the turbines can take. The caller is asked about each release up to this.
  max_release: Int,
  // What each unit that the river goes short costs, in the same money as earnings. If it's 0, no
  // water is saved for the river's sake. Planning fails if shortages take an expected value below
  // -1e15, so don't write 1e30 for "at any cost".
  shortage_cost: F64,
  // The least storage to end the week with, from 0 to the capacity. Only the river's required flow
  // may draw on it. It binds this week alone, so to fill the lake ahead of time, raise the earlier
  // weeks' pools too. A replay's `under_pool` shows where that's needed.
  minimum_pool: Int = 0,
}

// Planning refuses a capacity, required flow, release limit or inflow that isn't from 0 to 2^56.
pub data Dam {
  capacity: Int,
  weeks: List<Week>,
  // What it's worth to end the year with each storage from 0 to the capacity. If these are all the
  // same, no water is saved for next year. Each must be from -1e15 to 1e15.
  ending_values: List<F64>,
}

// Whether the dam really has this problem, in the place that it names.
pub spec fn Dam.has(self, fault: Problem) -> Bool {
  match fault {
    :wrong_ending_count => @ending_values.size != @capacity + 1
    :bad_ending_value(storage) =>
      @ending_values.get(storage) is some(value) and not is_within_limit(value)
    :bad_weights(number) => @weeks.get(number) is some(week) and not gives_chances(week.inflows)
    :bad_shortage_cost(number) =>
      @weeks.get(number) is some(week) and not is_a_cost(week.shortage_cost)
    :bad_capacity => not is_amount(@capacity)
    :bad_required_flow(number) =>
      @weeks.get(number) is some(week) and not is_amount(week.required_flow)
    :bad_max_release(number) => @weeks.get(number) is some(week) and not is_amount(week.max_release)
    :bad_minimum_pool(number) =>
      @weeks.get(number) is some(week) and not 0 <= week.minimum_pool <= @capacity
    :bad_scenario_inflow(scenario) => @weeks.get(scenario.week) is some(week)
      and week.inflows.get(scenario.index) is some(inflow)
      and not is_amount(inflow.units)
    else => false
  }
}

// The same dam, with one condition that always follows itself.
pub fn Dam.with_one_condition(self) -> ConditionalDam {
  claim result.capacity == @capacity and result.conditions == 1
  claim identical(result.ending_values, [@ending_values])
  claim result.weeks.size == @weeks.size
    and every number, week in result.weeks { is_the_same_week(week, @weeks[number]) }

  ConditionalDam {
    capacity: @capacity,
    conditions: 1,
    weeks: @weeks.map(week => week.with_one_condition()),
    ending_values: [@ending_values],
  }
}

spec fn is_the_same_week(week: ConditionalWeek, plain: Week) -> Bool {
  week.outlooks is [only]
    and identical(only.inflows, plain.inflows)
    and only.next_weights == [1.0]
    and week.required_flow == plain.required_flow
    and week.max_release == plain.max_release
    and identical(week.shortage_cost, plain.shortage_cost)
    and week.minimum_pool == plain.minimum_pool
}

pub fn Week.with_one_condition(self) -> ConditionalWeek {
  ConditionalWeek {
    outlooks: [Outlook { inflows: @inflows, next_weights: [1.0] }],
    required_flow: @required_flow,
    max_release: @max_release,
    shortage_cost: @shortage_cost,
    minimum_pool: @minimum_pool,
  }
}
