// What the caller says about a dam whose dry and wet spells last, and the checks on it.

import ./inputs {
  Inflow, are_weights, gives_chances, is_a_cost, is_amount, is_within_limit, value_limit,
}
import ./optimal
import ./problem { Problem, WeekCondition }
import ./water { Rules, Units }

// What to expect of a week that's in one condition.
pub data Outlook {
  // In any order, and repeats are allowed.
  inflows: List<Inflow>,
  // For each condition, how likely it is to come next, whatever this week's inflow is. These
  // needn't add up to 1, and 0 means that it can't. The last week's choose which ending values
  // apply.
  next_weights: List<F64>,
}

// Like a Week, with inflows that depend on the condition.
pub data ConditionalWeek {
  // One for each condition.
  outlooks: List<Outlook>,
  required_flow: Int,
  max_release: Int,
  shortage_cost: F64,
  // The same in every condition.
  minimum_pool: Int = 0,
}

// Like a Dam, with conditions such as dry and wet, which mean whatever the caller chooses.
pub data ConditionalDam {
  capacity: Int,
  // How many there are, which must be at least 1. They're counted from 0.
  conditions: Int,
  weeks: List<ConditionalWeek>,
  // For each condition, what it's worth to end the year in it with each storage from 0 to the
  // capacity. Each must be from -1e15 to 1e15.
  ending_values: List<List<F64>>,
}

pub spec fn ConditionalDam.is_valid(self) -> Bool {
  is_amount(@capacity)
    and @conditions > 0
    and @ending_values.size == @conditions
    and @ending_values.all(values => are_ending_values(values, @capacity))
    and @weeks.all(week => week.is_valid(@conditions, @capacity))
}

spec fn are_ending_values(values: [F64], capacity: Int) -> Bool {
  values.size == capacity + 1 and values.all(value => is_within_limit(value))
}

pub spec fn ConditionalWeek.is_valid(self, conditions: Int, capacity: Int) -> Bool {
  is_amount(@required_flow)
    and is_amount(@max_release)
    and 0 <= @minimum_pool <= capacity
    and is_a_cost(@shortage_cost)
    and @outlooks.size == conditions
    and @outlooks.all(outlook => outlook.is_valid(conditions))
}

pub spec fn Outlook.is_valid(self, conditions: Int) -> Bool {
  @inflows.all(inflow => is_amount(inflow.units))
    and gives_chances(@inflows)
    and @next_weights.size == conditions
    and are_weights(@next_weights)
}

// Whether the dam really has this problem, in the place that it names.
pub spec fn ConditionalDam.has(self, fault: Problem) -> Bool {
  match fault {
    :bad_capacity => not is_amount(@capacity)
    :no_conditions => @conditions < 1
    :wrong_ending_set_count => @ending_values.size != @conditions
    :wrong_ending_count_in(condition) =>
      @ending_values.get(condition) is some(values) and values.size != @capacity + 1
    :bad_ending_value_in(at) => @ending_values.get(at.condition) is some(values)
      and values.get(at.storage) is some(value)
      and not is_within_limit(value)
    :bad_required_flow(number) =>
      @weeks.get(number) is some(week) and not is_amount(week.required_flow)
    :bad_max_release(number) => @weeks.get(number) is some(week) and not is_amount(week.max_release)
    :bad_minimum_pool(number) =>
      @weeks.get(number) is some(week) and not 0 <= week.minimum_pool <= @capacity
    :bad_shortage_cost(number) =>
      @weeks.get(number) is some(week) and not is_a_cost(week.shortage_cost)
    :wrong_outlook_count(number) =>
      @weeks.get(number) is some(week) and week.outlooks.size != @conditions
    :bad_scenario_inflow_in(at) => @outlook(at.week, at.condition) is some(outlook)
      and outlook.inflows.get(at.index) is some(inflow)
      and not is_amount(inflow.units)
    :bad_weights_in(at) =>
      @outlook(at.week, at.condition) is some(outlook) and not gives_chances(outlook.inflows)
    :wrong_next_count(at) =>
      @outlook(at.week, at.condition) is some(outlook) and outlook.next_weights.size != @conditions
    :bad_next_weights(at) =>
      @outlook(at.week, at.condition) is some(outlook) and not are_weights(outlook.next_weights)
    else => false
  }
}

spec fn ConditionalDam.outlook(self, number: Int, condition: Int) -> Outlook? {
  (try @weeks.get(number)).outlooks.get(condition)
}

pub fn ConditionalDam.check(self) fails Problem {
  claim succeeds == @is_valid()
  claim if fails fault { @has(fault) }

  if not water.is_in_range(@capacity) { fail :bad_capacity }
  if @conditions < 1 { fail :no_conditions }
  if @ending_values.size != @conditions { fail :wrong_ending_set_count }
  for condition, values in @ending_values {
    if values.size != @capacity + 1 { fail :wrong_ending_count_in(condition) }
    if values.find_where(value => not value.abs() <= value_limit) is some(storage) {
      fail :bad_ending_value_in(problem.Ending { storage, condition })
    }
  }

  for number, week in @weeks {
    if not water.is_in_range(week.required_flow) { fail :bad_required_flow(number) }
    if not water.is_in_range(week.max_release) { fail :bad_max_release(number) }
    if not 0 <= week.minimum_pool <= @capacity { fail :bad_minimum_pool(number) }
    if week.outlooks.size != @conditions { fail :wrong_outlook_count(number) }
    for condition, outlook in week.outlooks {
      outlook.check(WeekCondition { week: number, condition }, @conditions)
    }

    if not 0.0 <= week.shortage_cost < F64.infinity() { fail :bad_shortage_cost(number) }
  }
}

fn Outlook.check(self, at: WeekCondition, conditions: Int) fails Problem {
  if @inflows.find_where(inflow => not water.is_in_range(inflow.units)) is some(index) {
    fail :bad_scenario_inflow_in(problem.ConditionalScenario {
      week: at.week,
      condition: at.condition,
      index,
    })
  }

  if not can_weigh(@inflows, inflow => inflow.weight) { fail :bad_weights_in(at) }
  if @next_weights.size != conditions { fail :wrong_next_count(at) }
  if not can_weigh(@next_weights, weight => weight) { fail :bad_next_weights(at) }
}

fn can_weigh<T>(outcomes: [T], weight_of: pure fn(T) -> F64) -> Bool {
  outcomes.all(outcome => weight_of(outcome) >= 0.0)
    and 0.0 < outcomes.sum(outcome => weight_of(outcome)) < F64.infinity()
}

pub fn ConditionalWeek.rules(self, capacity: Units) -> Rules {
  proved require @is_valid(@outlooks.size, capacity)

  claim optimal.rules_of(self, capacity) == result

  Rules { capacity, required_flow: @required_flow, minimum_pool: @minimum_pool }
}

// The most that the week can bring in any condition, or 0 if that's more.
pub fn ConditionalWeek.wettest(self) -> Int {
  claim result >= 0
  claim @outlooks.all(outlook => outlook.inflows.all(inflow => inflow.units <= result))
  claim result == 0
    or @outlooks.any(outlook => outlook.inflows.any(inflow => inflow.units == result))

  var most = 0
  for outlook in @outlooks {
    for inflow in outlook.inflows { most = max(most, inflow.units) }
  }

  most
}
