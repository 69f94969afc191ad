// Why a call can't give an answer.

import ./offers { Proposal }
import ./water { Units }

// A row of the table.
pub data State { week: Size, storage: Units }

// One of a week's inflows, by its place in that week's list.
pub data Scenario { week: Size, index: Size }

// One week of a sample year.
pub data SampleWeek { year: Size, week: Size }

// A week that's in one condition.
pub data WeekCondition { week: Size, condition: Size }

// One of a week's inflows, by its place in one condition's list.
pub data ConditionalScenario { week: Size, condition: Size, index: Size }

// A row of one condition's table.
pub data ConditionalState { week: Size, storage: Units, condition: Size }

// One of a condition's ending values.
pub data Ending { storage: Units, condition: Size }

// Weeks, conditions, scenarios and sample years are counted from 0. A case that ends in `_in` takes
// the place of the one without that, if the dam has conditions.
pub type Problem =
  // There isn't exactly one ending value for each storage from 0 to the capacity.
  | wrong_ending_count
  // The ending value for this storage isn't a number from -1e15 to 1e15.
  | bad_ending_value(Units)
  // This week has a negative weight, or its weights don't have a positive, finite total.
  | bad_weights(Size)
  // This week's shortage cost is negative or isn't finite.
  | bad_shortage_cost(Size)
  // The caller accepted this proposal, with earnings that aren't finite.
  | bad_earnings(Proposal)
  // The caller rejected every release that this storage could supply with no inflow, even 0.
  | no_release(State)
  // The expected value is above 1e15 or below -1e15. This is the latest week that has such a value,
  // and that week's lowest such storage.
  | overflow(State)
  // A replay would begin with more water than the reservoir holds.
  | start_over_capacity
  // This sample year doesn't have exactly one inflow for each of the plan's weeks.
  | wrong_year_length(Size)
  // The capacity isn't from 0 to 2^56.
  | bad_capacity
  // This week's required flow isn't from 0 to 2^56.
  | bad_required_flow(Size)
  // This week's release limit isn't from 0 to 2^56.
  | bad_max_release(Size)
  // This scenario's inflow isn't from 0 to 2^56.
  | bad_scenario_inflow(Scenario)
  // A replay's starting storage isn't from 0 to 2^56.
  | bad_start
  // The inflow in this week of a sample year isn't from 0 to 2^56.
  | bad_sample_inflow(SampleWeek)
  // The number of conditions is less than 1.
  | no_conditions
  // There isn't exactly one set of ending values for each condition.
  | wrong_ending_set_count
  // This condition doesn't have exactly one ending value for each storage from 0 to the capacity.
  | wrong_ending_count_in(Size)
  // This ending value isn't a number from -1e15 to 1e15.
  | bad_ending_value_in(Ending)
  // This week doesn't have exactly one outlook for each condition.
  | wrong_outlook_count(Size)
  // This scenario's inflow isn't from 0 to 2^56.
  | bad_scenario_inflow_in(ConditionalScenario)
  // One of these scenarios has a negative weight, or they don't have a positive, finite total.
  | bad_weights_in(WeekCondition)
  // This outlook doesn't have exactly one next weight for each condition.
  | wrong_next_count(WeekCondition)
  // One of these next weights is negative, or they don't have a positive, finite total.
  | bad_next_weights(WeekCondition)
  // The expected value is above 1e15 or below -1e15. Of those that are, this has the latest week,
  // then the lowest storage, then the lowest condition.
  | overflow_in(ConditionalState)
  // The plan has several conditions, and the sample years don't give theirs.
  | conditions_needed
  // The condition in this week of a sample year isn't one of the plan's.
  | bad_sample_condition(SampleWeek)
  // This week's minimum pool isn't from 0 to the capacity.
  | bad_minimum_pool(Size)
  // The caller accepted some releases that this storage could supply with no inflow, but each would
  // draw on the week's minimum pool for more than the river needs.
  | no_release_keeps_pool(State)

// The problem as it's told to a caller who gave no conditions.
pub fn Problem.without_condition(self) -> Problem {
  match self {
    :wrong_ending_count_in(_) => :wrong_ending_count
    :bad_ending_value_in(at) => :bad_ending_value(at.storage)
    :bad_scenario_inflow_in(at) => :bad_scenario_inflow(Scenario { week: at.week, index: at.index })
    :bad_weights_in(at) => :bad_weights(at.week)
    :overflow_in(at) => :overflow(State { week: at.week, storage: at.storage })
    else => self
  }
}

Problem is Shown {
  fn text(self) -> Text {
    match self {
      :wrong_ending_count =>
        "there must be one ending value for each storage from 0 to the capacity"
      :bad_ending_value(storage) =>
        "the ending value for storage {storage} must be from -1e15 to 1e15"
      :bad_weights(week) => "week {week} needs weights of at least 0, with a positive, finite total"
      :bad_shortage_cost(week) => "week {week} needs a finite shortage cost of at least 0"
      :bad_earnings(asked) =>
        "release {asked.release} at storage {asked.storage} in week {asked.week} "
          + "has earnings that aren't finite"
      :no_release(state) =>
        "every release that storage {state.storage} can supply in week {state.week} was rejected"
      :overflow(state) => "the value of storage {state.storage} in week {state.week} is too large: "
        + "it must be from -1e15 to 1e15"
      :start_over_capacity => "the starting storage is more than the reservoir holds"
      :wrong_year_length(year) => "sample year {year} needs one inflow for each week of the plan"
      :bad_capacity => "the capacity must be from 0 to 2^56"
      :bad_required_flow(week) => "the required flow in week {week} must be from 0 to 2^56"
      :bad_max_release(week) => "the release limit in week {week} must be from 0 to 2^56"
      :bad_scenario_inflow(at) =>
        "the inflow of scenario {at.index} in week {at.week} must be from 0 to 2^56"
      :bad_start => "the starting storage must be from 0 to 2^56"
      :bad_sample_inflow(at) =>
        "the inflow in week {at.week} of sample year {at.year} must be from 0 to 2^56"
      :no_conditions => "there must be at least one condition"
      :wrong_ending_set_count => "there must be one set of ending values for each condition"
      :wrong_ending_count_in(condition) =>
        "condition {condition} needs one ending value for each storage from 0 to the capacity"
      :bad_ending_value_in(at) =>
        "the ending value for storage {at.storage} in condition {at.condition} "
          + "must be from -1e15 to 1e15"
      :wrong_outlook_count(week) =>
        "week {week} needs one set of scenarios and of next weights for each condition"
      :bad_scenario_inflow_in(at) =>
        "the inflow of scenario {at.index} in week {at.week}, condition {at.condition} "
          + "must be from 0 to 2^56"
      :bad_weights_in(at) => "week {at.week}, condition {at.condition} "
        + "needs scenario weights of at least 0, with a positive, finite total"
      :wrong_next_count(at) =>
        "week {at.week}, condition {at.condition} needs one next weight for each condition"
      :bad_next_weights(at) => "week {at.week}, condition {at.condition} "
        + "needs next weights of at least 0, with a positive, finite total"
      :overflow_in(at) => "the value of storage {at.storage} in week {at.week}, condition {at.condition} is too large: "
        + "it must be from -1e15 to 1e15"
      :conditions_needed => "the plan has several conditions, so each sample week must give its own"
      :bad_sample_condition(at) =>
        "the condition in week {at.week} of sample year {at.year} isn't one of the plan's"
      :bad_minimum_pool(week) => "the minimum pool in week {week} must be from 0 to the capacity"
      :no_release_keeps_pool(state) =>
        "every release that storage {state.storage} can supply in week {state.week} "
          + "was rejected or would draw on the minimum pool"
    }
  }
}

// Says what went wrong, in a sentence for a person.
export fn Problem.message(self) -> Text { "{self}" }
