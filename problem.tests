// Each number is different, so that one in the wrong place shows.
test "each problem's message says what's wrong, and where" {
  state = State { week: 7, storage: 40 }
  outlook = WeekCondition { week: 7, condition: 2 }
  cases: List<(Problem, Text)> = [
    (:wrong_ending_count, "there must be one ending value for each storage from 0 to the capacity"),
    (:bad_ending_value(40), "the ending value for storage 40 must be from -1e15 to 1e15"),
    (:bad_weights(7), "week 7 needs weights of at least 0, with a positive, finite total"),
    (:bad_shortage_cost(7), "week 7 needs a finite shortage cost of at least 0"),
    (
      :bad_earnings(Proposal { week: 7, storage: 40, release: 3 }),
      "release 3 at storage 40 in week 7 has earnings that aren't finite",
    ),
    (:no_release(state), "every release that storage 40 can supply in week 7 was rejected"),
    (
      :overflow(state),
      "the value of storage 40 in week 7 is too large: it must be from -1e15 to 1e15",
    ),
    (:start_over_capacity, "the starting storage is more than the reservoir holds"),
    (:wrong_year_length(12), "sample year 12 needs one inflow for each week of the plan"),
    (:bad_capacity, "the capacity must be from 0 to 2^56"),
    (:bad_required_flow(7), "the required flow in week 7 must be from 0 to 2^56"),
    (:bad_max_release(7), "the release limit in week 7 must be from 0 to 2^56"),
    (
      :bad_scenario_inflow(Scenario { week: 7, index: 5 }),
      "the inflow of scenario 5 in week 7 must be from 0 to 2^56",
    ),
    (:bad_start, "the starting storage must be from 0 to 2^56"),
    (
      :bad_sample_inflow(SampleWeek { year: 12, week: 7 }),
      "the inflow in week 7 of sample year 12 must be from 0 to 2^56",
    ),
    (:no_conditions, "there must be at least one condition"),
    (:wrong_ending_set_count, "there must be one set of ending values for each condition"),
    (
      :wrong_ending_count_in(2),
      "condition 2 needs one ending value for each storage from 0 to the capacity",
    ),
    (
      :bad_ending_value_in(Ending { storage: 40, condition: 2 }),
      "the ending value for storage 40 in condition 2 must be from -1e15 to 1e15",
    ),
    (
      :wrong_outlook_count(7),
      "week 7 needs one set of scenarios and of next weights for each condition",
    ),
    (
      :bad_scenario_inflow_in(ConditionalScenario { week: 7, condition: 2, index: 5 }),
      "the inflow of scenario 5 in week 7, condition 2 must be from 0 to 2^56",
    ),
    (
      :bad_weights_in(outlook),
      "week 7, condition 2 needs scenario weights of at least 0, with a positive, finite total",
    ),
    (:wrong_next_count(outlook), "week 7, condition 2 needs one next weight for each condition"),
    (
      :bad_next_weights(outlook),
      "week 7, condition 2 needs next weights of at least 0, with a positive, finite total",
    ),
    (
      :overflow_in(ConditionalState { week: 7, storage: 40, condition: 2 }),
      "the value of storage 40 in week 7, condition 2 is too large: it must be from -1e15 to 1e15",
    ),
    (:conditions_needed, "the plan has several conditions, so each sample week must give its own"),
    (
      :bad_sample_condition(SampleWeek { year: 12, week: 7 }),
      "the condition in week 7 of sample year 12 isn't one of the plan's",
    ),
    (:bad_minimum_pool(7), "the minimum pool in week 7 must be from 0 to the capacity"),
    (
      :no_release_keeps_pool(state),
      "every release that storage 40 can supply in week 7 was rejected or would draw on the minimum pool",
    ),
  ]

  for (problem, message) in cases { expect problem.message() == message }
}
