// Tests the calls for a dam that has conditions, on a small one and then at full size.
#include <math.h>
#include <stdlib.h>
#include "expect.h"
#include "reservoir.h"
#include "solver.h"

enum { DRY, WET };

// Two weeks that bring nothing when dry and 4 units when wet. The river needs 2 units in the second.
static reservoir_Inflow small_inflows[2][1] = {{{.units = 0, .weight = 1}}, {{.units = 4, .weight = 1}}};
static double small_next[2][2] = {{3, 1}, {1, 3}}, small_ending[5];
static reservoir_Outlook small_outlooks[] = {
  {.inflows = {small_inflows[DRY], 1, 0}, .next_weights = {small_next[DRY], 2, 0}},
  {.inflows = {small_inflows[WET], 1, 0}, .next_weights = {small_next[WET], 2, 0}},
};
static reservoir_ConditionalWeek small_weeks[] = {
  {.outlooks = {small_outlooks, 2, 0}, .max_release = 4},
  {.outlooks = {small_outlooks, 2, 0}, .required_flow = 2, .max_release = 4, .shortage_cost = 10},
};
static reservoir_F64List small_endings[] = {{small_ending, 5, 0}, {small_ending, 5, 0}};
static const reservoir_ConditionalDam small_dam = {
  .capacity = 4, .conditions = 2, .weeks = {small_weeks, 2, 0}, .ending_values = {small_endings, 2, 0},
};

static reservoir_F64OrNone five_then_one(void *questions, const reservoir_Proposal *proposal) {
  ++*(int *)questions;
  return (reservoir_F64OrNone){.is_some = true, .value = (proposal->week == 0 ? 5.0 : 1.0) * (double)proposal->release};
}

static void test_refusals(void) {
  int questions = 0;
  reservoir_ConditionalDam empty = {0};
  reservoir_PlanOrProblem made = reservoir_Plan_with_conditions(&empty, five_then_one, &questions);
  EXPECT(made.kind == reservoir_PlanOrProblem_failed && made.failed.kind == reservoir_Problem_no_conditions);

  small_next[WET][0] = -1;
  made = reservoir_Plan_with_conditions(&small_dam, five_then_one, &questions);
  small_next[WET][0] = 1;
  EXPECT(made.kind == reservoir_PlanOrProblem_failed && made.failed.kind == reservoir_Problem_bad_next_weights);
  EXPECT(made.failed.bad_next_weights.week == 0 && made.failed.bad_next_weights.condition == WET);
  EXPECT(has_message(&made.failed,
                     "week 0, condition 1 needs next weights of at least 0, with a positive, finite total"));
  EXPECT(questions == 0);
}

static void test_lookups(const reservoir_Plan *plan) {
  EXPECT(reservoir_Plan_release_in(plan, 0, 4, DRY, 0).value == 2);
  EXPECT(reservoir_Plan_release_in(plan, 0, 0, WET, 9).value == 4);
  EXPECT(reservoir_Plan_value_in(plan, 0, 4, DRY).value == 12.5);
  EXPECT(reservoir_Plan_water_value_in(plan, 0, 0, WET).value == 2.75);
  EXPECT(!reservoir_Plan_release_in(plan, 0, 0, -1, 0).is_some && !reservoir_Plan_value_in(plan, 0, 0, 2).is_some);
  EXPECT(!reservoir_Plan_release(plan, 0, 0, 0).is_some && !reservoir_Plan_value(plan, 0, 0).is_some);
}

static void test_replays(const reservoir_Plan *plan) {
  reservoir_Sample flood[] = {{WET, 4}, {WET, 5}}, drought[] = {{DRY, 0}, {DRY, 0}}, unknown[] = {{DRY, 0}, {2, 0}};
  reservoir_SampleList years[] = {{flood, 2, 0}, {drought, 2, 0}, {drought, 2, 0}, {unknown, 2, 0}};
  reservoir_ReplayOrProblem run = reservoir_replay_with_conditions(plan, 2, (reservoir_SampleListSlice){years, 4});
  EXPECT(run.kind == reservoir_ReplayOrProblem_failed && run.failed.kind == reservoir_Problem_bad_sample_condition);
  EXPECT(has_message(&run.failed, "the condition in week 1 of sample year 3 isn't one of the plan's"));

  run = reservoir_replay_with_conditions(plan, 2, (reservoir_SampleListSlice){years, 3});
  EXPECT(run.kind == reservoir_ReplayOrProblem_ok && run.ok.threats.size == 0);
  reservoir_Step step = run.ok.years.data[0].data[1];
  EXPECT(step.condition == WET && step.inflow == 5 && step.release == 4);
  reservoir_drop_Replay(&run.ok);

  int64_t inflows[] = {0, 0};
  run = reservoir_replay_end_to_end(plan, 2, (reservoir_IntListSlice){&(reservoir_IntList){inflows, 2, 0}, 1});
  EXPECT(run.kind == reservoir_ReplayOrProblem_failed && run.failed.kind == reservoir_Problem_conditions_needed);
}

static void test_small_dam(void) {
  int questions = 0;
  reservoir_PlanOrProblem made = reservoir_Plan_with_conditions(&small_dam, five_then_one, &questions);
  EXPECT(made.kind == reservoir_PlanOrProblem_ok && questions == 50);
  test_lookups(&made.ok);
  test_replays(&made.ok);
  reservoir_drop_Plan(&made.ok);
}

enum { WEEKS = 52, CAPACITY = 2000, CONDITIONS = 3, INFLOWS = 8, MAX_RELEASE = 150, REQUIRED = 60, YEARS = 2000 };
enum { SHORTAGE_COST = 900 };

static reservoir_F64OrNone earn(void *context, const reservoir_Proposal *proposal) {
  (void)context;
  double earnings = sqrt((double)proposal->release) * (double)(CAPACITY + proposal->storage);
  return (reservoir_F64OrNone){.is_some = true, .value = earnings};
}

// Each condition has its own inflows and ending values, and next weights that move with the week.
static reservoir_Inflow scenario(int condition, int i) { return (reservoir_Inflow){(condition + 1) * (9 * i + 4), i + 1}; }

static double ending_value(int condition, int storage) { return 400.0 * storage / (condition + 1); }

static double next_weight(int week, int condition, int next) {
  return next == condition ? 9 : (week + 2 * condition + next) % 3;
}

// A caller that was written before there were pools may give a week's fields by position, and stop short of
// the pool. It still has to compile, and get a plan with no pools. So don't fill in the field that -Wextra misses.
#pragma GCC diagnostic push
#pragma GCC diagnostic ignored "-Wmissing-field-initializers"
static reservoir_ConditionalWeek week_of_an_older_caller(reservoir_Outlook *outlooks) {
  return (reservoir_ConditionalWeek){{outlooks, CONDITIONS, 0}, REQUIRED, MAX_RELEASE, SHORTAGE_COST};
}
#pragma GCC diagnostic pop

static reservoir_Plan make_large_plan(void) {
  static reservoir_Inflow inflows[CONDITIONS][INFLOWS];
  static double ending_values[CONDITIONS][CAPACITY + 1], next_weights[WEEKS][CONDITIONS][CONDITIONS];
  static reservoir_Outlook outlooks[WEEKS][CONDITIONS];
  reservoir_ConditionalWeek weeks[WEEKS];
  reservoir_F64List endings[CONDITIONS];
  for (int condition = 0; condition < CONDITIONS; condition++) {
    for (int i = 0; i < INFLOWS; i++) inflows[condition][i] = scenario(condition, i);
    for (int storage = 0; storage <= CAPACITY; storage++) {
      ending_values[condition][storage] = ending_value(condition, storage);
    }
    endings[condition] = (reservoir_F64List){ending_values[condition], CAPACITY + 1, 0};
  }
  for (int week = 0; week < WEEKS; week++) {
    for (int condition = 0; condition < CONDITIONS; condition++) {
      double *weights = next_weights[week][condition];
      for (int next = 0; next < CONDITIONS; next++) weights[next] = next_weight(week, condition, next);
      outlooks[week][condition] = (reservoir_Outlook){{inflows[condition], INFLOWS, 0}, {weights, CONDITIONS, 0}};
    }
    weeks[week] = week_of_an_older_caller(outlooks[week]);
  }
  reservoir_ConditionalDam dam = {CAPACITY, CONDITIONS, {weeks, WEEKS, 0}, {endings, CONDITIONS, 0}};
  reservoir_PlanOrProblem made = reservoir_Plan_with_conditions(&dam, earn, NULL);
  EXPECT(made.kind == reservoir_PlanOrProblem_ok);
  return made.ok;
}

// Follows one reservoir through all the years, with no break between them.
static void check_end_to_end(const reservoir_Plan *plan) {
  static reservoir_Sample samples[YEARS][WEEKS];
  static reservoir_SampleList years[YEARS];
  for (int year = 0; year < YEARS; year++) {
    for (int week = 0; week < WEEKS; week++) {
      samples[year][week] = (reservoir_Sample){rand() % CONDITIONS, rand() % (1 + year % 400)};
    }
    years[year] = (reservoir_SampleList){samples[year], WEEKS, 0};
  }
  int64_t storage = CAPACITY / 2;
  reservoir_ReplayOrProblem run =
    reservoir_replay_end_to_end_with_conditions(plan, storage, (reservoir_SampleListSlice){years, YEARS});
  EXPECT(run.kind == reservoir_ReplayOrProblem_ok && run.ok.threats.size > 0);
  for (int year = 0; year < YEARS; year++) {
    for (int week = 0; week < WEEKS; week++) {
      reservoir_Sample sample = samples[year][week];
      reservoir_Step step = run.ok.years.data[year].data[week];
      EXPECT(step.release == reservoir_Plan_release_in(plan, week, storage, sample.condition, sample.inflow).value);
      EXPECT(step.starting == storage && storage + sample.inflow == step.release + step.spill + step.ending);
      storage = step.ending;
    }
  }
  reservoir_drop_Replay(&run.ok);
}

static void test_large_dam(void) {
  reservoir_Plan plan = make_large_plan();
  check_against_solver(&plan, &(PlainDam){
    .weeks = WEEKS, .capacity = CAPACITY, .max_release = MAX_RELEASE, .required_flow = REQUIRED,
    .shortage_cost = SHORTAGE_COST, .scenarios = INFLOWS, .scenario = scenario, .earn = earn,
    .ending_value = ending_value, .conditions = CONDITIONS, .next_weight = next_weight,
  });
  check_end_to_end(&plan);
  reservoir_drop_Plan(&plan);
}

int main(void) {
  test_refusals();
  test_small_dam();
  test_large_dam();
}
