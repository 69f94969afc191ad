// Tests what only a caller in C can see: the callback, errors, stops and memory.
#include <math.h>
#include <pthread.h>
#include "expect.h"
#include "reservoir.h"

typedef struct {
  double prices[2];
  int64_t rejected;  // A release that the turbines can't run at, or -1.
} Market;

static reservoir_F64OrNone earn(void *context, const reservoir_Proposal *proposal) {
  const Market *market = context;
  return (reservoir_F64OrNone){
    .is_some = proposal->release != market->rejected,
    .value = market->prices[proposal->week] * (double)proposal->release,
  };
}

// Two weeks with no inflow, in the second of which the river needs 3 units.
static reservoir_Inflow no_inflow[] = {{.units = 0, .weight = 1}};
static reservoir_Week weeks[] = {
  {.inflows = {no_inflow, 1, 0}, .required_flow = 0, .max_release = 4, .shortage_cost = 0},
  {.inflows = {no_inflow, 1, 0}, .required_flow = 3, .max_release = 4, .shortage_cost = 0},
};
static double ending_values[7];
static const reservoir_Dam dam = {
  .capacity = 6, .weeks = {weeks, 2, 0}, .ending_values = {ending_values, 7, 0},
};

static reservoir_Plan plan_for(Market market) {
  reservoir_PlanOrProblem made = reservoir_Plan_new(&dam, earn, &market);
  EXPECT(made.kind == reservoir_PlanOrProblem_ok);
  return made.ok;
}

static void test_table(void) {
  reservoir_Plan plan = plan_for((Market){{1, 3}, -1});
  EXPECT(reservoir_Plan_release(&plan, 0, 6, 0).value == 2);
  EXPECT(reservoir_Plan_release(&plan, 1, 6, 0).value == 4);
  EXPECT(reservoir_Plan_value(&plan, 0, 6).value == 14);
  EXPECT(reservoir_Plan_water_value(&plan, 0, 3).value == 3);
  EXPECT(reservoir_Plan_water_value(&plan, 0, 4).value == 1);
  EXPECT(!reservoir_Plan_water_value(&plan, 0, 6).is_some);
  EXPECT(!reservoir_Plan_release(&plan, 2, 0, 0).is_some);
  EXPECT(!reservoir_Plan_release(&plan, 0, -1, 0).is_some);
  reservoir_drop_Plan(&plan);
}

// `earn` fills in a tempting value even when it rejects a release.
static void test_rejection(void) {
  reservoir_Plan plan = plan_for((Market){{1, 3}, 4});
  EXPECT(reservoir_Plan_release(&plan, 0, 6, 0).value == 3);
  EXPECT(reservoir_Plan_release(&plan, 1, 6, 0).value == 3);
  reservoir_drop_Plan(&plan);
}

static void test_problems(void) {
  reservoir_PlanOrProblem made = reservoir_Plan_new(&dam, earn, &(Market){{1, 3}, 0});
  EXPECT(made.kind == reservoir_PlanOrProblem_failed);
  EXPECT(made.failed.kind == reservoir_Problem_no_release);
  EXPECT(has_message(&made.failed, "every release that storage 0 can supply in week 1 was rejected"));

  made = reservoir_Plan_new(&dam, earn, &(Market){{NAN, 3}, -1});
  EXPECT(made.kind == reservoir_PlanOrProblem_failed);
  EXPECT(made.failed.kind == reservoir_Problem_bad_earnings);
  EXPECT(has_message(&made.failed, "release 0 at storage 0 in week 0 has earnings that aren't finite"));
}

static void test_replay(void) {
  reservoir_Plan plan = plan_for((Market){{1, 3}, -1});
  int64_t dry[] = {0, 0}, wet[] = {9, 0};
  reservoir_IntList years[] = {{dry, 2, 0}, {wet, 2, 0}};
  reservoir_ReplayOrProblem run = reservoir_replay(&plan, 1, (reservoir_IntListSlice){years, 2});
  EXPECT(run.kind == reservoir_ReplayOrProblem_ok);

  reservoir_Step flood = run.ok.years.data[1].data[0];
  EXPECT(flood.starting == 1 && flood.inflow == 9);
  EXPECT(flood.release == 0 && flood.spill == 4 && flood.ending == 6);

  EXPECT(run.ok.threats.size == 1);
  reservoir_Threat threat = run.ok.threats.data[0];
  EXPECT(threat.week == 1 && threat.years_short == 1 && threat.worst_shortage == 2);
  reservoir_drop_Replay(&run.ok);

  years[1].size = 1;
  run = reservoir_replay(&plan, 1, (reservoir_IntListSlice){years, 2});
  EXPECT(run.kind == reservoir_ReplayOrProblem_failed);
  EXPECT(has_message(&run.failed, "sample year 1 needs one inflow for each week of the plan"));
  reservoir_drop_Plan(&plan);
}

static const int64_t MOST_WATER = INT64_C(1) << 56;

// Three weeks that bring 0, 9 and 0 units. The second has room for another scenario.
typedef struct {
  reservoir_Inflow inflows[3][2];
  reservoir_Week weeks[3];
  double ending_values[4];
  reservoir_Dam dam;
  int questions;
} Flooded;

static void fill_flooded(Flooded *flooded) {
  *flooded = (Flooded){.inflows = {{{0, 1}}, {{9, 1}}, {{0, 1}}}};
  for (int week = 0; week < 3; week++) {
    flooded->weeks[week] = (reservoir_Week){.inflows = {flooded->inflows[week], 1, 0}, .max_release = 4};
  }
  flooded->dam = (reservoir_Dam){
    .capacity = 3, .weeks = {flooded->weeks, 3, 0}, .ending_values = {flooded->ending_values, 4, 0},
  };
}

static reservoir_F64OrNone one_a_unit(void *questions, const reservoir_Proposal *proposal) {
  ++*(int *)questions;
  return (reservoir_F64OrNone){.is_some = true, .value = (double)proposal->release};
}

static reservoir_Plan accepted(Flooded *flooded) {
  reservoir_PlanOrProblem made = reservoir_Plan_new(&flooded->dam, one_a_unit, &flooded->questions);
  EXPECT(made.kind == reservoir_PlanOrProblem_ok);
  return made.ok;
}

static reservoir_Problem refused_unasked(Flooded *flooded) {
  reservoir_PlanOrProblem made = reservoir_Plan_new(&flooded->dam, one_a_unit, &flooded->questions);
  EXPECT(made.kind == reservoir_PlanOrProblem_failed && flooded->questions == 0);
  return made.failed;
}

static void test_bad_water_in_a_dam(void) {
  Flooded flooded;
  fill_flooded(&flooded);
  flooded.inflows[1][1] = (reservoir_Inflow){.units = -2, .weight = 0};
  flooded.weeks[1].inflows.size = 2;
  reservoir_Problem problem = refused_unasked(&flooded);
  EXPECT(problem.kind == reservoir_Problem_bad_scenario_inflow);
  EXPECT(problem.bad_scenario_inflow.week == 1 && problem.bad_scenario_inflow.index == 1);
  EXPECT(has_message(&problem, "the inflow of scenario 1 in week 1 must be from 0 to 2^56"));

  fill_flooded(&flooded);
  flooded.weeks[0].required_flow = -1;
  problem = refused_unasked(&flooded);
  EXPECT(problem.kind == reservoir_Problem_bad_required_flow && problem.bad_required_flow == 0);
  EXPECT(has_message(&problem, "the required flow in week 0 must be from 0 to 2^56"));

  fill_flooded(&flooded);
  flooded.weeks[2].max_release = INT64_MAX;
  problem = refused_unasked(&flooded);
  EXPECT(problem.kind == reservoir_Problem_bad_max_release && problem.bad_max_release == 2);
  EXPECT(has_message(&problem, "the release limit in week 2 must be from 0 to 2^56"));

  fill_flooded(&flooded);
  flooded.dam.capacity = -1;
  flooded.dam.ending_values = (reservoir_F64List){NULL, 0, 0};
  problem = refused_unasked(&flooded);
  EXPECT(problem.kind == reservoir_Problem_bad_capacity);
  EXPECT(has_message(&problem, "the capacity must be from 0 to 2^56"));
}

static void test_largest_release_limit(void) {
  Flooded flooded;
  fill_flooded(&flooded);
  for (int week = 0; week < 3; week++) flooded.weeks[week].max_release = MOST_WATER;
  reservoir_Plan plan = accepted(&flooded);
  EXPECT(reservoir_Plan_value(&plan, 0, 3).value == 12);
  reservoir_drop_Plan(&plan);
}

static void test_bad_water_in_a_replay(void) {
  Flooded flooded;
  fill_flooded(&flooded);
  reservoir_Plan plan = accepted(&flooded);
  int64_t whole[] = {0, 9, 0}, with_a_gap[] = {0, 9, -9999};
  reservoir_IntList years[] = {{whole, 3, 0}, {with_a_gap, 3, 0}};
  reservoir_ReplayOrProblem run = reservoir_replay(&plan, 3, (reservoir_IntListSlice){years, 2});
  EXPECT(run.kind == reservoir_ReplayOrProblem_failed);
  EXPECT(run.failed.kind == reservoir_Problem_bad_sample_inflow);
  EXPECT(run.failed.bad_sample_inflow.year == 1 && run.failed.bad_sample_inflow.week == 2);
  EXPECT(has_message(&run.failed, "the inflow in week 2 of sample year 1 must be from 0 to 2^56"));

  run = reservoir_replay(&plan, -1, (reservoir_IntListSlice){years, 1});
  EXPECT(run.kind == reservoir_ReplayOrProblem_failed);
  EXPECT(run.failed.kind == reservoir_Problem_bad_start);
  EXPECT(has_message(&run.failed, "the starting storage must be from 0 to 2^56"));

  run = reservoir_replay(&plan, 3, (reservoir_IntListSlice){years, 1});
  EXPECT(run.kind == reservoir_ReplayOrProblem_ok);
  const reservoir_Step *steps = run.ok.years.data[0].data;
  EXPECT(steps[0].release == 3 && steps[1].release == 4 && steps[2].release == 3);
  EXPECT(steps[0].spill == 0 && steps[1].spill == 2 && steps[2].spill == 0);
  reservoir_drop_Replay(&run.ok);
  reservoir_drop_Plan(&plan);
}

static void test_bad_water_in_a_lookup(void) {
  Flooded flooded;
  fill_flooded(&flooded);
  reservoir_Plan plan = accepted(&flooded);
  EXPECT(!reservoir_Plan_release(&plan, 1, 0, -1).is_some);
  EXPECT(!reservoir_Plan_release(&plan, 1, 0, MOST_WATER + 1).is_some);
  reservoir_IntOrNone release = reservoir_Plan_release(&plan, 1, 0, MOST_WATER);
  EXPECT(release.is_some && release.value == 4);
  reservoir_drop_Plan(&plan);
}

static void test_stops(void) {
  Market market = {{1, 3}, -1};
  reservoir_Heap heap = {0};
  reservoir_PlanOrProblem made;
  no_inflow[0].units = -1;
  EXPECT(reservoir_TRY(&heap, made = reservoir_Plan_new(&dam, earn, &market)) == reservoir_RETURNED);
  EXPECT(made.kind == reservoir_PlanOrProblem_failed && made.failed.kind == reservoir_Problem_bad_scenario_inflow);
  no_inflow[0].units = 0;
  reservoir_free_heap(&heap);

  reservoir_Heap small = {.limit = 100};
  EXPECT(reservoir_TRY(&small, reservoir_Plan_new(&dam, earn, &market)) == reservoir_OUT_OF_MEMORY);
  reservoir_free_heap(&small);
}

// Makes plans of its own while it reads one that the other threads are reading too.
static void *plan_and_read(void *shared) {
  for (int price = 4; price < 500; price++) {
    reservoir_Plan own = plan_for((Market){{price, 3}, -1});
    EXPECT(reservoir_Plan_value(&own, 0, 6).value == 4 * price + 6);
    EXPECT(reservoir_Plan_value(shared, 0, 6).value == 14);
    reservoir_drop_Plan(&own);
  }
  return NULL;
}

static void test_threads(void) {
  reservoir_Plan shared = plan_for((Market){{1, 3}, -1});
  pthread_t threads[4];
  for (int i = 0; i < 4; i++) EXPECT(pthread_create(&threads[i], NULL, plan_and_read, &shared) == 0);
  for (int i = 0; i < 4; i++) EXPECT(pthread_join(threads[i], NULL) == 0);
  reservoir_drop_Plan(&shared);
}

int main(void) {
  test_table();
  test_rejection();
  test_problems();
  test_replay();
  test_bad_water_in_a_dam();
  test_largest_release_limit();
  test_bad_water_in_a_replay();
  test_bad_water_in_a_lookup();
  test_stops();
  test_threads();
}
