// Tests minimum pools, on a small dam and then at full size.
#include <math.h>
#include <stdlib.h>
#include "expect.h"
#include "reservoir.h"
#include "solver.h"

static int questions;

// Pays 5 a unit and then 1, and won't let the turbines stand still at storage 2 in week 0.
static reservoir_F64OrNone must_run_at_2(void *context, const reservoir_Proposal *proposal) {
  (void)context;
  questions++;
  return (reservoir_F64OrNone){
    .is_some = proposal->week != 0 || proposal->storage != 2 || proposal->release != 0,
    .value = (proposal->week == 0 ? 5.0 : 1.0) * (double)proposal->release,
  };
}

// Two weeks that bring 0 or 4 units.
static reservoir_PlanOrProblem plan_small_dam(int64_t first_pool, int64_t second_pool) {
  reservoir_Inflow inflows[] = {{.units = 0, .weight = 1}, {.units = 4, .weight = 1}};
  reservoir_Week weeks[] = {
    {.inflows = {inflows, 2, 0}, .max_release = 4, .minimum_pool = first_pool},
    {.inflows = {inflows, 2, 0}, .max_release = 4, .minimum_pool = second_pool},
  };
  double ending_values[5] = {0};
  reservoir_Dam dam = {.capacity = 4, .weeks = {weeks, 2, 0}, .ending_values = {ending_values, 5, 0}};
  questions = 0;
  return reservoir_Plan_new(&dam, must_run_at_2, NULL);
}

static void test_small_dam(void) {
  reservoir_PlanOrProblem made = plan_small_dam(1, 0);
  EXPECT(made.kind == reservoir_PlanOrProblem_ok && reservoir_Plan_release(&made.ok, 0, 2, 0).value == 1);
  reservoir_drop_Plan(&made.ok);

  made = plan_small_dam(2, 0);
  EXPECT(made.kind == reservoir_PlanOrProblem_failed && made.failed.kind == reservoir_Problem_no_release_keeps_pool);
  EXPECT(made.failed.no_release_keeps_pool.week == 0 && made.failed.no_release_keeps_pool.storage == 2);
  EXPECT(has_message(&made.failed,
                     "every release that storage 2 can supply in week 0 was rejected or would draw on the minimum pool"));

  int64_t bad_pools[] = {5, -1, INT64_MAX};
  for (int i = 0; i < 3; i++) {
    made = plan_small_dam(0, bad_pools[i]);
    EXPECT(made.kind == reservoir_PlanOrProblem_failed && made.failed.kind == reservoir_Problem_bad_minimum_pool);
    EXPECT(made.failed.bad_minimum_pool == 1 && questions == 0);
    EXPECT(has_message(&made.failed, "the minimum pool in week 1 must be from 0 to the capacity"));
  }
}

enum { WEEKS = 52, CAPACITY = 2000, MAX_RELEASE = 150, INFLOWS = 10, REQUIRED = 40, YEARS = 2000 };

// The pool rises from 0 to the capacity by the middle of the year, and then falls.
static int pool_in(int week) { return CAPACITY - CAPACITY * abs(week - WEEKS / 2) / (WEEKS / 2); }

static reservoir_Inflow scenario(int condition, int i) {
  (void)condition;
  return (reservoir_Inflow){.units = 20 * i + 5, .weight = 1};
}

static reservoir_F64OrNone earn(void *context, const reservoir_Proposal *proposal) {
  (void)context;
  return (reservoir_F64OrNone){.is_some = true, .value = 1000 * sqrt((double)proposal->release)};
}

static reservoir_Plan make_large_plan(void) {
  static double ending_values[CAPACITY + 1];
  reservoir_Inflow inflows[INFLOWS];
  reservoir_Week weeks[WEEKS];
  for (int i = 0; i < INFLOWS; i++) inflows[i] = scenario(0, i);
  for (int week = 0; week < WEEKS; week++) {
    weeks[week] = (reservoir_Week){
      .inflows = {inflows, INFLOWS, 0}, .required_flow = REQUIRED, .max_release = MAX_RELEASE,
      .minimum_pool = pool_in(week),
    };
  }
  reservoir_Dam dam = {
    .capacity = CAPACITY, .weeks = {weeks, WEEKS, 0}, .ending_values = {ending_values, CAPACITY + 1, 0},
  };
  reservoir_PlanOrProblem made = reservoir_Plan_new(&dam, earn, NULL);
  EXPECT(made.kind == reservoir_PlanOrProblem_ok);
  return made.ok;
}

static void check_weeks_under(const reservoir_Replay *shown) {
  size_t listed = 0;
  for (int week = 0; week < WEEKS; week++) {
    int64_t years_under = 0, worst_depth = 0;
    for (int year = 0; year < YEARS; year++) {
      int64_t depth = pool_in(week) - shown->years.data[year].data[week].ending;
      years_under += depth > 0;
      if (depth > worst_depth) worst_depth = depth;
    }
    if (years_under == 0) continue;
    EXPECT(listed < shown->under_pool.size);
    reservoir_UnderPool under = shown->under_pool.data[listed++];
    EXPECT(under.week == week && under.years_under == years_under && under.worst_depth == worst_depth);
  }
  EXPECT(listed == shown->under_pool.size);
}

// The years run from no water at all to floods, and few of their inflows are listed ones.
static void check_replay(const reservoir_Plan *plan) {
  static int64_t inflows[YEARS][WEEKS];
  static reservoir_IntList years[YEARS];
  for (int year = 0; year < YEARS; year++) {
    for (int week = 0; week < WEEKS; week++) inflows[year][week] = rand() % (1 + year % 500);
    years[year] = (reservoir_IntList){inflows[year], WEEKS, 0};
  }
  reservoir_ReplayOrProblem run = reservoir_replay_end_to_end(plan, 0, (reservoir_IntListSlice){years, YEARS});
  EXPECT(run.kind == reservoir_ReplayOrProblem_ok);

  int weeks_below = 0;
  for (int year = 0; year < YEARS; year++) {
    for (int week = 0; week < WEEKS; week++) {
      reservoir_Step step = run.ok.years.data[year].data[week];
      int64_t river = step.release + step.spill;
      EXPECT(river >= REQUIRED || step.ending == 0);
      EXPECT(step.ending >= pool_in(week) || river <= REQUIRED);
      weeks_below += step.ending < pool_in(week);
    }
  }
  EXPECT(0 < weeks_below && weeks_below < YEARS * WEEKS);
  check_weeks_under(&run.ok);
  reservoir_drop_Replay(&run.ok);
}

int main(void) {
  test_small_dam();
  reservoir_Plan plan = make_large_plan();
  check_against_solver(&plan, &(PlainDam){
    .weeks = WEEKS, .capacity = CAPACITY, .max_release = MAX_RELEASE, .required_flow = REQUIRED,
    .scenarios = INFLOWS, .scenario = scenario, .earn = earn, .minimum_pool = pool_in,
  });
  check_replay(&plan);
  reservoir_drop_Plan(&plan);
}
