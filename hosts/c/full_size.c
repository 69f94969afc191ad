// Plans for a large dam, replays many years, and checks the rules on all that comes back.
#include <math.h>
#include <stdlib.h>
#include "expect.h"
#include "reservoir.h"
#include "solver.h"

enum { WEEKS = 52, CAPACITY = 2000, MAX_RELEASE = 150, INFLOWS = 20, REQUIRED = 60, YEARS = 2000 };
enum { SHORTAGE_COST = 900 };

// Rejects a band of releases that includes the required flow, and moves with the week and the level.
static reservoir_F64OrNone earn(void *context, const reservoir_Proposal *proposal) {
  (void)context;
  int64_t band = REQUIRED - 10 + proposal->week % 5 + proposal->storage / 400;
  return (reservoir_F64OrNone){
    .is_some = proposal->release < band || proposal->release > band + 15,
    .value = sqrt((double)proposal->release) * (double)(CAPACITY + proposal->storage),
  };
}

static bool is_accepted(int64_t week, int64_t storage, int64_t release) {
  return earn(NULL, &(reservoir_Proposal){.week = week, .storage = storage, .release = release}).is_some;
}

static reservoir_Inflow scenario(int condition, int i) {
  (void)condition;
  return (reservoir_Inflow){.units = 10 * i + 5, .weight = INFLOWS - i};
}

static reservoir_Plan make_plan(void) {
  static reservoir_Inflow inflows[INFLOWS];
  static reservoir_Week weeks[WEEKS];
  static double ending_values[CAPACITY + 1];
  for (int i = 0; i < INFLOWS; i++) inflows[i] = scenario(0, i);
  for (int week = 0; week < WEEKS; week++) {
    weeks[week] = (reservoir_Week){
      .inflows = {inflows, INFLOWS, 0}, .required_flow = REQUIRED, .max_release = MAX_RELEASE,
      .shortage_cost = SHORTAGE_COST,
    };
  }
  reservoir_Dam dam = {
    .capacity = CAPACITY, .weeks = {weeks, WEEKS, 0}, .ending_values = {ending_values, CAPACITY + 1, 0},
  };
  reservoir_PlanOrProblem made = reservoir_Plan_new(&dam, earn, NULL);
  EXPECT(made.kind == reservoir_PlanOrProblem_ok);
  return made.ok;
}

static void check_table(const reservoir_Plan *plan) {
  for (int week = 0; week < WEEKS; week++) {
    for (int storage = 0; storage <= CAPACITY; storage++) {
      for (int inflow = 0; inflow <= 10 * INFLOWS; inflow += 5) {
        reservoir_IntOrNone release = reservoir_Plan_release(plan, week, storage, inflow);
        EXPECT(release.is_some && is_accepted(week, storage, release.value));
        EXPECT(release.value <= storage + inflow && release.value <= MAX_RELEASE);
      }
    }
  }
}

// The years run from no water at all to floods that are far beyond the scenarios.
static void check_replay(const reservoir_Plan *plan) {
  static int64_t inflows[YEARS][WEEKS];
  static reservoir_IntList years[YEARS];
  for (int year = 0; year < YEARS; year++) {
    for (int week = 0; week < WEEKS; week++) inflows[year][week] = rand() % (1 + year / 3);
    years[year] = (reservoir_IntList){inflows[year], WEEKS, 0};
  }
  reservoir_ReplayOrProblem run = reservoir_replay(plan, CAPACITY / 2, (reservoir_IntListSlice){years, YEARS});
  EXPECT(run.kind == reservoir_ReplayOrProblem_ok);

  int64_t years_short[WEEKS] = {0};
  for (int year = 0; year < YEARS; year++) {
    int64_t storage = CAPACITY / 2;
    for (int week = 0; week < WEEKS; week++) {
      reservoir_Step step = run.ok.years.data[year].data[week];
      int64_t available = storage + inflows[year][week], river = step.release + step.spill;
      EXPECT(available == river + step.ending && step.ending <= CAPACITY);
      EXPECT(river >= REQUIRED || (available < REQUIRED && step.ending == 0));
      EXPECT(is_accepted(week, storage, step.release));
      years_short[week] += river < REQUIRED;
      storage = step.ending;
    }
  }

  EXPECT(run.ok.threats.size > 0);
  for (size_t i = 0; i < run.ok.threats.size; i++) {
    years_short[run.ok.threats.data[i].week] -= run.ok.threats.data[i].years_short;
  }
  for (int week = 0; week < WEEKS; week++) EXPECT(years_short[week] == 0);
  reservoir_drop_Replay(&run.ok);
}

int main(void) {
  reservoir_Plan plan = make_plan();
  check_table(&plan);
  check_against_solver(&plan, &(PlainDam){
    .weeks = WEEKS, .capacity = CAPACITY, .max_release = MAX_RELEASE, .required_flow = REQUIRED,
    .shortage_cost = SHORTAGE_COST, .scenarios = INFLOWS, .scenario = scenario, .earn = earn,
  });
  check_replay(&plan);
  reservoir_drop_Plan(&plan);
}
