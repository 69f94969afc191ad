// Tests that the worked example uses no inflow before it has happened.
#define main run_example
#include "spells.c"
#undef main

#include <string.h>
#include "expect.h"

// Works backward, so that each week is judged once all that follows it has been turned to a flood.
static void test_a_condition_is_known_as_its_week_begins(void) {
  for (int time = YEARS * WEEKS - 1; time >= FITTING * WEEKS; time--) {
    int condition = condition_at(time, CONDITIONS);
    record[time] = 9999;
    find_thresholds();
    EXPECT(condition_at(time, CONDITIONS) == condition);
  }
}

static void test_the_fit_ignores_the_trial_years(void) {
  static Tally before[WEEKS][CONDITIONS], after[WEEKS][CONDITIONS];
  for (int i = 0; i < WEEKS * CONDITIONS; i++) {
    fit_outlook(&before[i % WEEKS][i / WEEKS], i % WEEKS, i / WEEKS, CONDITIONS);
  }
  for (int time = TRIAL * WEEKS; time < YEARS * WEEKS; time++) record[time] = 9999;
  for (int i = 0; i < WEEKS * CONDITIONS; i++) {
    fit_outlook(&after[i % WEEKS][i / WEEKS], i % WEEKS, i / WEEKS, CONDITIONS);
  }
  EXPECT(memcmp(before, after, sizeof before) == 0);
}

static void test_a_condition_that_never_came_is_planned(void) {
  for (int time = FITTING * WEEKS; time < YEARS * WEEKS; time++) record[time] = 9999;
  reservoir_Plan plan = make_plan(CONDITIONS);
  EXPECT(reservoir_Plan_value_in(&plan, 20, START, DRY).is_some);
  reservoir_drop_Plan(&plan);
}

static void run(void (*test)(void)) {
  fill_record();
  find_thresholds();
  test();
}

int main(void) {
  run(test_a_condition_is_known_as_its_week_begins);
  run(test_the_fit_ignores_the_trial_years);
  run(test_a_condition_that_never_came_is_planned);
}
