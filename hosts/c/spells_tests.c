// Tests how the worked example judges a week, and that it uses no inflow that's bad or yet to happen.
#define main run_example
#include "spells.c"
#undef main

#include <string.h>
#include <sys/wait.h>
#include <unistd.h>
#include "expect.h"

// Each call of fill_record draws another river, and this is the one that the example runs on.
static int64_t own_record[YEARS * WEEKS];

// Works backward, so that each week is judged once all that follows it has been turned to a flood.
static void test_a_condition_is_known_as_its_week_begins(void) {
  for (int time = YEARS * WEEKS - 1; time >= FITTING * WEEKS; time--) {
    int condition = condition_at(time, CONDITIONS);
    record[time] = 9999;
    find_thresholds();
    EXPECT(condition_at(time, CONDITIONS) == condition);
  }
}

static void test_the_fit_ignores_the_trial_years(void) {
  static Tally before[WEEKS][CONDITIONS], after[WEEKS][CONDITIONS];
  for (int i = 0; i < WEEKS * CONDITIONS; i++) {
    fit_outlook(&before[i % WEEKS][i / WEEKS], i % WEEKS, i / WEEKS, CONDITIONS);
  }
  for (int time = TRIAL * WEEKS; time < YEARS * WEEKS; time++) record[time] = 9999;
  for (int i = 0; i < WEEKS * CONDITIONS; i++) {
    fit_outlook(&after[i % WEEKS][i / WEEKS], i % WEEKS, i / WEEKS, CONDITIONS);
  }
  EXPECT(memcmp(before, after, sizeof before) == 0);
}

static void test_a_condition_that_never_came_is_planned(void) {
  for (int time = FITTING * WEEKS; time < YEARS * WEEKS; time++) record[time] = 9999;
  reservoir_Plan plan = make_plan(CONDITIONS);
  EXPECT(reservoir_Plan_value_in(&plan, 20, START, DRY).is_some);
  reservoir_drop_Plan(&plan);
}

static bool has_trial_weeks(int dry, int normal, int wet) {
  int counts[CONDITIONS] = {0};
  for (int time = TRIAL * WEEKS; time < YEARS * WEEKS; time++) counts[condition_at(time, CONDITIONS)]++;
  return counts[DRY] == dry && counts[NORMAL] == normal && counts[WET] == wet;
}

static void test_its_own_river(void) { EXPECT(has_trial_weeks(2005, 938, 2257)); }

static void test_a_dry_riverbed_is_dry(void) {
  for (int time = 0; time < YEARS * WEEKS; time++) record[time] = record[time] > 10 ? 2 * (record[time] - 10) : 0;
  find_thresholds();
  int parched = 0;
  for (int time = TRIAL * WEEKS; time < YEARS * WEEKS; time++) {
    if (recent_inflow(time) > 0) continue;
    EXPECT(condition_at(time, CONDITIONS) == DRY);
    parched++;
  }
  EXPECT(parched == 1154 && has_trial_weeks(2073, 779, 2348));
}

// README.md's rule, with no thresholds. It ranks the week among the base years.
static int condition_by_rank(int time) {
  int drier = 0, no_wetter = 0;
  for (int year = BASE; year < FITTING; year++) {
    int64_t then = recent_inflow(year * WEEKS + time % WEEKS);
    drier += then < recent_inflow(time);
    no_wetter += then <= recent_inflow(time);
  }
  if (drier == 0 || 3 * no_wetter <= FITTING - BASE) return DRY;
  return 3 * no_wetter <= 2 * (FITTING - BASE) ? NORMAL : WET;
}

// Many years are alike on a river that runs dry, falls to a steady trickle or has a coarse gauge.
static void test_rivers_with_years_that_are_alike(void) {
  for (int river = 0; river < 100; river++) {
    int64_t lost = llround(60 * draw()), step = 1 + llround(9 * draw()), trickle = llround(3 * draw());
    fill_record();
    for (int time = 0; time < YEARS * WEEKS; time++) {
      record[time] = trickle + (record[time] > lost ? (record[time] - lost) / step * step : 0);
    }
    find_thresholds();
    for (int time = FITTING * WEEKS; time < YEARS * WEEKS; time++) {
      EXPECT(condition_at(time, CONDITIONS) == condition_by_rank(time));
      if (recent_inflow(time) == MEMORY * trickle) EXPECT(condition_at(time, CONDITIONS) == DRY);
    }
  }
}

typedef struct {
  int code;
  char results[256], errors[256];
} Outcome;

static void read_back(FILE *file, char *text, size_t size) {
  rewind(file);
  text[fread(text, 1, size - 1, file)] = 0;
  fclose(file);
}

// Runs the example on the record as it stands, in a process of its own, since it may exit.
static Outcome study_apart(void) {
  FILE *results = tmpfile(), *errors = tmpfile();
  EXPECT(results && errors);
  pid_t child = fork();
  if (child == 0) {
    dup2(fileno(results), STDOUT_FILENO);
    dup2(fileno(errors), STDERR_FILENO);
    study_record();
    exit(0);
  }

  int status;
  EXPECT(child > 0 && waitpid(child, &status, 0) == child && WIFEXITED(status));
  Outcome outcome = {.code = WEXITSTATUS(status)};
  read_back(results, outcome.results, sizeof outcome.results);
  read_back(errors, outcome.errors, sizeof outcome.errors);
  return outcome;
}

static bool is_refused_at(int year, int week) {
  char message[256];
  snprintf(message, sizeof message, "spells: the record's inflow in year %d, week %d must be from 0 to 2^56\n", year, week);
  Outcome outcome = study_apart();
  return outcome.code == 1 && outcome.results[0] == 0 && strcmp(outcome.errors, message) == 0;
}

static bool refuses(int64_t inflow, int year, int week) {
  memcpy(record, own_record, sizeof record);
  record[year * WEEKS + week] = inflow;
  return is_refused_at(year, week);
}

static const int64_t LIMIT = INT64_C(1) << 56;

static void test_one_bad_inflow_is_refused(void) {
  EXPECT(refuses(-9999, 0, 0));
  EXPECT(refuses(-9999, 3, 20));
  EXPECT(refuses(-1, 30, 51));
  EXPECT(refuses(-9999, 40, 20));
  EXPECT(refuses(LIMIT + 1, 140, 20));
}

static void test_a_long_gap_is_named_by_its_start(void) {
  for (int time = 1 * WEEKS; time < 12 * WEEKS; time++) record[time] = -9999;
  EXPECT(is_refused_at(1, 0));
}

// Works backward from the last week and leaves each bad inflow in, so the newest is the one to name.
static void test_the_earliest_bad_inflow_is_named_wherever_it_is(void) {
  int64_t bad[] = {INT64_MIN, -9999, -1, LIMIT + 1, INT64_MAX};
  for (int time = YEARS * WEEKS - 1; time >= 0; time -= 1 + (int)(WEEKS * draw())) {
    record[time] = bad[(int)(5 * draw())];
    EXPECT(is_refused_at(time / WEEKS, time % WEEKS));
  }
}

static void test_inflows_at_the_limits_are_accepted(void) {
  int years[] = {0, BASE + 5, FITTING + 5, TRIAL + 5};
  for (int i = 0; i < 4; i++) {
    for (int week = 0; week < WEEKS; week++) record[years[i] * WEEKS + week] = week < WEEKS / 2 ? 0 : LIMIT;
  }
  Outcome outcome = study_apart();
  EXPECT(outcome.code == 0 && strstr(outcome.results, "Dry, normal and wet: ") && outcome.errors[0] == 0);
}

static void run(void (*test)(void)) {
  memcpy(record, own_record, sizeof record);
  find_thresholds();
  test();
}

int main(void) {
  fill_record();
  memcpy(own_record, record, sizeof record);
  run(test_a_condition_is_known_as_its_week_begins);
  run(test_the_fit_ignores_the_trial_years);
  run(test_a_condition_that_never_came_is_planned);
  run(test_its_own_river);
  run(test_rivers_with_years_that_are_alike);
  run(test_a_dry_riverbed_is_dry);
  run(test_inflows_at_the_limits_are_accepted);
  run(test_the_earliest_bad_inflow_is_named_wherever_it_is);
  run(test_one_bad_inflow_is_refused);
  run(test_a_long_gap_is_named_by_its_start);
}
