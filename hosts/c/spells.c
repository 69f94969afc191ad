// Gets conditions and weights from a record of weekly inflows, and shows what they're worth.
// The dam is planner.c's, on a made-up river whose dry and wet years come in runs.
//
// Nothing here may use an inflow before it has happened, or the plan would look better in a replay
// than it can be in practice. So a week's condition goes only by the weeks before it, and the record
// is cut in three, earliest first:
// - The base years say what counts as dry and wet.
// - The fitting years give each condition's scenarios and next weights.
// - The trial years, which neither of those has seen, are replayed.
#include <math.h>
#include <stdio.h>
#include <stdlib.h>
#include "reservoir.h"

enum { WEEKS = 52, CAPACITY = 600, START = 170, MAX_RELEASE = 40 };
enum { DRY, NORMAL, WET, CONDITIONS };

// The year at which each part begins. Year 0 is only there for the base years to look back on.
enum { BASE = 1, FITTING = 31, TRIAL = 131, YEARS = 231 };

// How many weeks a condition looks back on.
enum { MEMORY = 13 };

// Week `week` of year `year` is at `year * WEEKS + week`, which is called its time.
static int64_t record[YEARS * WEEKS];

// For each week of the year, the least recent inflow that counts as normal, and as wet.
static int64_t least_normal[WEEKS], least_wet[WEEKS];

// Returns a number from 0 to 1. The sequence is the same on every run.
static double draw(void) {
  static uint64_t state = 1;
  state = state * 6364136223846793005u + 1442695040888963407u;
  return (double)(state >> 11) / 0x1p53;
}

// Read your own gauge's record in place of this.
static void fill_record(void) {
  double wetness = 1;
  for (int year = 0; year < YEARS; year++) {
    if (draw() < 0.6) wetness = 0.35 + 1.3 * draw();
    for (int week = 0; week < WEEKS; week++) {
      double usual = 7 + 50 * exp(-pow((week - 23) / 6.0, 2));
      record[year * WEEKS + week] = llround(usual * wetness * (0.6 + 0.8 * draw()));
    }
  }
}

// A gauge may mark a gap with a number such as -9999. The library would refuse that, but it never sees
// the base years, and doesn't know the record's own numbering.
static void check_record(void) {
  for (int time = 0; time < YEARS * WEEKS; time++) {
    if (record[time] >= 0 && record[time] <= INT64_C(1) << 56) continue;
    fprintf(stderr, "spells: the record's inflow in year %d, week %d must be from 0 to 2^56\n", time / WEEKS,
            time % WEEKS);
    exit(1);
  }
}

// What had lately come in as this week began. The week's own inflow isn't part of it.
static int64_t recent_inflow(int time) {
  int64_t total = 0;
  for (int earlier = time - MEMORY; earlier < time; earlier++) total += record[earlier];
  return total;
}

static int by_size(const void *a, const void *b) {
  int64_t first = *(const int64_t *)a, second = *(const int64_t *)b;
  return (first > second) - (first < second);
}

static int64_t larger(int64_t a, int64_t b) { return a > b ? a : b; }

// In each week, about a third of the base years are dry and a third are wet. But a week that's no wetter
// than the driest base year is always dry, so on a river that runs dry, well over a third may be.
static void find_thresholds(void) {
  enum { COUNT = FITTING - BASE };
  for (int week = 0; week < WEEKS; week++) {
    int64_t recent[COUNT];
    for (int i = 0; i < COUNT; i++) recent[i] = recent_inflow((BASE + i) * WEEKS + week);
    qsort(recent, COUNT, sizeof *recent, by_size);
    least_normal[week] = larger(recent[COUNT / 3], recent[0] + 1);
    least_wet[week] = larger(recent[2 * COUNT / 3], recent[0] + 1);
  }
}

// The same rule serves for fitting, for the trial and for running the dam. A plan with one condition
// is the same as one without any, so the trial compares with that.
static int condition_at(int time, int conditions) {
  if (conditions == 1) return 0;
  int64_t recent = recent_inflow(time);
  return recent >= least_wet[time % WEEKS] ? WET : recent >= least_normal[time % WEEKS] ? NORMAL : DRY;
}

// The memory that an outlook points to.
typedef struct {
  reservoir_Inflow inflows[TRIAL - FITTING];
  double next_weights[CONDITIONS];
} Tally;

// Each fitting year that began this week in this condition gives one scenario, and adds 1 to the
// weight of the condition that its next week began in. After the last week, that's next year's first.
static reservoir_Outlook fit_outlook(Tally *tally, int week, int condition, int conditions) {
  *tally = (Tally){0};
  size_t count = 0;
  for (int year = FITTING; year < TRIAL; year++) {
    int time = year * WEEKS + week;
    if (condition_at(time, conditions) != condition) continue;
    tally->inflows[count++] = (reservoir_Inflow){.units = record[time], .weight = 1};
    tally->next_weights[condition_at(time + 1, conditions)] += 1;
  }

  // A short record may never show this condition in this week, and it still needs an outlook. Give it
  // every year's inflow, and have it last. If that happens often, use fewer conditions.
  if (count == 0) {
    for (int year = FITTING; year < TRIAL; year++) {
      tally->inflows[count++] = (reservoir_Inflow){.units = record[year * WEEKS + week], .weight = 1};
    }
    tally->next_weights[condition] = 1;
  }
  return (reservoir_Outlook){
    .inflows = {tally->inflows, count, 0}, .next_weights = {tally->next_weights, (size_t)conditions, 0},
  };
}

static reservoir_F64OrNone earn(void *context, const reservoir_Proposal *proposal) {
  (void)context;
  bool is_below_intake = proposal->storage < 30 && proposal->release > 0;
  bool shakes_turbines = proposal->release >= 14 && proposal->release <= 18;
  if (is_below_intake || shakes_turbines) return (reservoir_F64OrNone){.is_some = false};

  double price = 55 + 20 * cos(2 * M_PI * (double)(proposal->week - 2) / WEEKS);
  double head = 90 + 60 * sqrt((double)proposal->storage / CAPACITY);
  double efficiency = 0.93 - 0.35 * pow((double)proposal->release / MAX_RELEASE - 0.65, 2);
  double gigawatt_hours = 0.02725 * (double)proposal->release * head * efficiency;
  return (reservoir_F64OrNone){.is_some = true, .value = gigawatt_hours * price};
}

static void give_up(const reservoir_Problem *problem) {
  reservoir_Text message = reservoir_Problem_message(problem);
  fprintf(stderr, "spells: %.*s\n", (int)message.size, message.data);
  reservoir_drop_Text(&message);
  exit(1);
}

static reservoir_Plan make_plan(int conditions) {
  static Tally tallies[WEEKS][CONDITIONS];
  reservoir_Outlook outlooks[WEEKS][CONDITIONS];
  reservoir_ConditionalWeek weeks[WEEKS];
  for (int week = 0; week < WEEKS; week++) {
    for (int condition = 0; condition < conditions; condition++) {
      outlooks[week][condition] = fit_outlook(&tallies[week][condition], week, condition, conditions);
    }
    weeks[week] = (reservoir_ConditionalWeek){
      .outlooks = {outlooks[week], (size_t)conditions, 0},
      .required_flow = week >= 10 && week < 20 ? 13 : 10,
      .max_release = MAX_RELEASE,
      .shortage_cost = 2000,
    };
  }

  double ending_values[CONDITIONS][CAPACITY + 1] = {0};
  reservoir_F64List endings[CONDITIONS];
  for (int condition = 0; condition < conditions; condition++) {
    endings[condition] = (reservoir_F64List){ending_values[condition], CAPACITY + 1, 0};
  }
  reservoir_ConditionalDam dam = {
    .capacity = CAPACITY,
    .conditions = conditions,
    .weeks = {weeks, WEEKS, 0},
    .ending_values = {endings, (size_t)conditions, 0},
  };

  // Water left in December is worth what it is in January in the same condition, so each pass feeds
  // the next.
  for (int pass = 1;; pass++) {
    reservoir_PlanOrProblem made = reservoir_Plan_with_conditions(&dam, earn, NULL);
    if (made.kind == reservoir_PlanOrProblem_failed) give_up(&made.failed);
    if (pass == 4) return made.ok;

    for (int condition = 0; condition < conditions; condition++) {
      for (int storage = 0; storage <= CAPACITY; storage++) {
        ending_values[condition][storage] = reservoir_Plan_value_in(&made.ok, 0, storage, condition).value;
      }
    }
    reservoir_drop_Plan(&made.ok);
  }
}

// Runs the trial years end to end, so that a drought can empty the reservoir over several of them.
static void print_trial(const char *title, int conditions) {
  enum { COUNT = YEARS - TRIAL };
  static reservoir_Sample samples[COUNT][WEEKS];
  reservoir_SampleList years[COUNT];
  for (int i = 0; i < COUNT; i++) {
    for (int week = 0; week < WEEKS; week++) {
      int time = (TRIAL + i) * WEEKS + week;
      samples[i][week] = (reservoir_Sample){.condition = condition_at(time, conditions), .inflow = record[time]};
    }
    years[i] = (reservoir_SampleList){samples[i], WEEKS, 0};
  }

  reservoir_Plan plan = make_plan(conditions);
  reservoir_ReplayOrProblem run =
    reservoir_replay_end_to_end_with_conditions(&plan, START, (reservoir_SampleListSlice){years, COUNT});
  reservoir_drop_Plan(&plan);
  if (run.kind == reservoir_ReplayOrProblem_failed) give_up(&run.failed);

  double earnings = 0;
  int years_short = 0;
  for (int i = 0; i < COUNT; i++) {
    bool is_short = false;
    for (int week = 0; week < WEEKS; week++) {
      earnings += run.ok.years.data[i].data[week].earnings;
      is_short |= run.ok.years.data[i].data[week].shortage > 0;
    }
    years_short += is_short;
  }
  printf("%s: %d of %d years go short, and a year earns %.0f.\n", title, years_short, COUNT, earnings / COUNT);
  reservoir_drop_Replay(&run.ok);
}

static void study_record(void) {
  check_record();
  find_thresholds();
  print_trial("One condition", 1);
  print_trial("Dry, normal and wet", CONDITIONS);
}

int main(void) {
  fill_record();
  study_record();
  return 0;
}
