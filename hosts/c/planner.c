// Plans a year for a made-up dam on a snow-fed river, and replays its record of inflows.
// A unit is 10 million cubic meters, and money is in thousands of dollars.
#include <math.h>
#include <stdio.h>
#include <stdlib.h>
#include "reservoir.h"

enum { WEEKS = 52, YEARS = 40, CAPACITY = 600, START = 170, MAX_RELEASE = 40 };

typedef struct {
  double prices[WEEKS];  // Dollars per megawatt hour.
  int64_t record[YEARS][WEEKS];
} Model;

// Returns a number from 0 to 1. The sequence is the same on every run.
static double draw(void) {
  static uint64_t state = 1;
  state = state * 6364136223846793005u + 1442695040888963407u;
  return (double)(state >> 11) / 0x1p53;
}

// Power is dearest in January, and the snow melts in June.
static void fill_model(Model *model) {
  for (int week = 0; week < WEEKS; week++) model->prices[week] = 55 + 20 * cos(2 * M_PI * (week - 2) / WEEKS);
  for (int year = 0; year < YEARS; year++) {
    double wetness = 0.35 + 1.3 * draw();
    for (int week = 0; week < WEEKS; week++) {
      double usual = 7 + 50 * exp(-pow((week - 23) / 6.0, 2));
      model->record[year][week] = llround(usual * wetness * (0.6 + 0.8 * draw()));
    }
  }
}

static reservoir_F64OrNone earn(void *context, const reservoir_Proposal *proposal) {
  const Model *model = context;
  bool is_below_intake = proposal->storage < 30 && proposal->release > 0;
  bool shakes_turbines = proposal->release >= 14 && proposal->release <= 18;
  if (is_below_intake || shakes_turbines) return (reservoir_F64OrNone){.is_some = false};

  double head = 90 + 60 * sqrt((double)proposal->storage / CAPACITY);
  double efficiency = 0.93 - 0.35 * pow((double)proposal->release / MAX_RELEASE - 0.65, 2);
  double gigawatt_hours = 0.02725 * (double)proposal->release * head * efficiency;
  return (reservoir_F64OrNone){.is_some = true, .value = gigawatt_hours * model->prices[proposal->week]};
}

static void give_up(const reservoir_Problem *problem) {
  reservoir_Text message = reservoir_Problem_message(problem);
  fprintf(stderr, "planner: %.*s\n", (int)message.size, message.data);
  reservoir_drop_Text(&message);
  exit(1);
}

static reservoir_Plan make_plan(Model *model) {
  reservoir_Inflow inflows[WEEKS][YEARS];
  reservoir_Week weeks[WEEKS];
  for (int week = 0; week < WEEKS; week++) {
    for (int year = 0; year < YEARS; year++) {
      inflows[week][year] = (reservoir_Inflow){.units = model->record[year][week], .weight = 1};
    }
    weeks[week] = (reservoir_Week){
      .inflows = {inflows[week], YEARS, 0},
      .required_flow = week >= 10 && week < 20 ? 13 : 10,  // Fish run in the spring.
      .max_release = MAX_RELEASE,
      .shortage_cost = 2000,
    };
  }

  // Water left in December is worth what it is in January, so each pass feeds the next.
  double ending_values[CAPACITY + 1] = {0};
  reservoir_Dam dam = {
    .capacity = CAPACITY, .weeks = {weeks, WEEKS, 0}, .ending_values = {ending_values, CAPACITY + 1, 0},
  };
  for (int pass = 1;; pass++) {
    reservoir_PlanOrProblem made = reservoir_Plan_new(&dam, earn, model);
    if (made.kind == reservoir_PlanOrProblem_failed) give_up(&made.failed);
    if (pass == 3) return made.ok;

    for (int storage = 0; storage <= CAPACITY; storage++) {
      ending_values[storage] = reservoir_Plan_value(&made.ok, 0, storage).value;
    }
    reservoir_drop_Plan(&made.ok);
  }
}

static void print_table(const reservoir_Plan *plan, const Model *model) {
  printf("Release at the mean inflow (and the worth of one more unit), by storage\nweek inflow");
  for (int storage = 50; storage < CAPACITY; storage += 100) printf("%11d", storage);
  for (int week = 0; week < WEEKS; week += 4) {
    int64_t total = 0;
    for (int year = 0; year < YEARS; year++) total += model->record[year][week];
    printf("\n%4d %6d", week, (int)(total / YEARS));
    for (int storage = 50; storage < CAPACITY; storage += 100) {
      printf("  %2d (%4.0f)", (int)reservoir_Plan_release(plan, week, storage, total / YEARS).value,
             reservoir_Plan_water_value(plan, week, storage).value);
    }
  }
  printf("\n");
}

static void print_replay(const reservoir_Plan *plan, Model *model) {
  reservoir_IntList years[YEARS];
  for (int year = 0; year < YEARS; year++) years[year] = (reservoir_IntList){model->record[year], WEEKS, 0};
  reservoir_ReplayOrProblem run = reservoir_replay(plan, START, (reservoir_IntListSlice){years, YEARS});
  if (run.kind == reservoir_ReplayOrProblem_failed) give_up(&run.failed);

  double earnings = 0;
  for (int year = 0; year < YEARS; year++) {
    for (int week = 0; week < WEEKS; week++) earnings += run.ok.years.data[year].data[week].earnings;
  }
  printf("\nStarting from %d units, the %d years earn %.0f on average.\n", START, YEARS, earnings / YEARS);

  if (run.ok.threats.size == 0) printf("The river never goes short.\n");
  for (size_t i = 0; i < run.ok.threats.size; i++) {
    reservoir_Threat threat = run.ok.threats.data[i];
    printf("Week %d is short in %d of them, by up to %d.\n", (int)threat.week, (int)threat.years_short,
           (int)threat.worst_shortage);
  }
  reservoir_drop_Replay(&run.ok);
}

int main(void) {
  Model model;
  fill_model(&model);
  reservoir_Plan plan = make_plan(&model);
  print_table(&plan, &model);
  print_replay(&plan, &model);
  reservoir_drop_Plan(&plan);
  return 0;
}
