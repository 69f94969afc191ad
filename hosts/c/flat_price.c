// Tests that the unit of money changes no shortage, on planner.c's dam and record at a flat price.
#define main run_example
#include "planner.c"
#undef main

#include "expect.h"

static reservoir_F64OrNone at_flat_price(void *price, const reservoir_Proposal *proposal) {
  return (reservoir_F64OrNone){.is_some = true, .value = *(double *)price * (double)proposal->release};
}

static reservoir_Plan make_flat_plan(const Model *model, double price) {
  reservoir_Inflow inflows[WEEKS][YEARS];
  reservoir_Week weeks[WEEKS];
  for (int week = 0; week < WEEKS; week++) {
    for (int year = 0; year < YEARS; year++) {
      inflows[week][year] = (reservoir_Inflow){.units = model->record[year][week], .weight = 1};
    }
    weeks[week] = (reservoir_Week){
      .inflows = {inflows[week], YEARS, 0},
      .required_flow = week >= 10 && week < 20 ? 13 : 10,
      .max_release = MAX_RELEASE,
      .shortage_cost = 10 * price,
    };
  }

  double ending_values[CAPACITY + 1];
  for (int storage = 0; storage <= CAPACITY; storage++) ending_values[storage] = price * storage;
  reservoir_Dam dam = {
    .capacity = CAPACITY, .weeks = {weeks, WEEKS, 0}, .ending_values = {ending_values, CAPACITY + 1, 0},
  };
  reservoir_PlanOrProblem made = reservoir_Plan_new(&dam, at_flat_price, &price);
  EXPECT(made.kind == reservoir_PlanOrProblem_ok);
  return made.ok;
}

static void test_price(Model *model, double price) {
  reservoir_Plan plan = make_flat_plan(model, price);
  EXPECT(fabs(reservoir_Plan_value(&plan, 0, START).value / price - 992.125) <= 1e-9);

  reservoir_IntList years[YEARS];
  for (int year = 0; year < YEARS; year++) years[year] = (reservoir_IntList){model->record[year], WEEKS, 0};
  reservoir_ReplayOrProblem run = reservoir_replay_end_to_end(&plan, START, (reservoir_IntListSlice){years, YEARS});
  EXPECT(run.kind == reservoir_ReplayOrProblem_ok);

  int64_t years_short = 0, units_short = 0;
  for (int year = 0; year < YEARS; year++) {
    int64_t shortage = 0;
    for (int week = 0; week < WEEKS; week++) shortage += run.ok.years.data[year].data[week].shortage;
    years_short += shortage > 0;
    units_short += shortage;
  }
  EXPECT(years_short == 2 && units_short == 134);
  reservoir_drop_Replay(&run.ok);
  reservoir_drop_Plan(&plan);
}

int main(void) {
  Model model;
  fill_model(&model);
  test_price(&model, 0.055);
  test_price(&model, 55);
  test_price(&model, 55000);
}
