// A plain solver, which full-size plans are judged against. It tries every release for every entry.
#include <math.h>
#include "expect.h"

// A dam as the solver sees it. This isn't read from what the library was given, so that a number
// that lands in the wrong field there is noticed.
typedef struct {
  int weeks, capacity, max_release, required_flow;
  double shortage_cost;
  int scenarios;
  reservoir_Inflow (*scenario)(int condition, int index);
  reservoir_Plan_new_earn earn;

  // The rest may be left out, for a dam with no pools, no ending values or no conditions.
  int (*minimum_pool)(int week);
  double (*ending_value)(int condition, int storage);
  int conditions;
  double (*next_weight)(int week, int condition, int next);
} PlainDam;

// What a release earns, the water that it leaves, and its worth, which is -INFINITY if it isn't allowed.
typedef struct {
  double earnings;
  int left;
  double worth;
} Tried;

// `tried` has each release from 0 up.
static inline double best_worth(const Tried *tried, int count) {
  double best = -INFINITY;
  for (int release = 0; release < count; release++) {
    if (tried[release].worth > best) best = tried[release].worth;
  }
  return best;
}

// The solver rounds differently from the plan, so a release this near the margin's edge may go either way.
static const double EDGE = 1e-6;

static inline bool is_the_choice(int chosen, const Tried *tried, int count) {
  double earned = 0;
  for (int release = 0; release < count; release++) {
    if (tried[release].worth > -INFINITY && tried[release].earnings > earned) earned = tried[release].earnings;
  }
  double least_tied = best_worth(tried, count) - earned / 1e9;
  if (chosen >= count || tried[chosen].worth < least_tied - EDGE) return false;

  for (int release = 0; release < count; release++) {
    Tried rival = tried[release];
    if (rival.worth == -INFINITY) continue;
    bool is_smaller = release < chosen;
    bool should_win = rival.left == tried[chosen].left
      ? rival.earnings > tried[chosen].earnings || (is_smaller && rival.earnings == tried[chosen].earnings)
      : is_smaller && rival.worth > least_tied + EDGE;
    if (should_win) return false;
  }
  return true;
}

static inline int left_by(const PlainDam *dam, int available, int release) {
  int left = available - (release > dam->required_flow ? release : dam->required_flow);
  return left < 0 ? 0 : left > dam->capacity ? dam->capacity : left;
}

// One week in one condition. `later` has the expected worth of ending it with each storage.
typedef struct {
  int number, condition, minimum_pool;
  const double *later;
} PlainWeek;

// A release is worth what it earns, less the cost of a shortage, plus the worth of the water that it leaves.
// It isn't allowed if it ends the week below the pool, and lower than releasing nothing would.
static inline Tried try_release(const PlainDam *dam, PlainWeek week, int available, int release,
                                reservoir_F64OrNone answer) {
  int left = left_by(dam, available, release);
  bool draws_on_pool = left < week.minimum_pool && left < left_by(dam, available, 0);
  if (!answer.is_some || draws_on_pool) return (Tried){answer.value, left, -INFINITY};

  int shortage = available < dam->required_flow ? dam->required_flow - available : 0;
  return (Tried){answer.value, left, answer.value - dam->shortage_cost * shortage + week.later[left]};
}

// Expects the table's release for each inflow to be the smallest that's tied, and returns the expected value.
static inline double check_row(const reservoir_Plan *plan, const PlainDam *dam, PlainWeek week, int storage) {
  reservoir_F64OrNone answers[dam->max_release + 1];
  for (int release = 0; release <= dam->max_release; release++) {
    answers[release] = dam->earn(NULL, &(reservoir_Proposal){.week = week.number, .storage = storage, .release = release});
  }

  double sum = 0, weights = 0;
  for (int i = 0; i < dam->scenarios; i++) {
    reservoir_Inflow inflow = dam->scenario(week.condition, i);
    int available = storage + (int)inflow.units;
    Tried tried[dam->max_release + 1];
    int count = 0;
    for (int release = 0; release <= dam->max_release && release <= available; release++) {
      tried[count++] = try_release(dam, week, available, release, answers[release]);
    }
    reservoir_IntOrNone chosen = dam->conditions
      ? reservoir_Plan_release_in(plan, week.number, storage, week.condition, inflow.units)
      : reservoir_Plan_release(plan, week.number, storage, inflow.units);
    EXPECT(chosen.is_some && is_the_choice((int)chosen.value, tried, count));
    sum += inflow.weight * best_worth(tried, count);
    weights += inflow.weight;
  }
  return sum / weights;
}

// Values reach a few million, so this is far above their rounding and far below a unit's worth.
static inline bool is_near(double a, double b) { return fabs(a - b) <= 1e-6; }

// Fills in the solver's value for each storage, and expects the plan's values and water values to agree.
static inline void check_week(const reservoir_Plan *plan, const PlainDam *dam, PlainWeek week, double *values) {
  for (int storage = 0; storage <= dam->capacity; storage++) {
    values[storage] = check_row(plan, dam, week, storage);
    reservoir_F64OrNone value = dam->conditions
      ? reservoir_Plan_value_in(plan, week.number, storage, week.condition)
      : reservoir_Plan_value(plan, week.number, storage);
    EXPECT(value.is_some && is_near(value.value, values[storage]));
  }
  for (int storage = 0; storage < dam->capacity; storage++) {
    reservoir_F64OrNone extra = dam->conditions
      ? reservoir_Plan_water_value_in(plan, week.number, storage, week.condition)
      : reservoir_Plan_water_value(plan, week.number, storage);
    EXPECT(extra.is_some && is_near(extra.value, values[storage + 1] - values[storage]));
  }
}

// Solves the year again, from the solver's own values, and compares each answer with the plan's.
static inline void check_against_solver(const reservoir_Plan *plan, const PlainDam *dam) {
  int conditions = dam->conditions ? dam->conditions : 1;
  double values[conditions][dam->capacity + 1], later[conditions][dam->capacity + 1];
  for (int condition = 0; condition < conditions; condition++) {
    for (int storage = 0; storage <= dam->capacity; storage++) {
      values[condition][storage] = dam->ending_value ? dam->ending_value(condition, storage) : 0;
    }
  }

  for (int number = dam->weeks - 1; number >= 0; number--) {
    for (int condition = 0; condition < conditions; condition++) {
      for (int storage = 0; storage <= dam->capacity; storage++) {
        double sum = 0, weights = 0;
        for (int next = 0; next < conditions; next++) {
          double weight = dam->conditions ? dam->next_weight(number, condition, next) : 1;
          sum += weight * values[next][storage];
          weights += weight;
        }
        later[condition][storage] = sum / weights;
      }
    }

    int minimum_pool = dam->minimum_pool ? dam->minimum_pool(number) : 0;
    for (int condition = 0; condition < conditions; condition++) {
      check_week(plan, dam, (PlainWeek){number, condition, minimum_pool, later[condition]}, values[condition]);
    }
  }
}
