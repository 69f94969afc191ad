// The rules on ties, for the plain solvers.
#include <math.h>
#include <stdbool.h>

// What a release earns, the water that it leaves, and its worth, which is -INFINITY if it isn't allowed.
typedef struct {
  double earnings;
  int left;
  double worth;
} Tried;

// `tried` has each release from 0 up.
static inline double best_worth(const Tried *tried, int count) {
  double best = -INFINITY;
  for (int release = 0; release < count; release++) {
    if (tried[release].worth > best) best = tried[release].worth;
  }
  return best;
}

// A solver rounds differently from the plan, so a release this near the margin's edge may go either way.
static const double EDGE = 1e-6;

static inline bool is_the_choice(int chosen, const Tried *tried, int count) {
  double earned = 0;
  for (int release = 0; release < count; release++) {
    if (tried[release].worth > -INFINITY && tried[release].earnings > earned) earned = tried[release].earnings;
  }
  double least_tied = best_worth(tried, count) - earned / 1e9;
  if (chosen >= count || tried[chosen].worth < least_tied - EDGE) return false;

  for (int release = 0; release < count; release++) {
    Tried rival = tried[release];
    if (rival.worth == -INFINITY) continue;
    bool is_smaller = release < chosen;
    bool should_win = rival.left == tried[chosen].left
      ? rival.earnings > tried[chosen].earnings || (is_smaller && rival.earnings == tried[chosen].earnings)
      : is_smaller && rival.worth > least_tied + EDGE;
    if (should_win) return false;
  }
  return true;
}
