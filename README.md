# reservoir
A library, called from C, that chooses a hydroelectric dam's weekly releases. It works backward
through a year of uncertain inflows, by stochastic dynamic programming over whole storage units, and
asks your model what each release earns at each water level. It gives you a release table and the
value of extra stored water, and replays sample years to find the weeks when the river goes short. If
dry and wet spells last on your river, [conditions](#dry-and-wet-spells) let it plan for them. If
your licence sets a lowest lake level, give each week a [minimum pool](#minimum-pools).

## Using it
Save this as example.c.
```c
#include <stdio.h>
#include "reservoir.h"

// Power pays more in the first week, and the turbines can't run at 1 unit.
static reservoir_F64OrNone earn(void *context, const reservoir_Proposal *proposal) {
  const double *prices = context;
  if (proposal->release == 1) return (reservoir_F64OrNone){.is_some = false};
  return (reservoir_F64OrNone){.is_some = true, .value = prices[proposal->week] * proposal->release};
}

static int report(const reservoir_Problem *problem) {
  reservoir_Text message = reservoir_Problem_message(problem);
  fprintf(stderr, "%.*s\n", (int)message.size, message.data);
  reservoir_drop_Text(&message);
  return 1;
}

int main(void) {
  double prices[] = {30, 10}, ending_values[] = {0, 5, 10, 15, 20};
  reservoir_Inflow inflows[] = {{.units = 0, .weight = 1}, {.units = 3, .weight = 3}};
  reservoir_Week week = {
    .inflows = {inflows, 2, 0}, .required_flow = 2, .max_release = 4, .shortage_cost = 200,
  };
  reservoir_Week weeks[] = {week, week};
  reservoir_Dam dam = {.capacity = 4, .weeks = {weeks, 2, 0}, .ending_values = {ending_values, 5, 0}};

  reservoir_PlanOrProblem plan = reservoir_Plan_new(&dam, earn, prices);
  if (plan.kind == reservoir_PlanOrProblem_failed) return report(&plan.failed);
  printf("Release %d\n", (int)reservoir_Plan_release(&plan.ok, 0, 4, 0).value);
  printf("A fourth unit is worth %g\n", reservoir_Plan_water_value(&plan.ok, 0, 3).value);

  int64_t drought[] = {0, 0};
  reservoir_IntList years[] = {{drought, 2, 0}};
  reservoir_ReplayOrProblem run = reservoir_replay(&plan.ok, 3, (reservoir_IntListSlice){years, 1});
  reservoir_drop_Plan(&plan.ok);
  if (run.kind == reservoir_ReplayOrProblem_failed) return report(&run.failed);
  for (size_t i = 0; i < run.ok.threats.size; i++) {
    reservoir_Threat threat = run.ok.threats.data[i];
    printf("Week %d is short by up to %d\n", (int)threat.week, (int)threat.worst_shortage);
  }
  reservoir_drop_Replay(&run.ok);
}
```
```sh
stet release reservoir.stet --lib c -o out
cc -O2 -iquote out example.c out/reservoir_rt.c out/libreservoir.a -pthread -lm -o out/example
out/example
```
```text
Release 2
A fourth unit is worth 19.375
Week 1 is short by up to 1
```
hosts/c/planner.c is a fuller caller, with 52 weeks, a turbine curve and 40 years of inflows. Build
it in the same way.

| Call | What it gives |
|-|-|
| `reservoir_Plan_new` | A plan, from a dam and your `earn` function |
| `reservoir_Plan_release` | The table's release for a week, a starting storage and that week's inflow |
| `reservoir_Plan_value` | What the rest of the year is expected to be worth, for a week and a storage |
| `reservoir_Plan_water_value` | What one more stored unit adds to that |
| `reservoir_replay` | Each week of each sample year, and the weeks in which any of them went short or ended under its pool |
| `reservoir_replay_end_to_end` | The same, but each year after the first begins with what the one before left |

out/reservoir.h describes each field. Weeks, conditions, scenarios and sample years are counted from 0.
- **The river** gets release plus spill. Whatever part of its required flow the turbines don't carry
  is spilled. Set `shortage_cost`, or the plan saves nothing for a later dry week.
- **Every value has to be from -1e15 to 1e15,** since a double has 16 digits, and beyond that the plan
  would lose sight of what water earns. An ending value outside that range is refused with
  `bad_ending_value`. If an expected value is outside it, planning fails with `overflow`, which names
  the latest such week and its lowest such storage.
- **If you meet that limit,** lower the shortage costs from that week on, or bring the ending values
  nearer to 0. For "the river comes first", don't write 1e30, but a cost such as 1,000 times the most
  that a unit can earn. Adding the same amount to every ending value changes no choice, apart from
  rounding. If the earnings themselves are that large, count all money in a larger unit. Near the
  limit, values go in steps of 0.125, so stay well inside it if smaller differences matter to you.
- **`earn`** has to accept, at each storage, some release that needs no inflow, which is usually 0.
  It also has to keep to the week's pool. Otherwise planning fails, and says where.
- **An inflow that isn't one of the week's** gets the release for the next drier one, or for no
  inflow. That's always possible, but may not be the best. To give an inflow its own entry in the
  table, list it with a weight of 0.
- **An amount of water runs from 0 to 2^56.** Planning refuses any other capacity, required flow,
  release limit or scenario inflow, even at a weight of 0, before it asks your model anything. A
  replay refuses any other starting storage or sample inflow, and the plan can still be used. The
  problem says which number to correct, so mend a record's gaps and negative inflows first. A lookup
  for such an inflow gives none, as one outside the table does.
- **Running out of memory aborts the process,** unless you make the call inside `reservoir_TRY`.
- **Time** grows with weeks × storages × distinct inflows × releases. With 52 weeks, a capacity of
  2,000, 20 inflows and releases up to 150, a plan takes under a second and 50 MB. With 6,000, 40 and
  400, it takes about 10 seconds and 200 MB.

## Ties
At a flat price, selling now or later is often worth the same. So that rounding doesn't decide, each
entry of the table has a **margin**: a billionth of the most that any allowed release earns that week,
at that storage and inflow. If none earns more than 0, it's 0.
- **A release is tied** if its worth is at most the margin below the best. The smallest tied release is
  chosen, which keeps the water for the river.
- **Of releases that leave the same water,** the one that earns more wins, however small the difference.
- **Values and water values go by the best worth,** so margins don't build up in them. The table may
  earn less than a value, by at most the margin in each week.
- **Rounding can still decide** at the margin's edge, or where values dwarf a week's earnings. That
  begins once they're about a million times as large, as with a huge shortage cost or ending value.

## Minimum pools
Set `minimum_pool` in a `Week` or a `ConditionalWeek`, from 0 to the capacity. The plan then holds
water back to end that week with at least so much, counting the week's inflow, however much selling
it would earn. Values and water values allow for that. A pool of 0 changes nothing.
- **A pool binds only its own week. To fill the lake ahead of time, raise the earlier weeks' pools.**
  Otherwise the plan may empty the lake the week before, since water that a pool holds back can't be
  sold then.
- **The river still comes first.** Its required flow is met even from below the pool, and the turbines
  may carry that flow, but no more.
- **A lake that's too low** keeps all that the river leaves. That isn't a shortage, has no cost and
  isn't among a replay's threats.
- **Use a replay's `under_pool` to see which earlier pools to raise,** since entering your licence's
  levels isn't enough to keep to them. It lists each week that ended below its pool in some sample
  year, earliest first, with `years_under` and `worst_depth`. Ending exactly at the pool doesn't count.
  Raise the pools of the weeks before a listed one, and then plan and replay again.
- **At or below the pool, `earn` has to accept** 0, or some release that the storage can supply and
  that's within the required flow. If the pool rules out all that it accepts for a week with no
  inflow, planning fails with `no_release_keeps_pool`, which names the week and the storage.
- **An unlisted inflow** still gets the release for the next drier one. That keeps to the pool too,
  but may hold back more than it needs to.
- **A pool that's out of range** is refused with `bad_minimum_pool`, which names the week.
- **An older caller** needs only to be recompiled, since an initializer that leaves the field out sets
  it to 0. But a week that's filled in field by field has to be zeroed first.

## Dry and wet spells
A plan without conditions expects every drought to end next week. To do better, give it a
`ConditionalDam`, with conditions such as dry, normal and wet. Each week has an `Outlook` for each
condition, with its inflow scenarios and a weight for each condition that may come next. Each
condition also has its own ending values, and the last week's next weights choose among them.

| Call | How it differs |
|-|-|
| `reservoir_Plan_with_conditions` | It takes a `ConditionalDam`, and the same `earn` |
| `reservoir_Plan_release_in`, `_value_in`, `_water_value_in` | Each takes a condition after the storage |
| `reservoir_replay_with_conditions` | Each sample week gives its condition, and each step shows it |
| `reservoir_replay_end_to_end_with_conditions` | The same, with the years run end to end |

- **A release is chosen** knowing this week's condition and inflow. The next condition goes by the
  next weights alone, whatever the inflow.
- **A condition is never guessed.** If a plan has several, a lookup that gives no condition gets none,
  and such a replay is refused with `conditions_needed`.
- **Problems name the condition** where it matters, as `overflow_in` does in place of `overflow`.
- **`earn`** is still asked about each proposal at most once. The rest of the time, and the memory,
  grow with the number of conditions: with 3, the smaller dam above takes about 2 seconds and 120 MB.
  Each next weight that isn't 0 also costs one pass over the storages.

### Getting conditions from a record
hosts/c/spells.c is a worked example, which you build like the first. It uses only what was known as
each week began, since a condition that goes by the whole year's inflow would flatter the plan. It
refuses a record that has any inflow outside 0 to 2^56, such as a gap of -9999. It then names the
earliest by the record's own year and week, and prints no results.
1. **Choose a rule that looks back.** Here a week is dry, normal or wet by the inflow of the 13 weeks
   before it. The thresholds are the thirds of an early part of the record, for that time of year.
   But a week is always dry if its 13 weeks brought no more than they did in the driest of those base
   years. On a river that runs dry, dry weeks may then be well over a third.
2. **Count.** Go through the next part of the record. Each week adds its inflow to the scenarios of the
   condition that it began in, and 1 to the next weight of the condition that followed. A condition
   that never came in some week still needs an outlook, and the example shows one way to fill it.
3. **Plan a few times,** each time taking a condition's ending values from its values in week 0.
4. **Try it on years that it hasn't seen,** by the same rule, and end to end. On the example's made-up
   river, that gives:
```text
One condition: 14 of 100 years go short, and a year earns 165932.
Dry, normal and wet: 8 of 100 years go short, and a year earns 170692.
```
Under such a rule, a week's inflow does bear on the next condition, which the plan leaves out. So judge
a rule by the replay, and not by the plan's own values.

## What's proved
These hold for any plan that's made, in each of its conditions, and for any replay of it.

**Water**
- Starting storage plus inflow equals release, spill and ending storage exactly. Each week starts
  with what the last one left, and end to end so does each year. The reservoir never holds more than
  its capacity.
- The river gets its required flow whenever there's enough water. Otherwise nothing is saved. Water
  is spilled only for that flow, or because the reservoir is full.
- A week ends below its pool only if the river got no more than its required flow. That goes for a
  replay and for any release that you look up, whether or not you listed the inflow.

**Your model**
- It accepted every release in the table, for that week and storage. None is over the week's limit,
  or needs water that isn't there.
- It's asked about every release that's within the limit, and that the storage and one of the week's
  inflows could supply. For a `ConditionalDam`, it's asked about no others.
- It's never asked about a week that the year doesn't have, a storage over the capacity or a release
  over the week's limit.

**The best releases**
- A release is *allowed* if your model accepts it, it's within the limit, there's water for it and it
  keeps to the pool. Its *worth* is what it earns, plus the expected value of the water that it leaves.
- No allowed release is worth more than the table's by over the [margin](#ties), and none leaves the
  same water and earns more. The table's is the smallest of which that's true.
- No table of allowed releases, the plan's own included, is expected to earn more than the plan's
  value, from any week, storage and condition to the end of the year, after the cost of shortages and
  counting the water that's left. No table knows the next condition.
- Some table of allowed releases is expected to earn exactly those values. A water value is the
  value with one more unit, less the value without it.
- A dam without conditions is planned as a dam with one condition. If there's only one, its next
  weight makes no difference to what next week's water is worth.

**Lookups and replays**
- A release that you look up is the table's entry for that inflow. An inflow that isn't listed for
  that week and condition gets the entry for the next drier one that is, or else for no inflow.
- A replay uses that release, and shows the condition, the inflow and what your model said that the
  release earns.
- A week is a threat exactly when the river goes short in it in some sample year, with the right
  count of years and the right worst shortage. Each is reported once, earliest first.
- A week is listed as under its pool exactly when it ends below that in some sample year, with the
  right count of years and the right worst depth. Each is listed once, earliest first.

### Refusals
- A dam with bad amounts of water, pools, ending values, weights or shortage costs gets no plan, and
  your model isn't asked anything. The same goes for a `ConditionalDam` with 0 conditions, or the
  wrong number of outlooks, next weights or sets of ending values.
- No plan has a value or an ending value outside -1e15 to 1e15, or earnings that aren't finite. Those
  are checked on every call that makes a plan.
- When planning fails for any reason but `overflow` or `overflow_in`, that reason is true of your dam
  or your model's answers, at the place that it names. A pool is blamed only where your model
  accepted a release that the storage could supply.
- A replay is refused exactly when it starts below 0 or over the capacity, or a year has the wrong
  number of weeks, an inflow that's out of range or a condition that doesn't exist, or it gives no
  conditions for a plan that has several. The reason is true, at the place that it names.
- Looking up a release gives none exactly when the week, the storage or the condition is outside the
  table, the inflow is out of range, or the plan has several conditions and you gave none.
- Nothing inside the library panics, whatever numbers you pass: no index is out of range, and no
  amount of water overflows. It can still run out of memory.

### Where the proofs stop
optimal.stet defines "worth", "expected", the margin and keeping to a pool, and proved.stet compares
whole tables.
- **The lake can still end a week below its pool,** even where selling less in an earlier week would
  have prevented it.
- **Expected values are as doubles add them up,** rounding included. No proof bounds how far that is
  from exact arithmetic. The limit is on values alone, so huge earnings and a huge cost that cancel
  out in the same week can still hide smaller amounts.
- **The margin is proved an entry at a time.** No proof adds up what the table gives up over a year.
- **The plan is compared only with tables of its own kind.** They go by week, storage, condition and
  one of that condition's inflows, and never spill by choice. Weeks' inflows are taken to bear on each
  other only through the conditions.
- **A release may not be the best for an inflow that you didn't list.** The week may keep or spill
  water that it could have sold.

## What's only tested
- That a good dam gets a plan. The proofs would let planning fail with `overflow` or `overflow_in` for
  any dam. Tests check that it does so only when a value is beyond the limit, and names the right place.
- That the proofs' definitions match the spec. Plans are compared with a search of every future on
  small dams, and with a plain solver in C on ones of 52 weeks and 2,000 units. Both sizes cover
  conditions and pools, but only the small dams have the two together.
- That at a flat price, the unit of money changes no release on small dams, and no count of shortages
  on the fuller example's.
- That a plan with one condition has exactly the releases, values and replays of one without.
- That if several storages have no release, the one that's named is the latest week's lowest.
- That adding the same amount to every ending value, within the limit, moves water values only by a
  little rounding.
- The words of each message.
- That the worked example judges each week by the rule above, refuses a bad inflow, and uses none
  before it has happened.
- That each proposal reaches your `earn` intact and at most once, last week first. The proofs are
  about `offers.ask`, the one line that calls it, which is proved never to get a proposal twice.
- The interface to C, by the programs in hosts/c. test/hosts.sh also checks, from the header, that no
  amount of water can abort a call on its way in.
