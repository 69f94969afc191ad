# reservoir
Planners at a hydroelectric dam have to weigh generating now against saving water for a dry month.
This library, which you call from C, does that for each week of a year. You describe the dam and the
inflows that each week might bring, and your own model says what any release would earn. The library
works backward through the year, by stochastic dynamic programming, and tells you how much to release
and what stored water is worth. You can then replay sample years to see when the river would go short.

## Planning a year
You count water in whole units, of any size that you like, and money in any one currency. Weeks, and
everything else that's numbered, are counted from 0.

**First describe the dam.** A `Dam` has a capacity, a list of any number of weeks, and an *ending
value* for each *storage*, which is an amount in the lake from 0 to the capacity. An ending value says
what it's worth to finish the year with that much. If they're all the same, the plan saves nothing for
next year. Each `Week` has these fields.

| Field | What it means |
|-|-|
| `inflows` | These are the week's *scenarios*. Each is an inflow that might come, with a weight that says how likely it is beside the others. |
| `max_release` | A *release* is the water that goes through the turbines, and this is its limit. |
| `required_flow` | The river gets this much before any water is saved. Whatever part the turbines don't carry is *spilled* past them, and earns nothing. |
| `shortage_cost` | If there's too little water for that flow, the river goes short, and each missing unit costs this much. **If you leave it at 0, the plan saves nothing for that week's river.** |
| `minimum_pool` | The plan sells no water from below this storage, except what the river needs anyway. Leave it at 0 unless you need a [pool](#minimum-pools). |

If you fill in a week field by field, zero it first. Otherwise a field that you skip, such as the pool,
holds whatever was in that memory. An initializer sets the fields that it leaves out to 0.

**Then write your model,** which is a function called `earn`. It's given a *proposal*, made of a week,
the storage as that week begins, and a release. It returns what that release earns, or else rejects it.
At each storage it has to accept some release that needs no inflow, which is usually 0.

**Then make the plan.** A plan is a table with a release for each week, storage and inflow. A release
is *allowed* if your model accepts it, it's within the week's limit, there's water for it and it keeps
to the pool. Its *worth* is what it earns, plus the expected value of the water that it leaves. The
table takes the allowed release that's worth most, or the smallest that's [tied](#ties) with it.

| Call | What it does |
|-|-|
| `reservoir_Plan_new` | It makes a plan from a dam and your `earn`, or returns a `Problem` that says what to correct. |
| `reservoir_Plan_release` | It looks up the release for a week, a starting storage and that week's inflow. |
| `reservoir_Plan_value` | It gives the *value* of a storage as a week begins. That's what the rest of the year is expected to earn, less the cost of shortages, plus the ending value. |
| `reservoir_Plan_water_value` | It gives the *water value*, which is what one more stored unit would add to the value. |

## Replaying a year
A *sample year* has one inflow for each week, and usually comes from your river's record.
`reservoir_replay` follows the table through each sample year, from a starting storage that you give.
`reservoir_replay_end_to_end` does the same, but starts each later year with what the one before left.
Either returns three lists.
- `years` shows each week's storage, release, spill, shortage and earnings.
- `threats` has each *threat*, which is a week in which the river went short in some sample year. It
  says in how many years that happened, and by how much at worst.
- `under_pool` says the same of each week that ended below its minimum pool.

## An example
This plans two weeks for a lake of 4 units, and then replays a drought. Save it as example.c, and run
the commands below it in this folder.
```c
#include <stdio.h>
#include "reservoir.h"

// Power pays more in the first week, and the turbines can't run at 1 unit.
static reservoir_F64OrNone earn(void *context, const reservoir_Proposal *proposal) {
  const double *prices = context;
  if (proposal->release == 1) return (reservoir_F64OrNone){.is_some = false};
  return (reservoir_F64OrNone){.is_some = true, .value = prices[proposal->week] * proposal->release};
}

static int report(const reservoir_Problem *problem) {
  reservoir_Text message = reservoir_Problem_message(problem);
  fprintf(stderr, "%.*s\n", (int)message.size, message.data);
  reservoir_drop_Text(&message);
  return 1;
}

int main(void) {
  double prices[] = {30, 10}, ending_values[] = {0, 5, 10, 15, 20};
  reservoir_Inflow inflows[] = {{.units = 0, .weight = 1}, {.units = 3, .weight = 3}};
  reservoir_Week week = {
    .inflows = {inflows, 2, 0}, .required_flow = 2, .max_release = 4, .shortage_cost = 200,
  };
  reservoir_Week weeks[] = {week, week};
  reservoir_Dam dam = {.capacity = 4, .weeks = {weeks, 2, 0}, .ending_values = {ending_values, 5, 0}};

  reservoir_PlanOrProblem plan = reservoir_Plan_new(&dam, earn, prices);
  if (plan.kind == reservoir_PlanOrProblem_failed) return report(&plan.failed);
  printf("Release %d\n", (int)reservoir_Plan_release(&plan.ok, 0, 4, 0).value);
  printf("A fourth unit is worth %g\n", reservoir_Plan_water_value(&plan.ok, 0, 3).value);

  int64_t drought[] = {0, 0};
  reservoir_IntList years[] = {{drought, 2, 0}};
  reservoir_ReplayOrProblem run = reservoir_replay(&plan.ok, 3, (reservoir_IntListSlice){years, 1});
  reservoir_drop_Plan(&plan.ok);
  if (run.kind == reservoir_ReplayOrProblem_failed) return report(&run.failed);
  for (size_t i = 0; i < run.ok.threats.size; i++) {
    reservoir_Threat threat = run.ok.threats.data[i];
    printf("Week %d is short by up to %d\n", (int)threat.week, (int)threat.worst_shortage);
  }
  reservoir_drop_Replay(&run.ok);
}
```
```sh
stet release reservoir.stet --lib c -o out
cc -O2 -iquote out example.c out/reservoir_rt.c out/libreservoir.a -pthread -lm -o out/example
out/example
```
```text
Release 2
A fourth unit is worth 19.375
Week 1 is short by up to 1
```
out/reservoir.h describes every call and field. hosts/c/planner.c is a fuller caller to copy, with 52
weeks, a turbine curve and 40 years of inflows. You build it in the same way.

## Minimum pools
If your licence sets a lowest lake level, give each week a `minimum_pool`, from 0 to the capacity. The
plan then holds water back to end that week with at least so much, counting the week's inflow, however
much selling it would earn. Values and water values allow for that.
- **A pool binds only its own week, so entering your licence's levels isn't enough to keep to them.**
  The plan may even empty the lake the week before, since water that a pool holds back can't be sold
  then. To fill the lake ahead of time, raise the earlier weeks' pools.
- **A replay's `under_pool` shows which pools to raise.** Raise those of the weeks before a listed one,
  and then plan and replay again. A week that ends exactly at its pool isn't listed.
- **The river comes before the pool.** Its required flow is met even from below the pool, and the
  turbines may carry that flow, but no more.
- **A lake that's too low keeps all that the river leaves.** That isn't a shortage, so it has no cost
  and isn't a threat.
- **At or below the pool, `earn` has to accept 0,** or else some release that the storage can supply and
  that's within the required flow. That's so even if every scenario brings plenty. For example, a model
  that makes a full lake release something can't have a pool at the capacity and no required flow.

## Dry and wet spells
The plans above expect every drought to end next week. So they understate a long one, and only a replay
of real years shows that risk. To do better, divide the river's states into *conditions*, such as dry,
normal and wet, and describe a `ConditionalDam`.

Each of its weeks has an `Outlook` for each condition. That holds the condition's scenarios, and its
*next weights*, which say how likely each condition is to come next. The week's other fields, its pool
included, are the same in every condition. Each condition has its own ending values, and the last
week's next weights choose among them.

| Call | How it differs |
|-|-|
| `reservoir_Plan_with_conditions` | It takes a `ConditionalDam`, and the same `earn`. |
| `reservoir_Plan_release_in`, `_value_in`, `_water_value_in` | Each takes a condition after the storage. |
| `reservoir_replay_with_conditions` | Each sample week gives its condition, and the replay shows it. |
| `reservoir_replay_end_to_end_with_conditions` | It does the same, with the years run end to end. |

A release is chosen knowing this week's condition and inflow. The next condition goes by the next
weights alone, whatever the inflow. The library never guesses a condition: if a plan has several, a
lookup that gives no condition gets none, and such a replay is refused with `conditions_needed`.

### Getting conditions from a record
hosts/c/spells.c is a worked example, which you build like the first. It uses only what was known as
each week began, since a condition that goes by the whole year's inflow would flatter the plan.
1. **Choose a rule that looks back.** Here a week is dry, normal or wet by the inflow of the 13 weeks
   before it. The thresholds are the thirds of the record's early years, for that time of year. But a
   week is always dry if its 13 weeks brought no more than they did in the driest of those years. On a
   river that runs dry, dry weeks may then be well over a third.
2. **Count what followed.** Go through the next part of the record. Each week adds its inflow to the
   scenarios of the condition that it began in, and 1 to the next weight of the condition that followed.
   A condition that never came in some week still needs an outlook, and the example shows one way to
   fill it.
3. **Plan a few times,** each time taking a condition's ending values from its values in week 0.
4. **Try it on years that it hasn't seen,** by the same rule, and end to end. On its made-up river, the
   example prints this.
```text
One condition: 14 of 100 years go short, and a year earns 165932.
Dry, normal and wet: 8 of 100 years go short, and a year earns 170692.
```
Under such a rule, a week's inflow does bear on the next condition, which the plan leaves out. So judge
a rule by the replay, and not by the plan's own values.

The example refuses a record that has any inflow outside 0 to 2^56, such as a gap that's marked -9999.
It then names the earliest by the record's own year and week, and prints no results.

## Edges and limits
### Inflows that you didn't list
An inflow that isn't one of the week's scenarios gets the release for the next drier one, or for no
inflow. That release can always be made, and keeps to the pool, but it may not be the best. The week may
keep or spill water that it could have sold, even the whole of an inflow that's just under the driest
scenario. To give an inflow its own entry in the table, list it with a weight of 0.

### Spills
The dam never spills by choice, even if a high level costs money. Water is spilled only for the river's
required flow, or because the lake is full. So a low ending value for a full lake won't make the plan
spill to keep room for a flood.

### Ties
At a flat price, selling now or later is often worth the same. So that rounding doesn't decide, each
entry of the table has a *margin*, which is a billionth of the most that any allowed release earns for
that entry. If none earns more than 0, the margin is 0. A release is *tied* if its worth is at most the
margin below the best.
- **The smallest tied release is chosen,** which keeps the water for the river. But of releases that
  leave the same water, the one that earns more wins, however small the difference.
- **Values and water values go by the best worth,** so margins don't build up in them. The table may
  earn less than a value, by at most the margin in each week.
- **Leave out of `earn` any payment that no release changes.** A large fixed payment widens the margin,
  and so can change releases. Take one week in which a unit earns 0.25, with 4 units that are worth
  nothing afterward. The plan releases all 4, but only 3 if every release, even 0, earns 3e8 more.
- **Rounding can still decide** at the margin's edge, or where values dwarf a week's earnings. That
  begins once they're about a million times as large, as with a huge shortage cost or ending value.

### Large sums of money
Every value and ending value has to be from -1e15 to 1e15. A double has 16 digits, so beyond that the
plan would lose sight of what water earns. Near the limit, values go in steps of 0.125, so stay well
inside it if smaller differences matter to you.

An ending value outside that range is refused with `bad_ending_value`. If a value is outside it,
planning fails with `overflow`, which names the latest such week and its lowest such storage. There are
three cures.
- Lower the shortage costs from that week on. For "the river comes first", don't write 1e30, but a cost
  such as 1,000 times the most that a unit can earn.
- Bring the ending values nearer to 0. Adding the same amount to all of them changes no choice, apart
  from rounding.
- If the earnings themselves are that large, count all money in a larger unit.

### Other problems
A problem names the place to correct. If your dam has conditions, it names the condition where that
matters, as `overflow_in` does in place of `overflow`.
- **An amount of water runs from 0 to 2^56.** Planning refuses any other capacity, required flow,
  release limit or scenario inflow, even at a weight of 0. A replay refuses any other starting storage
  or sample inflow, and the plan can still be used. So mend a record's gaps and negative inflows first.
  A lookup for such an inflow gives none, as one outside the table does.
- **A pool below 0 or over the capacity** is refused with `bad_minimum_pool`, which names the week.
- **Every storage needs an allowed release for a week with no inflow,** so that any year can be
  replayed. Otherwise planning fails, and names the week and the storage. The problem is `no_release` if
  your model rejected all that the storage can supply, and `no_release_keeps_pool` if it accepted some,
  but the pool rules them out.
- **Earnings that aren't finite** end the planning with `bad_earnings`, and don't count as a rejection.

### Time and memory
Planning time grows with weeks × storages × distinct inflows × releases. With 52 weeks, a capacity of
2,000, 20 inflows and releases up to 150, a plan takes under a second and 50 MB. With 6,000, 40 and 400,
it takes about 10 seconds and 200 MB.

However many conditions there are, `earn` is asked about each proposal at most once. The rest of the
time, and the memory, grow with their number: with 3, the smaller dam takes about 2 seconds and 120 MB.
Each next weight that isn't 0 also costs one pass over the storages.

**Running out of memory aborts the process,** unless you make the call inside `reservoir_TRY`.

## What's proved
The library is written in Stet, whose compiler proves claims about code for every input. These hold for
any plan that's made, in each of its conditions, and for any replay of it.

**Water**
- Starting storage plus inflow equals release, spill and ending storage exactly. Each week starts
  with what the last one left, and end to end so does each year. The reservoir never holds more than
  its capacity.
- The river gets its required flow whenever there's enough water. Otherwise nothing is saved. Water
  is spilled only for that flow, or because the reservoir is full.
- A week ends below its pool only if the river got no more than its required flow. That goes for a
  replay and for any release that you look up, whether or not you listed the inflow.

**Your model**
- It accepted every release in the table, for that week and storage. None is over the week's limit,
  or needs water that isn't there.
- It's asked about every release that's within the limit, and that the storage and one of the week's
  inflows could supply. For a `ConditionalDam`, it's asked about no others.
- It's never asked about a week that the year doesn't have, a storage over the capacity or a release
  over the week's limit.

**The best releases**
- No allowed release is worth more than the table's by over the [margin](#ties), and none leaves the
  same water and earns more. The table's is the smallest of which that's true.
- No table of allowed releases, the plan's own included, is expected to earn more than the plan's
  value, from any week, storage and condition to the end of the year, after the cost of shortages and
  counting the water that's left. No table knows the next condition.
- Some table of allowed releases is expected to earn exactly those values. A water value is the
  value with one more unit, less the value without it.
- A dam without conditions is planned as a dam with one condition. If there's only one, its next
  weight makes no difference to what next week's water is worth.

**Lookups and replays**
- A release that you look up is the table's entry for that inflow. An inflow that isn't listed for
  that week and condition gets the entry for the next drier one that is, or else for no inflow.
- A replay uses that release, and shows the condition, the inflow and what your model said that the
  release earns.
- A week is a threat exactly when the river goes short in it in some sample year, with the right
  count of years and the right worst shortage. Each is reported once, earliest first.
- A week is listed as under its pool exactly when it ends below that in some sample year, with the
  right count of years and the right worst depth. Each is listed once, earliest first.

### Refusals
- A dam with bad amounts of water, pools, ending values, weights or shortage costs gets no plan, and
  your model isn't asked anything. The same goes for a `ConditionalDam` with 0 conditions, or the
  wrong number of outlooks, next weights or sets of ending values.
- No plan has a value or an ending value outside -1e15 to 1e15, or earnings that aren't finite. Those
  are checked on every call that makes a plan.
- When planning fails for any reason but `overflow` or `overflow_in`, that reason is true of your dam
  or your model's answers, at the place that it names. A pool is blamed only where your model
  accepted a release that the storage could supply.
- A replay is refused exactly when it starts below 0 or over the capacity, or a year has the wrong
  number of weeks, an inflow that's out of range or a condition that doesn't exist, or it gives no
  conditions for a plan that has several. The reason is true, at the place that it names.
- Looking up a release gives none exactly when the week, the storage or the condition is outside the
  table, the inflow is out of range, or the plan has several conditions and you gave none.
- Nothing inside the library panics, whatever numbers you pass: no index is out of range, and no
  amount of water overflows. It can still run out of memory.

### Where the proofs stop
optimal.stet defines "worth", "expected", the margin and keeping to a pool, and proved.stet compares
whole tables.
- **The lake can still end a week below its pool,** even where selling less in an earlier week would
  have prevented it.
- **Expected values are as doubles add them up,** rounding included. No proof bounds how far that is
  from exact arithmetic. The limit is on values alone, so huge earnings and a huge cost that cancel
  out in the same week can still hide smaller amounts.
- **The margin is proved an entry at a time.** No proof adds up what the table gives up over a year.
- **The plan is compared only with tables of its own kind.** They go by week, storage, condition and
  one of that condition's inflows, and never spill by choice. Weeks' inflows are taken to bear on each
  other only through the conditions.
- **A release may not be the best for an [inflow that you didn't list](#inflows-that-you-didnt-list).**

## What's only tested
Tests check each of these, but no proof does.
- A good dam gets a plan. The proofs would let planning fail with `overflow` or `overflow_in` for any
  dam. Tests check that it does so only when a value is beyond the limit, and names the right place.
- The proofs' definitions match the spec. Small dams are compared with a search of every future, in
  plain_models.tests, and ones of 52 weeks and 2,000 units with a plain solver, in hosts/c/solver.h.
  Both sizes cover conditions and pools, but only the small dams have the two together.
- At a flat price, the unit of money changes no release on small dams, and no count of shortages on
  planner.c's.
- A plan with one condition has exactly the releases, values and replays of one without.
- If several storages have no release, the one that's named is the latest week's lowest.
- Adding the same amount to every ending value, within the limit, moves water values only by a little
  rounding.
- Each message has the right words, and the two examples above print what's shown.
- spells.c judges each week by the rule above, refuses a bad inflow, and uses none before it has
  happened.
- Each proposal reaches your `earn` intact and at most once, last week first. The proofs are about
  `offers.ask`, the one line that calls it, which is proved never to get a proposal twice.
- The calls work from C, as the programs in hosts/c show. test/hosts.sh also checks, from the header,
  that no amount of water can abort a call on its way in.
