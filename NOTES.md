# Notes

## Open questions about the spec
None.

## Rules that must always hold
Each rule holds in every condition, even one that can't be reached.

1. **No water appears or vanishes.** Starting storage plus inflow equals release, spill and ending
   storage exactly, and each week of a replay starts with what the week before left. End to end, so
   does each year.
2. **The river comes first.** Its required flow is met whenever there's enough water. When there
   isn't, it gets all that there is, and nothing is saved. That goes for water below a minimum pool
   too.
3. **A release that my model rejects never enters the table.**
4. **The table can be followed.** It never asks for water that isn't there or for more than the
   week's limit, and the reservoir never holds more than its capacity.
5. **The plan never peeks.** A release depends only on its week, storage, condition and inflow. No
   policy that keeps to the pools, and knows just those, is expected to earn more than a value, after
   the cost of shortages and counting the water that's left at the end of the year. Some allowed
   table earns just that value, and the plan's own gives up at most the margin in each week. This is
   up to rounding, which rule 7 keeps small.
6. **No shortage is hidden.** A week is a threat exactly when the river goes short in it in some
   sample year.
7. **In any plan that's made, every value and ending value is between -1e15 and 1e15,** inclusive.
8. **No amount of water that I pass is a reason to abort,** short of running out of memory. One that
   isn't from 0 to 2^56 is refused, and what the refusal says is true. It's never clamped, skipped
   or taken out of storage.
9. **With one condition, every release, value and replay is the same as without conditions.**
10. **A condition is never guessed.** If a plan has several, a lookup that gives no condition gets
    none, and such a replay is refused.
11. **No water is drawn from below a week's minimum pool for the sake of earnings,** in the table or
    in a replay. The week ends with at least its pool, or else with all that the river's required
    flow leaves.
12. **Each release in the table is within the margin of the best, and is the smallest such release,**
    except that of releases that leave the same water, the one that earns more wins, however small
    the difference. The margin is a billionth of the most that any allowed release earns for that
    entry, or 0 if none earns more than 0. Values and water values go by the best worth.
13. **No week under its pool is hidden.** Every kind of replay lists a week exactly when it ends below
    its pool in some sample year, with the right count and depth, and apart from the threats.
14. **The worked example never uses a bad inflow, or one that hasn't happened yet.**

## Other rules
- Water can bypass the turbines at any level. Whatever part of the required flow they don't carry is
  spilled, and earns nothing.
- The turbines may carry the required flow even below the pool, since that water leaves anyway.
- Ending a week below its pool isn't a shortage, and has no cost.
- A pool binds only its own week, and is the same in every condition.
- A pool below 0 or over the capacity is refused with `bad_minimum_pool`, before `earn` is asked
  anything.
- Water is saved for a later week's required flow only as far as that week's shortage cost makes it
  worthwhile. At a cost of 0, nothing is saved for it.
- A week's condition and inflow are known when its release is chosen, and later weeks' aren't.
- The next condition goes by this condition's next weights alone, whatever the inflow. The last
  week's weights choose among the ending values.
- One week's inflow bears on another's only through the conditions. So a plan without them
  understates a long drought, and only a replay of real years shows that risk.
- A plan without conditions has just condition 0, and its problems don't name it.
- The dam never spills by choice, even if a high level costs money. Water is only spilled for the
  river's required flow or because the reservoir is full.
- An inflow that isn't listed for the week's own condition gets the entry for the next drier one
  that is, or for no inflow.
- Every storage must have a release for a week with no inflow, so that any year can be replayed.
  Otherwise planning fails, even if all the week's scenarios bring enough. The problem is
  `no_release` if my model rejected all that the storage can supply, and `no_release_keeps_pool` if
  it accepted some, but the pool rules them out. Neither names a condition, since it's true of them
  all.
- A release that's rejected, lacks the water or draws on the pool has no bearing on the margin.
- Earnings are for the storage at the start of the week. They may be negative, and aren't discounted.
- Earnings that aren't finite end the planning with an error, and don't count as a rejection.
- Shortage costs and earnings have no limit of their own. An inflow with a weight of 0 is left out
  of an expected value, however much its shortage would cost. Any other outcome that's too large for
  a float makes that value too large, however unlikely it is.
- The limit of 1e15 judges a value as it's added up, rounding included. So a dam can be refused
  though its exact values are within it, as when ending values of -1e15 average to just beyond that.
- Of the values that are too large, the one that's named has the latest week, then the lowest
  storage, then the lowest condition.
- A water value has no limit of its own, and so can reach 2e15.
- `earn` is called on the caller's thread, last week first, and only while the plan is being made.
  It's asked about a proposal at most once, however many conditions there are, and only if some
  condition's wettest inflow that week could supply the release. Pools don't change the questions, so
  it may be asked about a release that a pool rules out.
- A year may have any number of weeks. Each sample year begins with the same storage, unless the
  years are run end to end.
- A replay takes each week's condition as it's given, even after a change that had a weight of 0.
- A shortage isn't carried over, so the next week's required flow stays the same.
- If several inputs are bad, the library may name any one of them.
- A replay's start that's over 2^56 is `bad_start`, though it's over the capacity too.
- The worked example refuses a bad record on standard error, and exits with 1.
