# Notes

## Open questions about the spec
None.

## Rules that must always hold
Each rule holds in every condition, even one that can't be reached.

1. **No water appears or vanishes.** Starting storage plus inflow equals release, spill and ending
   storage exactly, and each week of a replay starts with what the week before left. End to end, so
   does each year.
2. **The river comes first.** Its required flow is met whenever there's enough water. When there
   isn't, it gets all that there is, and nothing is saved. That goes for water below a minimum pool
   too.
3. **A release that my model rejects never enters the table.**
4. **The table can be followed.** It never asks for water that isn't there or for more than the
   week's limit, and the reservoir never holds more than its capacity.
5. **The table is the best to within the margin, and never peeks.** A release depends only on its
   week, storage, condition and inflow. It's the smallest whose worth is within the margin of the best,
   except that of releases that leave the same water, the one that earns more wins. The margin is a
   billionth of the most that any allowed release earns for that entry, or 0 if none earns more than 0.
   Values and water values go by the best worth. So no policy that keeps to the pools, and knows just
   those four things, is expected to earn more than a value, after the cost of shortages and counting
   the ending value, and some allowed table earns just that. This is up to rounding, which rule 7 keeps
   small.
6. **No shortage, and no week under its pool, is hidden.** Every kind of replay lists a week as a threat
   exactly when the river goes short in it in some sample year. Apart from those, it lists a week exactly
   when it ends below its pool in some sample year. Each has the right count and the right worst amount.
7. **In any plan that's made, every value and ending value is between -1e15 and 1e15,** inclusive.
8. **No amount of water that I pass is a reason to abort,** short of running out of memory. One that
   isn't from 0 to 2^56 is refused, and what the refusal says is true. It's never clamped, skipped
   or taken out of storage.
9. **With one condition, every release, value and replay is the same as without conditions.**
10. **A condition is never guessed.** If a plan has several, a lookup that gives no condition gets
    none, and such a replay is refused.
11. **No water is drawn from below a week's minimum pool for the sake of earnings,** in the table or
    in a replay. The week ends with at least its pool, or else with all that the river's required
    flow leaves.
12. **The worked example never uses a bad inflow, or one that hasn't happened yet.**

## Other rules
- Water can bypass the turbines at any level.
- A shortage isn't carried over to the next week's required flow.
- Earnings may be negative, and aren't discounted.
- Shortage costs, earnings and water values have no limit of their own, so a water value can reach 2e15.
- An inflow with a weight of 0 is left out of a value, however much its shortage would cost. Any other
  outcome that's too large for a float makes that value too large, however unlikely it is.
- The limit of 1e15 judges a value as it's added up, rounding included. So a dam can be refused
  though its exact values are within it, as when ending values of -1e15 average to just beyond that.
- If values are too large in several conditions at the week and storage that `overflow_in` names, it
  names the lowest. If several inputs are bad, the library may name any one of them.
- `no_release` and `no_release_keeps_pool` name no condition, since they're true of them all.
- A plan without conditions has just condition 0, and its problems don't name it.
- `earn` is called on the caller's thread, and only while the plan is being made. It may be asked about
  a release that a pool rules out, but never about one that the week's wettest inflow couldn't supply.
- A replay takes each week's condition as it's given, even after a change that had a weight of 0.
- A replay's start that's over 2^56 is `bad_start`, though it's over the capacity too.
