# Notes

## Open questions about the spec
1. **What if the turbines can't carry the required flow?** The caller may reject every release that
   is large enough. Both rules then hold only if water can bypass the turbines, so the rest of the
   required flow is spilled, and earns nothing. A dam that can't spill at low levels isn't modeled.
2. **Should the plan save water for a later week's required flow?** The spec only asks for the flow
   when there's enough water, which a plan can dodge by emptying the reservoir early. So each week
   has a cost for each unit that the river goes short. At a cost of 0, the plan saves nothing for it.
3. **Is a week's inflow known when its release is chosen?** We take it that it is, and that later
   weeks' aren't. So the table goes by week, storage and inflow.
4. **Do dry weeks come in runs?** The plan treats each week's inflow as independent of the others,
   which understates a long drought. Only the replay of real years shows that risk.
5. **May the dam spill by choice?** We take it that it may not, so a policy chooses only releases.
   If your model makes a high level cost money, as for flood risk, spilling early could earn more
   than the plan does.

## Rules that must always hold
1. **No water appears or vanishes.** Starting storage plus inflow equals release, spill and ending
   storage exactly, and each week of a replay starts with what the week before left.
2. **The river comes first.** Its required flow is met whenever there's enough water. When there
   isn't, it gets all that there is, and nothing is saved.
3. **A release that my model rejects never enters the table.**
4. **The table can be followed.** It never asks for water that isn't there or for more than the
   week's limit, and the reservoir never holds more than its capacity.
5. **No other policy is expected to earn more,** after the cost of shortages and counting the water
   that's left at the end of the year.
6. **No shortage is hidden.** A week is reported exactly when the river goes short in it in some
   sample year.

## Other rules
- Of two releases that leave the same water, the one that earns more is chosen, however large the
  values are. Otherwise, if two are worth the same once rounded, the smaller one is chosen.
- Water is only spilled for the river's required flow or because the reservoir is full.
- Earnings are for the storage at the start of the week. They may be negative, and aren't discounted.
- Earnings that aren't finite end the planning with an error, and don't count as a rejection. So
  does an expected value that's too large for a float, or that averages an outcome which is. An
  inflow with a weight of 0 is left out of that average, however much its shortage would cost.
- A water value is infinite if its two values are further apart than a float can hold.
- `earn` is called on the caller's thread, last week first, and only while the plan is being made.
  It isn't asked about a release that even the week's wettest inflow couldn't supply.
- A year may have any number of weeks. Each sample year begins with the same storage.
- A shortage isn't carried over, so the next week's required flow stays the same.
