# Notes

## Open questions about the spec
1. **What if the turbines can't carry the required flow?** The caller may reject every release that
   is large enough. Both rules then hold only if water can bypass the turbines, so the rest of the
   required flow is spilled, and earns nothing. A dam that can't spill at low levels isn't modeled.
2. **Should the plan save water for a later week's required flow?** The spec only asks for the flow
   when there's enough water, which a plan can dodge by emptying the reservoir early. So each week
   has a cost for each unit that the river goes short. At a cost of 0, the plan saves nothing for it.
3. **Is a week's inflow known when its release is chosen?** We take it that it is, and that later
   weeks' aren't. So the table goes by week, storage and inflow.
4. **Do dry weeks come in runs?** The plan treats each week's inflow as independent of the others,
   which understates a long drought. Only the replay of real years shows that risk. On the demo's
   record, the plan expects almost no shortage, and the replay goes 6 units short in an average year.
   Planning for runs would need a wet or dry state in the table.
5. **May the dam spill by choice?** We take it that it may not, so a policy chooses only releases.
   If your model makes a high level cost money, as for flood risk, spilling early could earn more
   than the plan does.
6. **Should a penalty so large that it hides earnings be refused?** Any finite cost or ending value
   is accepted. Where a penalty such as 1e30 can't be avoided, rounding hides what water earns, so
   the plan keeps water that it should sell, and water values are wrong, with no error. That cost 3%
   of earnings on a small dam. Refusing would need a limit, which the spec doesn't give.
7. **What should be released for an inflow that isn't one of the week's?** We use the entry for the
   next drier one, or for no inflow. So an empty reservoir with scenarios of 100 and 200 releases
   nothing for 99. With 3 scenarios a week, a small dam's replay earned 3% less than with each sample
   inflow listed at a weight of 0, and had 7 threatened weeks and not 9. To choose afresh, a replay
   would have to call your model, or the plan would have to keep all of its answers.
8. **Can an inflow be negative?** We take it that it can't, so one aborts the process unless the
   call is inside `reservoir_TRY`. A record that's net of evaporation, or that marks a gap with
   -9999, would do that. It could be an ordinary error, or be taken out of storage.
9. **Must every storage have a release for a week with no inflow?** We take it that it must, so that
   any year can be replayed. A model that rejects every release under the required flow therefore
   gets `no_release`, even if all its scenarios bring enough. The alternative is a table with holes.

## Rules that must always hold
1. **No water appears or vanishes.** Starting storage plus inflow equals release, spill and ending
   storage exactly, and each week of a replay starts with what the week before left.
2. **The river comes first.** Its required flow is met whenever there's enough water. When there
   isn't, it gets all that there is, and nothing is saved.
3. **A release that my model rejects never enters the table.**
4. **The table can be followed.** It never asks for water that isn't there or for more than the
   week's limit, and the reservoir never holds more than its capacity.
5. **No other policy is expected to earn more,** after the cost of shortages and counting the water
   that's left at the end of the year. This is up to rounding (question 6).
6. **No shortage is hidden.** A week is reported exactly when the river goes short in it in some
   sample year.

## Other rules
- Of two releases that leave the same water, the one that earns more is chosen, however large the
  values are. Otherwise, if two are worth the same once rounded, the smaller one is chosen.
- Water is only spilled for the river's required flow or because the reservoir is full.
- Earnings are for the storage at the start of the week. They may be negative, and aren't discounted.
- Earnings that aren't finite end the planning with an error, and don't count as a rejection. So
  does an expected value that's too large for a float, or that averages an outcome which is. An
  inflow with a weight of 0 is left out of that average, however much its shortage would cost.
- A water value is infinite if its two values are further apart than a float can hold.
- `earn` is called on the caller's thread, last week first, and only while the plan is being made.
  It isn't asked about a release that even the week's wettest inflow couldn't supply.
- A year may have any number of weeks. Each sample year begins with the same storage.
- A shortage isn't carried over, so the next week's required flow stays the same.
