# Reviews

## 2027-01-08, of d3c9ea1
**No bug found.**

### What I tried
All of it went through C callers of the released library.
- **400,000 small random dams, against a solver of my own** whose arithmetic was exact. They had 0 to
  5 weeks, capacities from 0, up to 3 conditions, pools together with required flows, rejected
  releases, many ties, and inflows that were unsorted, repeated or of weight 0. Every release, value,
  water value, replayed step and threat agreed, as did the reason and place of all 29,646 refusals. No
  proposal came twice, and the address and leak sanitizers reported nothing.
- **Edges:** pools, sample inflows and lookups at -1, 2^56, 2^56 + 1 and both ends of 64 bits; weights
  that were NaN, infinite, tiny or huge; a week with no scenarios; earnings of NaN.
- **Hosts:** four threads that planned and shared a plan, planning from inside `earn`, and running out
  of memory at 79 limits inside `reservoir_TRY`.
- **Size:** README.md's times, memory and two printed examples hold. Pools and ties cost no more time.
  Small dams that were stretched to 50,000 weeks, 500 conditions, 200,000 scenarios or a million
  storages each took under 2 seconds, as did a replay of 100,000 years.

### For the owner to decide
README.md or NOTES.md allows each of these, but each could hurt a planner. Anything that isn't given
is 0.
1. **An older caller can get a pool that it never gave, with no warning,** though the ticket says that
   today's callers need no edits. I took the ticket's small dam, put its weeks in memory from `malloc`
   that I'd earlier filled with 3s, and set the four older fields one by one. For week 0, storage 4
   and no inflow, cc3394a gives a release of 4 and a value of 23. Recompiled, the same caller gets 1
   and 14.75. Does any of your callers fill in weeks without zeroing them?
2. **A pool can leave the lake lower in its own week than no pool would.** Take a full lake of 4, two
   weeks with no inflow, and release limits of 4 and 1. A release earns release × storage in week 0,
   and five times that in week 1. With no pool, week 1 ends at 3. With a pool of 4 in week 1, the plan
   sells everything in week 0, and week 1 ends at 0. Raising week 0's pool to 4 cures it. Is the
   warning to planners enough?
3. **The plan sells water that it will certainly need for next week's pool, and no threat shows it.**
   Take a full lake of 10 and two weeks with no inflow, each with a pool of 5, a required flow of 2, a
   shortage cost of 1,000 and a release limit of 10. A unit earns 5 and then 1. The plan releases 5
   and 2, and ends at 3, where 3 and 2 would have kept both pools. So entering the licence's own
   levels isn't enough to keep to them. Should a replay list the weeks that end below their pools?
4. **An inflow that's just under the driest scenario can all be spilled.** Take a full lake of 100, a
   pool and a release limit of 100, scenarios of 50 and 80, and a price of 1. A replayed inflow of 49
   releases 0 and spills 49. If 49 is listed with a weight of 0, it's all sold. On planner.c's dam,
   which has no pools, unlisted inflows cost only 0.2% of the earnings of 40 unseen years. Should a
   step show that its inflow wasn't listed?
5. **A shortage cost that's left out saves nothing for the river.** Take a full lake of 4, two weeks
   with no inflow, release limits of 4, prices of 5 and 1, and a required flow of 2 in week 1. The plan
   sells all 4 in week 0, and week 1 is short by 2. Only a replay shows it. Should that dam be refused?
6. **Ending values can't keep room for a flood,** since the dam never spills by choice. Take a capacity
   of 4, a storage of 1, an inflow of 4, a release limit and a price of 1, and an ending value of
   -1,000,000 for a full lake. The week ends full, where spilling one unit would have avoided the loss.
7. **Two corners of rounding,** which need extreme sums of money. Earnings of 1e18 and a shortage that
   costs 1e18 in the same week turn an ending value of 50 into a value of 0, with no error. And an
   ending value of exactly -1e15, with 12 equally likely inflows, is refused with `overflow`.

### What's called proved
Each rule under README.md's "What's proved" has claims that bear it out. But it didn't say plainly that
no claim promises a good dam a plan: code that always failed with `overflow` would meet them all. Its
rule on pools could also be read as letting sales take the lake below the pool by the required flow,
which the claims rule out.
