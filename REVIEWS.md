# Reviews

## 2027-01-08, of d3c9ea1
**No bug found.**

### What I tried
All of it went through C callers of the released library.
- **400,000 small random dams, against a solver of my own** whose arithmetic was exact. They had 0 to
  5 weeks, capacities from 0, up to 3 conditions, pools together with required flows, rejected
  releases, many ties, and inflows that were unsorted, repeated or of weight 0. Every release, value,
  water value, replayed step and threat agreed, as did the reason and place of all 29,646 refusals. No
  proposal came twice, and the address and leak sanitizers reported nothing.
- **Edges:** pools, sample inflows and lookups at -1, 2^56, 2^56 + 1 and both ends of 64 bits; weights
  that were NaN, infinite, tiny or huge; a week with no scenarios; earnings of NaN.
- **Hosts:** four threads that planned and shared a plan, planning from inside `earn`, and running out
  of memory at 79 limits inside `reservoir_TRY`.
- **Size:** README.md's times, memory and two printed examples hold. Pools and ties cost no more time.
  Small dams that were stretched to 50,000 weeks, 500 conditions, 200,000 scenarios or a million
  storages each took under 2 seconds, as did a replay of 100,000 years.

### For the owner to decide
README.md or NOTES.md allows each of these, but each could hurt a planner. Anything that isn't given
is 0.
1. **An older caller can get a pool that it never gave, with no warning,** though the ticket says that
   today's callers need no edits. I took the ticket's small dam, put its weeks in memory from `malloc`
   that I'd earlier filled with 3s, and set the four older fields one by one. For week 0, storage 4
   and no inflow, cc3394a gives a release of 4 and a value of 23. Recompiled, the same caller gets 1
   and 14.75. Does any of your callers fill in weeks without zeroing them?
2. **A pool can leave the lake lower in its own week than no pool would.** Take a full lake of 4, two
   weeks with no inflow, and release limits of 4 and 1. A release earns release × storage in week 0,
   and five times that in week 1. With no pool, week 1 ends at 3. With a pool of 4 in week 1, the plan
   sells everything in week 0, and week 1 ends at 0. Raising week 0's pool to 4 cures it. Is the
   warning to planners enough?
3. **The plan sells water that it will certainly need for next week's pool, and no threat shows it.**
   Take a full lake of 10 and two weeks with no inflow, each with a pool of 5, a required flow of 2, a
   shortage cost of 1,000 and a release limit of 10. A unit earns 5 and then 1. The plan releases 5
   and 2, and ends at 3, where 3 and 2 would have kept both pools. So entering the licence's own
   levels isn't enough to keep to them. Should a replay list the weeks that end below their pools?
4. **An inflow that's just under the driest scenario can all be spilled.** Take a full lake of 100, a
   pool and a release limit of 100, scenarios of 50 and 80, and a price of 1. A replayed inflow of 49
   releases 0 and spills 49. If 49 is listed with a weight of 0, it's all sold. On planner.c's dam,
   which has no pools, unlisted inflows cost only 0.2% of the earnings of 40 unseen years. Should a
   step show that its inflow wasn't listed?
5. **A shortage cost that's left out saves nothing for the river.** Take a full lake of 4, two weeks
   with no inflow, release limits of 4, prices of 5 and 1, and a required flow of 2 in week 1. The plan
   sells all 4 in week 0, and week 1 is short by 2. Only a replay shows it. Should that dam be refused?
6. **Ending values can't keep room for a flood,** since the dam never spills by choice. Take a capacity
   of 4, a storage of 1, an inflow of 4, a release limit and a price of 1, and an ending value of
   -1,000,000 for a full lake. The week ends full, where spilling one unit would have avoided the loss.
7. **Two corners of rounding,** which need extreme sums of money. Earnings of 1e18 and a shortage that
   costs 1e18 in the same week turn an ending value of 50 into a value of 0, with no error. And an
   ending value of exactly -1e15, with 12 equally likely inflows, is refused with `overflow`.

### What's called proved
Each rule under README.md's "What's proved" has claims that bear it out. But it didn't say plainly that
no claim promises a good dam a plan: code that always failed with `overflow` would meet them all. Its
rule on pools could also be read as letting sales take the lake below the pool by the required flow,
which the claims rule out.

## 2027-01-08, a second review, of e424289
**No bug found.**

### What I tried
I looked where the review above didn't, again through C callers of the released library.
- **Pools and conditions together at full size, with numbers that round.** Four dams had 52 weeks,
  2,000 units, 3 conditions, rejected releases and some negative prices. By a long double solver of my
  own, all 8.7 million releases were best, and values were within 1e-9. For each dam, 100,000 drawn
  years earned the plan's value to within a standard error, and 100,000 years of arbitrary inflows and
  conditions, end to end, kept the rules on water and pools. Scaling the money and the weights, and
  reordering the scenarios, changed no release.
- **Older builds.** One caller got the same questions, releases and values, and the same storages in
  replays, from a7405f0 (before conditions), cc3394a (before pools) and this build. Planning is about
  as fast. Replays are as fast as before pools, but took up to 1.7 times as long as before conditions:
  0.16 seconds against 0.09, for 20,000 years.
- **Hosts:** a dam in read-only memory that's unmapped once it's planned, lists whose `capacity` is
  filled in, junk in a rejection's `value`, rounding upward, float traps, flush to zero, a thread with
  80 KB of stack, and planning again after a `longjmp` out of `earn`. All gave the same plan. Each of
  the 29 messages puts its numbers in the right places.
- **A flat price,** and **spells.c on records that have gaps or run dry,** which gave 1 and 2 below.

### For the owner to decide
None of these breaks a rule in README.md or NOTES.md, but each could hurt a planner.
1. **At a flat price, rounding breaks the ties, so the unit of money changes the shortages.** Take
   planner.c's dam and record, with nothing rejected, and plan it once. A unit earns P in every week, a
   shortage costs 10 × P, and an ending value is P × storage. Replay the 40 years end to end from 170.
   With P = 55, 15 years go short, by 787 units in all. With P = 55,000, 8 do, by 486. Exact arithmetic,
   with the smaller release winning ties, gives 9 and 533 for any P. All three plans have the same
   expected value in units of P, so nothing warns of it. For a small case, take a lake of 10, two weeks
   with a price of 1 and a release limit of 20, no inflow in week 0, and 0, 1 or 2 equally likely in
   week 1. Week 0 releases 1 at storage 3, and 0 at every other. NOTES.md judges ties "once rounded".
   Should releases whose worths differ only by rounding count as tied, or should planners be warned?
2. **The worked example can mislabel a planner's own record, with no warning.**
   - On a river that runs dry, where each inflow x becomes 2 × max(x - 10, 0), 1,154 trial weeks follow
     13 weeks with no inflow at all. It calls 1,064 of them normal, and only 90 dry.
   - A gap of -9999 is refused in the fitting and trial years, but counts as an inflow in the base
     years. With years 1 to 5 missing, the dry trial weeks fall from 2,005 to 1,172, and with 1 to 11
     missing, to 0. The trial's results hardly moved, though.
3. **A week that can't happen can stop the planning.** Take one week, with a capacity, a pool and a
   release limit of 4, a certain inflow of 4, and a model that rejects only a release of 0 from a full
   lake. Releasing 4 would keep the pool, but planning fails with `no_release_keeps_pool`, since with
   no inflow nothing would. The ticket asks for that, but it means that a flood rule of this kind
   can't go with a pool at the capacity. A pool of 3 gets a plan.
