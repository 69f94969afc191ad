// Chooses the release for one entry of the table, among those that the caller accepted.

import ./offers { Offer, are_smallest_first }
import ./optimal {
  has_water, is_possible, is_the_choice, is_unbeaten, left_by, margin_of, worth_of,
}
import ./water { Units }

// An entry's margin is the most that any allowed release earns, divided by this.
const margin_divisor = 1e9

// What an offer earns now, plus the worth of the water that it leaves. `later` has that worth for
// each storage up to the capacity. A shortage isn't counted, since no release changes this week's.
pub fn worth(offer: Offer, available: Int, required_flow: Units, later: [F64]) -> F64 {
  require offer.release <= available, not later.is_empty()

  claim identical(result, worth_of(offer, available, required_flow, later))

  offer.earnings
    + later[water.route(available, offer.release, required_flow, later.size - 1).ending]
}

// What's decided for one entry of the table.
pub data Choice {
  // No offer is worth more than this one. Values go by it, so that margins don't build up in them.
  best: Offer,
  // The offer that enters the table.
  chosen: Offer,
}

// Chooses the smallest release whose worth is within the margin of the best, so that rounding alone
// doesn't sell water. Returns none if there isn't enough for any offer once the pool is held back.
pub fn choose(
  offers: [Offer],
  available: Int,
  required_flow: Units,
  minimum_pool: Units,
  later: [F64],
) -> Choice? {
  require not later.is_empty()
  proved require are_smallest_first(offers)

  claim (result is none)
    == offers.all(offer => not has_water(offer.release, available, required_flow, minimum_pool))
  claim if result is some(choice) {
    is_possible(choice.best, offers, available, required_flow, minimum_pool)
      and is_unbeaten(choice.best, offers, available, required_flow, minimum_pool, later)
  }

  claim if result is some(choice) {
    is_the_choice(choice.chosen, choice.best, offers, available, required_flow, minimum_pool, later)
  }

  largest = water.largest_release(available, required_flow, minimum_pool)
  allowed = offers[..offers.partition_point(offer => offer.release <= largest)]
  if allowed.is_empty() { return none }

  Places { best, tied } = find_best_and_tied(allowed, available, required_flow, later)
  chosen = highest_earner(allowed, tied, available, required_flow, later.size - 1)

  spec left = left_by(chosen, available, required_flow, later.size - 1)
  spec most = worth_of(allowed[best], available, required_flow, later)
  spec margin = margin_of(offers, available, required_flow, minimum_pool)
  proof only_the_allowed_count(offers, allowed.size, available, required_flow, minimum_pool)
  proof earning_more_stays_tied(chosen.earnings, allowed[tied].earnings, later[left], most, margin)
  prove every at in 0..tied {
    left_by(allowed[at], available, required_flow, later.size - 1) != left
      or allowed[at].earnings <= allowed[tied].earnings
  } by {
    adding_keeps_order(allowed[at].earnings, allowed[tied].earnings, later[left])
  }

  Choice { best: allowed[best], chosen }
}

// The place of the offer that's worth most, and of the first that's within the margin of it.
data Places { best: Size, tied: Size }

// The offers already keep to the pool, so the claims take that to be 0.
fn find_best_and_tied(
  allowed: [Offer],
  available: Int,
  required_flow: Units,
  later: [F64],
) -> Places {
  require not allowed.is_empty(), not later.is_empty()
  proved require every offer in allowed { offer.release <= available }
  spec worths = allowed.map(offer => worth_of(offer, available, required_flow, later))
  spec right_margin = margin_of(allowed, available, required_flow, 0)

  claim result.tied <= result.best < allowed.size
  claim is_unbeaten(allowed[result.best], allowed, available, required_flow, 0, later)
  claim not worths[result.best] - worths[result.tied] > right_margin
  claim every at in 0..result.tied {
    not worths[result.best] - worths[at] <= right_margin
      and falls_short(worths[at], worths[result.tied])
  }

  // `runner_up` is the most that an offer before the best is worth.
  var best = 0, most = worth(allowed[0], available, required_flow, later)
  var runner_up = -F64.infinity(), earned = 0.0
  for at, offer in allowed {
    invariant 0 <= best <= at and best < allowed.size and identical(most, worths[best])
    invariant every seen in 0..at { not worths[seen] > most }
    invariant every seen in 0..best {
      not worths[seen] > runner_up and falls_short(worths[seen], most)
    }

    invariant identical(earned, optimal.most_earned(allowed[..at], available, required_flow, 0))

    total = worth(offer, available, required_flow, later)
    if total > most { (best, most, runner_up) = (at, total, most) }
    if offer.earnings > earned { earned = offer.earnings }
  }

  margin = earned / margin_divisor
  prove margin.is_finite() and margin >= 0.0 and not most - most > margin

  // Most entries have no tie, and this saves them a second pass.
  if most - runner_up > margin {
    prove every at in 0..best { not most - worths[at] <= margin } by {
      losses_keep_order(worths[at], runner_up, most, margin)
    }

    return Places { best, tied: best }
  }

  tied = allowed[..best].find_where(offer => {
    most - worth(offer, available, required_flow, later) <= margin
  }) else return Places { best, tied: best }

  prove every at in 0..tied { falls_short(worths[at], worths[tied]) } by {
    losses_keep_order(worths[at], worths[tied], most, margin)
  }

  Places { best, tied }
}

// This is `less < more`, but it lets `less` be NaN, which nothing here rules out.
spec fn falls_short(less: F64, more: F64) -> Bool { not more.is_nan() and not less >= more }

// Of the offers from `first` on that leave the same water as it does, returns the smallest that
// earns most. A huge later value can round away the earnings, so here they decide alone.
fn highest_earner(
  allowed: [Offer],
  first: Size,
  available: Int,
  required_flow: Units,
  capacity: Units,
) -> Offer {
  require first < allowed.size
  proved require are_smallest_first(allowed), every offer in allowed { offer.release <= available }
  spec left = left_by(allowed[first], available, required_flow, capacity)

  claim any offer in allowed { identical(offer, result) }
  claim left_by(result, available, required_flow, capacity) == left
  claim every at in first..allowed.size {
    offer = allowed[at]
    if left_by(offer, available, required_flow, capacity) == left {
      offer.earnings <= result.earnings
        and (offer.release >= result.release or offer.earnings < result.earnings)
    } else {
      offer.release > result.release
    }
  }

  var chosen = allowed[first]
  kept = water.route(available, chosen.release, required_flow, capacity).ending
  for at in first..allowed.size {
    invariant every next in at..allowed.size { allowed[next].release >= chosen.release }

    offer = allowed[at]
    if water.route(available, offer.release, required_flow, capacity).ending != kept { break }
    if offer.earnings > chosen.earnings { chosen = offer }
  }

  chosen
}

// Once the offers that there's no water for are cut off, the pool has no bearing on the margin.
proof fn only_the_allowed_count(
  offers: [Offer],
  count: Int,
  available: Int,
  required_flow: Int,
  pool: Int,
) {
  require 0 <= count <= offers.size
  require every at, offer in offers {
    has_water(offer.release, available, required_flow, pool) == (at < count)
  }

  decreases offers.size

  claim identical(
    optimal.most_earned(offers, available, required_flow, pool),
    optimal.most_earned(offers[..count], available, required_flow, 0),
  )

  last = offers.size - 1
  if last >= 0 {
    only_the_allowed_count(offers[..last], min(count, last), available, required_flow, pool)
  }
}

proof fn losses_keep_order(a: F64, b: F64, most: F64, margin: F64) {
  require margin.is_finite()

  claim if not a > b and most - b > margin { not most - a <= margin }
  claim if most - b <= margin { falls_short(a, b) or most - a <= margin }
}

proof fn earning_more_stays_tied(more: F64, less: F64, added: F64, most: F64, margin: F64) {
  require more.is_finite(), less.is_finite(), less <= more, margin >= 0.0
  require not most - (less + added) > margin

  claim not most - (more + added) > margin
}

proof fn adding_keeps_order(a: F64, b: F64, added: F64) {
  require a.is_finite(), b.is_finite()

  claim (a + added).is_nan() == (b + added).is_nan()
  claim if a > b { not b + added > a + added } else { not a + added > b + added }
}
