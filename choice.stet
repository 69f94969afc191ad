// Chooses the release for one entry of the table, among those that the caller accepted.

part proofs/choice

import ./offers { Offer, are_smallest_first }
import ./optimal
import ./water { Rules, Units }

// An entry's margin is the most that any allowed release earns, divided by this.
const margin_divisor = 1e9

// What decides one entry of the table, apart from the offers.
pub data Situation {
  // Starting storage plus inflow.
  available: Int,
  rules: Rules,
  // What ending the week with each storage is expected to be worth.
  later: [F64],
} where later.size == rules.capacity + 1

// The same situation, for the claims to judge a choice by.
pub spec fn Situation.as_spec(self) -> optimal.Situation {
  optimal.Situation { available: @available, rules: @rules, later: @later }
}

// The storage that the week ends with.
fn Situation.ending(self, offer: Offer) -> Units {
  require offer.release <= @available

  @rules.route(@available, offer.release).ending
}

// What an offer earns now, plus the worth of the water that it leaves. A shortage isn't counted,
// since no release changes this week's.
pub fn Situation.worth(self, offer: Offer) -> F64 {
  require offer.release <= @available

  claim identical(result, @as_spec().worth_of(offer))

  offer.earnings + @later[@ending(offer)]
}

// What's decided for one entry of the table.
pub data Choice {
  // No offer is worth more than this one. Values go by it, so that margins don't build up in them.
  best: Offer,
  // The offer that enters the table.
  chosen: Offer,
}

// Chooses the smallest release whose worth is within the margin of the best, so that rounding alone
// doesn't sell water. Returns none if there isn't enough for any offer once the pool is held back.
pub fn choose(offers: [Offer], situation: Situation) -> Choice? {
  proved require are_smallest_first(offers)
  spec judge = situation.as_spec()

  claim (result is none) == offers.all(offer => not judge.has_water_for(offer))
  claim if result is some(choice) { judge.is_best(choice.best, offers) }
  claim if result is some(choice) { judge.is_the_choice(choice.chosen, choice.best, offers) }

  largest = situation.rules.largest_release(situation.available)
  allowed = offers[..offers.partition_point(offer => offer.release <= largest)]
  if allowed.is_empty() { return none }

  places = find_best_and_tied(allowed, situation)
  chosen = highest_earner(allowed, places.tied, situation)
  proof earnings_settle_the_tie(judge, offers, allowed.size, places, chosen)
  Choice { best: allowed[places.best], chosen }
}

// The place of the offer that's worth most, and of the first that's within the margin of it.
data Places { best: Size, tied: Size }

spec fn are_best_and_tied(places: Places, allowed: [Offer], judge: optimal.Situation) -> Bool {
  if not places.tied <= places.best < allowed.size { return false }

  (best, tied) = (allowed[places.best], allowed[places.tied])
  margin = judge.margin(allowed)
  judge.is_best(best, allowed)
    and not judge.loss(tied, best) > margin
    and every at in 0..places.tied {
      not judge.loss(allowed[at], best) <= margin
        and falls_short(judge.worth_of(allowed[at]), judge.worth_of(tied))
    }
}

fn find_best_and_tied(allowed: [Offer], situation: Situation) -> Places {
  spec judge = situation.as_spec()
  spec worths = allowed.map(offer => judge.worth_of(offer))

  require not allowed.is_empty()
  proved require every offer in allowed { judge.has_water_for(offer) }

  claim are_best_and_tied(result, allowed, judge)

  // `runner_up` is the most that an offer before the best is worth.
  var best = 0, most = situation.worth(allowed[0])
  var runner_up = -F64.infinity(), earned = 0.0
  for at, offer in allowed {
    invariant 0 <= best <= at and best < allowed.size and identical(most, worths[best])
    invariant every seen in 0..at { not worths[seen] > most }
    invariant every seen in 0..best {
      not worths[seen] > runner_up and falls_short(worths[seen], most)
    }

    invariant identical(earned, judge.most_earned(allowed[..at]))

    total = situation.worth(offer)
    if total > most { (best, most, runner_up) = (at, total, most) }
    if offer.earnings > earned { earned = offer.earnings }
  }

  margin = earned / margin_divisor
  prove margin.is_finite() and margin >= 0.0 and not most - most > margin

  // Most entries have no tie, and this saves them a second pass.
  if most - runner_up > margin {
    prove every at in 0..best { not most - worths[at] <= margin } by {
      losses_keep_order(worths[at], runner_up, most, margin)
    }

    return Places { best, tied: best }
  }

  tied = allowed[..best].find_where(offer => most - situation.worth(offer) <= margin)
    else return Places { best, tied: best }

  prove every at in 0..tied { falls_short(worths[at], worths[tied]) } by {
    losses_keep_order(worths[at], worths[tied], most, margin)
  }

  Places { best, tied }
}

// This is `less < more`, but it lets `less` be NaN, which nothing here rules out.
spec fn falls_short(less: F64, more: F64) -> Bool { not more.is_nan() and not less >= more }

// Of the offers from `first` on that leave the same water as it does, returns the smallest that
// earns most. A huge later value can round away the earnings, so here they decide alone.
fn highest_earner(allowed: [Offer], first: Size, situation: Situation) -> Offer {
  require first < allowed.size
  proved require are_smallest_first(allowed),
    every offer in allowed { offer.release <= situation.available }
  spec judge = situation.as_spec()
  spec left = judge.left_by(allowed[first])

  claim any offer in allowed { identical(offer, result) }
  claim judge.left_by(result) == left
  claim every at in first..allowed.size {
    offer = allowed[at]
    if judge.left_by(offer) == left {
      offer.earnings <= result.earnings
        and (offer.release >= result.release or offer.earnings < result.earnings)
    } else {
      offer.release > result.release
    }
  }

  var chosen = allowed[first]
  kept = situation.ending(chosen)
  for at in first..allowed.size {
    invariant every next in at..allowed.size { allowed[next].release >= chosen.release }

    offer = allowed[at]
    if situation.ending(offer) != kept { break }
    if offer.earnings > chosen.earnings { chosen = offer }
  }

  chosen
}
