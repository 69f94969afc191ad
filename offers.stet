// Asks the caller what releases earn, and picks the best of those that it accepts.

import ./conditions { ConditionalWeek }
import ./optimal { beats_smaller, has_water, is_unbeaten, left_by, wastes_nothing, worth_of }
import ./problem { Problem }
import ./water { Units }

// A release for the caller to value.
pub data Proposal {
  // Counted from 0.
  week: Size,
  // What's in the reservoir at the start of the week, which gives the water level.
  storage: Units,
  release: Units,
}

// A release that the caller accepted, and what it said that the release earns.
pub data Offer { release: Units, earnings: F64 } where earnings.is_finite()

// Every question goes through here, since a claim can name this function's calls but not `earn`'s.
fn ask(week: Size, storage: Units, release: Units, earn: fn(Proposal) -> F64?) -> F64? {
  claim identical(result, earn(Proposal { week, storage, release }))

  earn(Proposal { week, storage, release })
}

// Whether the caller was asked about this release in this week at this storage, and gave it these
// earnings.
pub spec fn was_accepted(week: Int, storage: Int, offer: Offer) -> Bool {
  any ask(asked_week, asked_storage, release, _) returned answer {
    asked_week == week
      and asked_storage == storage
      and release == offer.release
      and identical(answer, some(offer.earnings))
  }
}

spec fn was_rejected(week: Int, storage: Int, release: Int) -> Bool {
  any ask(asked_week, asked_storage, asked_release, _) returned answer {
    asked_week == week and asked_storage == storage and asked_release == release and answer is none
  }
}

// Whether the caller's answers in this week really have this problem, in the place that it names.
pub spec fn answers_have(fault: Problem, number: Int, week: ConditionalWeek) -> Bool {
  match fault {
    :bad_earnings(proposal) => proposal.week == number and had_bad_earnings(proposal)
    :no_release(state) => state.week == number
      and every release in 0..min(state.storage, week.max_release) + 1 {
        was_rejected(number, state.storage, release)
      }
    :no_release_keeps_pool(state) => state.week == number
      and had_release_within(number, state.storage)
      and every release in 0..min(state.storage, week.max_release) + 1 {
        was_rejected(number, state.storage, release)
          or not optimal.keeps_pool(release, state.storage, week.required_flow, week.minimum_pool)
      }
    else => false
  }
}

// Whether the caller accepted some release that this storage could supply with no inflow.
spec fn had_release_within(week: Int, storage: Int) -> Bool {
  any ask(asked_week, asked_storage, release, _) returned answer {
    asked_week == week and asked_storage == storage and release <= storage and answer is not none
  }
}

spec fn had_bad_earnings(proposal: Proposal) -> Bool {
  any ask(week, storage, release, _) returned answer {
    proposal == Proposal { week, storage, release }
      and answer is some(earnings)
      and not earnings.is_finite()
  }
}

// Whether the caller was asked about each release up to `most`, and these are the ones it accepted.
pub spec fn are_the_accepted(offers: [Offer], week: Int, storage: Int, most: Int) -> Bool {
  (every offer in offers { offer.release <= most and was_accepted(week, storage, offer) })
    and every release in 0..most + 1 {
      offers.any(offer => offer.release == release) or was_rejected(week, storage, release)
    }
}

pub spec fn are_smallest_first(offers: [Offer]) -> Bool {
  every second in 0..offers.size {
    every first in 0..second { offers[first].release < offers[second].release }
  }
}

// Asks about each release from 0 to `most`, and returns the accepted ones, smallest first.
pub fn collect(week: Size, storage: Units, most: Units, earn: fn(Proposal) -> F64?) -> List<Offer>
    fails Problem {
  claim if succeeds { are_the_accepted(result, week, storage, most) }
  claim if succeeds {
    are_smallest_first(result) and every offer in result { offer.earnings.is_finite() }
  }

  claim if fails fault {
    fault is :bad_earnings(proposal) and proposal.week == week and had_bad_earnings(proposal)
  }

  claim every ask(asked_week, asked_storage, _, _) returned _ {
    asked_week == week and asked_storage == storage
  }

  var offers = List<Offer>()
  for release in 0..most + 1 {
    invariant every ask(asked_week, asked_storage, asked_release, _) returned _ {
      asked_week == week and asked_storage == storage and asked_release < release
    }

    earnings = ask(week, storage, release, earn) else continue
    if not earnings.is_finite() { fail :bad_earnings(Proposal { week, storage, release }) }
    offers.push(Offer { release, earnings })
  }

  offers
}

// What an offer earns now, plus the worth of the water that it leaves. `later` has that worth for
// each storage up to the capacity. A shortage isn't counted, since no release changes this week's.
pub fn worth(offer: Offer, available: Int, required_flow: Units, later: [F64]) -> F64 {
  require offer.release <= available, not later.is_empty()

  claim identical(result, worth_of(offer, available, required_flow, later))

  offer.earnings
    + later[water.route(available, offer.release, required_flow, later.size - 1).ending]
}

// Returns the offer that's worth most, or none if there isn't enough water for any once the pool is
// held back. The earliest wins a tie, so water is only released for a gain.
pub fn best(
  offers: [Offer],
  available: Int,
  required_flow: Units,
  minimum_pool: Units,
  later: [F64],
) -> Offer? {
  require not later.is_empty()

  claim (result is none)
    == offers.all(offer => not has_water(offer.release, available, required_flow, minimum_pool))
  claim if result is some(chosen) {
    optimal.is_possible(chosen, offers, available, required_flow, minimum_pool)
  }

  // No offer that there's water for is worth more, and no smaller one is as good.
  claim if result is some(chosen) {
    is_unbeaten(chosen, offers, available, required_flow, minimum_pool, later)
  }

  claim if result is some(chosen) and are_smallest_first(offers) {
    beats_smaller(chosen, offers, available, required_flow, later)
  }

  // No water is sold for a gain that's within the margin.
  claim if result is some(chosen) and are_smallest_first(offers) {
    optimal.is_the_choice(chosen, chosen, offers, available, required_flow, minimum_pool, later)
  }

  // Water that leaves anyway earns all that it can.
  claim if result is some(chosen) {
    wastes_nothing(chosen, offers, available, required_flow, minimum_pool, later.size - 1)
  }

  largest = water.largest_release(available, required_flow, minimum_pool)
  var leader: Offer? = none, most = 0.0, kept = 0
  for at, offer in offers {
    invariant (leader is none) == offers[..at].all(seen => seen.release > largest)
    invariant if leader is some(chosen) {
      is_unbeaten(chosen, offers[..at], available, required_flow, minimum_pool, later)
        and wastes_nothing(
          chosen,
          offers[..at],
          available,
          required_flow,
          minimum_pool,
          later.size - 1,
        )
        and identical(most, worth_of(chosen, available, required_flow, later))
        and kept == left_by(chosen, available, required_flow, later.size - 1)
    }

    if offer.release > largest { continue }
    ending = water.route(available, offer.release, required_flow, later.size - 1).ending
    total = worth(offer, available, required_flow, later)
    prove every seen in offers[..at] {
      if left_by(seen, available, required_flow, later.size - 1) == ending {
        theirs = worth_of(seen, available, required_flow, later)
        theirs.is_nan() == total.is_nan()
          and if offer.earnings > seen.earnings { not theirs > total } else { not total > theirs }
      }
    } by {
      adding_keeps_order(offer.earnings, seen.earnings, later[ending])
    }

    is_better = match leader {
      none => true
      // A huge later value can round away the earnings, so for the same water they decide alone.
      some(rival) if ending == kept => offer.earnings > rival.earnings
      else => total > most
    }

    if is_better { (leader, most, kept) = (offer, total, ending) }
  }

  leader
}

proof fn adding_keeps_order(a: F64, b: F64, added: F64) {
  require a.is_finite(), b.is_finite()

  claim (a + added).is_nan() == (b + added).is_nan()
  claim if a > b { not b + added > a + added } else { not a + added > b + added }
}
