// Asks the caller what releases earn, and keeps those that it accepts.

import ./conditions { ConditionalWeek }
import ./optimal
import ./problem { Problem }
import ./water { Units }

// A release for the caller to value.
pub data Proposal {
  // Counted from 0.
  week: Size,
  // What's in the reservoir at the start of the week, which gives the water level.
  storage: Units,
  release: Units,
}

// A release that the caller accepted, and what it said that the release earns.
pub data Offer { release: Units, earnings: F64 } where earnings.is_finite()

// Every question goes through here, since a claim can name this function's calls but not `earn`'s.
fn ask(week: Size, storage: Units, release: Units, earn: fn(Proposal) -> F64?) -> F64? {
  claim identical(result, earn(Proposal { week, storage, release }))

  earn(Proposal { week, storage, release })
}

// Whether the caller was asked about this release in this week at this storage, and gave it these
// earnings.
pub spec fn was_accepted(week: Int, storage: Int, offer: Offer) -> Bool {
  any ask(asked_week, asked_storage, release, _) returned answer {
    asked_week == week
      and asked_storage == storage
      and release == offer.release
      and identical(answer, some(offer.earnings))
  }
}

spec fn was_rejected(week: Int, storage: Int, release: Int) -> Bool {
  any ask(asked_week, asked_storage, asked_release, _) returned answer {
    asked_week == week and asked_storage == storage and asked_release == release and answer is none
  }
}

// Whether the caller's answers in this week really have this problem, in the place that it names.
pub spec fn answers_have(
  fault: Problem,
  number: Int,
  week: ConditionalWeek,
  capacity: Int,
) -> Bool {
  match fault {
    :bad_earnings(proposal) => proposal.week == number and had_bad_earnings(proposal)
    :no_release(state) => state.week == number
      and every release in 0..min(state.storage, week.max_release) + 1 {
        was_rejected(number, state.storage, release)
      }
    :no_release_keeps_pool(state) => state.week == number
      and optimal.rules_of(week, capacity) is some(rules)
      and had_release_within(number, state.storage)
      and every release in 0..min(state.storage, week.max_release) + 1 {
        was_rejected(number, state.storage, release)
          or not optimal.keeps_pool(rules, state.storage, release)
      }
    else => false
  }
}

// Whether the caller accepted some release that this storage could supply with no inflow.
spec fn had_release_within(week: Int, storage: Int) -> Bool {
  any ask(asked_week, asked_storage, release, _) returned answer {
    asked_week == week and asked_storage == storage and release <= storage and answer is not none
  }
}

spec fn had_bad_earnings(proposal: Proposal) -> Bool {
  any ask(week, storage, release, _) returned answer {
    proposal == Proposal { week, storage, release }
      and answer is some(earnings)
      and not earnings.is_finite()
  }
}

// Whether the caller was asked about each release up to `most`, and these are the ones it accepted.
pub spec fn are_the_accepted(offers: [Offer], week: Int, storage: Int, most: Int) -> Bool {
  (every offer in offers { offer.release <= most and was_accepted(week, storage, offer) })
    and every release in 0..most + 1 {
      offers.any(offer => offer.release == release) or was_rejected(week, storage, release)
    }
}

pub spec fn are_smallest_first(offers: [Offer]) -> Bool {
  every second in 0..offers.size {
    every first in 0..second { offers[first].release < offers[second].release }
  }
}

// Asks about each release from 0 to `most`, and returns the accepted ones, smallest first.
pub fn collect(week: Size, storage: Units, most: Units, earn: fn(Proposal) -> F64?) -> List<Offer>
    fails Problem {
  claim if succeeds { are_the_accepted(result, week, storage, most) }
  claim if succeeds { are_smallest_first(result) }
  claim if fails fault {
    fault is :bad_earnings(proposal) and proposal.week == week and had_bad_earnings(proposal)
  }

  claim every ask(asked_week, asked_storage, _, _) returned _ {
    asked_week == week and asked_storage == storage
  }

  var offers = List<Offer>()
  for release in 0..most + 1 {
    // Each earlier question was about a smaller release, so none is repeated.
    invariant every ask(asked_week, asked_storage, asked_release, _) returned _ {
      asked_week == week and asked_storage == storage and asked_release < release
    }

    earnings = ask(week, storage, release, earn) else continue
    if not earnings.is_finite() { fail :bad_earnings(Proposal { week, storage, release }) }
    offers.push(Offer { release, earnings })
  }

  offers
}
