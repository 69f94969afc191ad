// The lemmas behind choice.stet's claims. None of this runs.

part of choice

// Take an offer that leaves the same water as the first tied one, and earns at least as much. It's
// tied too, and no earlier offer earns more for that water. The first `count` offers are allowed.
proof fn earnings_settle_the_tie(
  judge: optimal.Situation,
  offers: [Offer],
  count: Int,
  places: Places,
  chosen: Offer,
) {
  spec best = offers[places.best]
  spec tied = offers[places.tied]
  spec left = judge.left_by(chosen)

  require 0 <= count <= offers.size
  require every at, offer in offers { judge.has_water_for(offer) == (at < count) }
  require are_best_and_tied(places, offers[..count], judge)
  require judge.left_by(tied) == left, tied.earnings <= chosen.earnings

  claim identical(judge.margin(offers), judge.margin(offers[..count]))
  claim not judge.loss(chosen, best) > judge.margin(offers)
  claim every at in 0..places.tied {
    judge.left_by(offers[at]) != left or offers[at].earnings <= tied.earnings
  }

  kept = judge.later.get(left) else 0.0
  prove identical(judge.most_earned(offers), judge.most_earned(offers[..count]))
  earning_more_stays_tied(
    chosen.earnings,
    tied.earnings,
    kept,
    judge.worth_of(best),
    judge.margin(offers),
  )
  prove every at in 0..places.tied {
    judge.left_by(offers[at]) != left or offers[at].earnings <= tied.earnings
  } by {
    adding_keeps_order(offers[at].earnings, tied.earnings, kept)
  }
}

proof fn losses_keep_order(a: F64, b: F64, most: F64, margin: F64) {
  require margin.is_finite()

  claim if not a > b and most - b > margin { not most - a <= margin }
  claim if most - b <= margin { falls_short(a, b) or most - a <= margin }
}

proof fn earning_more_stays_tied(more: F64, less: F64, added: F64, most: F64, margin: F64) {
  require more.is_finite(), less.is_finite(), less <= more, margin >= 0.0
  require not most - (less + added) > margin

  claim not most - (more + added) > margin
}

proof fn adding_keeps_order(a: F64, b: F64, added: F64) {
  require a.is_finite(), b.is_finite()

  claim (a + added).is_nan() == (b + added).is_nan()
  claim if a > b { not b + added > a + added } else { not a + added > b + added }
}
