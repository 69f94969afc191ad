// What the claims mean by the best release and by an expected value. None of this runs.
//
// It calls none of the code that it judges, so that one slip can't change both.

import ./offers { Offer }
import ./water { Units }

// What an offer earns now, plus the worth of what the turbines, the river and the spillway leave.
pub spec fn worth_of(offer: Offer, available: Int, required_flow: Int, later: [F64]) -> F64 {
  left = max(available - max(offer.release, required_flow), 0)
  offer.earnings + (later.get(min(left, later.size - 1)) else 0.0)
}

// Whether `chosen` is one of the offers, and there's water for it.
pub spec fn is_possible(chosen: Offer, accepted: [Offer], available: Int) -> Bool {
  chosen.release <= available and any offer in accepted { identical(offer, chosen) }
}

// No offer that there's water for is worth more than `chosen`.
pub spec fn is_unbeaten(
  chosen: Offer,
  accepted: [Offer],
  available: Int,
  required_flow: Int,
  later: [F64],
) -> Bool {
  every offer in accepted {
    offer.release > available
      or not (worth_of(offer, available, required_flow, later)
        > worth_of(chosen, available, required_flow, later))
  }
}

// No smaller release is worth as much as `chosen`.
pub spec fn beats_smaller(
  chosen: Offer,
  accepted: [Offer],
  available: Int,
  required_flow: Int,
  later: [F64],
) -> Bool {
  every offer in accepted {
    offer.release >= chosen.release
      or not (worth_of(offer, available, required_flow, later)
        >= worth_of(chosen, available, required_flow, later))
  }
}

// Whether the row has the best of the accepted offers for each inflow.
pub spec fn is_best_row(
  row: [Offer],
  accepted: [Offer],
  storage: Int,
  inflows: [Units],
  required_flow: Int,
  later: [F64],
) -> Bool {
  row.size == inflows.size and every column, chosen in row {
    is_possible(chosen, accepted, storage + inflows[column])
      and is_unbeaten(chosen, accepted, storage + inflows[column], required_flow, later)
      and beats_smaller(chosen, accepted, storage + inflows[column], required_flow, later)
  }
}
