// What every dam's description is made of, with conditions or without, and which numbers are good.

// One inflow that a week might bring.
pub data Inflow {
  units: Int,
  // How likely it is beside the week's other inflows. Weights needn't add up to 1.
  weight: F64,
}

// How far from 0 a value or an ending value may be. A double has 16 digits, so much beyond this,
// adding a release's earnings to a value would round them away.
pub const value_limit = 1e15

// The claims have the limit written out, so that a slip in `value_limit` can't change them too.
pub spec fn is_within_limit(value: F64) -> Bool { -1e15 <= value <= 1e15 }

// Whether a number that the caller gave is an amount of water.
pub spec fn is_amount(number: Int) -> Bool { 0 <= number <= 1 << 56 }

pub spec fn is_a_cost(cost: F64) -> Bool { cost.is_finite() and cost >= 0.0 }

pub spec fn gives_chances(inflows: [Inflow]) -> Bool {
  total = inflows.sum(inflow => inflow.weight)
  total.is_finite() and total > 0.0 and every inflow in inflows { inflow.weight >= 0.0 }
}

pub spec fn are_weights(weights: [F64]) -> Bool {
  weights.sum().is_finite() and weights.sum() > 0.0 and every weight in weights { weight >= 0.0 }
}
