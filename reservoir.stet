// Chooses a reservoir's weekly releases, by stochastic dynamic programming over whole units.

must only panic explicitly

import ./plan

pub type Plan = plan.Plan
