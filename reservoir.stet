// Chooses a reservoir's weekly releases, by stochastic dynamic programming over whole units.

must not panic

import ./plan
import ./replay

pub type Plan = plan.Plan
pub type Replay = replay.Replay
