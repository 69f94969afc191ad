// Chooses a reservoir's weekly releases, by stochastic dynamic programming over whole units.

import ./dam

pub type Dam = dam.Dam
