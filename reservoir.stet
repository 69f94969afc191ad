// Chooses a reservoir's weekly releases, by stochastic dynamic programming over whole storage
// units.

import ./water

pub type Units = water.Units
