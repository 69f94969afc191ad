// Where one week's water goes. Planning and replaying both move water only through `route`.

import ./optimal

// An amount of water, in whole storage units of the caller's choosing. A flow is in units per week.
//
// An export takes each amount as an Int and checks it, since a Units that's out of range would
// abort a caller in C.
pub type Units = Size

pub fn is_in_range(amount: Int) -> Bool { Units.of(amount) is not none }

// What a week's water has to keep to, whatever a release earns.
pub data Rules { capacity: Units, required_flow: Units, minimum_pool: Units }

// What became of the water that a week had.
pub data Outflow {
  // What went down the river without passing through the turbines.
  spill: Int,
  // What was in the reservoir at the end of the week.
  ending: Units,
  // How far release and spill together fell short of the required flow.
  shortage: Units,
}

// Divides the available water, which is starting storage plus inflow, once a release is chosen.
pub fn Rules.route(self, available: Int, release: Units) -> Outflow {
  require release <= available
  spec river = release + result.spill

  // No water appears or vanishes.
  claim available == release + result.spill + result.ending
  claim result.spill >= 0 and result.ending <= @capacity

  // The river comes first.
  claim if available >= @required_flow { river >= @required_flow } else { result.ending == 0 }
  claim result.shortage == max(@required_flow - river, 0)

  // Nothing is spilled unless the river needs it or the reservoir is full.
  claim if result.spill > 0 { river <= @required_flow or result.ending == @capacity }

  owed = min(@required_flow, available)
  ending = min(available - max(release, owed), @capacity)
  Outflow { spill: available - release - ending, ending, shortage: @required_flow - owed }
}

// The most that the turbines may take of the available water. They may always carry the river's
// required flow, even from below the pool, since that water leaves anyway.
pub fn Rules.largest_release(self, available: Int) -> Int {
  claim every release: Units {
    (release <= result) == optimal.has_water(self, available, release)
  }

  if available <= @required_flow { return available }
  max(available - @minimum_pool, @required_flow)
}
