fn outflow(available: Int, release: Units, required_flow: Units, capacity: Units) -> Outflow {
  Rules { capacity, required_flow, minimum_pool: 0 }.route(available, release)
}

test outflow {
  // The release covers the river, and the rest is saved.
  9, 3, 2, 10  => Outflow { spill: 0, ending: 6, shortage: 0 }
  // The turbines take less than the river needs, so the difference is spilled.
  9, 1, 4, 10  => Outflow { spill: 3, ending: 5, shortage: 0 }
  // A flood overflows, and the overflow counts toward the river.
  20, 1, 4, 10 => Outflow { spill: 9, ending: 10, shortage: 0 }
  // There's just enough for the river, and then too little.
  4, 0, 4, 10  => Outflow { spill: 4, ending: 0, shortage: 0 }
  3, 1, 4, 10  => Outflow { spill: 2, ending: 0, shortage: 1 }
  0, 0, 4, 10  => Outflow { spill: 0, ending: 0, shortage: 4 }
  // A dam with no storage passes everything on.
  5, 2, 0, 0   => Outflow { spill: 3, ending: 0, shortage: 0 }
}

test "the largest amounts still balance" {
  most = 1 << 56
  expect outflow(2 * most, 0, most, 0) == Outflow { spill: 2 * most, ending: 0, shortage: 0 }
}
