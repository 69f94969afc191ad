fn offer(release: Units, earnings: F64) -> Offer { Offer { release, earnings } }

fn situation(available: Int, later: [F64], required_flow: Units = 0) -> Situation {
  rules = Rules { capacity: later.size - 1, required_flow, minimum_pool: 0 }
  Situation { available, rules, later }
}

test "earning now is weighed against the water that's left" {
  offers = [offer(0, 0.0), offer(1, 5.0), offer(2, 8.0)]
  expect choose(offers, situation(2, [0.0, 1.0, 2.0]))?.chosen == offers[2]
  expect choose(offers, situation(2, [0.0, 4.0, 8.0]))?.chosen == offers[1]
  expect choose(offers, situation(2, [0.0, 6.0, 12.0]))?.chosen == offers[0]
}

test "water that the river takes anyway goes through the turbines" {
  offers = [offer(0, 0.0), offer(1, 5.0), offer(2, 8.0)]
  expect choose(offers, situation(2, [0.0, 6.0, 12.0], required_flow: 1))?.chosen == offers[1]
}

test "a tie keeps the water" {
  expect choose([offer(0, 0.0), offer(1, 5.0)], situation(1, [0.0, 5.0]))?.chosen == offer(0, 0.0)
}

test "a loss is chosen if it's all that there's water for" {
  offers = [offer(1, -3.0), offer(2, 100.0)]
  expect choose(offers, situation(1, [0.0]))?.chosen == offers[0]
  expect choose(offers, situation(0, [0.0])) is none
}
