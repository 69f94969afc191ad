fn offer(release: Units, earnings: F64) -> Offer { Offer { release, earnings } }

test "only the releases that the caller accepts are offered" {
  offers = collect(3, 20, 4, proposal => {
    if proposal.release is 1 | 2 { return none }
    F64(proposal.week * 1000 + proposal.storage * 10 + proposal.release)
  })

  expect offers == [offer(0, 3200.0), offer(3, 3203.0), offer(4, 3204.0)]
}

test "earnings that aren't finite are an error, and not a rejection" {
  bad = each(F64.nan(), F64.infinity(), -F64.infinity())
  expect collect(3, 20, 4, proposal => if proposal.release == 2 {
    bad
  } else {
    1.0
  }) fails :bad_earnings(Proposal { week: 3, storage: 20, release: 2 })
}

test "earning now is weighed against the water that's left" {
  offers = [offer(0, 0.0), offer(1, 5.0), offer(2, 8.0)]
  expect choose(offers, 2, 0, 0, [0.0, 1.0, 2.0])?.chosen == offers[2]
  expect choose(offers, 2, 0, 0, [0.0, 4.0, 8.0])?.chosen == offers[1]
  expect choose(offers, 2, 0, 0, [0.0, 6.0, 12.0])?.chosen == offers[0]
}

test "water that the river takes anyway goes through the turbines" {
  offers = [offer(0, 0.0), offer(1, 5.0), offer(2, 8.0)]
  expect choose(offers, 2, 1, 0, [0.0, 6.0, 12.0])?.chosen == offers[1]
}

test "a tie keeps the water" {
  expect choose([offer(0, 0.0), offer(1, 5.0)], 1, 0, 0, [0.0, 5.0])?.chosen == offer(0, 0.0)
}

test "a loss is chosen if it's all that there's water for" {
  offers = [offer(1, -3.0), offer(2, 100.0)]
  expect choose(offers, 1, 0, 0, [0.0])?.chosen == offers[0]
  expect choose(offers, 0, 0, 0, [0.0]) is none
}
