fn offer(release: Units, earnings: F64) -> Offer { Offer { release, earnings } }

test "only the releases that the caller accepts are offered" {
  offers = collect(3, 20, 4, proposal => {
    if proposal.release is 1 | 2 { return none }
    F64(proposal.week * 1000 + proposal.storage * 10 + proposal.release)
  })

  expect offers == [offer(0, 3200.0), offer(3, 3203.0), offer(4, 3204.0)]
}

test "earnings that aren't finite are an error, and not a rejection" {
  bad = each(F64.nan(), F64.infinity(), -F64.infinity())
  expect collect(3, 20, 4, proposal => if proposal.release == 2 {
    bad
  } else {
    1.0
  }) fails :bad_earnings(Proposal { week: 3, storage: 20, release: 2 })
}
