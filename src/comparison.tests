import ./sites { square_site }

// With this gradient, the road climbs less than half way round the square. The wall alone reaches
// 80 m from the centre, and the road adds 12 m.
const short_road = (`"one_in": 10`, `"one_in": 4`)

test "the four corners of a square are as good as each other, in both directions" {
  found = compare(square_site([]), 4)
  expect found.trials.size == 8 and found.is_accepted()
  for trial in found.trials {
    expect (trial.volumes.total - found.chosen().volumes.total).abs() <= 1
  }
}

test "the road is kept off the side where there's no room for it" {
  site = square_site([short_road, ("[-200, -200], [200, -200]", "[-200, -101], [200, -101]")])
  found = compare(site, 4)
  expect not found.trials[0].fit.is_clear() and found.trials[0].fit.tightest.clearance == 9_000
  expect found.is_accepted() and found.chosen().fit.tightest.clearance == 21_000
  expect found.pit.rim().all(point => point.y >= -81.0)
}

test "if no start fits, the nearest miss is chosen and rejected" {
  site = square_site([short_road, ("[-200, -200], [200, -200]", "[-200, -99], [200, -99]")])
  found = compare(site, 4)
  expect not found.is_accepted() and found.chosen().fit.tightest.clearance == 19_000
  expect millimetres(found.chosen().fit.tightest.point.y) == -80_000
}
