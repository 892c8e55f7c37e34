import ./comparison { compare }
import ./shapes { is_near }
import ./sites { square_site }

const heading = Heading { title: "", subtitle: "", verdict: "", is_accepted: true }

test "a plan that fits shows its levels, its road and each start, and no breach" {
  site = square_site([])
  drawing = draw(site, compare(site, 3), heading)
  for words in [">floor 70 m<", ">80<", ">90<", "class='road'", ">108.0 m clear<"] {
    expect drawing.contains(words)
  }

  expect drawing.count("<circle class='start'") == 2 and not drawing.contains("class='breach'")
}

test "a breach is ringed where the neighbour's corner points at the rim" {
  // The road is steep, so that it ends well before this side of the pit.
  site = square_site([
    ("[-200, -200], [200, -200]", "[-200, -200], [10, -99], [200, -200]"),
    (`"one_in": 10`, `"one_in": 4`),
  ])

  found = compare(site, 1)
  place = found.chosen().fit.tightest.point
  expect is_near(place.x, 10.0, 0.1)

  at = View(area_to_show(site, found.pit), 1000.0).place(place)
  drawing = draw(site, found, heading)
  expect drawing.contains(circle("breach", at, 16.0).text())
  expect drawing.contains("<path class='breach' d='M")
}
