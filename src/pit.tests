import ./drafts { Draft, surveyed }
import ./geometry { Segment }
import ./model
import ./shapes { is_near }
import ./sites { Sketch, from_first_corner, large_floor, site_with_ridge }
import ./units { metres }

fn Pit.level_at(self, x: F64, y: F64, site: Site) -> F64 {
  @levels_at([Point(x, y)], site.ground)[0]
}

fn Pit.west_edge(self) -> F64 {
  @rim().map(point => point.x).min_by(x => x) else panic("no rim")
}

test "a wall is a road's width further out only where the road climbs it" {
  site = Draft { one_in: 4 }.site()
  pit = from_first_corner(site)
  expect is_near(pit.west_edge(), -40.0 - 3.0 * 10.0 - 2.0 * 5.0, 0.001)
  expect is_near(pit.rim()[0].y, -40.0 - 3.0 * 10.0 - 2.0 * 5.0 - 12.0, 0.001)

  for (x, level) in [(0.0, 70.0), (-44.0, 74.0), (-53.0, 80.0), (-79.0, 99.0), (-90.0, 100.0)] {
    expect is_near(pit.level_at(x, 0.0, site), level)
  }
}

// The ground is an older pit with a floor at 100 m, and a cliff on its west side.
fn below_cliff(cliff_x: Int, ledge_width: F64 = 5) -> Site {
  cliff = surveyed(reach: 300, spacing: 5, (east, _) => if east < cliff_x { 200 } else { 100 })
  Draft { ..cliff, one_in: 4, ledge_width }.site()
}

test "a cliff that the pit doesn't reach is left alone" {
  site = below_cliff(-100)
  pit = from_first_corner(site)
  expect is_near(pit.west_edge(), -80.0, 0.001)
  expect pit.level_at(-110.0, 0.0, site) == 200.0
}

test "a cliff that's just a metre beyond the rim is left alone too" {
  narrow = below_cliff(-75, ledge_width: 2)
  expect is_near(from_first_corner(narrow).west_edge(), -74.0, 0.001)
}

test "a cliff that the pit undercuts is stepped back to its top, and out to each side" {
  site = below_cliff(-70)
  pit = from_first_corner(site)
  expect is_near(pit.west_edge(), -40.0 - 13.0 * 10.0 - 12.0 * 5.0, 0.001)

  // This is 100 m from a corner of the floor, on a rib that first comes out in the older pit.
  expect is_near(pit.level_at(-100.0, 120.0, site), 140.0, 0.01)
}

test "a ridge between two spokes is stepped back to its top" {
  site = site_with_ridge(121.5)
  (y, level) = each((269.9, 119.9), (273.0, 120.0), (276.0, 121.0), (277.0, 121.5))
  expect is_near(from_first_corner(site).level_at(25.0, y, site), level)
}

test "the rim takes in a road that ends between two spokes, with its outer edge in the air" {
  site = large_floor((east, north) => if north < -225 {
    0.0
  } else if east == -125 {
    82.5
  } else {
    100.0
  })

  pit = from_first_corner(site)
  end = pit.road.end()
  expect -127.7 < end.centre().x < -125.0
  expect geometry.encloses(geometry.edges(pit.rim()), end.outer.point() + Point(0.0, 0.001))
  expect_road_dug_out(pit)
}

test "on any site the whole road is dug out, and lies inside the rim" (sketch: Sketch) {
  site = sketch.site()
  expect_road_dug_out(sketch.pit_on(site))
}

fn expect_road_dug_out(pit: Pit) {
  for i, station in pit.road.stations {
    rib = pit.ribs[i % (pit.ribs.size - 1)]
    for lane in [0.01, 0.99] {
      point = Segment(station.inner.point(), station.outer.point()).at(lane)
      var distance = rib.spoke.distance_along(point)
      if rib.spoke.distance_to(point) >= 0.001 {
        // Only the road's end may be short of its spoke.
        before = pit.ribs[(i - 1) % (pit.ribs.size - 1)].spoke
        expect i == pit.road.stations.size - 1
        expect before.side_of(point) * rib.spoke.side_of(point) < 0.0
        along_side = before.outward.dot(rib.spoke.outward) > 1.0 - 1e-12
        if not along_side {
          distance = before.foot.distance_to(point) + rib.spoke.distance_along(before.foot)
        }
      }

      expect distance < rib.rim
      expect is_near(rib.level_at(distance), metres(station.level))
    }
  }
}

test "on any site no face is steeper, step higher or ledge narrower than its layer allows" (
  sketch: Sketch,
) {
  site = sketch.site()
  for rib in sketch.pit_on(site).ribs {
    for piece in rib.profile {
      along = piece.direction()
      expect along.x >= 0.0 and along.y >= 0.0
      for stratum in model.strata_between(sketch, piece.from.y, piece.to.y) {
        expect along.y.atan2(along.x).to_degrees() <= F64(stratum.slope) + 1e-6
        expect along.y <= F64(stratum.step_height)
      }
    }

    var ledge = model.next_ledge(sketch, model.floor_level)
    while ledge < site.ground.highest {
      flats = rib.profile.filter(piece => piece.from.y == ledge and piece.to.y == ledge)
      expect flats.sum(piece => piece.length()) >= model.width_of(sketch, ledge) - 1e-6
      ledge = model.next_ledge(sketch, ledge)
    }
  }
}

test "on any site the wall meets itself behind the start, and reaches the ground" (sketch: Sketch) {
  site = sketch.site()
  pit = sketch.pit_on(site)
  (first, last) = (pit.ribs[0], pit.ribs[pit.ribs.size - 1])
  expect is_near(first.rim, last.rim + site.wall.road_width, 0.001)
  for i in 0..20 {
    distance = last.rim * (F64(i) + 0.123) / 20.0
    expect is_near(first.level_at(distance + site.wall.road_width), last.level_at(distance))
  }

  for rib in pit.ribs {
    just_outside = rib.rim + 0.001
    expect rib.level_at(just_outside) >= site.ground.level_at(rib.spoke.at(just_outside)) - 0.001
  }
}

// If the ground were above the wall all round a point of the rim, the pit couldn't end there.
test "on any site the wall is out of the ground within 0.15 m, all along the rim" (sketch: Sketch) {
  site = sketch.site()
  pit = sketch.pit_on(site)

  // These spiral inward, since a crest may be out of the ground for only a few millimetres.
  around =
    List.filled_by(3000, i => Point(0.15 * (1.0 - F64(i) / 3000.0), 0.0).turned(F64(i) * 2.4))
  for stretch in geometry.edges(pit.rim()) {
    for point in [stretch.at(0.23), stretch.at(0.61)] {
      expect not around.all(by => model.is_above_wall(sketch, pit, point + by, site.ground))
    }
  }
}

test "on any site the rim bulges between two ribs only as far as the wall is dug" (sketch: Sketch) {
  site = sketch.site()
  pit = sketch.pit_on(site)
  straight = geometry.edges(pit.ribs.map(rib => rib.end()))
  for i, rib in pit.ribs {
    for corner in rib.corners_before {
      if straight[i - 1].distance_to(corner) < 0.001 or geometry.encloses(straight, corner) {
        continue
      }

      dug_to = model.reach(sketch, pit, i, site.ground.level_at(corner))
      expect rib.spoke.distance_along(corner) <= dug_to + 0.001
    }
  }
}

test "beside a narrow floor, the wall is the one on that side" {
  site = Draft { floor: [Point(-280, 0), Point(280, 0), Point(278, 0.5), Point(-279, 0.5)] }.site()
  pit = from_first_corner(site)
  for level in pit.levels_at(List.filled_by(200, i => Point(F64(i), 1.0)), site.ground) {
    expect is_near(level, 70.5)
  }
}

test "on any site, the land just outside the floor is at the model's level" (sketch: Sketch) {
  site = sketch.site()
  pit = sketch.pit_on(site)
  points = List.filled_by(pit.ribs.size - 1, i => {
    Segment(pit.ribs[i].spoke.at(0.3), pit.ribs[i + 1].spoke.at(0.3)).at(0.41)
  })

  for i, level in pit.levels_at(points, site.ground) {
    expect is_near(level, model.land_level(sketch, pit, points[i], site.ground))
  }
}

test "a sheer wall with no ledges has a level just past its top" {
  site = Draft { slope_degrees: 90, ledge_width: 0 }.site()
  rib = from_first_corner(site).ribs[0]
  expect rib.level_at(rib.rim + 0.001) == 110.0
}
