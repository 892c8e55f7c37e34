import ./shapes { polygon, square }

const base = Segment(Point(0.0, 0.0), Point(10.0, 0.0))

test "the distance to a segment is to its side, or else to its nearer end" {
  expect base.distance_to(Point(4.0, 3.0)) == 3.0
  expect base.distance_to(Point(13.0, 4.0)) == 5.0
  expect Segment(base.from, base.from).distance_to(Point(3.0, 4.0)) == 5.0
}

test "segments cross only if each passes through the other" {
  expect base.crossing(Segment(Point(5.0, -1.0), Point(5.0, 1.0))) == Point(5.0, 0.0)
  expect base.crossing(Segment(Point(5.0, 0.0), Point(5.0, 1.0))) is none
  expect base.crossing(Segment(Point(11.0, -1.0), Point(11.0, 1.0))) is none
  expect base.crossing(base) is none
}

test "the sign of an area says which way the corners run" {
  expect signed_area(square(5)) == 100.0
  expect signed_area(square(5).reversed()) == -100.0
}

test "an L doesn't enclose its notch" {
  outline = edges(polygon([(0, 0), (4, 0), (4, 2), (2, 2), (2, 4), (0, 4)]))
  expect encloses(outline, Point(1.0, 2.0))
  expect not encloses(outline, Point(3.0, 3.0))
  expect not encloses(outline, Point(-1.0, 2.0))
}

test "repeated corners are dropped" {
  expect distinct_corners(polygon([(0, 0), (4, 0), (4, 0), (0, 3), (0, 0)]))
    == polygon([(0, 0), (4, 0), (0, 3)])
}
