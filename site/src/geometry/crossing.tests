type Small = Int where 0 <= it <= 4
type Ends = (Small, Small, Small, Small)

fn segment(ends: Ends, line: Size) -> Segment {
  Segment {
    from: Point { x: ends.0, y: ends.1 },
    to: Point { x: ends.2, y: ends.3 },
    line,
    step: 1,
  }
}

fn do_cross(one: Ends, other: Ends) -> Bool { segment(one, 0).crosses(segment(other, 1)) }

test "an X, a T, an overlap and a repeat all count as crossing" {
  expect do_cross((0, 0, 4, 4), (0, 4, 4, 0))
  expect do_cross((0, 0, 4, 0), (2, 0, 2, 3))
  expect do_cross((0, 0, 3, 3), (2, 2, 4, 4))
  expect do_cross((0, 0, 4, 0), (0, 0, 2, 0))
  expect do_cross((0, 0, 3, 1), (3, 1, 0, 0))
}

test "a corner, a continuation and a near miss don't" {
  expect not do_cross((0, 0, 4, 0), (4, 0, 0, 1))
  expect not do_cross((0, 0, 2, 2), (2, 2, 4, 4))
  expect not do_cross((0, 0, 4, 3), (3, 2, 4, 0))
}

test "the sweep finds as many crossings as trying every pair" (all_ends: List<Ends>) {
  segments = List.filled_by(all_ends.size, at => segment(all_ends[at], at))
  both_ways = segments.sum(one => segments.count(other => one.crosses(other)))
  expect crossings(segments, 1_000_000).size * 2 == both_ways
}
