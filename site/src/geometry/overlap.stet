// Makes sure that no ground is covered twice, which can happen even where no borders cross.
//
// A line sweeps from west to east. Going north along it, each edge has to enter a district, and the
// very next has to leave that same one.
import ./meaning { after, is_clear_of, lies_inside, winding }
import ./point { Point, max_coordinate, turn }
import ./ring { either_ray_will_do, passing_below, winding_below }

part overlap_proofs

// A district's rings.
pub type Region = List<List<Point>>

// No point is inside two regions. Nor is one inside two pieces of a region, or in a hole that's
// outside it, and outsides run counterclockwise.
pub spec fn cover_ground_once(regions: [[[Point]]]) -> Bool {
  every point: Point {
    every m, one in regions {
      goes_round_once(one, point) and every n, other in regions {
        m == n or not (lies_inside(point, one) and lies_inside(point, other))
      }
    }
  }
}

spec fn goes_round_once(region: [[Point]], point: Point) -> Bool {
  is_clear = every points in region { is_clear_of(point, points) }
  if is_clear { 0 <= region.sum(points => winding(point, points)) <= 1 }
}

// An edge of a region, which is to its north if `enters` is true.
type Span { west: Point, east: Point, region: Size, enters: Bool } where west.x < east.x

pub fn has_overlap(regions: [Region]) -> Bool {
  claim result or cover_ground_once(regions)

  var spans = spans_of(regions)
  spec unsorted = spans
  spans.sort_by(span => span.west.x)
  if not sweep(spans) { return true }

  prove every probe: Probe { depth(spans, probe) == depth(unsorted, probe) }
  proof shallow_means_once(regions, spans)
  false
}

fn spans_of(regions: [Region]) -> List<Span> {
  claim every probe: Probe {
    depth(result, probe) == depth_in(regions, regions.size, probe)
  }

  var spans = List<Span>()
  for region, rings in regions {
    for number, points in rings {
      invariant every probe: Probe {
        depth(spans, probe)
          == depth_in(regions, region, probe) + cover(rings[..number], region, probe)
      }

      spans.append(spans_round(points, region))
    }
  }

  spans
}

fn spans_round(points: [Point], region: Size) -> List<Span> {
  claim every probe: Probe {
    depth(result, probe)
      == if probe.counts(region) { winding_below(probe.point, points) } else { 0 }
  }

  var spans = List<Span>()
  for at, from in points {
    invariant every probe: Probe {
      depth(spans, probe)
        == if probe.counts(region) {
          range_list(0, at).sum(i => passing_below(probe.point, points[i], after(points, i)))
        } else {
          0
        }
    }

    to = points[if at + 1 == points.size { 0 } else { at + 1 }]
    if from.x < to.x {
      spans.push(Span { west: from, east: to, region, enters: true })
    }

    if to.x < from.x {
      spans.push(Span { west: to, east: from, region, enters: false })
    }
  }

  spans
}

// Returns false as soon as the spans on the line aren't properly stacked.
fn sweep(from_west: [Span]) -> Bool {
  proved require every j in 0..from_west.size {
    every i in 0..j { from_west[i].west.x <= from_west[j].west.x }
  }

  claim if result {
    every probe: Probe { 0 <= depth(from_west, probe) <= 1 }
  }

  var stack = List<Span>(), reached: Size = 0, x = 0
  while x <= max_coordinate {
    invariant has_reached(x, stack, from_west, reached)
    invariant every probe: Probe { probe.point.x >= x or 0 <= depth(from_west, probe) <= 1 }

    stack.retain(span => span.east.x > x)
    while reached < from_west.size and from_west[reached].west.x <= x {
      invariant has_reached(x, stack, from_west, reached)
      invariant every span in stack { x < span.east.x }

      span = from_west[reached]
      stack.insert(stack.partition_point(other => other.comes_before(span)), span)
      reached += 1
    }

    if not is_stacked(stack) { return false }
    next = first_end(stack, from_west.get(reached)?.west.x else max_coordinate + 1)
    prove every probe: Probe {
      if x <= probe.point.x < next { 0 <= depth(from_west, probe) <= 1 }
    } by {
      a_stack_is_shallow(stack, stack.size, probe)
      later_spans_are_idle(from_west, reached, probe)
    }

    x = next
  }

  true
}

// Where the first of the spans ends, or the limit if that comes sooner.
fn first_end(spans: [Span], limit: Int) -> Int {
  claim result <= limit and every span in spans { result <= span.east.x }
  claim result == limit or any span in spans { result == span.east.x }

  var x = limit
  for span in spans { x = min(x, span.east.x) }
  x
}

// Along a shared border, one district is left before the next is entered.
fn Span.comes_before(self, other: Span) -> Bool {
  @lies_under(other) and not (@enters and other.lies_under(self))
}

// Whether it's nowhere north of the other, as far as they both go.
fn Span.lies_under(self, other: Span) -> Bool {
  if max(@west.y, @east.y) <= min(other.west.y, other.east.y) { return true }
  starts_under = if @west.x >= other.west.x {
    turn(other.west, other.east, @west) <= 0
  } else {
    turn(@west, @east, other.west) >= 0
  }

  starts_under
    and if @east.x <= other.east.x {
      turn(other.west, other.east, @east) <= 0
    } else {
      turn(@west, @east, other.east) >= 0
    }
}

fn Span.may_precede(self, above: Span) -> Bool {
  @enters != above.enters and (above.enters or @region == above.region) and @lies_under(above)
}

fn is_stacked(stack: [Span]) -> Bool {
  claim if result { is_in_order(stack) }

  for at in 1..stack.size {
    if not stack[at - 1].may_precede(stack[at]) { return false }
  }

  stack.is_empty() or stack[0].enters
}
