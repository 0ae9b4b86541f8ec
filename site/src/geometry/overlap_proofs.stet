part of overlap

// Asks how many times a point is covered by two regions together, or by one if they're the same.
data Probe { point: Point, one: Size, other: Size }

spec fn Probe.counts(self, region: Int) -> Bool { region == @one or region == @other }

spec fn Span.is_below(self, point: Point) -> Bool {
  @west.x <= point.x < @east.x and turn(@west, @east, point) > 0
}

spec fn Span.weight(self, probe: Probe) -> Int {
  if not (probe.counts(@region) and @is_below(probe.point)) { return 0 }
  if @enters { 1 } else { -1 }
}

// The answer, as the spans below the point give it.
spec fn depth(spans: [Span], probe: Probe) -> Int { spans.sum(span => span.weight(probe)) }

spec fn cover(rings: [List<Point>], region: Int, probe: Probe) -> Int {
  if probe.counts(region) { rings.sum(points => winding_below(probe.point, points)) } else { 0 }
}

// The answer, as the first `count` regions give it.
spec fn depth_in(regions: [Region], count: Int, probe: Probe) -> Int {
  require count <= regions.size

  first = if probe.one < count { cover(regions[probe.one], probe.one, probe) } else { 0 }
  if probe.other == probe.one or probe.other >= count { return first }
  first + cover(regions[probe.other], probe.other, probe)
}

// From `x` on, the stack stands for all the spans that the line has reached.
spec fn has_reached(x: Int, stack: [Span], from_west: [Span], reached: Size) -> Bool {
  reached <= from_west.size
    and (every span in stack { span.west.x <= x })
    and (every at in reached..from_west.size { from_west[at].west.x >= x })
    and every probe: Probe {
      probe.point.x < x or depth(stack, probe) == depth(from_west[..reached], probe)
    }
}

spec fn is_in_order(stack: [Span]) -> Bool {
  (stack.is_empty() or stack[0].enters)
    and every at in 1..stack.size { stack[at - 1].may_precede(stack[at]) }
}

proof fn later_spans_are_idle(spans: [Span], reached: Int, probe: Probe) {
  require 0 <= reached <= spans.size
  require every at in reached..spans.size { spans[at].west.x > probe.point.x }
  claim depth(spans, probe) == depth(spans[..reached], probe)
}

// The spans below the point are the first few, and they cancel in pairs.
proof fn a_stack_is_shallow(stack: [Span], count: Int, probe: Probe) {
  require is_in_order(stack) and 0 <= count <= stack.size
  require every span in stack { span.west.x <= probe.point.x < span.east.x }
  claim 0 <= depth(stack[..count], probe) <= 1
  claim if count > 0 and stack[count - 1].is_below(probe.point) {
    depth(stack[..count], probe) == max(stack[count - 1].weight(probe), 0)
  }

  if count > 0 { a_stack_is_shallow(stack, count - 1, probe) }
  if count > 1 and stack[count - 1].is_below(probe.point) {
    under_is_below(stack[count - 2], stack[count - 1], probe.point)
  }
}

proof fn under_is_below(low: Span, high: Span, point: Point) {
  require low.lies_under(high) and high.is_below(point) and low.west.x <= point.x < low.east.x
  claim low.is_below(point)

  if max(low.west.y, low.east.y) <= min(high.west.y, high.east.y) {
    prove point.y > min(high.west.y, high.east.y)
  } else {
    start = if low.west.x >= high.west.x { low.west } else { high.west }
    end = if low.east.x <= high.east.x { low.east } else { high.east }
    gap_is_straight(low, high, start, end, point)

    // The gap isn't negative at either end of the stretch that both span, so it isn't in between.
    prove gap(low, high, start) >= 0 and gap(low, high, end) >= 0
    prove gap(low, high, point) >= 0
  }
}

// In proportion to how far `high` is above `low`, straight north or south of the point.
spec fn gap(low: Span, high: Span, point: Point) -> Int {
  (high.east.x - high.west.x) * turn(low.west, low.east, point)
    - (low.east.x - low.west.x) * turn(high.west, high.east, point)
}

proof fn gap_is_straight(low: Span, high: Span, start: Point, end: Point, point: Point) {
  claim (end.x - start.x) * gap(low, high, point)
    == (end.x - point.x) * gap(low, high, start) + (point.x - start.x) * gap(low, high, end)
}

proof fn shallow_means_once(regions: [Region], spans: [Span]) {
  require every probe: Probe {
    depth(spans, probe) == depth_in(regions, regions.size, probe)
  }

  require every probe: Probe { 0 <= depth(spans, probe) <= 1 }
  require regions.size <= 1 << 56
  claim cover_ground_once(regions)

  prove every point: Point {
    every one in regions {
      if every points in one { is_clear_of(point, points) } {
        one.sum(points => winding(point, points)) == one.sum(points => winding_below(point, points))
      }
    }
  } by {
    both_rays_agree(point, one)
  }

  prove every point: Point {
    every m, one in regions { 0 <= one.sum(points => winding_below(point, points)) <= 1 }
  } by {
    prove 0 <= depth(spans, Probe { point, one: m, other: m }) <= 1
  }

  prove every point: Point {
    every m, one in regions {
      every n, other in regions {
        m == n
          or one.sum(points => winding_below(point, points))
              + other.sum(points => winding_below(point, points))
            <= 1
      }
    }
  } by {
    prove depth(spans, Probe { point, one: m, other: n }) <= 1
  }
}

proof fn both_rays_agree(point: Point, rings: [List<Point>]) {
  require every points in rings { is_clear_of(point, points) }
  claim rings.sum(points => winding(point, points))
    == rings.sum(points => winding_below(point, points))

  prove every points in rings { winding(point, points) == winding_below(point, points) } by {
    either_ray_will_do(point, points)
  }
}
