// The map at one position of the slider.
import ./geometry/meaning { lies_inside }
import ./geometry/overlap { cover_ground_once }
import ./geometry/point { Point }
import ./geometry/ring { area }
import ./geometry/ruler { Ruler }
import ./input/grid { Grid }
import ./map/atlas { Atlas, ground_of, region_of }
import ./pipeline { Plan, explain }
import ./problem { Problem }
import ./stages/label { Label, place_label }
import ./stages/simplify { Hold }

pub const last_step = 66
pub const usual_step = 34

pub type Step = Int where 0 <= it <= last_step

// How far a border may move, in pixels on a phone. It goes from a hundredth to about 20.
pub fn pixels_at(step: Step) -> F64 { 10.0.pow(F64(step - 40) / 20.0) }

// A district is tiny if, on a phone, it has no room for a dot of this many pixels across.
pub const tiny_pixels = 8.0

// A district as it's drawn and exported.
pub data Figure { name: Text, rings: List<List<Point>>, label: Label, is_tiny: Bool }

pub fn Figure.point_count(self) -> Int { @rings.sum(points => points.size) }
pub fn Figure.area(self) -> F64 { @rings.sum(points => area(points)) }

spec fn Figure.has(self, point: Point) -> Bool {
  any points in @rings { points.has(point) }
}

// A point that has gone, and how far it was from the segment that replaces it.
pub data Change { point: Point, from: Point, to: Point, distance: F64, border: Size }

pub type Slim {
  pub readonly atlas: Atlas,
  pub readonly grid: Grid,
  pub readonly figures: List<Figure>,
  pub readonly largest_change: Change?,
  pub readonly holds: List<Hold>,
}
  // The exports read both the atlas and the figures, which can't disagree.
  claim @figures.size == @atlas.districts.size and every at, district in @atlas.districts {
    @figures[at].name == district.name and @figures[at].rings == region_of(@atlas.borders, district)
  }

pub fn Slim.at(plan: Plan, grid: Grid, step: Step) -> Slim fails Problem {
  // Every district is there, drawn from a checked atlas, with its label inside it.
  claim if succeeds {
    result.figures.map(figure => figure.name) == plan.atlas.names()
  }

  claim if succeeds {
    every district, figure in result.figures {
      figure.rings == result.atlas.outline(district)
        and lies_inside(figure.label.point, figure.rings)
    }
  }

  // It's the planned map on the same grid, with every ring, and with only points left out.
  claim if succeeds {
    result.grid == grid
      and result.atlas.districts == plan.atlas.districts
      and result.atlas.borders.size == plan.atlas.borders.size
      and every at, line in plan.atlas.borders { result.atlas.borders[at].is_thinned_from(line) }
  }

  // Every district still passes through both ends of each border that it had.
  claim if succeeds {
    every line in plan.atlas.borders {
      every district, figure in result.figures {
        if line.bounds(district) { figure.has(line.start()) and figure.has(line.end()) }
      }
    }
  }

  // A point where three districts met is still on all three.
  claim if succeeds {
    every district, figure in result.figures {
      every point: Point {
        if plan.atlas.is_junction_of(district, point) { figure.has(point) }
      }
    }
  }

  // A point that one district keeps is kept by every other that had it.
  claim if succeeds {
    every figure in result.figures {
      every district, neighbor in result.figures {
        every point: Point {
          if figure.has(point) and plan.atlas.passes(district, point) { neighbor.has(point) }
        }
      }
    }
  }

  // No point is inside two districts.
  claim if succeeds {
    cover_ground_once(result.figures.map(figure => figure.rings))
  }

  // Each keeps three quarters of its area, and that's more than none.
  claim if succeeds {
    every at, district in plan.atlas.districts {
      4 * ground_of(result.figures[at].rings)
        >= 3 * ground_of(region_of(plan.atlas.borders, district))
        > 0
    }
  }

  // No border has moved farther than the slider says.
  claim if succeeds {
    stays_within(pixels_at(step) * grid.phone_pixel(), plan.atlas, result.atlas, grid.ruler())
  }

  tolerance = pixels_at(step) * grid.phone_pixel()
  thinned = plan.atlas.thinned(plan.ranking.weights, tolerance) catch refusal {
    fail explain(refusal)
  }

  Slim {
    figures: List.filled_by(thinned.districts.size, district => figure_of(thinned, district, grid)),
    largest_change: largest_change(plan.atlas, thinned, grid.ruler(), tolerance),
    holds: plan.ranking.holds_at(tolerance),
    atlas: thinned,
    grid,
  }
}

fn figure_of(thinned: Atlas, district: Size, grid: Grid) -> Figure {
  claim if succeeds {
    result.name == thinned.districts[district].name and result.rings == thinned.outline(district)
  }

  claim if succeeds { lies_inside(result.label.point, result.rings) }
  claim if succeeds {
    every point: Point { result.has(point) == thinned.passes(district, point) }
  }

  (name, rings) = (thinned.districts[district].name, thinned.outline(district))
  spot = place_label(rings, grid.ruler())
    else fail Problem { message: "{name} is too thin to hold a label." }
  Figure { name, rings, label: spot, is_tiny: 2.0 * spot.room < tiny_pixels * grid.phone_pixel() }
}

spec fn stays_within(limit: F64, full: Atlas, thinned: Atlas, ruler: Ruler) -> Bool {
  thinned.borders.size == full.borders.size and every border, line in full.borders {
    every point in line.points { is_near(point, thinned.borders[border].points, ruler, limit) }
  }
}

spec fn is_near(point: Point, line: [Point], ruler: Ruler, limit: F64) -> Bool {
  any next in 1..line.size {
    point.is_on(line[next - 1], line[next])
      or ruler.distance_to_segment(point, line[next - 1], line[next]) <= limit
  }
}

// Any change that's over the limit is refused.
fn largest_change(full: Atlas, thinned: Atlas, ruler: Ruler, limit: F64) -> Change? {
  proved require thinned.borders.size == full.borders.size
  claim if succeeds { stays_within(limit, full, thinned, ruler) }

  var largest: Change? = none
  for border, line in full.borders {
    kept = thinned.borders[border].points
    var next = 1
    for at, point in line.points {
      invariant every earlier in line.points[..at] { is_near(earlier, kept, ruler, limit) }

      (from, to) = (kept[next - 1], kept[next])
      if at > 0 and point == to { next += 1 }
      distance = ruler.distance_to_segment(point, from, to)
      if distance <= (largest?.distance else 0.0) and distance <= limit { continue }
      if point.is_on(from, to) { continue }
      if not (distance <= limit) {
        fail Problem { message: "That would move a border farther than the slider allows." }
      }

      largest = Change { point, from, to, distance, border }
    }
  }

  largest
}

// How many points the outlines have at each position of the slider.
pub fn points_by_step(plan: Plan, grid: Grid) -> List<Int> {
  tolerances = List.filled_by(last_step + 1, step => pixels_at(step) * grid.phone_pixel())
  var leaving = List.filled(last_step + 2, 0)
  for border, line in plan.atlas.borders {
    for weight in plan.ranking.weights[border][1..] {
      leaving[tolerances.partition_point(it => it < weight)] += if line.is_shared() { 2 } else { 1 }
    }
  }

  List.filled_by(last_step + 1, step => leaving[step + 1..].sum())
}
