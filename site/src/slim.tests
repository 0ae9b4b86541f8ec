// These run the whole pipeline on generated maps, and judge only the outlines that come out.
import random
import ./geometry/point { Coordinate }
import ./geometry/ring { is_inside }
import ./input/paste
import ./pipeline { Options, SnapStep, Traced }
import ./test_support/pastes { points_in }

// A patchwork of nine districts with ragged borders. Each has its own slightly wrong copy of them,
// and the middle one has a town close to its edge.
fn patchwork(seed: u64) -> Text {
  var dice = random.new(seed), text = ""
  wobble = List.filled_by(19 * 19, _ => (dice.float() * 9.0, dice.float() * 9.0))
  for district in 0..9 {
    text.add("D{district}:")
    var x = district % 3 * 6, y = district / 3 * 6
    for stride in 0..24 {
      (across, up) = wobble[y * 19 + x]
      text.add(
        " {F64(x * 10) + across + dice.float() / 100.0},{F64(y * 10) + up + dice.float() / 100.0}"
      )
      x += [1, 0, -1, 0][stride / 6]
      y += [0, 1, 0, -1][stride / 6]
    }

    text.add("\n")
  }

  text + "Town: 69.2,90 69.9,90 70,90.5 69.6,91 69.2,90.6"
}

fn points_of(rings: [List<Point>]) -> List<Point> { rings.flat_map(points => points) }

test "a ragged patchwork keeps every rule at any step" (seed: u64, step: Step) {
  set_time_limit(120s)
  traced = Traced.of(patchwork(seed), Options {})
  plan = traced.plan()
  slim = Slim.at(plan, traced.grid, step)
  before = List.filled_by(10, district => points_of(traced.atlas.outline(district)))
  after = slim.figures.map(figure => points_of(figure.rings))
  expect traced.atlas.borders.count(line => line.is_shared()) == 13
  expect points_by_step(plan, traced.grid)[step] == points_in(slim)

  var farthest = 0.0
  for district, figure in slim.figures {
    expect figure.area() >= 0.75 * traced.atlas.outline(district).sum(points => area(points))
    for point in before[district] {
      (had, have) = (before.count(it => it.has(point)), after.count(it => it.has(point)))
      expect have == had or (have == 0 and had < 3)
      farthest = max(farthest, distance_from(point, figure.rings))
    }
  }

  largest = slim.largest_change?.distance else 0.0
  expect farthest - 1e-6 <= largest <= pixels_at(step) * traced.grid.phone_pixel()
  expect slim.figures.filter(figure => figure.is_tiny).map(figure => figure.name) == ["Town"]
}

fn distance_from(point: Point, rings: [List<Point>]) -> F64 {
  distances = rings.flat_map(
    it => List.filled_by(
      it.size,
      at => Ruler {}.distance_to_segment(point, it[at], it[(at + 1) % it.size]),
    )
  )
  distances.min() else panic("a district has a ring")
}

// Rings that cross themselves and each other. On so few positions, they often touch and overlap
// too.
fn scribbles(seed: u64) -> Text {
  var dice = random.new(seed)
  size = [5, 12, 1000][dice.below(3)]
  lines = List.filled_by(3, district => {
    "D{district}: "
      + List.filled_by(3 + dice.below(6), _ => "{dice.below(size)},{dice.below(size)}").join(" ")
  })

  lines.join("\n")
}

test "scribbles are refused only if a district has no ground" (
  seed: u64,
  snap_step: SnapStep,
  step: Step,
  merges: Bool,
) {
  set_time_limit(120s)
  traced = Traced.of(scribbles(seed), Options { snap_step }) catch problem {
    expect problem.message.contains("would vanish")
    return
  }

  roster = traced.plan().roster
  plan = traced.plan(if merges { roster.merged(["D0", "D2"], "D0") } else { roster })
  slim = Slim.at(plan, traced.grid, step)
  expect slim.figures.size == if merges { 2 } else { 3 }
  for figure in slim.figures {
    expect slim.figures.count(other => is_inside(figure.label.point, other.rings)) == 1
  }
}

test "ground that was covered has one owner, who is among those that covered it" (seed: u64) {
  set_time_limit(120s)
  traced = Traced.of(scribbles(seed), Options { snap_step: 0 }) catch _ { return }
  expect traced.upsets.is_empty()
  given = paste.read(scribbles(seed)).shapes.map(shape => traced.grid.rings_of(shape))
  var dice = random.new(seed)
  for _ in 0..30 {
    spot = Point {
      x: Coordinate(dice.below(traced.grid.width)),
      y: Coordinate(dice.below(traced.grid.height)),
    }

    // Cuts are rounded to the grid, which moves an edge by a cell or so.
    if given.any(rings => distance_from(spot, rings) < 3.0) { continue }
    owners = [0, 1, 2].filter(district => is_inside(spot, traced.atlas.outline(district)))
    expect owners.size == min(given.count(rings => is_inside(spot, rings)), 1)
    expect owners.all(district => is_inside(spot, given[district]))
  }
}

test "a district that's only a point or a line is refused by name" {
  text = each("B: 1,1 1,1 1,1", "B: 0,0 0,5 0,9", "A: 0,0 9,0 0,9\nB: 1,1 2,2 3,3")
  expect Traced.of(text, Options {}) fails Problem {
    message: "B would vanish. It has no area, or other districts cover all of it.",
  }
}

test "a district a millionth of the map's width keeps its shape and gets a label" {
  text = "A: 0,0 1000000,0 1000000,1000000 0,1000000\nB: 5,5 6,5 6,6 5,6"
  traced = Traced.of(text, Options { snap_step: 10 })
  speck = Slim.at(traced.plan(), traced.grid, last_step).figures[1]
  expect speck.is_tiny and speck.point_count() == 4
  expect traced.grid.written(speck.label.point) == ("5.5", "5.5")
}

test "a border may move just as far as the slider says, even if the ranking would let it go on" {
  // This map is 360 units wide, so a unit is a pixel on a phone. Step 40 is one pixel.
  for bulge in ["0.999", "1.001"] {
    traced = Traced.of("A: 0,0 180,-{bulge} 360,0 360,360 0,360", Options { axes: :y_up })
    var plan = traced.plan()
    expect points_in(Slim.at(plan, traced.grid, 40)) == if bulge == "0.999" { 4 } else { 5 }

    plan.ranking.weights =
      plan.atlas.borders.map(line => line.points.map(it => if it.y == 0 { 0.0 } else { 1e9 }))
    if bulge == "0.999" {
      expect points_in(Slim.at(plan, traced.grid, 40)) == 4
    } else {
      expect Slim.at(plan, traced.grid, 40) fails Problem {
        message: "That would move a border farther than the slider allows.",
      }
    }
  }
}

test "a tall map is measured by a phone's height" {
  traced = Traced.of("A: 0,0 10,0 10,1120 0,1120", Options {})
  expect traced.grid.real_length(traced.grid.phone_pixel()).is_near(2.0, 1e-9)
}

test "what overlaps do to scribbles isn't blamed on snapping" {
  // In the first, two districts meet only because they overlap. In the second, a pinhole opens.
  (seed, snap_step) =
    each((u64(10_471_930_345_216_839_252), 1), (u64(1_393_645_422_882_860_356), 0))
  expect Traced.of(scribbles(seed), Options { snap_step: SnapStep(snap_step) }).upsets.is_empty()
}
