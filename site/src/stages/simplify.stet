// Works out once, for every point, the tolerance at which it can go.
//
// Points are removed one at a time, starting with the one that moves its border least. A removal
// that would do harm is refused, and is tried again when its surroundings change. Since the map is
// sound after every step, the slider can stop at any of them.
import ../geometry/point { Point, turn }
import ../geometry/point_index { PointIndex }
import ../geometry/ring { Bounds, area }
import ../geometry/ruler { Ruler }
import ../map/atlas { Atlas }

// However far the slider goes, a district keeps this share of its area.
pub const least_area_kept = 0.75

pub type Harm = crossing | shrinking

// A point that these tolerances would have removed, if that hadn't been refused.
pub data Hold { point: Point, harm: Harm, from: F64, until: F64 }

// `weights` has a list for each border. A point that never goes has an infinite weight.
pub data Ranking { weights: List<List<F64>>, holds: List<Hold> }

pub fn Ranking.holds_at(self, tolerance: F64) -> List<Hold> {
  @holds.filter(hold => hold.from <= tolerance < hold.until)
}

// A point of a border, linked to the nearest ones on each side that are still there.
type Node {
  point: Point,
  line: Size,
  before: Int,
  after: Int,
  weight: F64 = F64.infinity(),
  attempt: Int = 0,
  hold: Size? = none,
}

// A border's first and last nodes, and how many of its points are left.
type Line { first: Int, last: Int, count: Int, left: Size?, right: Size? }

// It's out of date if the node has had a later attempt.
type Removal { node: Int, attempt: Int, shift: F64, span: Int }

type Ranker {
  ruler: Ruler,
  nodes: List<Node>,
  lines: List<Line>,
  index: PointIndex,
  spare_area: List<F64>,
  straight_borders: Set<(Int, Int)> = Set(),
  waiting_for: Map<Int, List<Int>> = Map(),
  queue: Heap<Removal> = Heap(),
  holds: List<Hold> = [],
  tolerance: F64 = 0.0,
}

pub fn rank(atlas: Atlas, ruler: Ruler) -> Ranking {
  var ranker = Ranker(atlas, ruler)
  for line in 0..ranker.lines.size { ranker.note_if_straight(line) }
  for node in 0..ranker.nodes.size { ranker.propose(node) }
  while ranker.queue.pop(is_sooner) is some(removal) { ranker.attempt(removal) }

  weights =
    ranker.lines.map(line => ranker.nodes[line.first..line.last + 1].map(node => node.weight))
  Ranking { weights, holds: ranker.holds.filter(hold => hold.from < hold.until) }
}

// Along a straight line every shift is zero. Taking short spans first keeps that from being slow.
fn is_sooner(one: Removal, other: Removal) -> Bool {
  if one.shift == other.shift { one.span < other.span } else { one.shift < other.shift }
}

fn Ranker.new(atlas: Atlas, ruler: Ruler) -> Ranker {
  var nodes = List<Node>(), lines = List<Line>()
  for line, border in atlas.borders {
    (first, count) = (nodes.size, border.points.size)
    lines.push(Line {
      first,
      last: first + count - 1,
      count,
      left: border.left,
      right: border.right,
    })

    for at, point in border.points {
      nodes.push(Node { point, line, before: first + at - 1, after: first + at + 1 })
    }
  }

  spare_area = List.filled_by(atlas.districts.size, district => {
    atlas.outline(district).sum(points => area(points)) * (1.0 - least_area_kept)
  })

  index = PointIndex(nodes.map(node => node.point))
  Ranker { ruler, nodes, lines, index, spare_area }
}

// The shift is measured from all the points that the shortcut replaces, including those that have
// already gone, so that small shifts can't add up unnoticed.
fn Ranker.propose(edit self, node: Int) {
  (line, before, after) = (@nodes[node].line, @nodes[node].before, @nodes[node].after)
  if node == @lines[line].first or node == @lines[line].last or @nodes[node].is_gone() { return }

  var shift = 0.0
  for skipped in before + 1..after {
    shift = max(
      shift,
      @ruler.distance_to_segment(@nodes[skipped].point, @nodes[before].point, @nodes[after].point),
    )
  }

  if @nodes[node].hold.take() is some(hold) { @holds[hold].until = @tolerance }
  @nodes[node].attempt += 1
  @queue.push(
    Removal { node, attempt: @nodes[node].attempt, shift, span: after - before },
    is_sooner,
  )
}

fn Node.is_gone(self) -> Bool { @weight.is_finite() }

fn Ranker.attempt(edit self, removal: Removal) {
  node = removal.node
  if removal.attempt != @nodes[node].attempt { return }
  @tolerance = max(@tolerance, removal.shift)
  if @obstacle_to(node) is some(obstacle) {
    @waiting_for.get_or_insert(obstacle, []).push(node)
    @refuse(node, :crossing)
  } else if @would_flatten(node) or @would_shrink(node) {
    @refuse(node, :shrinking)
  } else {
    @remove(node)
  }
}

fn Ranker.corner(self, node: Int) -> (Point, Point, Point) {
  (@nodes[@nodes[node].before].point, @nodes[node].point, @nodes[@nodes[node].after].point)
}

// No border crosses the corner's two edges. So one that crossed the shortcut would have a point in
// the triangle that's cut off, and so would an island that the shortcut jumped over.
fn Ranker.obstacle_to(self, node: Int) -> Int? {
  (a, b, c) = @corner(node)
  if turn(a, b, c) == 0 { return none }
  for other in @index.within(Bounds.of([a, b, c])) {
    point = @nodes[other].point
    if @nodes[other].is_gone() or point == a or point == b or point == c { continue }
    (ab, bc, ca) = (turn(a, b, point), turn(b, c, point), turn(c, a, point))
    if min(ab, min(bc, ca)) >= 0 or max(ab, max(bc, ca)) <= 0 { return other }
  }

  none
}

// Whether the corner is all that's left of a ring, so that the shortcut is already a border.
fn Ranker.would_flatten(self, node: Int) -> Bool {
  line = @nodes[node].line
  ends = @ends_of(line)
  if ends.0 == ends.1 {
    @lines[line].count == 4
  } else {
    @lines[line].count == 3 and @straight_borders.has(ends)
  }
}

fn Ranker.ends_of(self, line: Size) -> (Int, Int) {
  (start, end) = (@nodes[@lines[line].first].point.id(), @nodes[@lines[line].last].point.id())
  (min(start, end), max(start, end))
}

fn Ranker.note_if_straight(edit self, line: Size) {
  if @lines[line].count == 2 { @straight_borders.add(@ends_of(line)) }
}

// The area that would pass from the district on the left to the one on the right.
fn Ranker.area_moved(self, node: Int) -> F64 {
  (a, b, c) = @corner(node)
  F64(turn(a, b, c)) / 2.0
}

fn Ranker.would_shrink(self, node: Int) -> Bool {
  line = @lines[@nodes[node].line]
  moved = @area_moved(node)
  loser = (if moved > 0.0 { line.left } else { line.right }) else return false
  moved.abs() > @spare_area[loser]
}

fn Ranker.refuse(edit self, node: Int, harm: Harm) {
  @nodes[node].hold = @holds.size
  @holds.push(Hold { point: @nodes[node].point, harm, from: @tolerance, until: F64.infinity() })
}

fn Ranker.remove(edit self, node: Int) {
  (line, before, after) = (@nodes[node].line, @nodes[node].before, @nodes[node].after)
  moved = @area_moved(node)
  if @lines[line].left is some(district) { @spare_area[district] -= moved }
  if @lines[line].right is some(district) { @spare_area[district] += moved }

  @nodes[node].weight = @tolerance
  @nodes[before].after = after
  @nodes[after].before = before
  @lines[line].count -= 1
  @note_if_straight(line)

  @propose(before)
  @propose(after)
  for waiting in @waiting_for.swap_remove(node) else [] { @propose(waiting) }
}
