// The pasted outlines as one network, in which a point is a single node however many pass through
// it. An edge that only one outline runs along is a shore: it faces the sea, a gap or an overlap.
import ../geometry/point { Point }
import ../geometry/point_index { PointIndex }
import ../geometry/ring { Bounds, area, surrounds_midpoint }
import ../geometry/ruler { Ruler }
import ./outline { Outline }

// Two spots are across a gap from each other only if the walk along the edges is this many times
// as far. A notch is that narrow if its sides are within about 11 degrees.
const detour_round_gap = 10.0

pub data Node {
  point: Point,
  // How far it may snap.
  reach: F64,
  // The districts that were pasted with this point.
  owners: List<Size> = [],
  // Those, and any that have an edge passing through it.
  districts: List<Size> = [],
  // The nodes that are next to it, once for each outline that goes there.
  links: List<Size> = [],
  // The nearest shore of each other district that's within reach.
  facing: List<Sighting> = [],
  // It's inland, and its own shore is so close that whatever could reach it should snap to that.
  is_behind_shore: Bool = false,
}

// An outline as the nodes that it passes through.
pub data Course { district: Size, reach: F64, nodes: List<Size> }

pub data Shore { district: Size, from: Size, to: Size }
pub data Sighting { shore: Shore, distance: F64 }

pub data Mesh { ruler: Ruler, nodes: List<Node>, index: PointIndex, courses: List<Course> = [] }

pub fn Mesh.new(outlines: [Outline], snap_distance: F64, ruler: Ruler) -> Mesh {
  var nodes = List<Node>(), by_id = Map<Int, Size>(), pasted = List<Course>()
  for outline in outlines {
    var course = Course {
      district: outline.district,
      reach: outline.reach(snap_distance, ruler),
      nodes: [],
    }

    for point in outline.points {
      number = by_id.get_or_insert(point.id(), nodes.size)
      if number == nodes.size { nodes.push(Node { point, reach: course.reach }) }
      edit node = nodes[number]
      node.reach = min(node.reach, course.reach)
      if not node.owners.has(outline.district) { node.owners.push(outline.district) }
      course.nodes.push(number)
    }

    pasted.push(course)
  }

  index = PointIndex(nodes.map(node => node.point))
  var mesh = Mesh { ruler, nodes, index }
  courses = pasted.map(course => mesh.with_nodes_on_edges(course))
  for course in courses { mesh.link(course) }
  for course in courses {
    for shore in mesh.shores(course) { mesh.look_out_from(shore, course.reach) }
  }

  mesh.courses = courses
  mesh
}

pub fn Course.after(self, at: Size) -> Size { @nodes[(at + 1) % @nodes.size] }

pub fn Mesh.point(self, node: Size) -> Point { @nodes[node].point }

fn Mesh.with_nodes_on_edges(self, course: Course) -> Course {
  var nodes = List<Size>()
  for at, corner in course.nodes {
    (start, end) = (@point(corner), @point(course.after(at)))
    var between = @index.within(Bounds.between(start, end))
    between.retain(node => @point(node).is_between(start, end))
    between.sort_by(node => (@point(node).id() - start.id()).abs())
    nodes.push(corner)
    nodes.extend(between)
  }

  Course { district: course.district, reach: course.reach, nodes }
}

fn Mesh.link(edit self, course: Course) {
  for at, from in course.nodes {
    edit districts = @nodes[from].districts
    if not districts.has(course.district) { districts.push(course.district) }
    to = course.after(at)
    if from == to { continue }
    @nodes[from].links.push(to)
    @nodes[to].links.push(from)
  }
}

pub fn Node.has_shore_to(self, other: Size) -> Bool { @links.count(it => it == other) == 1 }

// Whether every edge that meets here is already shared.
pub fn Node.is_inland(self) -> Bool { not @links.any(other => @has_shore_to(other)) }

// A ring that runs counterclockwise has its district on its left, unless it's a hole.
pub fn Mesh.has_land_on_left(self, course: Course) -> Bool {
  (start, end) = (@point(course.nodes[0]), @point(course.after(0)))
  others = @courses.filter(it => it.district == course.district and it.nodes[0] != course.nodes[0])
  is_hole =
    others.count(it => surrounds_midpoint(it.nodes.map(node => @point(node)), start, end)) % 2 == 1
  (area(course.nodes.map(node => @point(node))) > 0.0) != is_hole
}

pub fn Mesh.shores(self, course: Course) -> List<Shore> {
  var found = List<Shore>()
  for at, from in course.nodes {
    to = course.after(at)
    if @nodes[from].has_shore_to(to) { found.push(Shore { district: course.district, from, to }) }
  }

  found
}

// An outline that overlaps this shore by its reach can reach as far again.
fn Mesh.look_out_from(edit self, shore: Shore, reach: F64) {
  (start, end) = (@point(shore.from), @point(shore.to))
  for number in @index.within(Bounds.between(start, end).grown(2.0 * reach, @ruler)) {
    distance = @ruler.distance_to_segment(@point(number), start, end)
    edit node = @nodes[number]
    if node.districts.has(shore.district) {
      if distance <= 2.0 * reach and node.is_inland() { node.is_behind_shore = true }
    } else if distance <= min(reach, node.reach) {
      sighting = Sighting { shore, distance }
      match node.facing.find_where(it => it.shore.district == shore.district) {
        some(at) => if distance < node.facing[at].distance { node.facing[at] = sighting }
        none => node.facing.push(sighting)
      }
    }
  }
}

pub fn Node.distance_to_shore(self) -> F64 {
  @facing.map(it => it.distance).min() else F64.infinity()
}

// The spot on the shore that's nearest to the node.
pub fn Mesh.landing(self, node: Size, shore: Shore) -> Point {
  (start, end) = (@point(shore.from), @point(shore.to))
  start.toward(end, @ruler.along(@point(node), start, end))
}

// Whether a short walk along the edges leads from the node to this shore. Then the two are near
// because one follows on from the other, and not because there's a thin gap between them.
pub fn Mesh.leads_to(self, node: Size, shore: Shore) -> Bool {
  goal = @landing(node, shore)
  limit = detour_round_gap * @ruler.distance(@point(node), goal)
  var seen = Set<Size>(), ahead = Heap.of([(0.0, node)], is_nearer)
  while ahead.pop(is_nearer) is some((walked, here)) {
    if seen.has(here) { continue }
    seen.add(here)
    is_there = here == shore.from or here == shore.to
    if is_there and walked + @ruler.distance(@point(here), goal) <= limit { return true }
    for next in @nodes[here].links {
      farther = walked + @ruler.distance(@point(here), @point(next))
      if farther <= limit { ahead.push((farther, next), is_nearer) }
    }
  }

  false
}

fn is_nearer(one: (F64, Size), other: (F64, Size)) -> Bool { one.0 < other.0 }
