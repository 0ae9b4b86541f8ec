// Checks that snapping kept the junctions, neighbors and pieces of the districts that fit.
//
// Three changes are meant, and aren't upsets. Junctions that face each other across a ragged seam
// become one, a district gives up ground where a smaller one was pasted on top of it, and a long,
// thin gap is closed.
import ../geometry/point { Point }
import ../geometry/ring { Bounds, area }
import ../geometry/ruler { Ruler }
import ../map/atlas { Atlas }
import ../map/border { all_sides, walk }
import ../map/parts { assemble }
import ./borders
import ./fit { Fit }
import ./joints { Joints, Touch }
import ./outline { Outline }
import ./slivers { Overlap }

pub type Kind = junction | neighbors | pieces

// `place` is one point, or a ring that has come or gone.
pub data Upset { kind: Kind, districts: List<Size>, place: List<Point> }

// The map as it was pasted, and how far it was allowed to snap.
pub data Baseline {
  outlines: List<Outline>,
  fit: Fit,
  joints: Joints,
  overlaps: List<Overlap>,
  slot_rims: Set<Point>,
  snap_distance: F64,
  ruler: Ruler,
}

pub fn Baseline.upsets_in(self, atlas: Atlas) -> List<Upset> {
  // Nothing is snapped at no distance, so any change is an overlap's doing.
  if @snap_distance == 0.0 { return [] }

  now = Joints.of(atlas.borders, @fit)
  at_points =
    missing_neighbors(@joints, now) + missing_neighbors(now, @joints) + @changed_junctions(now)
  found = at_points.filter(upset => not @slot_rims.has(upset.place[0])) + @changed_pieces(atlas)
  found.filter(upset => not @is_overlapped(upset.districts, upset.place))
}

// Two districts that overlap each other never fitted, wherever else they meet.
fn Baseline.is_overlapped(self, districts: [Size], place: [Point]) -> Bool {
  bounds = Bounds.of(place)
  @overlaps.any(overlap => {
    involved = districts.count(district => overlap.districts.has(district))
    involved == 2 or (involved == 1 and overlap.bounds.overlaps(bounds))
  })
}

fn missing_neighbors(expected: Joints, found: Joints) -> List<Upset> {
  var missing = List<Upset>()
  for (one, other), point in expected.neighbors {
    if found.neighbors.has((one, other)) { continue }
    missing.push(Upset { kind: :neighbors, districts: [one, other], place: [point] })
  }

  missing
}

// A point where districts that fit met as they were pasted, along a border or just at a corner.
pub data Junction { point: Point, districts: List<Size> = [], ends_a_border: Bool = false }

pub fn Baseline.junctions(self) -> List<Junction> {
  var found = Map<Point, Junction>()
  for touch in @joints.junctions {
    edit junction = found.get_or_insert(touch.point, Junction { point: touch.point })
    junction.districts.extend([touch.one, touch.other])
    if @joints.neighbors.has((touch.one, touch.other)) { junction.ends_a_border = true }
  }

  found.values()
}

// The end of a border never moves to a mere corner.
fn Baseline.may_move(self, from: Junction, to: Junction) -> Bool {
  0.0 < @ruler.distance(from.point, to.point) <= @snap_distance
    and (to.ends_a_border or not from.ends_a_border)
    and from.districts.any(one => to.districts.any(other => @fit.is_ragged(one, other)))
}

fn Baseline.changed_junctions(self, now: Joints) -> List<Upset> {
  pasted = @junctions()
  by_point = Map.of(pasted, junction => (junction.point, junction))
  var changed = List<Touch>()
  for touch in @joints.junctions {
    if now.junctions.has(touch) { continue }
    targets = pasted.filter(to => @may_move(by_point[touch.point], to))
    if not targets.any(to => now.junctions.has(Touch { ..touch, point: to.point })) {
      changed.push(touch)
    }
  }

  for touch in now.junctions {
    if @joints.junctions.has(touch) { continue }
    if by_point.get(touch.point) is some(to) {
      arrivals = pasted.filter(from => @may_move(from, to)).flat_map(from => from.districts)
      pair = [touch.one, touch.other]
      if pair.any(it => arrivals.has(it))
          and pair.all(it => arrivals.has(it) or to.districts.has(it)) {
        continue
      }
    }

    changed.push(touch)
  }

  changed.map(it => Upset { kind: :junction, districts: [it.one, it.other], place: [it.point] })
}

// A district's pieces and holes are judged by how many rings it has.
fn Baseline.changed_pieces(self, atlas: Atlas) -> List<Upset> {
  var found = List<Upset>()
  for district, outlines in @outlines.group_by(outline => outline.district) {
    if @fit.stake(district) is :nothing { continue }
    if atlas.districts[district].rings.size == outlines.size { continue }
    before = rings_alone(outlines).filter(it => not @is_overlapped([district], it))
    after = atlas.outline(district).filter(it => not @is_overlapped([district], it))
    for place in if before.size < after.size {
      surplus(after, before)
    } else {
      surplus(before, after)
    } {
      found.push(Upset { kind: :pieces, districts: [district], place })
    }
  }

  found
}

// One district's rings with no others near it. An outline that touches itself may make several.
fn rings_alone(outlines: [Outline]) -> List<List<Point>> {
  lines = borders.find(outlines, 0.0, Ruler {}).borders catch _ {
    return outlines.map(it => it.points)
  }

  own = all_sides(lines).filter(side => side.owner(lines) is not none)
  assemble(lines, own).flatten().map(sides => walk(lines, sides))
}

// The extra rings are taken to be the smallest that have no twin.
fn surplus(more: [List<Point>], fewer: [List<Point>]) -> List<List<Point>> {
  twins = Set.of(fewer.map(points => Bounds.of(points)))
  suspects = more.sorted_by(points => (twins.has(Bounds.of(points)), area(points).abs()))
  suspects[..more.size - fewer.size]
}
