// A map that keeps the rules. The stages only propose maps, and all that the page exports is read
// from an Atlas, which can't be made without passing the checks here.
import ../geometry/crossing { Segment, crossings, no_meeting_is_missed }
import ../geometry/meaning { meet, shoelace }
import ../geometry/overlap { Region, cover_ground_once, has_overlap }
import ../geometry/point { Point }
import ../geometry/ring { doubled_area }
import ./border {
  Border, Side, all_sides, has_unmarked_junction, meet_only_at_ends, path_along, walk,
}
import ./parts { Ring, assemble }

// The rings of each piece are together, with its outside first. `ring_counts` says how many each
// has.
pub data District { name: Text, rings: List<Ring>, ring_counts: List<Size> }

// `rings` has something for each of the district's rings, such as its points.
pub fn District.in_pieces<T: Copy + Equal>(self, rings: [T]) -> List<List<T>> {
  require @ring_counts.sum() == rings.size
  claim result.flat_map(it => it) == rings and result.map(it => it.size) == @ring_counts

  var pieces = List<List<T>>(), start = 0
  for at, count in @ring_counts {
    invariant start == @ring_counts[..at].sum()
      and start <= rings.size
      and pieces.flat_map(it => it) == rings[..start]

    pieces.push(rings[start..start + count])
    start += count
  }

  pieces
}

pub type Refusal =
  | borders_cross
  | vanishes(name: Text)
  | shrinks(name: Text)
  | comes_apart
  | loose_junction
  | overlaps

pub type Atlas {
  pub readonly borders: List<Border>,
  pub readonly districts: List<District>,
  // Twice the area of each district.
  grounds: List<i128>,
}
  claim nothing_crosses(@borders)
  claim meet_only_at_ends(@borders)
  claim @grounds.size == @districts.size and every at, district in @districts {
    has_ground(region_of(@borders, district))
      and @grounds[at] == ground_of(region_of(@borders, district))
  }
  claim cover_ground_once(regions_of(@borders, @districts))
  claim every district in @districts { district.ring_counts.sum() == district.rings.size }
  claim every number, district in @districts {
    every sides in district.rings { is_ring_of(@borders, sides, number) }
  }
  claim every number, line in @borders {
    is_walked(@districts, line.left, Side { border: number, is_reversed: false })
      and is_walked(@districts, line.right, Side { border: number, is_reversed: true })
  }

// No segment crosses or touches another but end to end, in the same border or a different one.
pub spec fn nothing_crosses(borders: [Border]) -> Bool {
  every m, one in borders {
    every n, other in borders {
      every i in 1..one.points.size {
        every j in 1..other.points.size {
          (m == n and i == j)
            or not meet(one.points[i - 1], one.points[i], other.points[j - 1], other.points[j])
        }
      }
    }
  }
}

pub spec fn region_of(borders: [Border], district: District) -> [[Point]] {
  district.rings.map(sides => path_along(borders, sides))
}

spec fn regions_of(borders: [Border], districts: [District]) -> [[[Point]]] {
  districts.map(district => region_of(borders, district))
}

fn walk_district(borders: [Border], district: District) -> Region {
  claim result == region_of(borders, district)

  district.rings.map(sides => walk(borders, sides))
}

// Twice the area, less that of the holes.
pub spec fn ground_of(region: [[Point]]) -> Int { region.sum(points => shoelace(points)) }

spec fn has_ground(region: [[Point]]) -> Bool {
  ground_of(region) > 0 and every points in region { shoelace(points) != 0 }
}

// Returns none if the region or one of its rings has no area.
fn measure(region: Region) -> i128? {
  claim if result is some(ground) {
    has_ground(region) and ground == ground_of(region)
  } else {
    not has_ground(region)
  }

  var total: i128 = 0
  for points in region {
    doubled = doubled_area(points)
    if doubled == 0 { return none }
    total += doubled
  }

  if total > 0 { total } else { none }
}

// Each side is the district's own, and starts where the one before it ends.
fn is_ring_of(borders: [Border], sides: [Side], district: Size) -> Bool {
  if not sides.all(side => side.border < borders.size and side.owner(borders) == district) {
    return false
  }

  for at, side in sides {
    next = sides[if at + 1 == sides.size { 0 } else { at + 1 }]
    if side.end(borders) != next.start(borders) { return false }
  }

  true
}

fn is_walked(districts: [District], owner: Size?, side: Side) -> Bool {
  number = owner else return true
  number < districts.size and districts[number].rings.any(sides => sides.has(side))
}

// The borders refer to districts by their positions in `names`.
pub fn Atlas.new(take borders: List<Border>, names: [Text]) -> Atlas {
  claim if succeeds { result.borders == old borders and result.names() == names }

  var owned = List.filled(names.size, List<Side>())
  for side in all_sides(borders) {
    if side.owner(borders) is some(number) { owned[number].push(side) }
  }

  districts = List.filled_by(names.size, number => {
    found = assemble(borders, owned[number])
    District {
      name: names[number],
      rings: found.flat_map(rings => rings),
      ring_counts: found.map(rings => rings.size),
    }
  })

  checked(borders, districts)
}

fn checked(take borders: List<Border>, take districts: List<District>) -> Atlas {
  claim if succeeds {
    result.borders == old borders and result.districts == old districts
  }

  for number, district in districts {
    if district.ring_counts.sum() != district.rings.size { fail Refusal.comes_apart }
    if not district.rings.all(sides => is_ring_of(borders, sides, number)) {
      fail Refusal.comes_apart
    }
  }

  regions = districts.map(district => walk_district(borders, district))
  prove regions == regions_of(borders, districts)

  var grounds = List<i128>()
  for number, region in regions {
    invariant grounds.size == number and every at in 0..number {
      has_ground(regions[at]) and grounds[at] == ground_of(regions[at])
    }

    grounds.push(measure(region) else fail Refusal.vanishes(districts[number].name))
  }

  for number, line in borders {
    side = Side { border: number, is_reversed: false }
    if not is_walked(districts, line.left, side) { fail Refusal.comes_apart }
    if not is_walked(districts, line.right, side.opposite()) { fail Refusal.comes_apart }
  }

  if has_crossing(borders) { fail Refusal.borders_cross }
  if has_unmarked_junction(borders) { fail Refusal.loose_junction }
  if has_overlap(regions) { fail Refusal.overlaps }
  Atlas { borders, districts, grounds }
}

fn has_crossing(borders: [Border]) -> Bool {
  claim result or nothing_crosses(borders)

  segments = segments_of(borders)
  prove every one in segments {
    every other in segments {
      one == other or one.crosses(other) or not meet(one.from, one.to, other.from, other.to)
    }
  } by {
    no_meeting_is_missed(one.from, one.to, other.from, other.to)
  }

  not crossings(segments, 0).is_empty()
}

fn segments_of(borders: [Border]) -> List<Segment> {
  claim every line in 0..borders.size {
    every step in 1..borders[line].points.size { result.has(segment_at(borders, line, step)) }
  }

  var segments = List<Segment>()
  for line in 0..borders.size {
    for step in 1..borders[line].points.size { segments.push(segment_at(borders, line, step)) }
  }

  segments
}

fn segment_at(borders: [Border], line: Size, step: Size) -> Segment {
  Segment { from: borders[line].points[step - 1], to: borders[line].points[step], line, step }
}

pub fn Atlas.names(self) -> List<Text> { @districts.map(district => district.name) }

pub fn Atlas.area_of(self, district: Size) -> F64 { F64(@grounds[district]) / 2.0 }

// Whether one of the district's borders has this point. Its outline has just those points.
pub spec fn Atlas.passes(self, district: Size, point: Point) -> Bool {
  any line in @borders { line.bounds(district) and line.points.has(point) }
}

// The district has this point, and so have two others.
pub spec fn Atlas.is_junction_of(self, district: Size, point: Point) -> Bool {
  @passes(district, point) and any second: Size {
    any third: Size {
      (second != district and third != district and second != third)
        and (@passes(second, point) and @passes(third, point))
    }
  }
}

// A district's rings, as points.
pub fn Atlas.outline(self, district: Size) -> List<List<Point>> {
  require district < @districts.size

  // Both neighbors have every point of a border, and neither has a point that isn't on one of its
  // own.
  claim every line in @borders {
    if line.bounds(district) {
      every point in line.points {
        any points in result { points.has(point) }
      }
    }
  }

  claim every points in result {
    every point in points {
      any line in @borders { line.bounds(district) and line.points.has(point) }
    }
  }

  // So the atlas's own rules hold of these rings.
  claim result == region_of(@borders, @districts[district])

  @districts[district].rings.map(sides => walk_round(@borders, sides, district))
}

fn walk_round(borders: [Border], sides: [Side], district: Size) -> List<Point> {
  proved require is_ring_of(borders, sides, district)
  claim result == path_along(borders, sides)
  claim every side in sides {
    every point in borders[side.border].points { result.has(point) }
  }

  claim every point in result {
    any line in borders { line.bounds(district) and line.points.has(point) }
  }

  points = walk(borders, sides)

  // A side's end isn't walked, but it's the start of the next side.
  prove every at, side in sides { points.has(side.end(borders)) } by {
    prove points.has(sides[if at + 1 == sides.size { 0 } else { at + 1 }].point(borders, 0))
  }

  prove every side in sides {
    every at, point in borders[side.border].points { points.has(point) }
  } by {
    prove point == side.point(
      borders,
      if side.is_reversed { borders[side.border].points.size - 1 - at } else { at },
    )
  }

  points
}

// Simplifies each border once. Whatever the weights are, the rules hold or the result is refused.
pub fn Atlas.thinned(self, weights: [List<F64>], tolerance: F64) -> Atlas {
  claim if succeeds {
    result.districts == @districts and result.borders.size == @borders.size
  }

  claim if succeeds {
    every at, line in @borders { result.borders[at].is_thinned_from(line) }
  }

  claim if succeeds {
    every district: Size {
      every point: Point {
        if @is_junction_of(district, point) { result.passes(district, point) }
      }
    }
  }

  claim if succeeds {
    every one: Size {
      every other: Size {
        every point: Point {
          if result.passes(one, point) and @passes(other, point) { result.passes(other, point) }
        }
      }
    }
  }

  // Each district keeps three quarters of its area.
  claim if succeeds {
    every district in @districts {
      4 * ground_of(region_of(result.borders, district))
        >= 3 * ground_of(region_of(@borders, district))
    }
  }

  slim = checked(
    List.filled_by(@borders.size, at => @borders[at].thinned(weights[at], tolerance)),
    @districts,
  )

  for at, district in @districts {
    if 4 * slim.grounds[at] < 3 * @grounds[at] { fail Refusal.shrinks(district.name) }
  }

  slim
}
