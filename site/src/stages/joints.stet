// How districts that fit are joined, in a form that can be compared before and after snapping.
import ../geometry/point { Point }
import ../map/border { Border, all_sides }
import ./fit { Fit }
import ./mesh { Mesh }

// Two districts, the lower number first, and a point that they both have.
pub data Touch { one: Size, other: Size, point: Point }

pub data Joints {
  // Where the border between two districts ends, or they meet at a corner.
  junctions: Set<Touch> = Set(),
  // Each two that share a border, and a point on it.
  neighbors: Map<(Size, Size), Point> = Map(),
}

// An edge that leaves a point, and a district that has it.
type Arm { district: Size, toward: Point }

pub fn Joints.as_pasted(mesh: Mesh, fit: Fit) -> Joints {
  var stars = Map<Point, List<Arm>>()

  // A border may be a loop with no junction, so each outline's first point is looked at too.
  var is_telling = mesh.nodes.map(node => {
    node.districts.size > 2 or (node.districts.size == 2 and not node.is_inland())
  })

  for course in mesh.courses { is_telling[course.nodes[0]] = true }
  for course in mesh.courses {
    for at, node in course.nodes {
      for (from, to) in [(node, course.after(at)), (course.after(at), node)] {
        if from == to or not is_telling[from] { continue }
        arm = Arm { district: course.district, toward: mesh.point(to) }
        stars.get_or_insert(mesh.point(from), []).push(arm)
      }
    }
  }

  joints_at(stars, fit)
}

pub fn Joints.of(borders: [Border], fit: Fit) -> Joints {
  var stars = Map<Point, List<Arm>>()
  for side in all_sides(borders) {
    for owner in [side.owner(borders), side.opposite().owner(borders)] {
      arm = Arm { district: owner else continue, toward: side.point(borders, 1) }
      stars.get_or_insert(side.start(borders), []).push(arm)
    }
  }

  joints_at(stars, fit)
}

fn joints_at(stars: Map<Point, List<Arm>>, fit: Fit) -> Joints {
  var joints = Joints {}
  for point, all_arms in stars {
    // An outline that runs along an edge twice, as a spike does, has canceled itself out.
    arms = all_arms.filter(arm => all_arms.count(it => it == arm) % 2 == 1)
    districts = Set.of(arms.map(arm => arm.district))
    for one in districts {
      for other in districts {
        if one >= other or not fit.joins(one, other) { continue }
        shared = arms.count(arm => arm.district == one and arms.has(Arm { ..arm, district: other }))
        if shared > 0 { joints.neighbors[(one, other)] = point }
        if shared != 2 { joints.junctions.add(Touch { one, other, point }) }
      }
    }
  }

  joints
}
