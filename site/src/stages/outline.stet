// The rings that the stages of snapping are given, and how far each may snap.
import ../geometry/point { Point }
import ../geometry/ring { Bounds, thickness }
import ../geometry/ruler { Ruler }

const share_of_thickness = 0.25

// One ring of one of a district's polygons. The district is known by its position in the paste.
pub data Outline { district: Size, polygon: Size = 0, points: List<Point> }

pub fn Outline.after(self, at: Size) -> Point { @points[(at + 1) % @points.size] }

// How far its points may snap. That's less for a thin ring, so that it isn't crushed.
pub fn Outline.reach(self, snap_distance: F64, ruler: Ruler) -> F64 {
  min(snap_distance, thickness(@points, ruler) * share_of_thickness)
}

// Where a ring is, and how far it may snap.
pub data Reach { district: Size, bounds: Bounds, distance: F64 }

pub fn reaches_of(outlines: [Outline], snap_distance: F64, ruler: Ruler) -> List<Reach> {
  outlines.map(it => Reach {
    district: it.district,
    bounds: Bounds.of(it.points),
    distance: it.reach(snap_distance, ruler),
  })
}
