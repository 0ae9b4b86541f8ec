// Mends what snapping has upset in districts that fit.
//
// Beside a ragged border, the trouble is a tangle of crumbs and tiny borders round one junction.
// Gathering every point near that junction onto it leaves just the borders that lead there.
import ../geometry/point { Point }
import ../geometry/ring { Bounds }
import ../map/atlas { Atlas }
import ./borders
import ./outline { Outline, reaches_of }
import ./snap { Move }
import ./upsets { Baseline, Junction, Upset }

// Both districts at an upset may have snapped, so it can be this many snap distances from its
// junction.
const farthest_upset = 2.0

pub data Mended { atlas: Atlas, upsets: List<Upset>, moves: List<Move> = [] }

// The mended map is kept only if it has fewer upsets.
pub fn mend(take atlas: Atlas, baseline: Baseline) -> Mended {
  claim result.atlas.names() == (old atlas).names()
  claim result.upsets == baseline.upsets_in(result.atlas)
  claim result.upsets.size <= baseline.upsets_in(old atlas).size
  claim if baseline.upsets_in(old atlas).is_empty() { result.atlas == old atlas }

  upsets = baseline.upsets_in(atlas)
  if upsets.is_empty() { return Mended { atlas, upsets } }

  tried = gathered(atlas, hubs_for(upsets, baseline), baseline) catch _ {
    return Mended { atlas, upsets }
  }

  if tried.upsets.size < upsets.size { tried } else { Mended { atlas, upsets } }
}

// Everything within `radius` of the point is gathered onto it, and `bounds` holds all of that.
type Hub { point: Point, radius: F64, bounds: Bounds }

fn hubs_for(upsets: [Upset], baseline: Baseline) -> List<Hub> {
  (junctions, snap_distance, ruler) = (baseline.junctions(), baseline.snap_distance, baseline.ruler)
  reaches = reaches_of(baseline.outlines, snap_distance, ruler)
  var hubs = List<Hub>()
  for upset in upsets {
    point = center_of(upset, junctions, baseline) else continue

    // Two junctions that face each other share a hub.
    if hubs.any(hub => ruler.distance(hub.point, point) <= snap_distance) { continue }

    // It reaches no farther than any ring there may snap, so that a tiny one isn't crushed.
    bounds = Bounds.of([point]).grown(snap_distance, ruler)
    radius = reaches.filter(it => it.bounds.overlaps(bounds)).map(it => it.distance).min()
    hubs.push(Hub { point, radius: radius else snap_distance, bounds })
  }

  hubs
}

// The nearest junction. Where there's none about, a small crumb is gathered into one of its points.
fn center_of(upset: Upset, junctions: [Junction], baseline: Baseline) -> Point? {
  (ruler, place) = (baseline.ruler, upset.place[0])
  near = junctions.filter(
    it => ruler.distance(it.point, place) <= farthest_upset * baseline.snap_distance
  )
  if near.min_by(it => (not it.ends_a_border, ruler.distance(it.point, place))) is some(nearest) {
    return nearest.point
  }

  if upset.place.all(it => ruler.distance(it, place) <= baseline.snap_distance) {
    place
  } else {
    none
  }
}

fn gathered(atlas: Atlas, hubs: [Hub], baseline: Baseline) -> Mended {
  claim if succeeds {
    result.atlas.names() == atlas.names() and result.upsets == baseline.upsets_in(result.atlas)
  }

  var outlines = List<Outline>(), moves = Map<Point, Move>()
  for district in 0..atlas.districts.size {
    for ring in atlas.outline(district) {
      bounds = Bounds.of(ring)
      near = hubs.filter(hub => hub.bounds.overlaps(bounds))
      var points = List<Point>()
      for from in ring {
        hub = near.first_where(it => baseline.ruler.distance(it.point, from) <= it.radius)
        to = hub?.point else from
        if to != from { moves[from] = Move { from, to } }
        points.push(to)
      }

      outlines.push(Outline { district, points })
    }
  }

  found = borders.find(outlines, baseline.snap_distance, baseline.ruler, baseline.fit)
  redrawn = Atlas(found.borders, atlas.names())
  Mended { upsets: baseline.upsets_in(redrawn), atlas: redrawn, moves: moves.values() }
}
