// Joins up a map that straddles the 180th meridian, by taking one side of it round the globe.
import ./grid { Axes }
import ./shape { Position, Shape }

// No point has a longitude between `west` and `east`. The points on one side of that band move.
pub data Join { west: F64, east: F64, moves_positive_side: Bool }

pub data Joined { shapes: List<Shape>, join: Join? = none }

pub fn joined_up(take shapes: List<Shape>, axes: Axes) -> Joined {
  claim if result.join is some(join) {
    axes.is_in_degrees
      and join.east - join.west > 180.0
      and is_only_taken_round(result.shapes, old shapes, axes)
  } else {
    identical(result.shapes, old shapes)
  }

  if not axes.is_in_degrees { return Joined { shapes } }
  join = Join.of(shapes, axes) else return Joined { shapes }
  if shapes.any(shape => shape.rings.any(ring => join.would_flatten(ring, axes))) {
    return Joined { shapes }
  }

  Joined { shapes: shapes.map(shape => join.moved_shape(shape, axes)), join }
}

// They're the same districts and outlines, and each point is still at the same place on the globe.
spec fn is_only_taken_round(shapes: [Shape], pasted: [Shape], axes: Axes) -> Bool {
  shapes.size == pasted.size
    and every at, shape in pasted { is_same_on_the_globe(shapes[at], shape, axes) }
}

spec fn is_same_on_the_globe(shape: Shape, pasted: Shape, axes: Axes) -> Bool {
  (shape.name == pasted.name and shape.polygon_starts == pasted.polygon_starts)
    and shape.rings.size == pasted.rings.size
    and every number, ring in pasted.rings {
      shape.rings[number].size == ring.size
        and every at, position in ring { is_same_place(shape.rings[number][at], position, axes) }
    }
}

spec fn is_same_place(position: Position, pasted: Position, axes: Axes) -> Bool {
  if axes is :latitude_first {
    identical(position.x, pasted.x) and is_same_longitude(position.y, pasted.y)
  } else {
    identical(position.y, pasted.y) and is_same_longitude(position.x, pasted.x)
  }
}

spec fn is_same_longitude(longitude: F64, pasted: F64) -> Bool {
  identical(longitude, pasted)
    or identical(longitude, pasted - 360.0)
    or identical(longitude, pasted + 360.0)
}

fn longitude_of(position: Position, axes: Axes) -> F64 {
  if axes is :latitude_first { position.y } else { position.x }
}

fn Join.of(shapes: [Shape], axes: Axes) -> Join? {
  claim if result is some(join) { join.east - join.west > 180.0 }

  var longitudes =
    shapes.flat_map(shape => shape.rings.flat_map(ring => ring.map(it => longitude_of(it, axes))))

  // Most maps are too narrow to have such a band, and needn't be sorted.
  if (try longitudes.max()) - (try longitudes.min()) <= 180.0 { return none }
  longitudes.sort()

  var widest: Join? = none, width = 180.0
  for at in 1..longitudes.size {
    invariant width >= 180.0 and if widest is some(join) { join.east - join.west > 180.0 }

    (west, east) = (longitudes[at - 1], longitudes[at])
    if east - west > width {
      widest = Join { west, east, moves_positive_side: longitudes.size - at <= at }
      width = east - west
    }
  }

  widest
}

fn Join.moved(self, longitude: F64) -> F64 {
  if @moves_positive_side {
    if longitude >= @east { longitude - 360.0 } else { longitude }
  } else {
    if longitude <= @west { longitude + 360.0 } else { longitude }
  }
}

// A belt that runs from -180 to 180, with no point between, would vanish if its ends were joined.
fn Join.would_flatten(self, ring: [Position], axes: Axes) -> Bool {
  first = longitude_of(ring.first() else return false, axes)
  ring.all(it => @moved(longitude_of(it, axes)) == @moved(first))
    and ring.any(it => longitude_of(it, axes) != first)
}

fn Join.moved_shape(self, shape: Shape, axes: Axes) -> Shape {
  claim is_same_on_the_globe(result, shape, axes)

  Shape { ..shape, rings: shape.rings.map(ring => ring.map(it => @moved_position(it, axes))) }
}

fn Join.moved_position(self, position: Position, axes: Axes) -> Position {
  claim is_same_place(result, position, axes)

  if axes is :latitude_first {
    Position { ..position, y: @moved(position.y) }
  } else {
    Position { ..position, x: @moved(position.x) }
  }
}
