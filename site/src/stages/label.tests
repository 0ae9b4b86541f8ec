import ../test_support/sketches

fn label_in(sketch: Str) -> Label? {
  place_label(sketch.split('|').map(it => sketches.points(it)), Ruler {})
}

test "a square's label is in its middle" {
  expect label_in("0,0 100,0 100,100 0,100") == Label { point: Point { x: 50, y: 50 }, room: 50.0 }
}

test "a label avoids a bay, a hole and a small island, and finds the wide side" {
  sketch = each(
    "0,0 100,0 100,100 60,100 60,5 5,5 5,100 0,100",
    "0,0 100,0 100,100 0,100 | 5,5 60,5 60,95 5,95",
    "0,0 10,0 10,10 0,10 | 60,0 100,0 100,100 60,100",
  )
  label = label_in(sketch) else panic("there's room")
  expect 78 <= label.point.x <= 81 and label.room >= 19.0
}

test "a long, thin, bent strip gets a label" {
  expect label_in("0,0 500000,700000 1000000,0 500000,700020") is not none
}

test "so does one that's too thin for the search to land on" {
  expect label_in("0,0 2000000,0 2000000,2000000 1999980,2000000 1999980,20 0,20") is not none
}

test "a shape with no grid point inside gets none" { expect label_in("0,0 1,0 1,9 0,9") is none }

test "skipping far edges doesn't change the distance" (
  corners: List<(u8, u8)>,
  spot: (u8, u8),
  is_narrow: Bool,
) {
  (ring, point) = (corners.map(((x, y)) => Point { x, y }), Point { x: spot.0, y: spot.1 })
  ruler = Ruler { cell_width: if is_narrow { 0.25 } else { 1.0 } }
  distances = List.filled_by(ring.size, at => {
    ruler.distance_to_segment(point, ring[at], ring[(at + 1) % ring.size])
  })

  expect distance_to_edge(point, [ring], ruler) == (distances.min() else F64.infinity())
}

type Length = Int where 100 <= it <= 30_000_000
type Width = Int where 2 <= it <= 40

test "any frame that has grid points in it gets a label" (across: Length, up: Length, wall: Width) {
  set_time_limit(120s)
  (right, top) = (across - wall, up - wall)
  outside = "0,0 {across},0 {across},{up} 0,{up}"
  expect label_in("{outside} | {wall},{wall} {wall},{top} {right},{top} {right},{wall}") is not none
}
