import ../test_support/sketches { outlines, sketch_of }

fn snapped(sketches: [Str], distance: F64) -> List<Text> {
  snap(outlines(sketches), distance, Ruler {}).outlines.map(outline => sketch_of(outline.points))
}

const west = "0,0 100,0 100,100 0,100"

test "points snap if they're within the distance, and only then" {
  expect snapped([west, "103,0 200,0 200,100 104,100"], 3.0)
    == [west, "100,0 200,0 200,100 104,100"]
}

test "three corners that nearly meet become one junction" {
  found = snapped([west, "101,0 200,0 200,100 101,101", "0,102 99,102 0,200"], 3.0)
  expect found == [west, "100,0 200,0 200,100 100,100", "0,100 100,100 0,200"]
}

test "an edge takes in the points that only its neighbor has" {
  east = "100,0 200,0 200,100 100,100 102,70 99,30"
  expect snapped([west, east], 3.0) == ["0,0 100,0 99,30 102,70 100,100 0,100", east]
}

test "tiny neighbors keep their shapes at any distance" {
  tiny = ["0,0 8,0 8,8 0,8", "10,0 18,0 18,8 10,8"]
  expect snapped(tiny, 1000.0) == [tiny[0], tiny[1]]
}

test "a corridor narrower than the distance stays open" {
  dumbbell = "0,0 100,0 100,49 200,49 200,0 300,0 300,100 200,100 200,51 100,51 100,100 0,100"
  (south, north) = ("100,0 200,0 200,49 100,49", "100,51 200,51 200,100 100,100")
  expect snapped([south, north, dumbbell], 5.0) == [south, north, dumbbell]
}

test "no point moves farther than the distance" (rings: List<[(u8, u8); 4]>, distance: u8) {
  given = List.filled_by(rings.size, district => Outline {
    district,
    points: rings[district].map(((x, y)) => Point { x, y }),
  })

  moves = snap(given, F64(distance), Ruler {}).moves
  expect moves.all(
    move => (move.from.x - move.to.x).pow(2) + (move.from.y - move.to.y).pow(2)
      <= Int(distance).pow(2)
  )
}
