import ../map/atlas { Refusal }
import ../test_support/sketches { atlas_of, sketch_of }

fn shared_border(atlas: Atlas, tolerance: F64) -> Text {
  slim = atlas.thinned(rank(atlas, Ruler {}).weights, tolerance)
  sketch_of(slim.borders.filter(line => line.bounds(0) and line.bounds(1))[0].points)
}

test "a point goes once the tolerance reaches its shift" {
  line = "100,0 101,10 100,20 105,60 100,100"
  atlas = atlas_of(["0,0 {line} 0,100", "200,0 {line} 200,100"])
  expect shared_border(atlas, 0.9) == line
  expect shared_border(atlas, 1.0) == "100,0 100,20 105,60 100,100"
  expect shared_border(atlas, 4.9) == "100,0 105,60 100,100"
  expect shared_border(atlas, 5.0) == "100,0 100,100"
}

const west = "0,0 100,0 110,50 100,100 0,100"
const east = "200,0 100,0 110,50 100,100 200,100"

test "a shortcut through a town, past it or onto its corner is refused" {
  town = each("98,45 104,50 98,55", "102,45 106,50 102,55", "100,50 90,45 90,55")
  atlas = atlas_of([west, east, town])
  expect shared_border(atlas, 20.0) == "100,0 110,50 100,100"

  ranking = rank(atlas, Ruler {})
  expect not ranking.holds_at(9.9).any(hold => hold.harm is :crossing)
  held = ranking.holds_at(10.0).filter(hold => hold.harm is :crossing)
  expect sketch_of(held.map(hold => hold.point)) == "110,50"
}

test "the atlas refuses such a shortcut too, if it's given bad weights" {
  atlas = atlas_of([west, east, "98,45 104,50 98,55"])
  weights = atlas.borders.map(line => line.points.map(it => if it.x == 110 { 0.0 } else { 9.0 }))
  expect atlas.thinned(weights, 1.0) fails Refusal.borders_cross
}

test "it refuses one that jumps clean over a town or a lake" {
  speck = "102,45 106,50 102,55"
  atlas = if each(true, false) {
    atlas_of([west, east, speck])
  } else {
    atlas_of(["{west} | {speck}", east])
  }

  weights = atlas.borders.map(line => line.points.map(it => if it.x == 110 { 0.0 } else { 9.0 }))
  expect atlas.thinned(weights, 1.0) fails Refusal.overlaps
}

test "a refused point goes once its obstacle has" {
  atlas = atlas_of([west, east, "80,10 105,50 80,90 10,90 10,10"])
  expect shared_border(atlas, 24.0) == "100,0 110,50 100,100"
  expect shared_border(atlas, 25.0) == "100,0 100,100"
}

test "a tiny district keeps three quarters of its area at any tolerance" {
  atlas = atlas_of([west, "51,50 52,50 53,51 53,52 52,53 51,53 50,52 50,51"])
  slim = atlas.thinned(rank(atlas, Ruler {}).weights, 1e9)
  expect slim.outline(1)[0].size < 8 and area(slim.outline(1)[0]) >= 5.25
}

test "the atlas refuses to take more than a quarter, if it's given bad weights" {
  // The peak is a quarter of the first district, and just over a quarter of the second.
  for peak in [50, 51] {
    atlas = atlas_of(["0,0 10,0 10,30 5,{peak} 0,30"])
    weights = atlas.borders.map(line => line.points.map(it => if it.x == 5 { 0.0 } else { 9.0 }))
    if peak == 50 {
      expect atlas.thinned(weights, 1.0).outline(0)[0].size == 4
    } else {
      expect atlas.thinned(weights, 1.0) fails Refusal.shrinks("A")
    }
  }
}

test "the two sides of a lake between districts don't both go straight" {
  atlas = atlas_of([
    "0,0 100,0 100,40 98,50 100,60 100,100 0,100",
    "200,0 100,0 100,40 103,50 100,60 100,100 200,100",
  ])
  held = rank(atlas, Ruler {}).holds_at(5.0)
  expect held.map(hold => (sketch_of([hold.point]), hold.harm)) == [("103,50", :shrinking)]
}
