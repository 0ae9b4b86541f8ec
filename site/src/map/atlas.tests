import ../test_support/sketches { atlas_of, points, sketch_of }

test "neighbors walk their border in opposite directions" {
  atlas = atlas_of(["0,0 10,0 12,3 9,6 10,10", "10,0 12,3 9,6 10,10 20,5"])
  expect sketch_of(atlas.outline(0)[0]) == "10,10 0,0 10,0 12,3 9,6"
  expect sketch_of(atlas.outline(1)[0]) == "10,10 9,6 12,3 10,0 20,5"
}

test "a map in which a district has no ground is refused" {
  expect atlas_of(["0,0 9,0 0,9", "0,0 9,0 0,9"]) fails Refusal.vanishes("B")
  expect atlas_of(["0,0 5,5 9,9"]) fails Refusal.vanishes("A")
}

test "a map whose borders cross is refused" {
  one = Border { points: points("0,0 9,0 0,9 0,0"), left: 0, right: none }
  other = Border { points: points("1,1 20,1 1,20 1,1"), left: 1, right: none }
  expect Atlas([one, other], ["A", "B"]) fails Refusal.borders_cross
}

test "a district that leaves out a border, or takes a neighbor's ring, is refused" {
  atlas = atlas_of(["0,0 9,0 0,9", "1,1 3,1 1,3"])
  var districts = copy atlas.districts
  if each(true, false) { districts[0].rings.truncate(1) } else { districts.swap(0, 1) }
  expect checked(atlas.borders, districts) fails Refusal.comes_apart
}

test "a map in which a border runs on through a junction is refused" {
  // The town's corner is in the middle of the county's only border.
  county = Border { points: points("0,0 9,0 9,9 0,0"), left: 0, right: none }
  sketch = each("9,0 20,0 20,5 9,0", "20,0 20,5 9,0 20,0")
  town = Border { points: points(sketch), left: 1, right: none }
  expect Atlas([county, town], ["A", "B"]) fails Refusal.loose_junction
}

test "a map with one district on top of another is refused, though nothing crosses" {
  county = Border { points: points("0,0 20,0 0,20 0,0"), left: 0, right: none }
  town = Border { points: points("1,1 3,1 1,3 1,1"), left: 1, right: none }
  expect Atlas([county, town], ["A", "B"]) fails Refusal.overlaps
  expect Atlas([county, Border { ..town, right: 0 }], ["A", "B"]) succeeds
}
