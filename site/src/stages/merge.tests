import ../geometry/ring { area }
import ../problem { Problem }
import ../test_support/sketches { atlas_of }
import ./roster { Roster }

fn row_of_three() -> Atlas {
  atlas_of(["0,0 1,0 1,10 0,10", "1,0 3,0 3,10 1,10", "3,0 7,0 7,10 3,10"])
}

test "neighbors merge into one ring" {
  merged = merge(row_of_three(), ["A", "East", "East"])
  expect merged.names() == ["A", "East"]
  expect merged.outline(1).map(points => area(points)) == [60.0]
}

test "districts that don't touch merge into one with two pieces" {
  merged = merge(row_of_three(), ["Ends", "B", "Ends"])
  expect merged.outline(0).map(points => area(points)) == [40.0, 10.0]
  expect merged.districts[0].ring_counts == [1, 1]
}

test "merging an enclave fills its hole" {
  merged = merge(atlas_of(["0,0 10,0 0,10", "1,1 3,1 1,3"]), ["A", "A"])
  expect merged.outline(0).map(points => area(points)) == [50.0]
}

test "a merged district can be merged again, and split back" {
  roster = Roster(["A", "B", "C", "D"]).merged(["A", "B"], "A").merged(["A", "D"], "Big")
  expect roster.names() == ["Big", "Big", "C", "Big"] and roster.members("Big") == ["A", "B", "D"]
  expect roster.split("Big").names() == ["A", "B", "C", "D"]
}

test "a merge can't take a name that another district has, but can take one that it had" {
  roster = Roster(["A", "B", "C", "D", "E"]).merged(["A", "B"], "West")
  expect roster.merged(["C", "D"], each("West", "E")) fails Problem { .. }

  split = roster.merged(["C", "D"], "A").split("West")
  expect split.names() == ["A (2)", "B", "A", "A", "E"]
  expect split.split("A").names() == ["A", "B", "C", "D", "E"]
}
