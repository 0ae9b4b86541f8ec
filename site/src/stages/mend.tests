import ../test_support/sketches { atlas_of, baseline_of, sketch_of }

const west = "0,0 100,0 100,100 0,100"
const east = "100,0 200,0 200,100 100,100"

// Snapping has left the end of its border 8 too far south.
const astray = "100,0 200,0 200,100 104,98 100,92"

test "the points within the snap distance of an upset junction are gathered onto it" {
  mended = mend(atlas_of([west, astray]), baseline_of([west, east], 8.0))
  expect mended.upsets.is_empty()
  expect sketch_of(mended.atlas.outline(1)[0].sorted_by(it => it.id()))
    == "100,0 100,100 200,0 200,100"
  expect mended.moves.map(move => sketch_of([move.from, move.to])).sorted()
    == ["100,92 100,100", "104,98 100,100"]
}

test "an upset that's out of reach is left, and reported" {
  atlas = atlas_of([west, astray])
  mended = mend(atlas, baseline_of([west, east], 3.9))
  expect mended.atlas == atlas and mended.upsets.size == 2 and mended.moves.is_empty()
}

test "a tiny district beside the junction isn't crushed to mend it" {
  town = "98,105 104,107 98,111"
  atlas = atlas_of([west, astray, town])
  expect mend(atlas, baseline_of([west, east, town], 8.0)).atlas == atlas
}
