import ../test_support/sketches { atlas_of }

test "neighbors get different tints, even when the tints have come round again" {
  islands = List.filled_by(6, at => "{at * 20},0 {at * 20 + 9},0 {at * 20},9")
  atlas = atlas_of(islands.map(it => it[..]) + ["9,9 9,0 0,9"])
  expect tints(atlas) == [0, 1, 2, 3, 4, 5, 1]
}
