// These judge which gaps between districts are closed, and which stay as water.
import ../geometry/point { Point }
import ../geometry/ring { area, is_inside }
import ../pipeline { Options, SnapStep, Traced, snap_pixels }
import ../test_support/summaries { pieces, shared_borders, written_out }

// A tiny town stands at the head of a long, thin gap between two ragged districts.
fn town_by_a_gap(half_town: F64, half_gap: F64, place: Size) -> Text {
  (left, right, bottom) = (180.0 - half_town, 180.0 + half_town, 100.0 - 2.0 * half_town)
  (west_bank, east_bank) = (left - 0.01, right + 0.01)
  var lines: List<Text> = [
    "A: 0,0 {west_bank},0 {west_bank},100.01 {180.0 - half_gap},100.01 180,300 180,360 0,360",
    "B: 360,0 {east_bank},0 {east_bank},100.01 {180.0 + half_gap},100.01 180,300 180,360 360,360",
  ]

  lines.insert(place, "Town: {left},{bottom} {right},{bottom} {right},100 {left},100")
  lines.join("\n")
}

test "a tiny town isn't given the long gap beside it" {
  traced = Traced.of(town_by_a_gap(0.1, 0.06, 0), Options {})
  expect traced.gaps_closed == 1
    and not written_out(traced, traced.atlas.outline(0)[0]).contains("180,300")
}

type Tenths = Int where 1 <= it <= 9

test "a tiny town keeps about its size, whatever is closed beside it" (
  town: Tenths,
  gap: Tenths,
  snap_step: SnapStep,
) {
  half_town = F64(town) / 20.0
  for place in 0..3 {
    text = town_by_a_gap(half_town, half_town * F64(gap) / 10.0, place)
    traced = Traced.of(text, Options { snap_step })
    ground = area(traced.atlas.outline(place)[0]) * traced.grid.real_length(1.0).powi(2)
    expect 0.5 <= ground / (2.0 * half_town).powi(2) <= 2.0
  }
}

// Two districts that fit exactly, but for a lake on their border. A unit is a pixel on a phone.
fn round_a_lake(width: F64, length: F64, corners: Int) -> Traced {
  banks: List<Text> = [-0.5, 0.5].map(side => {
    spots: List<Text> = List.filled_by(corners + 2, at => {
      angle = (180.0 * F64(at) / F64(corners + 1)).to_radians()
      "{180.0 + side * width * angle.sin()},{100.0 - length / 2.0 * angle.cos()}"
    })

    spots.join(" ")
  })

  text = "A: 0,0 180,0 {banks[0]} 180,360 0,360\nB: 360,0 180,0 {banks[1]} 180,360 360,360"
  Traced.of(text, Options { snap_step: 8 })
}

test "a pond that's wider than the snap distance stays, and a sliver goes without a warning" {
  pond = round_a_lake(1.8, 2.0, 9)
  expect shared_borders(pond) == ["A|B 180,0 180,99", "A|B 180,101 180,360"]
  sliver = round_a_lake(1.5, 50.0, 1)
  expect shared_borders(sliver) == ["A|B 180,0 180,360"] and sliver.upsets.is_empty()
}

type Thirtieths = Int where 1 <= it <= 90

test "a lake on an exact border is either kept whole or closed, and is never warned of" (
  across: Thirtieths,
  along: Thirtieths,
  corners: Tenths,
) {
  (width, length) = (F64(across) / 30.0, F64(along).powi(2) / 50.0)
  traced = round_a_lake(width, length, corners)
  expect traced.upsets.is_empty() and pieces(traced) == ["A: 1", "B: 1"]
  borders = shared_borders(traced).size
  if width <= 1.0 and length > 30.0 * width { expect borders == 1 }
  if min(width, length) > 2.2 or width < length < 3.0 * width { expect borders == 2 }
}

// A square lake, from which a creek narrows to nothing over 250 pixels.
fn lake_with_a_creek(width: F64, creek: F64, snap_step: SnapStep) -> Traced {
  banks: List<Text> = [-0.5, 0.5].map(side => {
    (shore, mouth, top) = (180.0 + side * width, 180.0 + side * creek, 50.0 + width)
    "180,50 {shore},50 {shore},{top} {mouth},{top} 180,310"
  })

  text = "A: 0,0 180,0 {banks[0]} 180,360 0,360\nB: 360,0 180,0 {banks[1]} 180,360 360,360"
  Traced.of(text, Options { snap_step })
}

fn is_water(traced: Traced, x: F64, y: F64) -> Bool {
  cell = traced.grid.real_length(1.0)
  spot = Point {
    x: (x / cell).to_int_clamped(0, 1_000_000),
    y: (y / cell).to_int_clamped(0, 1_000_000),
  }

  [0, 1].all(district => not is_inside(spot, traced.atlas.outline(district)))
}

test "a lake isn't filled in along with its creek" {
  expect is_water(lake_with_a_creek(2.5, 0.12, 5), 179.5, 51.0)
}

test "water that's farther than the snap distance from any shore stays water" (
  across: Thirtieths,
  creek: Tenths,
  snap_step: SnapStep,
) {
  distance = max(snap_pixels[snap_step], 0.01)
  width = (3.0 + F64(across) / 9.0) * distance
  traced = lake_with_a_creek(width, F64(creek) / 4.0 * distance, snap_step)
  expect is_water(traced, 180.0 - distance / 4.0, 50.0 + width / 2.0)
}
