// These snap small maps that were drawn by hand, and judge the borders that are found.
import ../input/sample
import ../map/border { junctions }
import ../pipeline { Options, SnapStep, Traced }
import ../test_support/summaries { pieces, shared_borders }

const quarters = """
  SW: 0,0 1000,0 1000.1,999.8 1000,1000 999.8,999.9 0,1000
  SE: 1000,0 2000,0 2000,1000 1000.2,1000.1 1000,1000 1000.1,999.8
  NW: 0,1000 999.8,999.9 1000,1000 1000.1,1000.2 1000,2000 0,2000
  NE: 1000,1000 1000.2,1000.1 2000,1000 2000,2000 1000,2000 1000.1,1000.2
  """

const quarter_borders: List<Text> = [
  "NE|NW 1000,1000 1000,2000",
  "NE|SE 1000,1000 2000,1000",
  "NW|SW 0,1000 1000,1000",
  "SE|SW 1000,0 1000,1000",
]

test "four districts that fit exactly still meet at one point, at every snap distance" {
  traced = Traced.of(quarters, Options { snap_step: SnapStep(each(0..=10)) })
  expect pieces(traced) == ["SW: 1", "SE: 1", "NW: 1", "NE: 1"]
  expect shared_borders(traced) == quarter_borders
  expect traced.atlas.borders.size == 8 and junctions(traced.atlas.borders).size == 5
}

test "a district that nearly matches is joined to those that fit, and leaves them as they were" {
  traced = Traced.of("{quarters}\nFar: 2000.2,0 3000,0 3000,1000 2000.2,1000", Options {})
  expect pieces(traced) == ["SW: 1", "SE: 1", "NW: 1", "NE: 1", "Far: 1"]
  expect shared_borders(traced) == ["Far|SE 2000,0 2000,1000"] + quarter_borders
}

test "snapping the sample farther gives no district a new piece or lake" {
  set_time_limit(120s)
  usual = pieces(Traced.of(sample.text(), Options {}))
  expect pieces(Traced.of(sample.text(), Options { snap_step: SnapStep(each(7, 10)) })) == usual
}

test "shores that are close, with no gap between them, are left alone" {
  text = each(
    // One starts a little way along the other's edge.
    "A: 0,0 1000,0 1000,1000 0,1000\nB: 1000,0.2 2000,0.2 2000,1000 1000,1000",
    // Their border ends at the tip of a thin cape.
    "A: 0,0 1000,0 1000,1000 999.9,900 0,900\nB: 1000,0 2000,0 2000,900 1000.1,900 1000,1000",
    // B has hardly any coast.
    "A: 0,0 999.7,0 999.9,0 500,900 0,900\nB: 999.9,0 1000.1,0 1500,900 500,900\n"
      + "C: 1000.1,0 1000.3,0 2000,0 2000,900 1500,900",
    // B has a peninsula, with a narrow neck between A and C.
    "A: 0,0 999.7,0 999.9,0 500,900 0,900\nC: 1000.1,0 1000.3,0 2000,0 2000,900 1500,900\n"
      + "B: 999.9,0 700,-400 1300,-400 1000.1,0 1500,900 500,900",
  )

  as_pasted = Traced.of(text, Options { snap_step: 0 })
  traced = Traced.of(text, Options { snap_step: SnapStep(each(1..=10)) })
  expect traced.moves.is_empty()
  expect shared_borders(traced) == shared_borders(as_pasted) and pieces(traced) == pieces(as_pasted)
}

fn square(name: Str, x: F64, y: F64) -> Text {
  "{name}: {x},{y} {x + 1000.0},{y} {x + 1000.0},{y + 1000.0} {x},{y + 1000.0}\n"
}

test "one or two districts that have slipped are put back round the same junction" {
  (across, up) = (each(-0.2, 0.0, 0.2), each(-0.1, 0.0, 0.1))
  share = each(0.0, 1.0)
  if across == 0.0 and share == 1.0 { return }  // These still fit, so they'd stay as they are.
  text = square("SW", 0.0, 0.0)
    + square("NW", 0.0, 1000.0)
    + square("SE", 1000.0 + across * share, up * share)
    + square("NE", 1000.0 + across, 1000.0 + up)
  traced = Traced.of(text, Options {})
  expect pieces(traced) == ["SW: 1", "NW: 1", "SE: 1", "NE: 1"] and not traced.has_overlaps
  found = shared_borders(traced)
  expect found.map(it => it.cut(' ').0) == ["NE|NW", "NE|SE", "NW|SW", "SE|SW"]
  expect found.all(it => it.contains(" 1000,1000")) and traced.atlas.borders.size == 8
}

// SW and NE have a border that's shorter than the snap distance, and NW is ragged.
fn short_border(x: F64, y: F64) -> Traced {
  text = square("SW", 0.0, 0.0) + square("NE", 1000.0, 999.9) + square("NW", x, y)
  Traced.of(text, Options {})
}

test "a very short border that fits is kept beside a ragged district" {
  traced = short_border(each(-0.1, 0.1), 1000.1)
  expect shared_borders(traced).has("NE|SW 1000,999.9 1000,1000") and traced.upsets.is_empty()
}

test "where joining that district takes the border away, that's reported" {
  traced = short_border(-0.1, 1000.0)
  expect not shared_borders(traced).any(it => it.starts_with("NE|SW"))
  expect traced.upsets.any(it => it.kind is :neighbors and it.districts == [0, 1])
}

test "a border that's exact at one end and ragged at the other is joined, and that end stays" {
  corner = each("1000.2,1000", "999.8,1000")
  text = "A: 0,0 999.9,0 1000,0 1000,500 1000,1000 0,1000\n"
    + "B: 1000,0 1000.1,0 2000,0 2000,1000 {corner} 1000,500"
  expect shared_borders(Traced.of(text, Options {})) == ["A|B 1000,0 1000,1000"]
}

test "a thin slot between districts that fit is closed without making new neighbors" {
  text = square("SW", 0.0, 0.0)
    + square("S", 1000.0, 0.0)
    + square("SE", 2000.0, 0.0)
    + square("NW", 0.0, 1000.0)
    + square("NE", 2000.0, 1000.0)
    + "N: 1000,1000.2 2000,1000.2 2000,2000 1000,2000"
  traced = Traced.of(text, Options {})
  expect shared_borders(traced).map(it => it.cut(' ').0)
    == ["NE|SE", "NW|SW", "N|NE", "N|NW", "N|S", "S|SE", "S|SW"]
  expect traced.upsets.is_empty()
}

test "towns on top of districts that fit keep their ground, and snap to the border beside them" {
  text = "A: 0,0 1000,0 1000,400 1000,600 1000,1000 0,1000\n{square("B", 1000.0, 0.0)}"
    + "Town: 800,400 999.8,400 999.8,600 800,600\nDot: 500,500 500.1,500 500.1,500.1 500,500.1"
  traced = Traced.of(text, Options { snap_step: SnapStep(each(5, 10)) })
  expect pieces(traced) == ["A: 2", "B: 1", "Town: 1", "Dot: 1"]
  expect shared_borders(traced).has("B|Town 1000,400 1000,600")
}

test "in the far north, a gap that runs north and south is snapped like any other" {
  // The gap is 22 m wide, and the snap distance is 31 m.
  text = "A: 10,59.5 11,59.5 11,60.5 10,60.5\nB: 11.0004,59.5 12,59.5 12,60.5 11.0004,60.5"
  expect shared_borders(Traced.of(text, Options {})) == ["A|B 11,59.5 11,60.5"]
}

type Latitude = Int where -80 <= it <= 80

// Corners that face each other, corners that face an edge, or a sliver with no point near another.
type Mismatch = corners | edge | sliver

// The map is 360 pixels each way, and the usual snap distance is a tenth of one.
fn pair_at(latitude: Latitude, mismatch: Mismatch, is_upright: Bool, gap: F64) -> Text {
  (near, far) = (180.0, 180.0 + gap)
  first: List<(F64, F64)> = [(0.0, 0.0), (near, 0.0), (near, 360.0), (0.0, 360.0)]
  facing: List<(F64, F64)> = match mismatch {
    :corners => [(far, 360.0), (far, 0.0)]
    :edge => [(far, 300.0), (far, 60.0)]
    :sliver => [(near, 360.0), (far + gap, 180.0), (near, 0.0)]
  }

  rings = [first, facing + [(360.0, 0.0), (360.0, 360.0)]].map(ring => {
    ring.map(((across, along)) => {
      (x, y) = if is_upright { (across, along) } else { (along, across) }
      "{x / 360.0 / F64(latitude).to_radians().cos()},{F64(latitude) + y / 360.0 - 0.5}"
    })
  })

  "A: {rings[0].join(" ")}\nB: {rings[1].join(" ")}"
}

test "the snap distance is the same on the ground, at any latitude and in either direction" (
  latitude: Latitude,
  mismatch: Mismatch,
  is_upright: Bool,
) {
  for gap in [0.09, 0.11] {
    traced =
      Traced.of(pair_at(latitude, mismatch, is_upright, gap), Options { axes: :longitude_first })
    expect shared_borders(traced).size == if gap < 0.1 { 1 } else { 0 }
  }
}
