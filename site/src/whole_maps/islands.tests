// Maps with islands, from the paste to the exports.
import json
import ../output/formats { Format }
import ../pipeline { Options, Plan, Traced }
import ../slim { Slim, Step, last_step, usual_step }
import ../stages/islands { Cutoff }
import ../test_support/coasts { coast, landmarks_in }
import ../test_support/pastes { points_in, slim_of }
import ../test_support/readers { read_geojson }

fn count_of(text: Str, cutoff: Cutoff) -> Int {
  Traced.of(text, Options {}).plan(cutoff: cutoff).dropped.count
}

test "each size drops just its islands from every export, wherever the slider is" {
  set_time_limit(120s)
  (cutoff, count, pieces, west, east) = each(
    (Cutoff.keep_all, 0, [4, 7], "A B C", "B D E F G H J lagoon"),
    (Cutoff.one, 1, [4, 6], "A B C", "B D E G H J lagoon"),
    (Cutoff.four, 2, [3, 6], "B C", "B D E G H J lagoon"),
    (Cutoff.sixteen, 4, [3, 4], "B C", "B D E J"),
    (Cutoff.sixty_four, 4, [3, 4], "B C", "B D E J"),
  )

  expect count_of(coast, cutoff) == count
  for step in [Step(0), usual_step, last_step] {
    slim = slim_of(coast, cutoff: cutoff, step: step)
    expect read_geojson(Format.geojson.write(slim)).map(it => it.pieces.size) == pieces
    for format in Format.all {
      expect landmarks_in(format, format.write(slim))
        == ["West: {west} lake mainland pond", "East: {east} mainland"]
    }
  }
}

test "the drawing keeps its frame and its scale, and a district that loses nothing its path" {
  whole = Format.svg.write(slim_of(coast, cutoff: :keep_all))
  expect whole.lines()[2].starts_with("<path data-name='West'")
  expect Format.svg.write(slim_of(coast, cutoff: :one)).lines()[..3] == whole.lines()[..3]
}

test "two sizes that drop the same islands give the same exports" {
  format = each(Format.all)
  expect format.write(slim_of(coast, cutoff: :sixteen))
    == format.write(slim_of(coast, cutoff: :sixty_four))
}

test "a merge makes one island of two pieces that touched" {
  traced = Traced.of(coast, Options {})
  plan = traced.plan(traced.plan().roster.merged(["West", "East"], "All"), cutoff: :four)
  text = Format.geojson.write(Slim.at(plan, traced.grid, usual_step))
  expect plan.dropped.count == 3 and read_geojson(text)[0].pieces.size == 5
  expect landmarks_in(:geojson, text) == ["All: E G H J joined lagoon lake pond"]
}

test "an island that snapping joins to its neighbor stays" {
  text = "A: 0,0 360,0 360,100 0,100\nB:\n0,200 50,200 50,250 0,200\n10,100.05 12,100.05 12,102 10,102 10,100.05"
  expect Traced.of(text, Options { snap_step: 0 }).plan(cutoff: :sixteen).dropped.count == 1
  expect count_of(text, :sixteen) == 0
}

test "a dropped island no longer blocks a shortcut" {
  text = "A:\n0,0 360,0 360,100 180,90 0,100 0,0\n179,95 181,95 180,96 179,95"
  maps = [Cutoff.keep_all, :four].map(it => slim_of(text, cutoff: it, step: last_step))
  expect maps.map(it => points_in(it)) == [8, 4]
}

test "a label moves off an island that's dropped" {
  text = "A: 0,0 360,0 360,100 0,100\nB:\n0,100 200,100 200,101 0,101 0,100\n300,150 307,150 307,157 300,157 300,150"
  heights = [Cutoff.keep_all, :sixty_four].map(
    it => read_geojson(Format.geojson.write(slim_of(text, cutoff: it)))[1].label.1
  )
  expect 150.0 < heights[0] < 157.0 and 100.0 < heights[1] < 101.0
}

// In each map the first island is exactly 4 square pixels, and the second is a hair under that.
test "a size is measured as a phone shows it, in a tall map and at 60 degrees north" {
  text = each(
    "A:\n0,0 10,0 10,1120 0,1120 0,0\n20,0 24,0 24,4 20,4 20,0\n20,9 24,9 24,12.99 20,13 20,9",
    "A:\n10,59.5 13.6,59.5 13.6,60 10,60 10,59.5\n11,60.49 11.02,60.49 11.02,60.5 11,60.5 11,60.49\n"
      + "12,60.49 12.02,60.49 12.02,60.49999 12,60.5 12,60.49",
  )

  expect [Cutoff.one, :four, :sixteen].map(cutoff => count_of(text, cutoff)) == [0, 1, 2]
}

test "options that were saved before islands could be dropped keep them all" {
  expect json.decode<Options>(`{"axes":null,"name_field":null,"snap_step":7}`)
    == Options { snap_step: 7, cutoff: :keep_all }
}
