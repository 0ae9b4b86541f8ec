// These paste maps that straddle the 180th meridian, and read back what's exported.
import ./input/grid { Axes }
import ./output/formats { Format }
import ./output/readers { Drawn, Spot, read_geojson }
import ./pipeline { Options, Traced }
import ./slim { Slim, usual_step }

pub const alaska = """
  Mainland: -170.5,52.5 -160.5,52.5 -160.5,58.5 -170.5,58.5
  Attu: 172.5,52.5 174.5,52.5 173.5,53.5
  """

const mainland: List<Spot> = [(-170.5, 52.5), (-170.5, 58.5), (-160.5, 52.5), (-160.5, 58.5)]

fn exported(text: Str, axes: Axes? = none) -> List<Drawn> {
  traced = Traced.of(text, Options { axes })
  read_geojson(Format.geojson.write(Slim.at(traced.plan(), traced.grid, usual_step)))
}

// The corners of each of a district's rings, from west to east.
fn corners(district: Drawn) -> List<List<Spot>> {
  district.pieces.flatten().map(ring => ring.sorted())
}

test "an island beyond the meridian is brought round to its mainland" {
  [main, attu] = exported(alaska) else panic("there aren't two districts")
  expect corners(attu) == [[(-187.5, 52.5), (-186.5, 53.5), (-185.5, 52.5)]]
  expect corners(main) == [mainland] and not main.is_tiny and not attu.is_tiny
  expect 52.5 < attu.label.1 < 53.5 - (attu.label.0 + 186.5).abs()

  grid = Traced.of(alaska, Options {}).grid
  expect grid.decimal(grid.width) == "27" and grid.decimal(grid.west) == "-187.5"
}

test "a district that was cut along the meridian is one piece" {
  text = "Viti: 177.5,-18 178.5,-18 178.5,-17.5 177.5,-17.5\n"
    + "Taveuni\tMULTIPOLYGON(((179 -17,180 -17,180 -16,179 -16,179 -17)),"
    + "((-180 -17,-179.5 -17,-179.5 -16,-180 -16,-180 -17)))"
  expect exported(text).map(it => corners(it)) == [
    [[(177.5, -18.0), (177.5, -17.5), (178.5, -18.0), (178.5, -17.5)]],
    [[(179.0, -17.0), (179.0, -16.0), (180.5, -17.0), (180.5, -16.0)]],
  ]
}

test "numbers that are set to x, y aren't moved" {
  expect exported(alaska, axes: each(Axes.y_up, Axes.y_down)).map(it => corners(it))
    == [[mainland], [[(172.5, 52.5), (173.5, 53.5), (174.5, 52.5)]]]
}

pub const half_the_world_apart = """
  West: -100.5,10 -90,10 -90,20 -100.5,20
  East: 90,10 100.5,10 100.5,20 90,20
  """

test "nor is a map whose empty band is exactly 180 degrees wide" {
  expect exported(half_the_world_apart).map(it => corners(it)) == [
    [[(-100.5, 10.0), (-100.5, 20.0), (-90.0, 10.0), (-90.0, 20.0)]],
    [[(90.0, 10.0), (90.0, 20.0), (100.5, 10.0), (100.5, 20.0)]],
  ]
}
