// A map with islands and lakes, and a way to tell which of them an export has.
import ../output/formats { Format }
import ./readers { Spot, read_geojson, read_lists, read_svg, read_topojson }

// This is 360 wide, so a unit is a pixel on a phone. Its rings are those of `landmarks`, in order.
pub const coast = """
  West:
  0,0 150,0 150,200 0,200 0,0
  20,20 60,20 60,60 20,60 20,20
  100,100 101,100 101,101 100,101 100,100
  30,30 31,30 31,32 30,32 30,30
  200,100 201,100 201,101 200,101 200,100
  320,150 321,150 321,151 320,151 320,150
  East:
  150,0 300,0 300,200 150,200 150,0
  200,100 201,100 201,101 200,101 200,100
  321,150 322,150 322,151 321,151 321,150
  300,200 301,200 301,201 300,201 300,200
  359.5,10 360,10 360,10.5 359.5,10.5 359.5,10
  310,20 312,20 312,22 310,22 310,20
  310,40 315,40 315,45 310,45 310,40
  310.5,40.5 314.5,40.5 314.5,44.5 310.5,44.5 310.5,40.5
  330,100 340,100 340,110 330,110 330,100
  """

// Each ring starts at its least corner. East's hole for B has the same corners as B.
const landmarks = [
  "mainland", "lake", "pond", "A", "B", "C", "mainland", "B", "D", "E", "F", "G", "H", "lagoon",
  "J",
]

// The name of the first ring of the paste that has all these spots. Merging makes others.
fn landmark_at(ring: [Spot]) -> Text {
  outlines = coast.lines().filter(line => not line.ends_with(":"))
  found = outlines.find_where(line => ring.all(((x, y)) => {
    line.words().list().has("{x.round_to(1).without_exponent()},{y.round_to(1).without_exponent()}")
  }))

  if found is some(at) { landmarks[at] } else { "joined" }
}

// A line for each district, with the names of its rings in alphabetical order.
pub fn landmarks_in(format: Format, text: Str) -> List<Text> {
  districts = match format {
    :topojson => read_topojson(text)
    :geojson => read_geojson(text)
    :svg => read_svg(text)
    :lists => read_lists(text)
  }

  districts.map(district => {
    rings = district.pieces.flat_map(it => it).map(ring => {
      ring.map(((x, y)) => (x, if format is :svg { 201.0 - y } else { y }))
    })

    "{district.name}: {rings.map(ring => landmark_at(ring)).sorted().join(" ")}"
  })
}
