import ../geometry/ring { area }
import ../map/border { all_sides, walk }
import ../map/parts { assemble }
import ../test_support/sketches { outlines, sketch_of }

const west = "0,0 10,0 10,10 0,10"

fn find_in(sketches: [Str]) -> Found { find(outlines(sketches), 0.0, Ruler {}) }

// The area of each of a district's rings, part by part.
fn areas(found: Found, district: Size) -> List<List<F64>> {
  sides = all_sides(found.borders).filter(side => side.owner(found.borders) == district)
  assemble(found.borders, sides).map(rings => rings.map(it => area(walk(found.borders, it))))
}

test "two neighbors have one border between them" {
  found = find_in(["0,0 10,0 12,5 10,10 0,10", "10,0 12,5 10,10 20,10 20,0"])
  [shared] = found.borders.filter(it => it.is_shared()) else panic("there isn't just one")
  expect (sketch_of(shared.points), shared.left, shared.right) == ("10,0 12,5 10,10", 0, 1)
  expect found.borders.size == 3 and not found.has_overlaps
}

test "three districts meet at a junction, even in the middle of an edge" {
  found = find_in([west, "10,0 20,0 20,4 10,4", "10,4 20,4 20,10 10,10"])
  expect sketch_of(border.junctions(found.borders).sorted_by(it => it.id()))
    == "10,0 10,4 10,10 20,4"
}

test "an overlap goes to the smaller district" {
  found = find_in([west, "8,2 14,2 14,8 8,8", "2,2 4,2 4,4 2,4"])
  expect found.has_overlaps
  expect [areas(found, 0), areas(found, 1), areas(found, 2)] == [[[88.0, -4.0]], [[36.0]], [[4.0]]]
}

test "a hole belongs to the island that it's in" {
  nested = "{west} | 1,1 9,1 9,9 1,9 | 2,2 8,2 8,8 2,8 | 4,4 5,4 5,5 4,5"
  expect areas(find_in([nested]), 0) == [[100.0, -64.0], [36.0, -1.0]]
}

test "pieces that touch at corners are separate parts, and a hole may touch the outside" {
  expect areas(find_in(["0,0 5,0 2,5 5,10 0,10 | 5,0 12,0 12,10 5,10 8,5"]), 0) == [[55.0], [35.0]]
  expect areas(find_in(["{west} | 0,0 4,2 2,4"]), 0) == [[100.0, -6.0]]
}

test "a sliver between districts is closed, but a lake isn't" {
  given = outlines(["0,0 10,0 9,5 10,10 0,10 | 2,2 3,2 3,3", "10,0 20,0 20,10 10,10"])
  found = find(given, 1.0, Ruler {})
  expect found.gaps_closed == 1 and found.borders.count(it => it.is_shared()) == 1
  expect areas(found, 0)[0][1] == -0.5
  expect find(given, 0.4, Ruler {}).gaps_closed == 0
}

test "a ring of suburbs is smaller than its county, since its hole isn't its own" {
  found = find_in(["0,0 100,0 100,100 0,100", "5,5 95,5 95,95 5,95 | 10,10 90,10 90,90 10,90"])
  expect areas(found, 1) == [[8100.0, -6400.0]]
}

type Corner = Int where 0 <= it <= 5

// A rectangle, given by two corners. Where a district's two overlap, it has a hole.
type Block { x: Corner, y: Corner, other_x: Corner, other_y: Corner }

fn Block.sketch(self) -> Text {
  (left, right, bottom, top) = (2 * @x, 2 * @other_x, 2 * @y, 2 * @other_y)
  "{left},{bottom} {right},{bottom} {right},{top} {left},{top}"
}

fn Block.has(self, x: Int, y: Int) -> Bool {
  (@x <= x) != (@other_x <= x) and (@y <= y) != (@other_y <= y)
}

test "each spot goes to the district that covers the least ground" (blocks: [(Block, Block); 3]) {
  sketches: List<Text> = blocks.map(((one, other)) => "{one.sketch()} | {other.sketch()}")
  found = find_in(sketches.map(it => it[..]))
  cells = List.filled_by(25, at => (at % 5, at / 5))
  grounds = blocks.map(((one, other)) => cells.filter(((x, y)) => one.has(x, y) != other.has(x, y)))
  for district, ground in grounds {
    kept = ground.count(cell => {
      rivals = [0, 1, 2].filter(it => grounds[it].has(cell))
      rivals.min_by(it => grounds[it].size) == district
    })

    expect areas(found, district).flatten().sum() == 4.0 * F64(kept)
  }
}
