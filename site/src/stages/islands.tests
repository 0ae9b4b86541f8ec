import random
import ../geometry/ring { area }
import ../test_support/sketches { atlas_of }
import ./merge { merge }

fn square(x: Int, y: Int, side: Int) -> Text {
  "{x},{y} {x + side},{y} {x + side},{y + side} {x},{y + side}"
}

const mainland = "0,0 20,0 20,20 0,20"

// The area of each ring that each district has left, and how many islands went.
fn left_of(sketches: [Text], under: Int) -> (List<List<F64>>, Int) {
  (left, dropped) = drop_islands(atlas_of(sketches.map(it => it[..])), 2 * under)
  (List.filled_by(sketches.size, at => left.outline(at).map(it => area(it))), dropped.count)
}

test "an island goes if it's under the size, and stays if it's exactly that" {
  sketches: List<Text> = ["{mainland}|{square(30, 0, 2)}|{square(40, 0, 1)}"]
  expect left_of(sketches, each(0, 1)) == ([[400.0, 4.0, 1.0]], 0)
  expect left_of(sketches, 4) == ([[400.0, 4.0]], 1)
  expect left_of(sketches, 5) == ([[400.0]], 2)
}

test "a piece that touches another isn't an island, even at one point of an edge" {
  speck = each("20,20 21,20 21,21 20,21", "20,10 22,9 22,11", "20,5 21,5 21,6 20,6")
  expect left_of([mainland, "{square(50, 0, 20)}|{speck}"], 64).1 == 0
  expect left_of(["{mainland}|{speck}"], 64).1 == 0
}

test "an island in a lake goes, and the lake stays" {
  sketches: List<Text> = ["{mainland}|{square(2, 2, 3)}|{square(3, 3, 1)}"]
  expect left_of(sketches, 64) == ([[400.0, -9.0]], 1)
}

test "an atoll is measured without its lagoon, and a larger island in that stays" {
  sketches: List<Text> = ["{mainland}|{square(30, 0, 20)}|{square(31, 1, 18)}|{square(35, 5, 10)}"]
  expect left_of(sketches, 77) == ([[400.0, 100.0]], 1)
}

test "an island whose lake meets its own coast is still an island" {
  expect left_of(["{mainland}|{square(30, 0, 4)}|30,0 32,1 31,2"], 64) == ([[400.0]], 1)
}

test "a district with nothing but specks keeps its largest, or the first of those" {
  atlas = atlas_of([mainland, "{square(30, 0, 1)}|{square(40, 0, 2)}|{square(50, 0, 2)}"])
  (left, dropped) = drop_islands(atlas, 128)
  expect left.outline(1) == atlas.outline(1)[..1] and dropped == Dropped { count: 2, spared: ["B"] }
}

test "a district that has a piece beside another spares no speck, even a larger one" {
  sketches: List<Text> = [mainland, "{square(20, 0, 1)}|{square(40, 0, 5)}"]
  expect left_of(sketches, 64) == ([[400.0], [1.0]], 1)
}

// The model is a board whose squares each have an owner or are water. It knows nothing of borders.
type Cell = (Int, Int)

data Clump { owner: Int, cells: List<Cell> }

const board_size = 9

// The squares of one owner that are joined by their sides.
fn clumps_of(board: Map<Cell, Int>) -> List<Clump> {
  var clumps = List<Clump>()
  for start, owner in board {
    if clumps.any(clump => clump.cells.has(start)) { continue }
    var cells: List<Cell> = [start], done = 0
    while done < cells.size {
      (x, y) = cells[done]
      for next in [(x + 1, y), (x - 1, y), (x, y + 1), (x, y - 1)] {
        if board.get(next) == owner and not cells.has(next) { cells.push(next) }
      }

      done += 1
    }

    clumps.push(Clump { owner, cells })
  }

  clumps
}

fn Clump.is_near(self, other: Clump) -> Bool {
  @cells.any(a => other.cells.any(b => (a.0 - b.0).abs() <= 1 and (a.1 - b.1).abs() <= 1))
}

// Three owners each have a square at least. The board is anything from bare to crowded.
fn drawn_board(seed: u64) -> Map<Cell, Int> {
  var dice = random.new(seed), board = Map<Cell, Int>()
  var cells = List.filled_by(board_size * board_size, at => (at % board_size, at / board_size))
  dice.shuffle(edit cells)
  for at, cell in cells[..3 + dice.below(45)] {
    board[cell] = if at < 3 { at } else { [0, 0, 0, 0, 1, 1, 2][dice.below(7)] }
  }

  board
}

type Squares = Int where 0 <= it <= 8

test "on any board, just the lone clumps under the size go, and every other ring is as it was" (
  seed: u64,
  under: Squares,
  merges: Bool,
) {
  set_time_limit(120s)
  var board = drawn_board(seed)
  sketches = List.filled_by(3, owner => {
    board.keys().filter(it => board[it] == owner).map(((x, y)) => square(x, y, 1)).join("|")
  })

  whole = merge(atlas_of(sketches.map(it => it[..])), ["A", "B", if merges { "A" } else { "C" }])
  for cell in board.keys() {
    if merges and board[cell] == 2 { board[cell] = 0 }
  }

  clumps = clumps_of(board)
  (left, dropped) = drop_islands(whole, 2 * under)
  var expected = Dropped {}
  for owner, name in whole.names() {
    own = clumps.filter(clump => clump.owner == owner)
    var sizes = own
      .filter(clump => clump.cells.size >= under or clumps.count(it => it.is_near(clump)) > 1)
      .map(clump => clump.cells.size)
    if sizes.is_empty() {
      sizes.push(own.map(clump => clump.cells.size).max() else panic("it has a square"))
      expected.spared.push(name)
    }

    expected.count += own.size - sizes.size
    pieces = left.districts[owner].in_pieces(left.outline(owner))
    expect pieces.map(rings => rings.sum(it => area(it))).sorted()
      == sizes.sorted().map(it => F64(it))
    expect pieces
      == whole.districts[owner].in_pieces(whole.outline(owner)).filter(it => pieces.has(it))
  }

  expect dropped == expected
}
