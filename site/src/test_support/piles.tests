// Generated maps of overlapping rectangles, and what each district should be left with.
import random

const side = 6

// A rectangle of whole cells, from its first corner up to but not including its second.
data Plot { west: Int, south: Int, east: Int, north: Int }

fn Plot.has(self, cell: Int) -> Bool {
  @west <= cell % side < @east and @south <= cell / side < @north
}

fn Plot.as_wkt(self) -> Text {
  "(({@west} {@south},{@east} {@south},{@east} {@north},{@west} {@north}))"
}

fn any_plot(edit dice: random.Rng) -> Plot {
  (west, south) = (dice.below(side - 2), dice.below(side - 2))
  (east, north) = (west + 1 + dice.below(side - west), south + 1 + dice.below(side - south))
  Plot { west, south, east, north }
}

// How many cells were pasted for a district, and how many no smaller district covers.
pub data Holding { name: Text, pasted: Int, kept: Int }

pub data Pile { text: Text, holdings: List<Holding> }

// Each district has one or two polygons, which may overlap each other, and none is wholly covered.
pub fn pile(edit dice: random.Rng) -> Pile {
  loop {
    plots = List.filled_by(2 + dice.below(6), _ => {
      List.filled_by(1 + dice.below(2), _ => any_plot(edit dice))
    })

    cells = List.filled_by(side * side, cell => cell)
    grounds = plots.map(own => cells.filter(cell => own.any(plot => plot.has(cell))))
    numbers = List.filled_by(plots.size, at => at)
    holdings = numbers.map(at => Holding {
      name: "D{at}",
      pasted: grounds[at].size,
      kept: grounds[at].count(cell => {
        numbers.filter(it => grounds[it].has(cell)).min_by(it => grounds[it].size) == at
      }),
    })

    if holdings.any(it => it.kept == 0) { continue }
    lines: List<Text> =
      numbers.map(at => "D{at} MULTIPOLYGON({plots[at].map(it => it.as_wkt()).join(",")})")
    return Pile { text: lines.join("\n"), holdings }
  }
}

// Those that keep less than half, least first.
pub fn Pile.losers(self) -> List<Holding> {
  @holdings.filter(it => 2 * it.kept < it.pasted).sorted_by(it => F64(it.kept) / F64(it.pasted))
}
