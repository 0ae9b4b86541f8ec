// A short way to write points in tests, as in "0,0 10,0 0,10".
import ../geometry/point { Coordinate, Point }
import ../geometry/ruler { Ruler }
import ../map/atlas { Atlas }
import ../stages/borders
import ../stages/first_pass { FirstPass }
import ../stages/outline { Outline }
import ../stages/upsets { Baseline }

pub fn points(sketch: Str) -> List<Point> {
  sketch.words().map(word => {
    numbers = word.split(',').map(number => Coordinate(number.to_int() else panic("not a number")))
    Point { x: numbers[0], y: numbers[1] }
  })
}

pub fn sketch_of(line: [Point]) -> Text { line.map(point => "{point.x},{point.y}").join(" ") }

// There's a sketch for each district, with a "|" between its rings.
pub fn outlines(sketches: [Str]) -> List<Outline> {
  var found = List<Outline>()
  for district, sketch in sketches {
    for ring in sketch.split('|') { found.push(Outline { district, points: points(ring) }) }
  }

  found
}

// Its districts are called A, B, C and so on.
pub fn atlas_of(sketches: [Str]) -> Atlas {
  names: List<Text> = List.filled_by(sketches.size, at => "ABCDEFGH"[at..at + 1])
  Atlas(borders.find(outlines(sketches), 0.0, Ruler {}).borders, names)
}

pub fn baseline_of(sketches: [Str], snap_distance: F64) -> Baseline {
  FirstPass.of(outlines(sketches), snap_distance, Ruler {}).baseline
}
