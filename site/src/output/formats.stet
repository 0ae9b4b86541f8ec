// The files that the page exports. Each has every district's outline and its label's position.
import json { Json }
import unicode
import ../geometry/point { Point }
import ../input/grid { Grid }
import ../input/names { name_mark }
import ../input/paste
import ../slim { Slim }
import ./columns { Column }
import ./json_formats
import ./svg

pub table Format | label: Str | file_name: Str        | language: Str | advice: Str {
  topojson       | "TopoJSON" | "districts.topo.json" | "json"        | "Stores each shared border once. Its rings run the way that D3 expects."
  geojson        | "GeoJSON"  | "districts.geojson"   | "json"        | "Opens in most mapping tools. For D3, use TopoJSON."
  svg            | "SVG"      | "districts.svg"       | "xml"         | "A drawing at phone size, with names placed and tiny districts circled."
  lists          | "Lists"    | "districts.txt"       | ""            | "Plain coordinate lists, which you can paste back in here."
}

Format is Json

// Only TopoJSON and GeoJSON carry the columns.
pub fn Format.write(self, slim: Slim, columns: [Column] = []) -> Text {
  match self {
    :topojson => json_formats.topojson(slim, columns)
    :geojson => json_formats.geojson(slim, columns)
    :svg => svg.drawing(slim)
    :lists => plain_lists(slim)
  }
}

fn plain_lists(slim: Slim) -> Text {
  var text = ""
  for figure in slim.figures {
    text.add("{heading(figure.name)}:\n# label {pair(slim.grid, figure.label.point)}\n")
    for points in figure.rings {
      for point in points { text.add("{pair(slim.grid, point)} ") }
      text.add("{pair(slim.grid, points[0])}\n")
    }
  }

  text
}

// A line that starts with "# " is a note, so a name that starts that way gets a no-break space. Any
// other that would be misread is marked as a name.
fn heading(name: Str) -> Text {
  var line = name.replace("\r\n", " ").replace("\n", " ")
  if unicode.trim(line).strip_prefix("# ") is some(rest) { line = "#\u{a0}{rest}" }
  if reads_back(line) { line } else { name_mark + line }
}

fn reads_back(name: Str) -> Bool {
  pasted = paste.read("{name}:\n0,0 1,0 0,1") catch _ { return false }
  pasted.shapes is [only] and only.name == name
}

fn pair(grid: Grid, point: Point) -> Text {
  (first, second) = grid.as_pasted(point)
  "{first},{second}"
}
