// The table of districts. The map shares its selection.
import fields
import extra/data_table
import ../geometry/ring { area }
import ../slim { Slim }
import ./job { Job }

// `area` is the percentage of its area that the district has after simplifying.
pub data Summary { name: Text, pasted: Int, kept: Int, area: F64 }

pub Summary is fields.Fields

fn summaries(work: Job, slim: Slim) -> List<Summary> {
  var pasted = Map<Text, Int>()
  for at, entry in work.plan.roster.entries {
    pasted.get_or_insert(entry.name, 0) += work.traced.pasted_points[at]
  }

  List.filled_by(slim.figures.size, at => {
    figure = slim.figures[at]
    before = work.plan.atlas.outline(at).sum(points => area(points))
    Summary {
      name: figure.name,
      pasted: pasted[figure.name],
      kept: figure.point_count(),
      area: 100.0 * figure.area() / before,
    }
  })
}

live rows: List<Summary> = match (job.current, job.preview) {
  (some(work), :ready(ready)) => summaries(work, ready)
  else => []
}

live columns = [
  data_table.column("name", "District"),
  data_table.column("pasted", "Points", numeric: true, searchable: false),
  data_table.column("kept", "Kept", numeric: true, searchable: false),
  data_table.column("area", "Area", numeric: true, searchable: false),
]

pub live listing = data_table.table(@rows, row => row.name, @columns, selectable: true)

// The selected districts, including any that a search is hiding.
pub live chosen: List<Text> = if job.current is some(work) {
  work.plan.atlas.names().filter(name => @listing.selected.has(name))
} else {
  []
}

live names = job.current?.plan.atlas.names()

// After a merge, a split or a new paste, a name may no longer mean the same district.
task forget_selection {
  restart on @names

  @listing.clear_selection()
}
