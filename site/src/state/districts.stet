// The table of districts, and which of them are chosen, there or on the map.
import fields
import extra/data_table
import extra/data_table/selection
import ../slim { Slim }
import ./job { Job }
import ./preview

// `area` is the percentage of its area that the district has after dropping islands and
// simplifying.
pub data Summary { name: Text, pasted: Int, kept: Int, area: F64 }

pub Summary is fields.Fields

fn summaries(work: Job, slim: Slim) -> List<Summary> {
  var pasted = Map<Text, Int>(), whole_area = Map<Text, F64>()
  for at, entry in work.plan.roster.entries {
    pasted.get_or_insert(entry.name, 0) += work.traced.pasted_points[at]
    whole_area.get_or_insert(entry.name, 0.0) += work.traced.atlas.area_of(at)
  }

  List.filled_by(slim.figures.size, at => {
    figure = slim.figures[at]
    Summary {
      name: figure.name,
      pasted: pasted[figure.name],
      kept: figure.point_count(),
      area: 100.0 * figure.area() / whole_area[figure.name],
    }
  })
}

live rows: List<Summary> = match (job.current, preview.map) {
  (some(work), :ready(ready)) => summaries(work, ready)
  else => []
}

live columns = [
  data_table.column("chosen", "Chosen", cell_class: "table-select", has_data: false),
  data_table.column("name", "District"),
  data_table.column("pasted", "Points", numeric: true, searchable: false),
  data_table.column("kept", "Kept", numeric: true, searchable: false),
  data_table.column("area", "Area", numeric: true, searchable: false),
]

pub live listing = data_table.table(@rows, row => row.name, @columns)

// The table's own selection would drop the rows that a search hides, so this one is kept instead.
var choice = selection.empty<()>()

live shown_names: List<Text> = @listing.page.map(row => row.id)

pub live are_all_shown_chosen = not @shown_names.is_empty() and @shown_names.all(is_chosen)
pub live is_any_shown_chosen = @shown_names.any(is_chosen)

// The chosen districts, including any that a search is hiding.
pub live chosen: List<Text> = (@names else []).filter(name => is_chosen(name))

pub fn is_chosen(name: Str) -> Bool { @choice.picked.has(name) }

// With `extend`, the rows that are shown between this one and the last one go with it.
pub fn toggle(name: Str, extend: Bool = false) {
  match @shown_names.find(name) {
    some(at) => @choice.click(@shown_names.map(it => (it, ())), at, extend)
    none => @choice.set([(name, ())], not is_chosen(name))
  }
}

pub fn choose_all_shown(is_wanted: Bool) {
  @choice.set(@shown_names.map(name => (name, ())), is_wanted)
}

live names = job.current?.plan.atlas.names()
live roster = job.current?.plan.roster

// After a merge, a split or a new paste, a name may no longer mean the same district.
task forget_choice {
  restart on @roster, job.maps_opened

  @choice = selection.empty()
}
