// The data that came with the pasted districts.
import ./amount { is_addable }
import ./value { Value }

// The exports use these keys for the page's own properties.
const own_keys = ["name", "label", "tiny"]

pub data Property { key: Text, exported_key: Text, can_add_up: Bool }

// One district's values. A key that was pasted with no value is here too.
pub type Row = Map<Text, Value?>

// `all` has those with any value, as they first appear. `rows` has one for each pasted district, or
// none at all if the paste wasn't GeoJSON.
pub data Properties { all: List<Property> = [], rows: List<Row> = [] }

pub fn Properties.of(take rows: List<Row>) -> Properties {
  // For each pasted key, whether all its values can be added, or none if it has no value.
  var can_add_up = Map<Text, Bool?>()
  for row in rows {
    for key, value in row {
      edit so_far = can_add_up.get_or_insert(key, none)
      if value is some(it) { so_far = (so_far else true) and is_addable(it) }
    }
  }

  pasted = can_add_up.keys()
  all = pasted.filter_map(key => Property {
    key,
    exported_key: exported_key(key, pasted),
    can_add_up: try can_add_up[key],
  })

  Properties { all, rows }
}

fn exported_key(key: Str, pasted: [Text]) -> Text {
  claim not own_keys.has(result)
  claim if own_keys.has(key) { not pasted.has(result) } else { result == key }

  if not own_keys.has(key) { return key }
  var exported: Text = "pasted_{key}"
  while pasted.has(exported) { exported = "pasted_{exported}" }
  exported
}

// What each pasted district has for this property.
pub fn Properties.values_of(self, key: Str) -> List<Value?> {
  @rows.map(row => row.get(key) else none)
}
