// The data that came with the pasted districts.
import ./amount { is_addable }
import ./value { Value }

// The exports use these keys for the page's own properties.
const own_keys = ["name", "label", "tiny"]

pub data Property { key: Text, exported_key: Text, can_add_up: Bool }

// One district's values. A key that was pasted with no value is here too.
pub type Values = Map<Text, Value?>

// `all` has those with any value, as they first appear. `by_district` is in the order of the paste,
// and is empty if the paste wasn't GeoJSON.
pub data Properties { all: List<Property> = [], by_district: List<Values> = [] }

pub fn Properties.of(take by_district: List<Values>) -> Properties {
  // For each pasted key, whether all its values can be added, or none if it has no value.
  var can_add_up = Map<Text, Bool?>()
  for values in by_district {
    for key, value in values {
      edit so_far = can_add_up.get_or_insert(key, none)
      if value is some(it) { so_far = (so_far else true) and is_addable(it) }
    }
  }

  pasted = can_add_up.keys()
  all = pasted.filter_map(key => Property {
    key,
    exported_key: exported_key(key, pasted),
    can_add_up: try can_add_up[key],
  })

  Properties { all, by_district }
}

fn exported_key(key: Str, pasted: [Text]) -> Text {
  claim not own_keys.has(result)
  claim if own_keys.has(key) { not pasted.has(result) } else { result == key }

  if not own_keys.has(key) { return key }
  var exported: Text = "pasted_{key}"
  while pasted.has(exported) { exported = "pasted_{exported}" }
  exported
}

// What each pasted district has for this property.
pub fn Properties.values_of(self, key: Str) -> List<Value?> {
  @by_district.map(values => values.get(key) else none)
}
