// Merges districts by removing the borders between them.
import ../map/atlas { Atlas }
import ../map/border { Border }

// `new_names` has a name for each of the atlas's districts, and those that share one become one.
//
// The borders that are left aren't joined up, so where three districts met there's still a fixed
// point, unless all three have been merged.
pub fn merge(atlas: Atlas, new_names: [Text]) -> Atlas {
  require new_names.size == atlas.districts.size

  claim if succeeds {
    every name in new_names { result.names().has(name) }
  }

  // A border between districts that are still apart stays as it was, with the same two beside it.
  claim if succeeds {
    every line in atlas.borders {
      name_of(line.left, new_names) == name_of(line.right, new_names)
        or any kept in result.borders {
          kept.points == line.points
            and name_of(kept.left, result.names()) == name_of(line.left, new_names)
            and name_of(kept.right, result.names()) == name_of(line.right, new_names)
        }
    }
  }

  var names = List<Text>()
  for name in new_names {
    if not names.has(name) { names.push(name) }
  }

  numbers = new_names.map(name => names.find(name) else panic("every name was added"))
  renumbered = atlas.borders.map(line => Border {
    ..line,
    left: line.left.map(it => numbers[it]),
    right: line.right.map(it => numbers[it]),
  })

  Atlas(renumbered.filter(line => line.left != line.right), names)
}

spec fn name_of(owner: Size?, names: [Text]) -> Text? { names.get(try owner) }
