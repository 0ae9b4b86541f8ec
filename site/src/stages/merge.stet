// Merges districts by removing the borders between them.
import ../map/atlas { Atlas }
import ../map/border { Border }

// `new_names` has a name for each of the atlas's districts, and those that share one become one.
//
// The borders that are left aren't joined up, so where three districts met there's still a fixed
// point, unless all three have been merged.
pub fn merge(atlas: Atlas, new_names: [Text]) -> Atlas {
  require new_names.size == atlas.districts.size

  claim if succeeds { is_merge_of(result, atlas, new_names) }
  claim if succeeds and are_distinct(new_names) { result.names() == new_names }

  names = without_repeats(new_names)

  // With nothing to merge, there's no need to check the same map again.
  if names == new_names
      and names == atlas.names()
      and atlas.borders.all(it => it.left != it.right) {
    return atlas
  }

  numbers = new_names.map(name => names.find(name) else panic("every name was added"))
  renumbered = atlas.borders.map(line => Border {
    ..line,
    left: line.left.map(it => numbers[it]),
    right: line.right.map(it => numbers[it]),
  })

  Atlas(renumbered.filter(line => line.left != line.right), names)
}

fn without_repeats(names: [Text]) -> List<Text> {
  claim are_distinct(result)
  claim every name in names { result.has(name) }
  claim every name in result { names.has(name) }
  claim if are_distinct(names) { result == names }

  var found = List<Text>()
  for name in names {
    if not found.has(name) { found.push(name) }
  }

  found
}

pub spec fn are_distinct(names: [Text]) -> Bool {
  every later, name in names {
    every earlier in 0..later { names[earlier] != name }
  }
}

// There's one district for each new name. The borders are just those between districts that are
// still apart, each as it was and with the same two beside it.
pub spec fn is_merge_of(merged: Atlas, atlas: Atlas, new_names: [Text]) -> Bool {
  names = merged.names()
  are_distinct(names)
    and (every name in new_names { names.has(name) })
    and (every name in names { new_names.has(name) })
    and (every line in atlas.borders {
      name_of(line.left, new_names) == name_of(line.right, new_names)
        or any kept in merged.borders { is_renamed(kept, names, line, new_names) }
    })
    and every kept in merged.borders {
      name_of(kept.left, names) != name_of(kept.right, names)
        and any line in atlas.borders { is_renamed(kept, names, line, new_names) }
    }
}

spec fn is_renamed(kept: Border, names: [Text], line: Border, new_names: [Text]) -> Bool {
  kept.points == line.points
    and name_of(kept.left, names) == name_of(line.left, new_names)
    and name_of(kept.right, names) == name_of(line.right, new_names)
}

spec fn name_of(owner: Size?, names: [Text]) -> Text? { names.get(try owner) }
