// Which of the pasted districts have been merged. Those that now have the same name are one.
import json { Json }
import ../input/paste { free_name }
import ../input/value { Value }
import ../problem { Problem }

// A district is numbered if it stands by itself, but a merge has the name that it was pasted with.
pub data Entry is Json { pasted: Text, name: Text, is_numbered: Bool = false }

pub type Roster { pub readonly entries: List<Entry> }
  // A numbered district is merged with no other, and has its number only while its name is in use.
  // allow(slow-guard): it's only read from the tab's own storage, once for each reload.
  claim every at, one in @entries {
    if one.is_numbered {
      (every place, other in @entries { place == at or other.name != one.name })
        and any other in @entries { other.name == one.pasted }
    }
  }

pub Roster is Json

pub fn Roster.new(names: [Text]) -> Roster {
  claim result.names() == names and result.pasted_names() == names

  Roster { entries: names.map(name => Entry { pasted: name, name }) }
}

// Those that are given the same name become one. Any that's given none stands by itself.
fn Roster.naming(pasted: [Text], given: [Text?]) -> Roster {
  require given.size == pasted.size

  claim result.pasted_names() == pasted and every at, entry in result.entries {
    if given[at] is some(name) {
      entry.name == name and not entry.is_numbered
    } else {
      result.stands_as_pasted(at)
    }
  }

  reserved = Set.of(pasted)
  var taken = Set.of(given.filter_map(name => name)), entries = List<Entry>()
  for at, own in pasted {
    invariant entries.size == at and every done, entry in entries {
      entry.pasted == pasted[done]
        and taken.has(entry.name)
        and if given[done] is some(name) {
          entry.name == name and not entry.is_numbered
        } else {
          not given.has(entry.name)
            and entry.is_numbered == (entry.name != entry.pasted)
            and taken.has(entry.pasted)
            and every place, other in entries { place == done or other.name != entry.name }
        }
    }

    invariant every name in given {
      if name is some(it) { taken.has(it) }
    }

    invariant every name in taken {
      given.has(name) or any entry in entries { entry.name == name }
    }

    name: Text = given[at] else free_name(own, own, taken, reserved)
    taken.add(name)
    entries.push(Entry { pasted: own, name, is_numbered: given[at] is none and name != own })
  }

  Roster { entries }
}

// It's by itself, under its own name unless another district has that.
spec fn Roster.stands_as_pasted(self, at: Int) -> Bool {
  require 0 <= at < @entries.size

  entry = @entries[at]
  (every place, other in @entries { place == at or other.name != entry.name })
    and entry.is_numbered == (entry.name != entry.pasted)
    and any other in @entries { other.name == entry.pasted }
}

// A number isn't held on to, so that the district gets its own name back once that's free.
fn Entry.held_name(self) -> Text? {
  if @is_numbered { none } else { @name }
}

pub fn Roster.pasted_names(self) -> List<Text> { @entries.map(entry => entry.pasted) }

// What each pasted district is called now.
pub fn Roster.names(self) -> List<Text> { @entries.map(entry => entry.name) }

// The pasted districts that make up the one with this name.
pub fn Roster.members(self, name: Str) -> List<Text> {
  @entries.filter(entry => entry.name == name).map(entry => entry.pasted)
}

// The names of the districts that have several members, or that a property has given a new name.
pub fn Roster.merged_names(self) -> List<Text> {
  groups = @entries.filter(entry => not entry.is_numbered).group_by(entry => entry.name)
  groups.keys().filter(name => groups[name].size > 1 or groups[name][0].pasted != name)
}

// Whether the district at this place in the paste has been merged with another.
pub fn Roster.is_merged(self, district: Size) -> Bool {
  name = @entries[district].name
  @entries[..district].any(it => it.name == name)
    or @entries[district + 1..].any(it => it.name == name)
}

spec fn Roster.are_one(self, i: Int, j: Int) -> Bool {
  require 0 <= i < @entries.size and 0 <= j < @entries.size

  @entries[i].name == @entries[j].name
}

pub fn Roster.merged(self, chosen: [Text], name: Str) -> Roster {
  // The chosen districts become one, and no others do.
  claim if succeeds {
    result.entries.size == @entries.size and every i, one in @entries {
      every j, other in @entries {
        result.are_one(i, j)
          == (@are_one(i, j) or (chosen.has(one.name) and chosen.has(other.name)))
      }
    }
  }

  // They take the new name, and the others keep theirs, though a numbered one may get its own back.
  // It's still a roster for the same paste.
  claim if succeeds {
    result.pasted_names() == @pasted_names() and every at, entry in @entries {
      if chosen.has(entry.name) {
        result.entries[at].name == name
      } else {
        result.leaves(at, entry)
      }
    }
  }

  // It's refused only for a name that a district which wasn't chosen has now.
  claim fails == any entry in @entries { entry.name == name and not chosen.has(entry.name) }

  if not chosen.has(name) and @entries.any(entry => entry.name == name) {
    fail Problem { message: "The name “{name}” belongs to another district." }
  }

  Roster.naming(
    @pasted_names(),
    @entries.map(entry => if chosen.has(entry.name) { Text(name) } else { entry.held_name() }),
  )
}

// The district is as it was before, but for any number that it had.
spec fn Roster.leaves(self, at: Int, before: Entry) -> Bool {
  require 0 <= at < @entries.size

  if before.is_numbered { @stands_as_pasted(at) } else { @entries[at] == before }
}

pub fn Roster.split(self, name: Str) -> Roster {
  // Districts that were apart stay apart.
  claim result.entries.size == @entries.size and every i in 0..@entries.size {
    every j in 0..@entries.size {
      if result.are_one(i, j) { @are_one(i, j) }
    }
  }

  // Its members stand as they were pasted, and every other merge stands.
  claim result.pasted_names() == @pasted_names() and every at, entry in @entries {
    if entry.name == name { result.stands_as_pasted(at) } else { result.leaves(at, entry) }
  }

  Roster.naming(
    @pasted_names(),
    @entries.map(entry => if entry.name == name { none } else { entry.held_name() }),
  )
}

// The name of the group that a value puts a district in. With none, it stays by itself.
pub fn group_name(value: Value?) -> Text? {
  bare = (try value).bare()
  if bare.is_blank() { none } else { bare }
}

// This replaces any merges. `values` has one for each pasted district.
pub fn Roster.merged_by(self, values: [Value?]) -> Roster {
  require values.size == @entries.size

  // Two districts become one just if they share a value that isn't blank, whatever their names are.
  claim result.entries.size == values.size and every i, one in values {
    every j, other in values { result.are_one(i, j) == (i == j or are_shared(one, other)) }
  }

  // Each takes its value as its name, or else stands as it was pasted.
  claim result.pasted_names() == @pasted_names() and every at, value in values {
    if value is some(it) and not it.bare().is_blank() {
      result.entries[at].name == it.bare()
    } else {
      result.stands_as_pasted(at)
    }
  }

  Roster.naming(@pasted_names(), values.map(group_name))
}

spec fn are_shared(one: Value?, other: Value?) -> Bool {
  one is some(a) and other is some(b) and a.bare() == b.bare() and not a.bare().is_blank()
}
