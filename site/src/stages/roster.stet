// Which of the pasted districts have been merged. Those that now have the same name are one.
import json { Json }
import ../problem { Problem }

pub data Entry is Json { pasted: Text, name: Text }

pub type Roster { pub readonly entries: List<Entry> }
  // A pasted name is never lent to another district, so splitting can't merge two by accident.
  // allow(slow-guard): it's only read from the tab's own storage, once for each reload.
  claim every one in @entries {
    every other in @entries {
      if one.name == other.pasted or one.pasted == other.pasted { one.name == other.name }
    }
  }

pub Roster is Json

pub fn Roster.new(names: [Text]) -> Roster {
  claim result.names() == names and result.pasted_names() == names

  Roster { entries: names.map(name => Entry { pasted: name, name }) }
}

pub fn Roster.pasted_names(self) -> List<Text> { @entries.map(entry => entry.pasted) }

// What each pasted district is called now.
pub fn Roster.names(self) -> List<Text> { @entries.map(entry => entry.name) }

// The pasted districts that make up the one with this name.
pub fn Roster.members(self, name: Str) -> List<Text> {
  @entries.filter(entry => entry.name == name).map(entry => entry.pasted)
}

// The names of the districts that have several members.
pub fn Roster.merged_names(self) -> List<Text> {
  var counts = Map<Text, Int>()
  for entry in @entries { counts.get_or_insert(entry.name, 0) += 1 }
  counts.keys().filter(name => counts[name] > 1)
}

// Whether the district at this place in the paste has been merged with another.
pub fn Roster.is_merged(self, district: Size) -> Bool {
  name = @entries[district].name
  @entries[..district].any(it => it.name == name)
    or @entries[district + 1..].any(it => it.name == name)
}

spec fn Roster.are_one(self, i: Int, j: Int) -> Bool {
  require 0 <= i < @entries.size and 0 <= j < @entries.size

  @entries[i].name == @entries[j].name
}

pub fn Roster.merged(self, chosen: [Text], name: Str) -> Roster {
  // The chosen districts become one, and no others do.
  claim if succeeds {
    result.entries.size == @entries.size and every i, one in @entries {
      every j, other in @entries {
        result.are_one(i, j)
          == (@are_one(i, j) or (chosen.has(one.name) and chosen.has(other.name)))
      }
    }
  }

  // They take the new name, and the others keep theirs. It's still a roster for the same paste.
  claim if succeeds {
    result.names() == @names().map(before => if chosen.has(before) { name } else { before })
      and result.pasted_names() == @pasted_names()
  }

  // It's refused only for a name that's another district's.
  claim fails == any entry in @entries {
    not chosen.has(entry.name) and [entry.name, entry.pasted].has(name)
  }

  if @entries.any(
    entry => not chosen.has(entry.name) and (entry.name == name or entry.pasted == name)
  ) {
    fail Problem { message: "The name “{name}” belongs to another district." }
  }

  Roster {
    entries: @entries.map(entry => if chosen.has(entry.name) {
      Entry { ..entry, name }
    } else {
      entry
    }),
  }
}

pub fn Roster.split(self, name: Str) -> Roster {
  // Districts that were apart stay apart.
  claim result.entries.size == @entries.size and every i in 0..@entries.size {
    every j in 0..@entries.size {
      if result.are_one(i, j) { @are_one(i, j) }
    }
  }

  // Its members get their pasted names back, and every other merge stands.
  claim result.pasted_names() == @pasted_names() and every at, entry in @entries {
    result.entries[at].name == if entry.name == name { entry.pasted } else { entry.name }
  }

  Roster {
    entries: @entries.map(entry => if entry.name == name {
      Entry { ..entry, name: entry.pasted }
    } else {
      entry
    }),
  }
}
