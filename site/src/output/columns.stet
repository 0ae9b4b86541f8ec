// What each district exports for the properties that were chosen.
import json { Json }
import ../input/amount { Amount, total }
import ../input/properties { Properties, Property }
import ../input/value { Value }

pub table Handling | label: Str {
  leave_out        | "Leave out"
  keep             | "Keep"
  add_up           | "Add up"
}

Handling is Json

pub fn Handling.suits(self, property: Property) -> Bool {
  self is not :add_up or property.can_add_up
}

// What was chosen for each pasted key.
pub type Choices = Map<Text, Handling>

// If there was no room to save them, the choices after a reload may be those of another map.
pub fn handling_of(property: Property, choices: Choices) -> Handling {
  if choices.get(property.key) is some(it) and it.suits(property) { it } else { :leave_out }
}

pub type Cell = pasted(Value) | sum(Amount)

pub fn Cell.json(self) -> Text {
  match self {
    :pasted(value) => value.json()
    :sum(amount) => amount.json()
  }
}

// `cells` has one for each district's name. `short_sums` is how many of them lack a member.
pub data Column { property: Property, cells: Map<Text, Cell?>, short_sums: Int }

pub fn Column.empty_cells(self) -> Int { @cells.count((_, cell) => cell is none) }

// A pasted district: the name of the district that it's now in, and the value that it came with.
data Member { name: Text, value: Value? }

// `names` says what each pasted district is called now.
pub fn chosen(properties: Properties, choices: Choices, names: [Text]) -> List<Column> {
  properties.all.filter(it => handling_of(it, choices) is not :leave_out).map(property => {
    values = properties.values_of(property.key)
    members = List.filled_by(names.size, at => Member { name: names[at], value: values[at] })
    Column.of(property, members, is_added: handling_of(property, choices) is :add_up)
  })
}

fn Column.of(property: Property, members: [Member], is_added: Bool = false) -> Column {
  // Each district's cell comes from its own members, and from all of them.
  claim every member in members { result.cells.has(member.name) }
  claim every name, cell in result.cells {
    is_cell_of(cell, members.filter(member => member.name == name), is_added)
  }

  // So whatever is merged, nothing is lost or counted twice.
  claim if is_added {
    result.cells.values().sum(worth) == members.sum(member => units_of(member.value))
  }

  groups = members.group_by(member => member.name)
  proof sum_by_groups(members, member => member.name, groups, member => units_of(member.value))

  listed = groups.entry_list()
  var cells = Map<Text, Cell?>(), short_sums = 0
  for at, entry in listed {
    invariant every name, _ in cells {
      any done in listed[..at] { done.key == name }
    }

    invariant if is_added {
      cells.values().sum(worth)
        == listed[..at].sum(it => it.value.sum(member => units_of(member.value)))
    }

    cell = cell_of(entry.value, is_added)
    if cell is some(:sum(_)) and entry.value.any(member => member.value is none) { short_sums += 1 }
    cells[entry.key] = cell
  }

  Column { property, cells, short_sums }
}

fn cell_of(group: [Member], is_added: Bool) -> Cell? {
  require not group.is_empty()

  claim is_cell_of(result, group, is_added)
  claim if is_added { worth(result) == group.sum(member => units_of(member.value)) }

  if is_added and group.size > 1 {
    var amounts = List<Amount>()
    for at, member in group {
      invariant amounts.sum(it => it.units.value()) == group[..at].sum(it => units_of(it.value))
      invariant amounts.is_empty() == every earlier in group[..at] { earlier.value is none }

      value = member.value else continue
      amounts.push(Amount.of(value) else panic("adding up wasn't offered"))
    }

    return if amounts.is_empty() { none } else { :sum(total(amounts)) }
  }

  first = try group[0].value
  if group.all(member => member.value?.bare() == first.bare()) { :pasted(first) } else { none }
}

spec fn is_cell_of(cell: Cell?, group: [Member], is_added: Bool) -> Bool {
  first = group.first() else return false
  is_summed = is_added and group.size > 1
  is_shared = every member in group {
    member.value is some(own) and first.value is some(value) and own.bare() == value.bare()
  }

  match cell {
    some(:pasted(value)) => not is_summed and is_shared and first.value == value
    some(:sum(amount)) => is_summed
      and (any member in group { member.value is not none })
      and amount.units.value() == group.sum(member => units_of(member.value))
    none => if is_summed {
      every member in group { member.value is none }
    } else {
      not is_shared
    }
  }
}

spec fn units_of(value: Value?) -> Int {
  if value is some(it) and Amount.of(it) is some(amount) { amount.units.value() } else { 0 }
}

spec fn worth(cell: Cell?) -> Int {
  match cell {
    some(:pasted(value)) => units_of(value)
    some(:sum(amount)) => amount.units.value()
    none => 0
  }
}
