// What each district exports for the properties that were chosen.
import json { Json }
import ../input/amount { Amount, total }
import ../input/properties { Properties, Property }
import ../input/value { Value }

pub table Handling | label: Str {
  leave_out        | "Leave out"
  keep             | "Keep"
  add_up           | "Add up"
}

Handling is Json

pub fn Handling.suits(self, property: Property) -> Bool {
  self is not :add_up or property.can_add_up
}

// What was chosen for each pasted key.
pub type Choices = Map<Text, Handling>

// If there was no room to save them, the choices after a reload may be those of another map.
pub fn handling_of(property: Property, choices: Choices) -> Handling {
  if choices.get(property.key) is some(it) and it.suits(property) { it } else { :leave_out }
}

pub type Cell = pasted(Value) | sum(Amount)

pub fn Cell.json(self) -> Text {
  match self {
    :pasted(value) => value.json()
    :sum(amount) => amount.json()
  }
}

// `cells` has one for each district's name. `short_sums` is how many of them lack a member.
pub data Column { property: Property, cells: Map<Text, Cell?>, short_sums: Int }

pub fn Column.empty_cells(self) -> Int { @cells.count((_, cell) => cell is none) }

// A pasted district: the name of the district that it's now in, and the value that it came with.
data Member { name: Text, value: Value? }

// `names` says what each pasted district is called now.
pub fn chosen(properties: Properties, choices: Choices, names: [Text]) -> List<Column> {
  properties.all.filter(it => handling_of(it, choices) is not :leave_out).map(property => {
    values = properties.values_of(property.key)
    members = List.filled_by(names.size, at => Member { name: names[at], value: values[at] })
    Column.of(property, members, is_added: handling_of(property, choices) is :add_up)
  })
}

fn Column.of(property: Property, members: [Member], is_added: Bool = false) -> Column {
  // Each district's cell comes from its own members, and from all of them.
  claim every member in members { result.cells.has(member.name) }
  claim every name, cell in result.cells {
    is_cell_of(cell, members.filter(member => member.name == name), is_added)
  }

  // So whatever is merged, nothing is lost or counted twice.
  claim if is_added {
    result.cells.values().sum(worth) == members.sum(member => units_of(member.value))
  }

  var cells = Map<Text, Cell?>(), short_sums = 0
  for name, group in members.group_by(member => member.name) {
    cell = cell_of(group, is_added)
    if cell is some(:sum(_)) and group.any(member => member.value is none) { short_sums += 1 }
    cells[name] = cell
  }

  Column { property, cells, short_sums }
}

fn cell_of(group: [Member], is_added: Bool) -> Cell? {
  require not group.is_empty()

  claim is_cell_of(result, group, is_added)

  if is_added and group.size > 1 {
    values = group.filter_map(member => member.value)
    if values.is_empty() { return none }
    return :sum(total(values.map(it => Amount.of(it) else panic("adding up wasn't offered"))))
  }

  first = try group[0].value
  if group.all(member => member.value?.bare() == first.bare()) { :pasted(first) } else { none }
}

spec fn is_cell_of(cell: Cell?, group: [Member], is_added: Bool) -> Bool {
  first = group.first() else return false
  is_summed = is_added and group.size > 1
  is_shared = every member in group {
    member.value is some(own) and first.value is some(value) and own.bare() == value.bare()
  }

  match cell {
    some(:pasted(value)) => not is_summed and is_shared and first.value == value
    some(:sum(amount)) => is_summed
      and (any member in group { member.value is not none })
      and amount.units.value() == group.sum(member => units_of(member.value))
    none => if is_summed {
      every member in group { member.value is none }
    } else {
      not is_shared
    }
  }
}

spec fn units_of(value: Value?) -> Int {
  if value is some(it) and Amount.of(it) is some(amount) { amount.units.value() } else { 0 }
}

spec fn worth(cell: Cell?) -> Int {
  match cell {
    some(:pasted(value)) => units_of(value)
    some(:sum(amount)) => amount.units.value()
    none => 0
  }
}
