// Finds room for names in a drawing, so that none covers another, or a pixel that's kept clear.

// The pixels from one corner to the other, both included.
pub data Patch { left: Int, top: Int, right: Int, bottom: Int }

spec fn Patch.has(self, x: Int, y: Int) -> Bool { @left <= x <= @right and @top <= y <= @bottom }

fn Patch.overlaps(self, other: Patch) -> Bool {
  claim if result { @has(max(@left, other.left), max(@top, other.top)) }
  claim if result { other.has(max(@left, other.left), max(@top, other.top)) }

  max(@left, other.left) <= min(@right, other.right)
    and max(@top, other.top) <= min(@bottom, other.bottom)
}

// The pixels that no name may cover: for each row, its columns.
pub type Clearing { rows: Map<Int, Set<Int>> = Map() }

pub fn Clearing.new() -> Clearing { Clearing {} }

spec fn Clearing.has(self, x: Int, y: Int) -> Bool {
  @rows.get(y) is some(columns) and columns.has(x)
}

pub fn Clearing.add(edit self, patch: Patch) {
  claim every x: Int, y: Int { @has(x, y) == ((old self).has(x, y) or patch.has(x, y)) }

  for y in patch.top..=patch.bottom {
    invariant every across: Int, down: Int {
      @has(across, down) == ((old self).has(across, down) or (patch.has(across, down) and down < y))
    }

    edit columns = @rows.get_or_insert(y, Set())
    add_run(edit columns, patch.left, patch.right)
  }
}

fn add_run(edit columns: Set<Int>, left: Int, right: Int) {
  claim every x: Int {
    columns.has(x) == ((old columns).has(x) or left <= x <= right)
  }

  for next in left..=right { columns.add(next) }
}

fn Clearing.meets(self, patch: Patch) -> Bool {
  claim result == any x: Int, y: Int { @has(x, y) and patch.has(x, y) }

  for y in patch.top..=patch.bottom {
    invariant every x: Int, down: Int { not (@has(x, down) and patch.has(x, down) and down < y) }

    if @rows.get(y) is some(columns) and columns.any(x => patch.left <= x <= patch.right) {
      return true
    }
  }

  false
}

// Each name has a list of the patches that it could take, best first, and the names choose in turn.
// The result is the position in its list of the one that each gets.
pub fn share_out(wishes: [List<Patch>], clearing: Clearing) -> List<Size?> {
  claim result.size == wishes.size
  claim hides_nothing(wishes, result, clearing) and wastes_nothing(wishes, result, clearing)

  var choices = List<Size?>(), taken = List<Patch>()
  for name, patches in wishes {
    invariant choices.size == name
    invariant hides_nothing(wishes, choices, clearing) and wastes_nothing(wishes, choices, clearing)
    invariant every x: Int, y: Int {
      (any patch in taken { patch.has(x, y) }) == is_covered(wishes, choices, name, x, y)
    }

    choice = patches.find_where(patch => {
      not clearing.meets(patch) and not taken.any(other => other.overlaps(patch))
    })

    if choice is some(at) { taken.push(patches[at]) }
    choices.push(choice)
  }

  choices
}

// No name covers a pixel that's kept clear, or one that an earlier name has.
spec fn hides_nothing(wishes: [List<Patch>], choices: [Size?], clearing: Clearing) -> Bool {
  choices.size <= wishes.size and every name, choice in choices {
    if choice is some(at) {
      at < wishes[name].size and every x: Int, y: Int {
        if wishes[name][at].has(x, y) {
          not clearing.has(x, y) and not is_covered(wishes, choices, name, x, y)
        }
      }
    }
  }
}

// A name is left out only if it would do one or the other, whichever patch it took.
spec fn wastes_nothing(wishes: [List<Patch>], choices: [Size?], clearing: Clearing) -> Bool {
  choices.size <= wishes.size and every name, choice in choices {
    choice is not none or every patch in wishes[name] {
      any x: Int, y: Int {
        patch.has(x, y) and (clearing.has(x, y) or is_covered(wishes, choices, name, x, y))
      }
    }
  }
}

// Whether one of the first `count` names has the pixel.
spec fn is_covered(wishes: [List<Patch>], choices: [Size?], count: Int, x: Int, y: Int) -> Bool {
  any name in 0..count {
    name < min(choices.size, wishes.size)
      and choices[name] is some(at)
      and at < wishes[name].size
      and wishes[name][at].has(x, y)
  }
}
