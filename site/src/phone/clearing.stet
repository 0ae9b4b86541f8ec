// Shares out a drawing's pixels, so that no name covers another, or a pixel that's kept clear.
import ./scale { Spot }

// The pixels from one corner to the other, both included.
pub data PixelBox { left: Int, top: Int, right: Int, bottom: Int }

pub fn pixel_at(length: F64) -> Int {
  length.floor().to_int() else panic("a drawing has a finite size")
}

// The pixels that lie between two corners, or within `rim` of that.
pub fn PixelBox.between(one: Spot, other: Spot, rim: F64) -> PixelBox {
  PixelBox {
    left: pixel_at(min(one.x, other.x) - rim),
    top: pixel_at(min(one.y, other.y) - rim),
    right: pixel_at(max(one.x, other.x) + rim),
    bottom: pixel_at(max(one.y, other.y) + rim),
  }
}

spec fn PixelBox.has(self, x: Int, y: Int) -> Bool { @left <= x <= @right and @top <= y <= @bottom }

fn PixelBox.overlaps(self, other: PixelBox) -> Bool {
  claim if result { @has(max(@left, other.left), max(@top, other.top)) }
  claim if result { other.has(max(@left, other.left), max(@top, other.top)) }

  max(@left, other.left) <= min(@right, other.right)
    and max(@top, other.top) <= min(@bottom, other.bottom)
}

// The pixels that no name may cover: for each row, its columns.
pub type Clearing { rows: Map<Int, Set<Int>> = Map() }

pub fn Clearing.new() -> Clearing { Clearing {} }

spec fn Clearing.has(self, x: Int, y: Int) -> Bool {
  @rows.get(y) is some(columns) and columns.has(x)
}

pub fn Clearing.add(edit self, box: PixelBox) {
  claim every x: Int, y: Int { @has(x, y) == ((old self).has(x, y) or box.has(x, y)) }

  for y in box.top..=box.bottom {
    invariant every across: Int, down: Int {
      @has(across, down) == ((old self).has(across, down) or (box.has(across, down) and down < y))
    }

    edit columns = @rows.get_or_insert(y, Set())
    add_run(edit columns, box.left, box.right)
  }
}

fn add_run(edit columns: Set<Int>, left: Int, right: Int) {
  claim every x: Int {
    columns.has(x) == ((old columns).has(x) or left <= x <= right)
  }

  for next in left..=right { columns.add(next) }
}

fn Clearing.meets(self, box: PixelBox) -> Bool {
  claim result == any x: Int, y: Int { @has(x, y) and box.has(x, y) }

  for y in box.top..=box.bottom {
    invariant every x: Int, down: Int { not (@has(x, down) and box.has(x, down) and down < y) }

    if @rows.get(y) is some(columns) and columns.any(x => box.left <= x <= box.right) {
      return true
    }
  }

  false
}

// Each name has a list of the boxes that it could take, best first, and the names choose in turn.
// The result is the position in its list of the one that each gets.
pub fn share_out(wishes: [List<PixelBox>], clearing: Clearing) -> List<Size?> {
  claim result.size == wishes.size
  claim hides_nothing(wishes, result, clearing) and wastes_nothing(wishes, result, clearing)

  var choices = List<Size?>(), taken = List<PixelBox>()
  for name, boxes in wishes {
    invariant choices.size == name
    invariant hides_nothing(wishes, choices, clearing) and wastes_nothing(wishes, choices, clearing)
    invariant every x: Int, y: Int {
      (any box in taken { box.has(x, y) }) == is_covered(wishes, choices, name, x, y)
    }

    choice = boxes.find_where(box => {
      not clearing.meets(box) and not taken.any(other => other.overlaps(box))
    })

    if choice is some(at) { taken.push(boxes[at]) }
    choices.push(choice)
  }

  choices
}

// No name covers a pixel that's kept clear, or one that an earlier name has.
spec fn hides_nothing(wishes: [List<PixelBox>], choices: [Size?], clearing: Clearing) -> Bool {
  choices.size <= wishes.size and every name, choice in choices {
    if choice is some(at) {
      at < wishes[name].size and every x: Int, y: Int {
        if wishes[name][at].has(x, y) {
          not clearing.has(x, y) and not is_covered(wishes, choices, name, x, y)
        }
      }
    }
  }
}

// A name is left out only if it would do one or the other, whichever box it took.
spec fn wastes_nothing(wishes: [List<PixelBox>], choices: [Size?], clearing: Clearing) -> Bool {
  choices.size <= wishes.size and every name, choice in choices {
    choice is not none or every box in wishes[name] {
      any x: Int, y: Int {
        box.has(x, y) and (clearing.has(x, y) or is_covered(wishes, choices, name, x, y))
      }
    }
  }
}

// Whether one of the first `count` names has the pixel.
spec fn is_covered(wishes: [List<PixelBox>], choices: [Size?], count: Int, x: Int, y: Int) -> Bool {
  any name in 0..count {
    name < min(choices.size, wishes.size)
      and choices[name] is some(at)
      and at < wishes[name].size
      and wishes[name][at].has(x, y)
  }
}
