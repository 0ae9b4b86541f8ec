// Reads whatever was pasted into districts that each have a name of their own.
import unicode
import ../problem { Problem }
import ./features
import ./lists
import ./properties { Properties }
import ./shape { Shape }

pub data Paste {
  shapes: List<Shape>,
  // For GeoJSON, the properties that could name the districts, best first.
  fields: List<Text> = [],
  properties: Properties = Properties {},
}

pub fn read(text: Str, name_field: Str? = none) -> Paste {
  claim if succeeds { are_named_apart(result.shapes) }

  trimmed = unicode.trim(text)
  var paste = if trimmed.starts_with("\{") {
    found = features.read(trimmed)
    fields = features.naming_fields(found)
    shapes = found.map(feature => feature.named_by(name_field else fields.first() else ""))
    Paste { shapes, fields, properties: Properties.of(found.map(feature => feature.properties)) }
  } else {
    Paste { shapes: lists.read(text) }
  }

  if paste.shapes.is_empty() {
    fail Problem { message: "There are no district outlines in that." }
  }

  tell_apart(edit paste.shapes)
  for shape in paste.shapes { check_rings(shape) }
  paste
}

// Districts that share a name count as merged, so no two may be pasted that way.
pub spec fn are_named_apart(shapes: [Shape]) -> Bool {
  every later, shape in shapes {
    every earlier in 0..later { shapes[earlier].name != shape.name }
  }
}

// Two districts with one name are still two districts, so the second gets a number.
fn tell_apart(edit shapes: List<Shape>) {
  claim are_named_apart(shapes) and shapes.size == old shapes.size
  claim every at, shape in old shapes { identical(shapes[at].rings, shape.rings) }

  // A name that was pasted never goes to a district that was pasted with another.
  claim every at, shape in old shapes {
    every other in old shapes {
      if shapes[at].name == other.name { shape.name == other.name }
    }
  }

  pasted = Set.of(shapes.map(shape => shape.name))

  var taken = Set<Text>()
  for index, edit shape in shapes {
    invariant every at in 0..index { taken.has(shapes[at].name) }

    wanted: Text = if shape.name.is_empty() { "District {index + 1}" } else { shape.name }
    name = free_name(wanted, shape.name, taken, pasted)
    taken.add(name)
    shape.name = name
  }
}

// The name that's wanted, with a number if it needs one, for a district that was pasted as `own`.
pub fn free_name(wanted: Str, own: Str, taken: Set<Text>, pasted: Set<Text>) -> Text {
  claim not taken.has(result) and (result == own or not pasted.has(result))
  claim if wanted == own and not taken.has(own) { result == own }

  var name: Text = wanted, number = 2
  while taken.has(name) or (name != own and pasted.has(name)) {
    name = "{wanted} ({number})"
    number += 1
  }

  name
}

fn check_rings(shape: Shape) {
  if shape.rings.is_empty() {
    fail Problem {
      message: "“{shape.name.first_bytes(60)}” reads as a district's name, but has no points.",
    }
  }

  if shape.rings.any(ring => ring.size < 3) {
    fail Problem { message: "{shape.name} has an outline with fewer than three points." }
  }
}
