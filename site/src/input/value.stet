// What a pasted feature has for one of its properties.
import json
import unicode

// A number is kept as it was written, so that it loses no digits.
pub type Value = text(Text) | number(Text) | truth(Bool)

// A null, a list or an object is no value.
pub fn Value.read(node: json.Node) -> Value? {
  match node.value() {
    :text(text) => Value.text(text)
    :number(written) => Value.number(written)
    :bool(truth) => Value.truth(truth)
    else => none
  }
}

// How it's written, without quotes or outer spaces. Two values are the same if this is.
pub fn Value.bare(self) -> Text {
  match self {
    :text(text) => unicode.trim(text)
    else => @json()
  }
}

pub fn Value.json(self) -> Text {
  match self {
    :text(text) => json.quote(text)
    :number(written) => written
    :truth(truth) => if truth { "true" } else { "false" }
  }
}
