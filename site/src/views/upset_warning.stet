// Says where snapping has changed districts that fit, and couldn't mend that.
import ../pipeline { Traced }

const most_named = 3

pub view UpsetWarning(traced: Traced) {
  first = traced.upsets.first() else return
  (x, y) = traced.grid.as_pasted(first.place[0])
  districts = Set.of(traced.upsets.flat_map(upset => upset.districts))
  names = traced.atlas.names()

  <p id="upsets" class="alert warning">
    "Snapping has changed a junction, a neighbor or a piece of {listed(districts.keys().map(it => names[it]))}, which already fit. "
    "Look near {x}, {y}, or try a shorter snap distance."
  </p>
}

fn listed(names: [Text]) -> Text {
  if names.size > most_named {
    return "{names[..most_named].join(", ")} and {names.size - most_named} more"
  }

  if names is [only] {
    only
  } else {
    "{names[..names.size - 1].join(", ")} and {names[names.size - 1]}"
  }
}

expect listed(["A"]) == "A" and listed(["A", "B", "C"]) == "A, B and C"
expect listed(["A", "B", "C", "D"]) == "A, B, C and 1 more"
