// Says where snapping has changed districts that fit, and couldn't mend that.
import ../pipeline { Traced }
import ./wording

pub view UpsetWarning(traced: Traced) {
  first = traced.upsets.first() else return
  (x, y) = traced.grid.as_pasted(first.place[0])
  districts = Set.of(traced.upsets.flat_map(upset => upset.districts))
  names = traced.atlas.names()

  <p id="upsets" class="alert warning">
    "Snapping has changed a junction, a neighbor or a piece of {wording.listed(districts.keys().map(it => names[it]))}, which already fit. "
    "Look near {x}, {y}, or try a shorter snap distance."
  </p>
}
