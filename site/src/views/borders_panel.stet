// The borders that were found.
import ../map/border { junctions }
import ../state/job { Job }

pub view BordersPanel(work: Job) {
  borders = work.plan.atlas.borders
  shared = borders.count(line => line.is_shared())

  <p>
    "The outlines are cut wherever three or more borders meet. Each piece is stored once and simplified once, so neighbors can't drift apart. Junctions never move."
  </p>
  <dl class="facts">
    <div>
      <dt><span class="key shared"></span>"Shared borders"</dt><dd>{shared.with_commas()}</dd>
    </div>
    <div>
      <dt><span class="key"></span>"Outer edges and shores"</dt>
      <dd>{(borders.size - shared).with_commas()}</dd>
    </div>
    <div>
      <dt><span class="key dot"></span>"Fixed junctions"</dt>
      <dd>{junctions(borders).size.with_commas()}</dd>
    </div>
  </dl>
  if shared == 0 and work.plan.atlas.districts.size > 1 {
    <p class="alert warning">
      "No two districts share a border. If they should, go back and snap farther."
    </p>
  } else {
    <p class="muted">
      "If a line between neighbors isn't blue, or is strung with junctions, go back and snap farther."
    </p>
  }
}
