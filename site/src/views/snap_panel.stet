// The snap distance, and what snapping did.
import ../pipeline { Options, snap_pixels }
import ../state/job { Job }
import ./wording

pub view SnapPanel(work: Job) {
  grid = work.traced.grid
  pixels = snap_pixels[job.wanted.snap_step]
  distance = wording.length(grid, pixels * grid.phone_pixel())

  <p>
    "Neighbors that were traced separately never quite agree. Snapping gives them the same points, so that their border can be simplified as one line."
  </p>
  <label>
    <span id="snap-distance">
      "Snap within " <strong>{distance}</strong> ", or {wording.rounded(pixels)} px on a phone"
    </span>
    <input
      type="range"
      aria-label="Snap distance"
      aria-valuetext={distance}
      min="0"
      max={snap_pixels.size - 1}
      value={job.wanted.snap_step}
      on.input={job.choose(Options { ..job.wanted, snap_step: value })}
    />
    <small>
      "Tiny districts snap less, so that they keep their shapes. Those that already fit are left alone."
    </small>
  </label>
  <dl class="facts">
    <div>
      <dt><span class="key dot"></span>"Points moved"</dt>
      <dd>{work.traced.moves.size.with_commas()}</dd>
    </div>
    <div><dt>"Thin gaps closed"</dt><dd>{work.traced.gaps_closed.with_commas()}</dd></div>
    <div><dt>"Coordinates rounded to"</dt><dd>{grid.decimal(1)}</dd></div>
  </dl>
  if work.traced.has_overlaps {
    <p id="overlaps" class="muted">
      "Some outlines overlap. Wherever that's more than a sliver, the smaller district keeps the ground."
    </p>
  }
}
