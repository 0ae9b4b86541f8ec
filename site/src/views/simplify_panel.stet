// What the slider has changed, and what it was refused.
import ../slim { Change, Slim }
import ../stages/simplify { least_area_kept }
import ../state/desk
import ./wording

pub view SimplifyPanel(slim: Slim) {
  crossings = slim.holds.count(hold => hold.harm is :crossing)

  <p>
    "Drag the slider under the map. Up to about one pixel, readers on a phone will hardly see the difference."
  </p>
  <div class="card finding">
    <h3>"Largest change"</h3>
    if slim.largest_change is some(change) {
      <p id="change">
        <strong>{wording.length(slim.grid, change.distance)}</strong>
        " {place_of(change, slim)}. That's {wording.rounded(change.distance / slim.grid.phone_pixel())} px on a phone."
      </p>
      <p class="row muted">
        <span class="key before"></span>"Before" <span class="key"></span>"After"
      </p>
      <label>
        <input
          type="checkbox"
          role="switch"
          checked={desk.shows_magnifier}
          on.change={desk.show_magnifier(checked)}
        />
        "Magnify it on the map"
      </label>
    } else {
      <p id="change">"No border has moved."</p>
    }
  </div>
  <h3>"Shortcuts refused"</h3>
  <dl class="facts">
    <div>
      <dt><span class="key dot"></span>"Would cross or jump another border"</dt>
      <dd>{crossings.with_commas()}</dd>
    </div>
    <div>
      <dt><span class="key dot shrinking"></span>"Would shrink a shape too far"</dt>
      <dd>{(slim.holds.size - crossings).with_commas()}</dd>
    </div>
  </dl>
  <p class="muted">
    "The slider leaves every district at least {wording.rounded(least_area_kept * 100.0)}% of its area, and drops no island. Districts that are easy to miss on a phone are circled."
  </p>
}

fn place_of(change: Change, slim: Slim) -> Text {
  line = slim.atlas.borders[change.border]
  names = [line.left, line.right].filter_map(owner => slim.figures[try owner].name)
  if line.is_shared() { "between {names.join(" and ")}" } else { "on the edge of {names[0]}" }
}
