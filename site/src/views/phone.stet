// The map at the size that readers will see.
import ../slim { Slim }
import ./frame { Frame, tints }
import ./names { Names }

const margin = 8.0

// This makes the large map's names about 9 pixels high.
const name_scale = 0.56

pub view Phone(slim: Slim) {
  frame = Frame.on_phone(slim.grid)
  (width, height) =
    (F64(slim.grid.width) * frame.across + 2.0 * margin, frame.bottom + 2.0 * margin)

  <figure class="phone light">
    <figcaption>"Actual size on a phone"</figcaption>
    <svg
      viewBox="{-margin} {-margin} {width} {height}"
      width={width.round()}
      role="img"
      aria-label="The map on a phone"
      style.--unit="{name_scale}px"
    >
      for at, tint in tints(slim.atlas) key at {
        <path class="tint-{tint}" d={frame.shape(slim.figures[at].rings)}/>
      }
      <Names figures={slim.figures} frame={frame} scale={name_scale}/>
    </svg>
  </figure>
}
