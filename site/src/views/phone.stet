// The map at the size that readers will see, with just the names and circles that the SVG has.
import ../phone/font { font_size }
import ../phone/marks { Marks, line_width }
import ../slim { Slim }
import ./frame { Frame, tints }

pub view Phone(slim: Slim, marks: Marks) {
  frame = Frame.on_phone(marks.scale)

  <figure class="phone light">
    <figcaption>"Actual size on a phone"</figcaption>
    <svg
      viewBox={marks.view_box.as_attribute()}
      width={marks.view_box.width}
      stroke-width={line_width}
      role="img"
      aria-label="The map on a phone"
      style.font-size="{font_size}px"
    >
      for at, tint in tints(slim.atlas) key at {
        <path class="tint-{tint}" d={frame.shape(slim.figures[at].rings)}/>
      }
      for at, circle in marks.circles key at {
        <circle
          class="locator"
          cx={circle.middle.x}
          cy={circle.middle.y}
          r={circle.radius}
          stroke-opacity={circle.opacity()}
        />
      }
      for name in marks.names key name.text {
        <text class="name" x={name.spot.x} y={name.spot.y}>{name.text}</text>
      }
    </svg>
  </figure>
}
