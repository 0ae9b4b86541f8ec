// A lens over the largest change, which shows the border before and after.
import ../geometry/point { Point }
import ../geometry/ring { Bounds }
import ../map/atlas { Atlas }
import ../slim { Change, Slim }
import ./frame { Frame, height, tints, width }
import ./wording

const radius = 92.0

// The lens is strong enough to make the change this long, and at least doubles it.
const change_length = 16.0

pub view Magnifier(change: Change, original: Atlas, slim: Slim, frame: Frame, zoom: F64) {
  power = max(change_length / (change.distance * frame.up), 2.0 * zoom)
  lens = frame.magnified(change.point, power)
  sight = Bounds.of([change.point]).grown(radius / lens.up, slim.grid.ruler())
  share = slim.grid.ruler().along(change.point, change.from, change.to)

  // Near the edge of the drawing, the lens moves in far enough to be seen whole.
  reach = (radius + 4.0) / zoom
  x = frame.x(change.point).clamp(reach, width - reach)
  y = frame.y(change.point).clamp(reach, height - reach)

  <g class="magnifier" transform="translate({x} {y})">
    <g class="glass">
      <clipPath id="lens"><circle r={radius}/></clipPath>
      <circle class="backing" r={radius}/>
      <g clip-path="url(#lens)">
        for at, tint in tints(slim.atlas) key at {
          rings = slim.figures[at].rings.filter(points => Bounds.of(points).overlaps(sight))
          if not rings.is_empty() { <path class="after tint-{tint}" d={lens.shape(rings)}/> }
        }
        <path
          class="before"
          d={segments_in(sight, original).map(ends => lens.line(ends)).join("")}
        />
        <line
          x2={lens.x(change.from) * (1.0 - share) + lens.x(change.to) * share}
          y2={lens.y(change.from) * (1.0 - share) + lens.y(change.to) * share}
        />
        <circle class="spot" r="3.5"/>
      </g>
      <circle class="rim" r={radius}/>
      <rect x="-52" y={radius - 22.0} width="104" height="24" rx="12"/>
      <text y={radius - 10.0}>{wording.length(slim.grid, change.distance)}</text>
    </g>
  </g>
}

fn segments_in(sight: Bounds, original: Atlas) -> List<[Point; 2]> {
  var found = List<[Point; 2]>()
  for line in original.borders {
    for at in 1..line.points.size {
      (from, to) = (line.points[at - 1], line.points[at])
      if Bounds.between(from, to).overlaps(sight) { found.push([from, to]) }
    }
  }

  found
}
