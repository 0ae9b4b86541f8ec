// The large map.
import extra/zoomable { Zoom, Zoomable }
import ../slim { Slim }
import ../state/desk
import ../state/districts
import ../state/job { Job }
import ./magnifier { Magnifier }
import ./names { Names }
import ./overlays { Overlay }
import ./frame { Frame, height, tints, width }

fn is_chosen(name: Str) -> Bool { desk.stage is :merge and districts.is_chosen(name) }

// The table of districts does the same job from the keyboard.
fn toggle(name: Str) {
  if desk.stage is :merge { districts.toggle(name) }
}

pub view MapView(work: Job, slim: Slim) {
  var zoom = Zoom()
  live frame = Frame.fitting(slim.grid)
  live tint_of = tints(slim.atlas)

  <Zoomable label="Map" zoom={edit @zoom} most={16.0} fills={true}>
    <svg
      class="map"
      class.choosing={desk.stage is :merge}
      class.exporting={desk.stage is :output}
      viewBox="0 0 {width} {height}"
      role="img"
      aria-label="The slimmed districts"
      style.--zoom="{@zoom.scale}"
    >
      for at, figure in slim.figures key figure.name {
        <path
          class="district tint-{@tint_of[at]}"
          class.chosen={is_chosen(figure.name)}
          data-name={figure.name}
          d={@frame.shape(figure.rings)}
          role="presentation"
          on.click={toggle(figure.name)}
        >
          <title>{figure.name}</title>
        </path>
      }
      <Overlay work={work} slim={slim} frame={@frame}/>
      <Names
        figures={slim.figures}
        frame={@frame}
        scale={1.0 / @zoom.scale}
        on.pick={toggle(value)}
      />
      if desk.stage is :simplify and desk.shows_magnifier and slim.largest_change is some(change) {
        <Magnifier
          change={change}
          original={work.plan.atlas}
          slim={slim}
          frame={@frame}
          zoom={@zoom.scale}
        />
      }
    </svg>
  </Zoomable>
}
