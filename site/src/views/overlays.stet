// What each stage marks on the map.
import ../map/border { junctions }
import ../slim { Slim }
import ../stages/simplify { Harm }
import ../state/desk
import ../state/job { Job }
import ./frame { Frame }

const finest_pixels = 0.05

pub view Overlay(work: Job, slim: Slim, frame: Frame) {
  borders = slim.atlas.borders

  match desk.stage {
    :paste | :merge => {}
    :snap => <path class="dots moved" d={frame.dots(work.traced.moves.map(move => move.to))}/>
    :borders => {
      <path
        class="shared"
        d={borders.filter(it => it.is_shared()).map(it => frame.line(it.points)).join("")}
      />
      <path class="dots junctions" d={frame.dots(junctions(borders))}/>
    }
    :simplify => {
      <Original work={work} frame={frame}/>
      for harm in Harm.all {
        held = slim.holds.filter(hold => hold.harm == harm)
        <path class="dots {harm.name}" d={frame.dots(held.map(hold => hold.point))}/>
      }
    }
    :output => <path class="dots labels" d={frame.dots(slim.figures.map(it => it.label.point))}/>
  }
}

// The borders before simplifying, without the detail that's too fine for the map to show.
view Original(work: Job, frame: Frame) {
  tolerance = finest_pixels * work.traced.grid.phone_pixel()
  lines = List.filled_by(work.plan.atlas.borders.size, at => {
    frame.line(work.plan.atlas.borders[at].thinned(work.plan.ranking.weights[at], tolerance).points)
  })

  <path class="original" d={lines.join("")}/>
}
