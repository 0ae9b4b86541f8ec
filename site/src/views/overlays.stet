// What each stage marks on the map.
import ../map/border { junctions }
import ../slim { Slim }
import ../state/desk
import ../state/job { Job }
import ./frame { Frame }

pub view Overlay(work: Job, slim: Slim, frame: Frame) {
  borders = slim.atlas.borders

  match desk.stage {
    :paste | :merge => {}
    :snap => <path class="dots moved" d={frame.dots(work.traced.moves.map(move => move.to))}/>
    :borders => {
      <path
        class="shared"
        d={borders.filter(it => it.is_shared()).map(it => frame.line(it.points)).join("")}
      />
      <path class="dots junctions" d={frame.dots(junctions(borders))}/>
    }
  }
}
