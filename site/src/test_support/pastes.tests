// What the page makes of a paste.
import ../input/grid { Axes }
import ../input/paste
import ../pipeline { Options, Traced }
import ../slim { Slim, Step, usual_step }
import ../stages/islands { Cutoff }

// The map that would be drawn and exported. Any choice that isn't given is where the page starts.
pub fn slim_of(
  text: Str,
  axes: Axes? = none,
  cutoff: Cutoff = :keep_all,
  step: Step = usual_step,
) -> Slim {
  traced = Traced.of(text, Options { axes })
  Slim.at(traced.plan(cutoff: cutoff), traced.grid, step)
}

pub fn points_in(slim: Slim) -> Int { slim.figures.sum(figure => figure.point_count()) }

// Why the paste can't be read, or "none".
pub fn complaint(text: Str) -> Text {
  _ = paste.read(text) catch problem { return problem.message }
  "none"
}
