// Which stage of the pipeline the reporter is looking at.
import ./job

pub table Stage | label: Str | heading: Str {
  paste         | "Paste"    | "Paste the outlines"
  snap          | "Snap"     | "Snap near misses together"
  borders       | "Borders"  | "Find the shared borders"
  merge         | "Merge"    | "Merge districts, if you like"
  simplify      | "Simplify" | "Simplify each border once"
  output        | "Export"   | "Export the outlines"
}

pub fn Stage.next(self) -> Stage? { Stage.all.get(Int(self) + 1) }

pub var stage = Stage.simplify
pub var shows_magnifier = true

pub fn show_magnifier(is_shown: Bool) { @shows_magnifier = is_shown }

pub fn show(chosen: Stage) {
  @stage = chosen
  job.dismiss_refusal()
}

pub fn start_pasting() {
  show(:paste)
  Window.focus("outlines")
}
