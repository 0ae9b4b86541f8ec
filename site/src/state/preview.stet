// What's drawn and exported, which follows the job, the slider and Export's choices.
import ../output/columns { Column }
import ../slim { Slim, Step }
import ./export_settings
import ./job { Job }

pub type Preview = empty | ready(Slim) | refused(Text)

pub live map: Preview = if job.current is some(work) {
  preview_of(work, export_settings.step)
} else {
  :empty
}

pub live chosen_columns: List<Column> = match job.current {
  some(work) =>
    columns.chosen(work.traced.properties, export_settings.choices, work.plan.roster.names())
  none => []
}

pub live exported: Text = match @map {
  :ready(ready) => export_settings.format.write(ready, @chosen_columns)
  else => ""
}

fn preview_of(work: Job, position: Step) -> Preview {
  :ready(Slim.at(work.plan, work.traced.grid, position) catch error {
    return :refused(error.message)
  })
}
