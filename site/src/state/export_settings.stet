// The slider's position and Export's choices. These take effect at once, with no request to the
// job.
import ../output/columns { Choices, Handling }
import ../output/formats { Format }
import ../slim { Step, usual_step }

pub var step: Step = usual_step
pub var format = Format.topojson
pub var choices: Choices = Map()

pub fn slide_to(position: Step) { @step = position }

pub fn export_as(chosen: Format) { @format = chosen }

pub fn handle(key: Str, handling: Handling) { @choices[key] = handling }

// A new map has other properties, so they all start left out.
pub fn forget_choices() { @choices = Map() }

pub fn restore(position: Step, chosen: Format, handlings: Choices) {
  (@step, @format, @choices) = (position, chosen, handlings)
}
