// Where outlines come in, and the choices about how they're read.
import uploads
import extra/code_view
import ../input/grid { Axes }
import ../pipeline { Options, Source }
import ../state/job { Job }
import ../state/saved
import ./wording

const example =
  "Westside: 0,0 50,0 56,30 50,60 0,60\n\nEastside\n[[50,0], [56,30], [50,60], [99,30]]"

// This is outside the view so that a half-finished paste survives a look at another stage.
var draft = saved.load_draft()

task save_draft {
  restart on @draft

  saved.keep_draft(@draft)
}

// A field takes seconds to lay out a few megabytes. So a long paste is set aside, after the text
// that was in the field, and the field holds only what's typed later.
const longest_shown = 200_000
var set_aside = ""

fn intercept_long_paste(event: TextEvent) {
  if event.text.size <= longest_shown { return }
  event.prevent_default()
  (start, end) = event.selection else (@draft.size, @draft.size)
  kept = "{@draft[..start]}{@draft[end..]}"
  line_break = if kept.is_empty() or kept.ends_with("\n") { "" } else { "\n" }
  @set_aside += "{kept}{line_break}{event.text}\n\n"  // The blank line ends its outline.
  @draft = ""
}

// Once it has been read, the next long paste starts a new map.
task forget_long_paste {
  restart on job.maps_opened

  if not @set_aside.is_empty() and job.current?.source.text == @set_aside + @draft {
    (@set_aside, @draft) = ("", "")
  }
}

fn open_files(files: [File]) {
  if files.first() is some(file) { job.ask(:open_file(file)) }
}

pub view PastePanel() {
  <p>
    "Give each district a name and then its points or a WKT shape, or paste GeoJSON. Under a name, a blank line starts an island or a hole. With no name, each outline is a district. Nothing leaves this browser."
  </p>
  <uploads.DropZone class="stack" on.files={open_files(value)}>
    if not @set_aside.is_empty() {
      <div class="alert" role="status">
        <p>
          "Got {wording.file_size(@set_aside.size)}, which is too much to show. Add more districts below, or read it now. "
          <button class="link" on.click={@set_aside = ""}>"Discard it"</button>
        </p>
      </div>
    }
    <code_view.CodeField
      id="outlines"
      aria-label="Outlines"
      placeholder={example}
      value={edit @draft}
      on.paste={intercept_long_paste(event)}
    />
    <div class="row">
      <button
        class="primary"
        disabled={@set_aside.is_empty() and @draft.is_blank()}
        on.click={job.ask(:open(Source { title: "Your paste", text: @set_aside + @draft }))}
      >
        "Read outlines"
      </button>
      <uploads.FileButton multiple={false} on.files={open_files(value)}>
        "Open a file"
      </uploads.FileButton>
      <button class="ghost" on.click={job.ask(:open_sample)}>"Use the sample"</button>
    </div>
  </uploads.DropZone>
  if job.current is some(work) { <Reading work={work}/> }
}

view Reading(work: Job) {
  traced = work.traced

  <div>
    <h3>{work.source.title}</h3>
    <p id="read">
      "{traced.pasted_points.size.with_noun("district", "districts")}, {traced.pasted_points.sum().with_commas()} points"
    </p>
  </div>
  <label>
    "The numbers are"
    <select
      value={job.wanted.axes else traced.grid.axes}
      on.change={job.choose(Options { ..job.wanted, axes: value })}
    >
      for axes in Axes.all { <option value={axes.name}>{axes.label}</option> }
    </select>
  </label>
  if traced.fields.size > 1 {
    <label>
      "Name districts by"
      <select
        value={job.wanted.name_field else traced.fields[0]}
        on.change={job.choose(Options { ..job.wanted, name_field: value })}
      >
        for field in traced.fields { <option value={field}>{field}</option> }
      </select>
    </label>
    <small class="muted">
      "Changing this undoes any merges. Export can carry the other properties too."
    </small>
  }
}
