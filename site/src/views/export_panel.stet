// The finished file, and a look at the map at the size that readers will see.
import icons { Icon }
import extra/code_view
import widgets/toasts
import ../input/properties { Property }
import ../output/formats { Format }
import ../phone/marks { Marks }
import ../slim { Slim }
import ../state/export_settings
import ../state/job
import ../state/preview
import ./phone { Phone }
import ./property_list { PropertyList }
import ./wording

// A longer file would make the slider stutter if it were colored and shown.
const longest_shown = 60_000

action copy_export() {
  skip if running

  if await Clipboard.write(preview.exported) {
    toasts.show("Copied.", kind: :success)
  } else {
    toasts.show("This browser wouldn't copy it. Download it instead.", kind: :error)
  }
}

fn download() {
  Files.download(
    Files.from_bytes(export_settings.format.file_name, "application/octet-stream", preview.exported)
  )
}

fn left_out_of(count: Int) -> Text {
  count.with_noun("name doesn't fit, and is", "names don't fit, and are")
}

pub view ExportPanel(slim: Slim, properties: [Property]) {
  var shows_text = false
  live marks = Marks.of(slim)

  <div class="segmented" role="group" aria-label="Format">
    for format in Format.all {
      <button
        aria-pressed={format == export_settings.format}
        on.click={export_settings.export_as(format)}
      >
        {format.label}
      </button>
    }
  </div>
  <p>"{export_settings.format.advice} Each district comes with a label position inside it."</p>
  <div class="row">
    <button class="primary" disabled={job.ask.running} on.click={download()}>
      <Icon name={icons.download}/>"Download {wording.file_size(preview.exported.size)}"
    </button>
    <button disabled={job.ask.running} on.click={copy_export()}>"Copy it"</button>
    <button class="ghost" on.click={@shows_text = not @shows_text}>
      if @shows_text { "Show the phone" } else { "Show the text" }
    </button>
  </div>
  <PropertyList properties={properties}/>
  if @marks.names_left_out() > 0 {
    <p id="left-out">
      "{left_out_of(@marks.names_left_out())} left out of the phone and the SVG drawing."
    </p>
  }
  if not @shows_text {
    <Phone slim={slim} marks={@marks}/>
  } else if preview.exported.size <= longest_shown {
    <code_view.Code
      text={preview.exported}
      title={export_settings.format.file_name}
      language={export_settings.format.language}
      line_numbers={false}
      wrap={true}
    />
  } else {
    <p class="muted">"It's too long to show here, but you can copy or download it."</p>
  }
}
