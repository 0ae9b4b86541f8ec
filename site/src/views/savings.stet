// The slider, and what it saves.
import ../slim { Step, last_step, pixels_at, points_by_step }
import ../state/export_settings
import ../state/job { Job }
import ../state/preview
import ./wording

pub view Savings(work: Job) {
  live counts = points_by_step(work.plan, work.traced.grid)
  live allowance = "{wording.rounded(pixels_at(export_settings.step))} px"

  <section class="savings" aria-label="Savings">
    <div class="slider">
      <p>"Let borders move up to " <strong id="allowance">{@allowance}</strong> " on a phone"</p>
      <div class="bars" aria-hidden="true">
        for position, count in @counts key position {
          <span
            class.chosen={position == export_settings.step}
            style.height="{F64(count) * 100.0 / F64(@counts[0])}%"
          ></span>
        }
      </div>
      <input
        type="range"
        aria-label="How far borders may move"
        aria-valuetext={@allowance}
        min="0"
        max={last_step}
        value={export_settings.step}
        on.input={export_settings.slide_to(value)}
      />
      <small><span>"More points"</span><span>"Smaller file"</span></small>
    </div>
    <dl>
      <div id="points">
        <dt>"Points"</dt>
        <dd>{@counts[export_settings.step].with_commas()}</dd>
        <dd>"from {work.traced.pasted_points.sum().with_commas()}"</dd>
      </div>
      if preview.map is :ready(_) {
        <div id="size">
          <dt>{export_settings.format.label}</dt>
          <dd>{wording.file_size(preview.exported.size)}</dd>
          <dd>"from {wording.file_size(work.source.text.size)}"</dd>
          <dd class="saved">{wording.saving(work.source.text.size, preview.exported.size)}</dd>
        </div>
      }
    </dl>
  </section>
}
