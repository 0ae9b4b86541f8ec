// The pipeline's stages, as tabs beside the map.
import icons { Icon }
import widgets/tabs
import ../state/desk { Stage }
import ../state/job
import ../state/preview
import ./borders_panel { BordersPanel }
import ./export_panel { ExportPanel }
import ./island_choice { IslandChoice }
import ./join_notice { JoinNotice }
import ./loss_warning { LossWarning }
import ./merge_panel { MergePanel }
import ./paste_panel { PastePanel }
import ./simplify_panel { SimplifyPanel }
import ./snap_panel { SnapPanel }
import ./upset_warning { UpsetWarning }

pub view Stages() {
  <aside>
    <tabs.Tabs
      id="stages"
      class="pipeline"
      aria-label="Stages"
      items={Stage.all}
      selected={desk.stage}
      on.select={desk.show(value)}
    >
      view label(stage) { {stage.label} }
    </tabs.Tabs>
    <tabs.Panel id="stages" class="panel">
      <h2>{desk.stage.heading}</h2>
      if job.refusal is some(reason) {
        <p class="alert danger" role="alert">"{reason} Nothing was changed."</p>
      }
      if job.current is some(work) and desk.stage is not :paste {
        <UpsetWarning traced={work.traced}/>
        <LossWarning traced={work.traced} roster={work.plan.roster}/>
      }
      if desk.stage is :paste | :output { <JoinNotice join={job.current?.traced.join}/> }
      <Controls/>
      if job.current is not none and desk.stage.next() is some(next) {
        <button class="next" on.click={desk.show(next)}>
          "Next: {next.label}"<Icon name={icons.arrow_right}/>
        </button>
      }
    </tabs.Panel>
  </aside>
}

view Controls() {
  match (desk.stage, job.current) {
    (:paste, _) => <PastePanel/>
    (_, none) => <p class="muted">"This stage needs outlines to work on."</p>
    (:snap, some(work)) => <SnapPanel work={work}/>
    (:borders, some(work)) => <BordersPanel work={work}/>
    (:merge, some(work)) => <MergePanel work={work}/>
    (:simplify, some(work)) => {
      // This stays even if the map is refused, so that the choice can be put back.
      <IslandChoice dropped={work.plan.dropped}/>
      if preview.map is :ready(slim) { <SimplifyPanel slim={slim}/> }
    }
    (:output, some(work)) => if preview.map is :ready(slim) {
      <ExportPanel slim={slim} properties={work.traced.properties.all}/>
    }
  }
}
