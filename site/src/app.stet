import site
import widgets/dialog
import widgets/toasts
import ./stages/roster { Roster }
import ./state/consent
import ./state/desk
import ./state/job
import ./state/preview
import ./state/session  // Its tasks start with the page.
import ./views/map_view { MapView }
import ./views/savings { Savings }
import ./views/stages { Stages }

const config = site.Config { base: "./" }

// No control builds a map without a roster, unless there were no merges or the reporter agreed.
claim before job.rebuild(_, _, roster) {
  roster is not none or any consent.is_given(_, merges, _) returned true {
    merges == 0 or dialog.confirm returned true
  }
}

// Nor does any control change the roster without that, except to make one merge or undo one.
claim before job.regroup(work, roster) {
  roster == work.plan.roster
    or Roster.merged returned roster
    or Roster.split returned roster
    or any consent.is_given(_, merges, _) returned true {
      merges == 0 or dialog.confirm returned true
    }
}

view Page() {
  <div class="desk">
    <header class="masthead">
      <h1>"Boundary Shapes Slimmer"</h1>
      <p>"District maps light enough for a phone, with every border still joined."</p>
      <button class="primary" on.click={desk.start_pasting()}>"Paste your own"</button>
    </header>
    <main>
      <div class="light-table">
        match preview.map {
          :ready(slim) => if job.current is some(work) {
            <MapView key={slim.grid} work={work} slim={slim}/>
          }
          :refused(reason) => <p class="alert danger" role="alert">"Refused. {reason}"</p>
          :empty => <p class="muted">"The map will appear here."</p>
        }
        if job.current is some(work) { <small class="source">{work.source.title}</small> }
        if job.ask.running {
          <div class="working row" role="status">
            <span class="spinner"></span>
            "Working…"
            <button class="small" on.click={job.cancel()}>"Cancel"</button>
          </div>
        }
      </div>
      if job.current is some(work) { <Savings work={work}/> }
    </main>
    <Stages/>
    <dialog.ConfirmDialog/>
    <toasts.ToastList/>
  </div>
}
