import site
import ./state/job
import ./views/map_view { MapView }
import ./views/savings { Savings }

const config = site.Config { base: "./" }

view Page() {
  <div class="desk">
    <header class="masthead">
      <h1>"Boundary Shapes Slimmer"</h1>
      <p>"District maps light enough for a phone, with every border still joined."</p>
    </header>
    <main>
      <div class="light-table">
        match job.preview {
          :ready(slim) => <MapView slim={slim}/>
          :refused(reason) => <p class="alert danger" role="alert">"Refused. {reason}"</p>
          :empty => <p class="muted">"The map will appear here."</p>
        }
      </div>
      if job.current is some(work) { <Savings work={work}/> }
    </main>
  </div>
}
