// The map that's being worked on. A change is tried in a worker, and is kept only if it succeeds.
import worker
import ../input/sample
import ../output/formats { Format }
import ../pipeline { Options, Plan, Traced }
import ../problem { Problem }
import ../slim { Slim, Step, usual_step }
import ../stages/roster { Roster }

pub data Source { title: Text, text: Text }
pub data Job { source: Source, options: Options, traced: Traced, plan: Plan }

pub type Request = open_sample

pub var current: Job? = none
pub var step: Step = usual_step
pub var format = Format.topojson

// Why the last request was refused, if it was.
pub var refusal: Text? = none

pub type Preview = empty | ready(Slim) | refused(Text)

pub live preview: Preview = if @current is some(job) { preview_of(job, @step) } else { :empty }
pub live exported: Text = if @preview is :ready(ready) { @format.write(ready) } else { "" }

fn preview_of(job: Job, position: Step) -> Preview {
  :ready(Slim.at(job.plan, job.traced.grid, position) catch error {
    return :refused(error.message)
  })
}

pub fn slide_to(position: Step) { @step = position }

pub action ask(request: Request) {
  queue if running

  @refusal = none
  await carry_out(request) catch Problem(error) { @refusal = error.message }
}

fn carry_out(request: Request) {
  match request {
    :open_sample => {
      text = await worker.run(() => sample.text()) else fail no_worker()
      await rebuild(Source { title: sample.title, text }, Options {}, none)
    }
  }
}

// A failure can't leave a worker, so it comes back as a value.
type Outcome = built(Job) | failed(Problem)

fn build(source: Source, options: Options, roster: Roster?) -> Outcome {
  traced = Traced.of(source.text, options) catch error { return :failed(error) }
  plan = traced.plan(roster) catch error { return :failed(error) }
  :built(Job { source, options, traced, plan })
}

fn rebuild(take source: Source, take options: Options, take roster: Roster?) {
  adopt(await worker.run(() => build(source, options, roster)))
}

fn adopt(take outcome: Outcome?) {
  match outcome else fail no_worker() {
    :built(job) => @current = job
    :failed(error) => fail error
  }
}

fn no_worker() -> Problem {
  Problem { message: "Part of this page didn't load. Check your connection, and try again." }
}

task start { ask(:open_sample) }
