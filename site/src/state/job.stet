// The map that's being worked on. A change is tried in a worker, and is kept only if it succeeds.
import ../input/sample
import ../pipeline { Options, Plan, Source, Traced }
import ../problem { Problem }
import ../stages/roster { Roster }
import ./background
import ./consent { Change }
import ./export_settings
import ./saved { Settings }

pub data Job { source: Source, options: Options, traced: Traced, plan: Plan }

pub type Request =
  | open_sample
  | open(Source)
  | open_file(File)
  | restore(Source, Settings)
  | apply_options
  | merge(chosen: List<Text>, name: Text)
  | merge_by(key: Text)
  | split(name: Text)
  | split_all

pub var current: Job? = none
pub var maps_opened = 0

// What the controls show. It's ahead of the job's own options while a change is being tried.
pub var wanted = Options {}

// Why the last request was refused, if it was.
pub var refusal: Text? = none

pub fn choose(take options: Options) {
  // A new naming property may be declined, and then has to have changed nothing.
  if options.name_field == @wanted.name_field { @refusal = none }
  @wanted = options
  ask(:apply_options)
}

pub fn dismiss_refusal() { @refusal = none }

pub fn cancel() {
  ask.stop()
  reset_controls()
}

fn reset_controls() { @wanted = @current?.options else Options {} }

pub action ask(request: Request) {
  queue if running

  // A choice may have been waiting behind the request that was refused, so it doesn't clear that.
  // A request that may be declined clears it only once it's agreed to.
  (is_choice, tried) = (request is :apply_options, @wanted)
  if request is :merge(_, _) | :split(_) { @refusal = none }
  await carry_out(request) catch Problem(error) {
    if is_choice and @wanted != tried { return }  // A later choice is waiting its turn.
    @refusal = error.message
    if is_choice { reset_controls() }
  }
}

fn carry_out(request: Request) {
  match request {
    :open_sample => if await is_agreed(:use_sample) {
      text = await background.sample_text()
      await open(Source { title: sample.title, text })
    }
    :open(source) => if await is_agreed(:read_paste) { await open(source) }
    :open_file(file) => if await is_agreed(:open_file) {
      title = Files.name(file)
      text = await Files.read_text(file)
        else fail Problem { message: "{title} isn't text. Save it as GeoJSON first." }
      await open(Source { title, text })
    }
    :restore(source, settings) => {
      export_settings.restore(settings.step, settings.format, settings.choices)
      await rebuild(source, settings.options, settings.roster)
      reset_controls()
    }
    :apply_options => {
      job = @current else return
      if job.options == @wanted { return }
      if @wanted == (Options { ..job.options, cutoff: @wanted.cutoff }) {
        // Islands are dropped after tracing, so that needn't be done again.
        await regroup(Job { ..job, options: @wanted }, job.plan.roster)
      } else if job.naming_field(@wanted) == job.naming_field(job.options) {
        await rebuild(job.source, @wanted, job.plan.roster)
      } else if await is_agreed(:rename) {
        await rebuild(job.source, @wanted, none)
      } else {
        @wanted.name_field = job.options.name_field
        if job.options != @wanted { ask(:apply_options) }  // Another choice was waiting with it.
      }
    }
    :merge(chosen, name) => if @current is some(job) {
      await regroup(job, job.plan.roster.merged(chosen, name))
    }
    :merge_by(key) => if await is_agreed(:merge_by) and @current is some(job) {
      await regroup(job, job.merged_by(key))
    }
    :split(name) => if @current is some(job) { await regroup(job, job.plan.roster.split(name)) }
    :split_all => if await is_agreed(:split_all) and @current is some(job) {
      await regroup(job, Roster(job.plan.roster.pasted_names()))
    }
  }
}

pub fn Job.merged_by(self, key: Str) -> Roster {
  @plan.roster.merged_by(@traced.properties.values_of(key))
}

fn Job.naming_field(self, options: Options) -> Text? {
  if options.name_field is some(field) { field } else { @traced.fields.first() }
}

// This is asked when a request's turn comes, so it counts a merge that was just ahead of it.
fn is_agreed(change: Change) -> Bool {
  (title, merges) = work_at_stake() else (sample.title, 0)
  is_given = await consent.is_given(change, merges, title != sample.title)
  if is_given { @refusal = none }
  is_given
}

// The map's title, and how many merges it has. If a reload was canceled, they're only in storage.
fn work_at_stake() -> (Text, Size)? {
  if @current is some(job) {
    return (job.source.title, job.plan.roster.merged_names().size)
  }

  (source, settings) = try saved.load()
  (source.title, settings.roster.merged_names().size)
}

fn open(take source: Source) {
  await rebuild(source, Options {}, none)
  @maps_opened += 1
  export_settings.forget_choices()
  reset_controls()
  saved.keep_source(source)
}

fn rebuild(take source: Source, take options: Options, take roster: Roster?) {
  (traced, plan) = await background.trace_and_plan(source.text, options, roster)
  @current = Job { source, options, traced, plan }
}

fn regroup(take job: Job, take roster: Roster) {
  plan = await background.plan(job.traced, roster, job.options.cutoff)
  @current = Job { ..job, plan }
}
