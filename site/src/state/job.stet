// The map that's being worked on. A change is tried in a worker, and is kept only if it succeeds.
import ../input/sample
import ../pipeline { Options, Plan, Source, Traced }
import ../problem { Problem }
import ../stages/roster { Roster }
import ./background
import ./consent { FreshStart }
import ./export_settings
import ./saved { Settings }

pub data Job { source: Source, options: Options, traced: Traced, plan: Plan }

// `apply_options` brings the job up to the wanted options, and is a `rename` if they have another
// naming property.
pub type Request =
  | open_sample
  | open(Source)
  | open_file(File)
  | restore(Source, Settings)
  | apply_options
  | rename
  | merge(chosen: List<Text>, name: Text)
  | merge_by(key: Text)
  | split(name: Text)
  | split_all

// A request that starts the districts afresh needs the reporter's consent.
fn Request.fresh_start(self) -> FreshStart? {
  match self {
    :open_sample => :use_sample
    :open(_) => :read_paste
    :open_file(_) => :open_file
    :rename => :rename
    :merge_by(_) => :merge_by
    :split_all => :split_all
    :restore(_, _) | :apply_options | :merge(_, _) | :split(_) => none
  }
}

pub var current: Job? = none
pub var maps_opened = 0

// What the controls show. It's ahead of the job's own options while a change is being tried.
pub var wanted = Options {}

// Why the last request was refused, if it was.
pub var refusal: Text? = none

pub fn dismiss_refusal() { @refusal = none }

type Progress = made | begun

// A request clears the last refusal as it begins, so that one which is declined changes nothing.
// But options may be waiting behind the very request that's refused, so they clear it when made.
fn clear_refusal_if_due(request: Request, progress: Progress) {
  due = if request is :apply_options { Progress.made } else { Progress.begun }
  if progress == due { dismiss_refusal() }
}

pub fn choose(take options: Options) {
  is_renaming = options.name_field != @wanted.name_field
  clear_refusal_if_due(if is_renaming { :rename } else { :apply_options }, :made)
  @wanted = options
  ask(:apply_options)
}

pub fn cancel() {
  ask.stop()
  reset_controls()
}

fn reset_controls() { @wanted = @current?.options else Options {} }

pub action ask(request: Request) {
  queue if running

  await take_turn(if request is :apply_options and wants_other_names() { :rename } else { request })
}

// Consent is asked for when a request's turn comes, so it counts a merge that was just ahead of it.
fn take_turn(request: Request) {
  if request.fresh_start() is some(start) and not await is_agreed(start) {
    if request is :rename { put_names_back() }
    return
  }

  clear_refusal_if_due(request, :begun)
  tried = @wanted
  await carry_out(request) catch Problem(error) {
    if request is :apply_options | :rename {
      if @wanted != tried { return }  // A later choice is waiting its turn.
      reset_controls()
    }

    @refusal = error.message
  }
}

fn carry_out(request: Request) {
  match request {
    :open_sample => await open(Source { title: sample.title, text: await background.sample_text() })
    :open(source) => await open(source)
    :open_file(file) => await open(await source_in(file))
    :restore(source, settings) => await restore(source, settings)
    :apply_options => if @current is some(job) { await apply_options(job) }
    :rename => if @current is some(job) { await rebuild(job.source, @wanted, none) }
    :merge(chosen, name) => if @current is some(job) {
      await regroup(job, job.plan.roster.merged(chosen, name))
    }
    :merge_by(key) => if @current is some(job) { await regroup(job, job.merged_by(key)) }
    :split(name) => if @current is some(job) { await regroup(job, job.plan.roster.split(name)) }
    :split_all => if @current is some(job) {
      await regroup(job, Roster(job.plan.roster.pasted_names()))
    }
  }
}

fn apply_options(job: Job) {
  // Islands are dropped after tracing, so a new size for them doesn't need that done again.
  if @wanted != (Options { ..job.options, cutoff: @wanted.cutoff }) {
    await rebuild(job.source, @wanted, job.plan.roster)
  } else if @wanted != job.options {
    await regroup(Job { ..job, options: @wanted }, job.plan.roster)
  }
}

pub fn Job.merged_by(self, key: Str) -> Roster {
  @plan.roster.merged_by(@traced.properties.values_of(key))
}

fn wants_other_names() -> Bool {
  @current is some(job) and job.naming_field(@wanted) != job.naming_field(job.options)
}

// Any other options that were wanted along with the names still are, as a request of their own.
fn put_names_back() {
  job = @current else return
  @wanted.name_field = job.options.name_field
  if @wanted != job.options { ask(:apply_options) }
}

fn Job.naming_field(self, options: Options) -> Text? {
  if options.name_field is some(field) { field } else { @traced.fields.first() }
}

fn is_agreed(start: FreshStart) -> Bool {
  (title, merges) = work_at_stake() else (sample.title, 0)
  await consent.is_given(start, merges, title != sample.title)
}

// The map's title, and how many merges it has. If a reload was canceled, they're only in storage.
fn work_at_stake() -> (Text, Size)? {
  if @current is some(job) {
    return (job.source.title, job.plan.roster.merged_names().size)
  }

  (source, settings) = try saved.load()
  (source.title, settings.roster.merged_names().size)
}

fn source_in(file: File) -> Source {
  title = Files.name(file)
  text = await Files.read_text(file)
    else fail Problem { message: "{title} isn't text. Save it as GeoJSON first." }
  Source { title, text }
}

fn restore(take source: Source, settings: Settings) {
  export_settings.restore(settings.step, settings.format, settings.choices)
  await rebuild(source, settings.options, settings.roster)
  reset_controls()
}

fn open(take source: Source) {
  await rebuild(source, Options {}, none)
  @maps_opened += 1
  export_settings.forget_choices()
  reset_controls()
  saved.keep_source(source)
}

fn rebuild(take source: Source, take options: Options, take roster: Roster?) {
  (traced, plan) = await background.trace_and_plan(source.text, options, roster)
  @current = Job { source, options, traced, plan }
}

fn regroup(take job: Job, take roster: Roster) {
  plan = await background.plan(job.traced, roster, job.options.cutoff)
  @current = Job { ..job, plan }
}
