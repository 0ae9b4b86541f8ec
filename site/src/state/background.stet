// Runs the slow stages in a worker, so that the page stays responsive.
import worker
import ../input/properties { Properties }
import ../input/sample
import ../pipeline { Options, Plan, Traced }
import ../problem { Problem }
import ../stages/islands { Cutoff }
import ../stages/roster { Roster }

pub fn sample_text() -> Text { await worker.run(() => sample.text()) else fail no_worker() }

pub fn trace_and_plan(
  take text: Text,
  take options: Options,
  take roster: Roster?,
) -> (Traced, Plan) {
  product_of(await worker.run(() => try_both(text, options, roster)))
}

// The properties can be large, and a plan doesn't need them, so they stay out of the worker.
pub fn plan(traced: Traced, take roster: Roster, cutoff: Cutoff) -> Plan {
  bare = Traced { ..traced, properties: Properties {} }
  product_of(await worker.run(() => try_plan(bare, roster, cutoff)))
}

// A failure can't leave a worker, so it comes back as a value.
type Outcome<T> = built(T) | failed(Problem)

fn try_both(text: Str, options: Options, roster: Roster?) -> Outcome<(Traced, Plan)> {
  traced = Traced.of(text, options) catch error { return :failed(error) }
  planned = traced.plan(roster, cutoff: options.cutoff) catch error { return :failed(error) }
  :built((traced, planned))
}

fn try_plan(traced: Traced, take roster: Roster, cutoff: Cutoff) -> Outcome<Plan> {
  :built(traced.plan(roster, cutoff: cutoff) catch error { return :failed(error) })
}

fn product_of<T>(take outcome: Outcome<T>?) -> T {
  found = take outcome else fail no_worker()
  match take found {
    :built(product) => product
    :failed(error) => fail error
  }
}

fn no_worker() -> Problem {
  Problem { message: "Part of this page didn't load. Check your connection, and try again." }
}
