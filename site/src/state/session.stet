// Picks the work up again after a reload, and saves it whenever it changes.
import ./export_settings
import ./job
import ./saved { Settings }

task start {
  job.ask(
    if saved.load() is some((source, settings)) { :restore(source, settings) } else { :open_sample }
  )
}

task save_settings {
  restart on job.current, export_settings.step, export_settings.format, export_settings.choices

  work = job.current else return
  saved.keep_settings(Settings {
    options: work.options,
    roster: work.plan.roster,
    step: export_settings.step,
    format: export_settings.format,
    choices: export_settings.choices,
  })
}
