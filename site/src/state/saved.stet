// Keeps the work in the browser's storage, and says when it doesn't fit. Each tab has its own, so
// two maps can be open at once.
import json { Json }
import widgets/toasts
import ../output/columns { Choices }
import ../output/formats { Format }
import ../pipeline { Options, Source }
import ../slim { Step }
import ../stages/roster { Roster }

// These change far more often than the source, so they're saved apart from it.
pub data Settings {
  options: Options,
  roster: Roster,
  step: Step,
  format: Format,
  choices: Choices = Map(),
}

Settings is Json { is_saved = true }

// Saying that storage is full once for each map is enough, or every move of the slider would.
var has_warned = false

// The old source goes first, so that it can't come back instead.
pub fn keep_source(source: Source) {
  _ = Storage.set(:session, "source", none)
  @has_warned = false
  if not Storage.set(:session, "source", json.encode(source)) {
    warn_once("There's no room to save this map, so a reload will lose it.")
  }
}

pub fn keep_settings(settings: Settings) {
  if not Storage.set(:session, "settings", json.encode(settings)) { warn_once(changes_unsaved) }
}

pub fn keep_draft(text: Str) {
  if not Storage.set(:session, "draft", text) and not text.is_empty() { warn_once(changes_unsaved) }
}

const changes_unsaved = "There's no room to save your changes, so a reload will lose them."

fn warn_once(warning: Str) {
  if not @has_warned { toasts.show(warning, kind: :warning) }
  @has_warned = true
}

pub fn load_draft() -> Text { Storage.get(:session, "draft") else "" }

pub fn load() -> (Source, Settings)? {
  source = try json.try_decode<Source>(try Storage.get(:session, "source"))
  (source, try json.try_decode<Settings>(try Storage.get(:session, "settings")))
}
