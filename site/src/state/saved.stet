// Keeps the work through a reload. Each tab has its own, so two maps can be open at once.
import json { Json }
import ../output/columns { Choices }
import ../output/formats { Format }
import ../pipeline { Options, Source }
import ../slim { Step }
import ../stages/roster { Roster }

// These change far more often than the source, so they're saved apart from it.
pub data Settings {
  options: Options,
  roster: Roster,
  step: Step,
  format: Format,
  choices: Choices = Map(),
}

Settings is Json { is_saved = true }

// Returns false if there's no room. The old source goes first, so that it can't come back instead.
pub fn keep_source(source: Source) -> Bool {
  _ = Storage.set(:session, "source", none)
  Storage.set(:session, "source", json.encode(source))
}

pub fn keep_settings(settings: Settings) -> Bool {
  Storage.set(:session, "settings", json.encode(settings))
}

pub fn keep_draft(text: Str) -> Bool { Storage.set(:session, "draft", text) }

pub fn load_draft() -> Text { Storage.get(:session, "draft") else "" }

pub fn load() -> (Source, Settings)? {
  source = try json.try_decode<Source>(try Storage.get(:session, "source"))
  (source, try json.try_decode<Settings>(try Storage.get(:session, "settings")))
}
