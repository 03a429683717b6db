// Keeps the records in a file between games.
import io
import json
import settings
import ./records { Records }

pub fn find_folder() -> Path {
  settings.path("XDG_STATE_HOME/runaway-shoe")
    else settings.path("LOCALAPPDATA/runaway-shoe")
    else settings.path("HOME/.local/state/runaway-shoe")
    else fail settings.invalid("HOME", "it isn't set")
}

pub fn path(folder: Path) -> Path { "{folder}/records.json" }

pub fn load(folder: Path) -> Records {
  saved = io.read(path(folder)) catch io.Error { reason: :missing, .. } { return Records.new() }
  json.decode_saved<Records>(saved)
}

// Another copy of the game may have saved since this one loaded, so the better of each is kept.
pub fn save(folder: Path, records: Records) {
  io.make_folders(folder)
  io.update(path(folder), wait: 1s, contents => {
    var merged = if contents is some(saved) {
      json.decode_saved<Records>(saved)
    } else {
      Records.new()
    }

    for room, score in records.rooms { merged.add(room, score) }
    "{json.encode(merged)}\n".into_bytes()
  })
}
