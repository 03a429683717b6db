// Keeps the records in a file between games.
import io
import json
import settings
import ./records { Records, is_best_of }

pub fn find_folder() -> Path {
  settings.path("XDG_STATE_HOME/runaway-shoe")
    else settings.path("LOCALAPPDATA/runaway-shoe")
    else settings.path("HOME/.local/state/runaway-shoe")
    else fail settings.invalid("HOME", "it isn't set")
}

pub fn path(folder: Path) -> Path { "{folder}/records.json" }

pub fn load(folder: Path) -> Records {
  saved = io.read(path(folder)) catch io.Error { reason: :missing, .. } { return Records.new() }
  json.decode_saved<Records>(saved)
}

// What the file should hold next. Another copy of the game may have saved since this one loaded, so
// the better of each record is kept.
fn updated(contents: [u8]?, records: Records) -> List<u8> {
  claim if succeeds {
    any merged: Records {
      result == "{json.encode(merged)}\n".bytes and is_best_of(parse(contents), records, merged)
    }
  }

  var merged = parse(contents)
  merged.merge(records)
  "{json.encode(merged)}\n".into_bytes()
}

fn parse(contents: [u8]?) -> Records {
  if contents is some(saved) { json.decode_saved<Records>(saved) } else { Records.new() }
}

pub fn save(folder: Path, records: Records) {
  io.make_folders(folder)
  io.update(path(folder), wait: 1s, contents => updated(contents, records))
}
