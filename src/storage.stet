// Keeps everything in one file, which is replaced whole, so a crash leaves the old one or the new.
import io
import json
import settings
import ./state { State }

pub data Damaged { problem: Text }

pub fn folder() -> Path fails settings.Invalid {
  settings.path("NEXT_DIR")
    else settings.path("XDG_DATA_HOME/next")
    else settings.path("HOME/.local/share/next")
    else fail settings.invalid("HOME", "it isn't set, and nor is NEXT_DIR")
}

pub fn load(folder: Path) -> State {
  path: Path = "{folder}/tasks.json"
  saved = io.read(path) catch io.Error { reason: :missing, .. } { return State.new() }
  json.decode_saved<State>(saved) catch e { fail Damaged { problem: "{path} can't be read: {e}" } }
}

// Changes the saved state while other runs wait. If `change` fails, nothing is saved.
pub fn update<R, E>(folder: Path, change: fn(edit State) -> R fails E) -> R {
  claim before load(_) { io.lock returned _ } except [change]
  claim if succeeds { save returned _ }

  io.make_folders(folder)
  _lock = io.lock("{folder}/")
  var current = load(folder)
  outcome = change(edit current)
  save(folder, current)
  outcome
}

fn save(folder: Path, current: State) {
  claim if succeeds { io.save_private returned _ }

  io.save_private("{folder}/tasks.json", json.encode(current) + "\n")
}
