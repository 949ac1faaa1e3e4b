// Keeps everything in one file, which is replaced whole, so a crash leaves the old one or the new.
import io
import json
import settings
import ./state { State }

pub data Damaged { problem: Text }

pub fn folder() -> Path fails settings.Invalid {
  settings.path("NEXT_DIR")
    else settings.path("XDG_DATA_HOME/next")
    else settings.path("HOME/.local/share/next")
    else fail settings.invalid("HOME", "it isn't set, and nor is NEXT_DIR")
}

pub fn load(folder: Path) -> State {
  // Only a missing file counts as an empty list, which the next save would put in the file's place.
  claim if succeeds {
    io.read failed io.Error { reason: :missing, .. }
      or (last io.read returned contents
        and last json.decode_saved<State>(source) returned found
        and source == contents
        and identical(result, found))
  }

  path: Path = "{folder}/tasks.json"
  saved = io.read(path) catch io.Error { reason: :missing, .. } { return State.new() }
  json.decode_saved<State>(saved) catch e { fail Damaged { problem: "{path} can't be read: {e}" } }
}

// Changes the saved state while other runs wait. If `change` fails, nothing is saved.
pub fn update<R, E>(folder: Path, change: fn(edit State) -> R fails E) -> R {
  claim before load(_) { io.lock returned _ } except [change]
  claim if succeeds { save returned _ }

  io.make_folders(folder)
  _lock = io.lock("{folder}/")
  var current = load(folder)
  outcome = change(edit current)
  save(folder, current)
  outcome
}

fn save(folder: Path, current: State) {
  claim if succeeds { io.save_private returned _ }
  claim before io.save_private(_, contents) {
    last json.encode<State>(encoded) returned text
      and identical(encoded, current)
      and contents == text.bytes + ['\n']
  }

  io.save_private("{folder}/tasks.json", json.encode(current) + "\n")
}
