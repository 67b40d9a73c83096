// Keeps the register and the batches of pages in the office's folder.
//
// A batch is written to a hidden folder, then the register is saved, and only then does the batch
// get its name. Saving the register is what counts: after a crash, the next run finishes a batch
// that the register has, and removes one that it hasn't.
import io
import json { Json }
import ./events { Event }
import ./problem { Problem }
import ./register { Register }

data Saved { events: List<Event> }
Saved is Json { is_saved = true }

fn damaged(why: Str) -> Problem { Problem { message: "register.json is damaged: {why}" } }

spec fn holds_history(contents: [u8], history: [Event]) -> Bool {
  any saved: Saved {
    json.means_as_saved(contents, saved) and saved.events == history
  }
}

fn load(folder: Path) -> Register {
  // The register is empty only if its file is missing.
  claim if succeeds {
    (io.read failed io.Error { reason: :missing, .. } and result.history.is_empty())
      or any io.read(_, _) returned contents {
        json.decode_saved<Saved>(contents) returns saved and saved.events == result.history
      }
  }

  // Otherwise a mistyped folder would quietly start a second register.
  if not io.exists("{folder}/form.json") {
    fail Problem { message: "that isn't an office's folder, since it has no form.json" }
  }

  contents = io.read("{folder}/register.json") catch io.Error { reason: :missing, .. } {
    return Register.new()
  }

  saved = json.decode_saved<Saved>(contents) catch e { fail damaged("{e}") }
  Register.replay(saved.events) catch refusal { fail damaged(refusal.message()) }
}

fn save(folder: Path, register: Register) {
  claim if succeeds { io.save returned _ }
  claim before io.save(_, contents, _) { holds_history(contents, register.history) }

  io.save("{folder}/register.json", json.pretty(json.encode(Saved { events: register.history })))
}

pub data BatchFile { name: Text, contents: Text }

fn staging(folder: Path, batch: Int) -> Path { "{folder}/batches/.unfinished-{batch}" }

fn stage(folder: Path, batch: Int, files: [BatchFile]) {
  claim if succeeds {
    every file in files {
      any io.save(_, contents, _) returned _ { contents == file.contents }
    }
  }

  hidden = staging(folder, batch)
  io.make_folders(hidden)
  for file in files { io.save("{hidden}/{file.name}", file.contents) }
}

fn publish(folder: Path, register: Register) {
  batch = register.last_batch()
  io.rename_new(staging(folder, batch), "{folder}/batches/{batch}")
}

fn load_and_recover(folder: Path) -> Register {
  register = load(folder)
  last = register.last_batch()
  names = io.list_names("{folder}/batches") catch io.Error { reason: :missing, .. } { [] }
  if names.first_where(name => name.to_int() is some(batch) and batch > last) is some(name) {
    fail Problem {
      message: "register.json is missing or out of date: it doesn't have batch {name}",
    }
  }

  if io.exists(staging(folder, last)) {
    save(folder, register)  // The run that crashed may not have made it durable.
    publish(folder, register)
  }

  if io.exists(staging(folder, last + 1)) { io.remove_tree(staging(folder, last + 1)) }
  register
}

pub fn read_register(folder: Path) -> Register {
  _lock = io.lock("{folder}/")
  load_and_recover(folder)
}

// `change` returns an answer for the caller, and the files of the batch that it added, if any.
// Other runs wait meanwhile, and nothing is saved if it fails.
pub fn change_with_batch<T, E>(
  folder: Path,
  change: fn(edit Register) -> (T, List<BatchFile>) fails E,
) -> (Register, T) {
  _lock = io.lock("{folder}/")
  var register = load_and_recover(folder)
  (answer, files) = change(edit register)
  if not files.is_empty() { stage(folder, register.last_batch(), files) }
  save(folder, register)
  if not files.is_empty() { publish(folder, register) }
  (register, answer)
}

// The same, for a change that adds no batch.
pub fn change_register<T, E>(
  folder: Path,
  change: fn(edit Register) -> T fails E,
) -> (Register, T) {
  change_with_batch(folder, (edit register) => (change(edit register), []))
}

fn sheets_file(folder: Path, batch: Size) -> Path { "{folder}/batches/{batch}/continuation.html" }

// Returns the batch's continuation.html, or none if it has none.
pub fn read_sheets(folder: Path, batch: Size) -> List<u8>? {
  io.read(sheets_file(folder, batch)) catch io.Error { reason: :missing, .. } { return none }
}

// `draw` returns an answer for the caller, and the batch's new continuation.html. Other runs wait
// meanwhile, so that no confirmation can come between drawing and saving it. Nothing is written if
// it fails.
pub fn replace_sheets<T: Owned, E>(
  folder: Path,
  batch: Size,
  draw: fn(Register) -> (T, Text) fails E,
) -> (Register, T) {
  _lock = io.lock("{folder}/")
  register = load_and_recover(folder)
  (answer, html) = draw(register)
  io.make_folders("{folder}/batches/{batch}")
  io.save(sheets_file(folder, batch), html)
  (register, answer)
}
