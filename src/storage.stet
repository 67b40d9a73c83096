// Keeps the register in the office's folder.
import io
import json { Json }
import ./problem { Problem }
import ./register { Event, Register }

data Saved { events: List<Event> }
Saved is Json { is_saved = true }

fn damaged(why: Str) -> Problem { Problem { message: "register.json is damaged: {why}" } }

fn load(folder: Path) -> Register {
  // Otherwise a mistyped folder would quietly start a second register.
  if not io.exists("{folder}/form.json") {
    fail Problem { message: "that isn't an office's folder, since it has no form.json" }
  }

  contents = io.read("{folder}/register.json") catch io.Error { reason: :missing, .. } {
    return Register.new()
  }

  saved = json.decode_saved<Saved>(contents) catch e { fail damaged("{e}") }
  Register.replay(saved.events) catch refusal { fail damaged(refusal.message()) }
}

fn save(folder: Path, register: Register) {
  io.save("{folder}/register.json", json.pretty(json.encode(Saved { events: register.history })))
}

pub fn read_register(folder: Path) -> Register {
  _lock = io.lock("{folder}/")
  load(folder)
}

// Other runs wait meanwhile. Nothing is saved if `change` fails.
pub fn change_register<E>(folder: Path, change: fn(edit Register) fails E) -> Register {
  _lock = io.lock("{folder}/")
  var register = load(folder)
  change(edit register)
  save(folder, register)
  register
}
