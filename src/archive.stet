// Keeps the history of one surveyed folder on disk.
import bytes
import io
import ./history { History }

pub table Refusal | explanation: Str {
  inside_survey   | "the history can't be kept among the customers' files"
  damaged         | "the history is damaged, so move it away to start a new one"
  other_folder    | "this is the history of another folder"
}

// While one is open, other runs wait, so that each compares with the run just before it.
pub type Archive { file: Path, pub readonly surveyed: Text, _turn: io.Lock }

pub fn Archive.open(folder: Path, surveyed: Path) -> Archive {
  real_name = io.real_path(surveyed)
  if io.is_within(folder, surveyed) { fail Refusal.inside_survey }

  io.make_private_folders(folder)
  Archive { file: "{folder}/maps", surveyed: real_name, _turn: io.lock("{folder}/") }
}

// Returns none before the first run.
pub fn Archive.load(self) -> History? {
  saved = io.read(@file) catch io.Error { reason: :missing, .. } { return none }
  past = bytes.try_decode<History>(saved) else fail Refusal.damaged
  if past.folder != @surveyed { fail Refusal.other_folder }
  past
}

pub fn Archive.save(self, past: History) { io.save_private(@file, bytes.encode(past)) }
