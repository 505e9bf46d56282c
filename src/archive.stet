// Keeps the history of one surveyed folder on disk.
import grants
import io
import ./history_file { SavedHistory }
import ./kernel { Inode, Kernel }

pub table Refusal | explanation: Str {
  inside_survey   | "the history can't be kept among the customers' files"
  damaged         | "the history is damaged, so move it away to start a new one"
  other_folder    | "this is the history of another folder. If the right disk is mounted, move the history away to start afresh"
}

// While one is open, other runs wait, so that each compares with the run just before it.
pub type Archive {
  file: Path,
  pub readonly surveyed: Text,
  pub readonly inode: Inode,  // of the folder that was at that path when this run's turn came
  _turn: io.Lock,
}

pub fn Archive.open(folder: Path, surveyed: Path) -> Archive {
  // Nothing is created among the customers' files.
  claim before io.make_private_folders(made) { io.is_within(made, surveyed) returned false }
  claim if succeeds { io.is_within(folder, surveyed) returned false }
  claim never uses files except [
    io.real_path,
    io.is_within,
    io.make_private_folders,
    io.lock,
    Kernel,
  ]

  real_name = io.real_path(surveyed)
  if io.is_within(folder, surveyed) { fail Refusal.inside_survey }

  io.make_private_folders(folder)
  turn = io.lock("{folder}/")
  Archive { file: "{folder}/maps", surveyed: real_name, inode: inode_of(surveyed), _turn: turn }
}

// A disk may be mounted or unmounted during a survey, so this has to be called after it.
pub fn Archive.confirm_folder(self, surveyed: Path) {
  claim if succeeds {
    any inode_of(asked) returned found { asked == surveyed and found == @inode }
  }

  if inode_of(surveyed) != @inode { fail Refusal.other_folder }
}

// The device is left out, since its number can change when the machine restarts.
fn inode_of(folder: Path) -> Inode {
  status = Kernel.status(grants.readable(folder), "") else fail io.error(folder, :missing)
  status.id.inode
}

// Returns none before the first run.
pub fn Archive.load(self) -> SavedHistory? {
  claim if succeeds and result is some(past) {
    past.folder == @surveyed and (past.inode is none or past.inode == @inode)
  }

  claim before io.read(path, _) { path == @file }
  claim never uses files except [io.read]

  saved = io.read(@file) catch io.Error { reason: :missing, .. } { return none }
  past = SavedHistory.decode(saved) else fail Refusal.damaged
  if not past.belongs_to(@surveyed, @inode) { fail Refusal.other_folder }
  past
}

pub fn Archive.save(self, past: SavedHistory) {
  proved require past.folder == @surveyed and past.inode == @inode
  claim before io.save_private(path, _) { path == @file }
  claim never uses files except [io.save_private]

  io.save_private(@file, past.encode())
}
