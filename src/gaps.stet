// The places where a survey may have missed a file, and what follows from each.
//
// Any gap makes the totals estimates. The rest depends on its cause and where it is, and each of
// those differences is one of the functions here.
import ./customers { customer_of }

pub type Cause =
  | blind_spot(reason: Text)  // It couldn't be looked at, so any amount may be promised there.
  | abandoned                 // The folder changed, and so the walk gave up on it.
  | changed                   // A folder here or below changed, so a file may have moved unseen.

// The path is below the surveyed folder, and the empty one is that folder itself.
pub data Gap { path: Text, cause: Cause }

pub fn Gap.blind_spot(path: Str, reason: Str) -> Gap { Gap { path, cause: :blind_spot(reason) } }

// Only the customer is kept, since nothing depends on which of their folders it was.
pub fn Gap.change_in(folder: Str) -> Gap { Gap { path: folder.cut('/').0, cause: :changed } }

// Only these make a survey incomplete. Folders change all the time on a disk that's in use.
pub fn Gap.is_blind_spot(self) -> Bool { @cause is :blind_spot(_) }

// Whether the files that were here are taken to be here still, though none was found. A folder that
// only changed was listed in full, so a file that wasn't found in it counts as removed.
pub fn Gap.hides_files(self) -> Bool {
  match @cause {
    :blind_spot(_) | :abandoned => true
    :changed => false
  }
}

// The customer whose amounts this marks in the report's tables. A gap at the surveyed folder itself
// has the empty name, and so marks nobody's.
pub fn Gap.customer(self) -> Text { customer_of(@path) }

// Whether a file of these customers' may have been missed here. A lone file that's missed only
// shows as a gap at the surveyed folder itself, so that one may be anybody's.
pub fn Gap.may_have_files_of(self, names: Set<Text>) -> Bool {
  @path.is_empty() or names.has(@customer())
}
