// The questions for Linux that std can't ask. kernel.c answers them.
//
// A `path` is relative to `top`, which is the empty path, and no link in it is followed. Only
// `follow` follows one, and it opens nothing for reading.
import glue
import grants
import ./hole_map { Length }
import ./measure { BlockSize, Evidence, FileSystem }

pub data Disk {
  size: Length,
  available: Length,  // free to users other than root
  block_size: BlockSize,
  file_system: FileSystem,
}

pub data Birth { seconds: Int, nanoseconds: u32 }

// An inode's number is reused once its file is removed, and the time of birth tells the two apart.
pub data Inode { number: u64, born: Birth? }

pub data FileId { device: u64, inode: Inode }

// Linux's ctime. A folder's moves whenever its names change, and a customer can't set it back.
pub data ChangeTime { seconds: Int, nanoseconds: u32 }

pub fn ChangeTime.nanos(self) -> i128 { i128(@seconds) * 1_000_000_000 + @nanoseconds }

pub data Status {
  id: FileId,
  mount: u64?,
  links: u32,  // how many names it has, anywhere on its disk
  length: Length,
  allocated: Length,
  changed: ChangeTime,
}

// Where a symbolic link finally leads.
pub data Destination {
  status: Status,
  is_file_or_folder: Bool,
  above: List<Status>,  // the folders that it's in, nearest first, as far up as the user may look
}

pub port Kernel {
  disk(top: grants.Readable) readonly -> Disk fails glue.LibraryError

  // A change that's made from now on is given this time or a later one.
  change_clock() readonly -> ChangeTime

  // Returns none if nothing has that name any more.
  status(top: grants.Readable, path: [u8]) readonly -> Status? fails glue.LibraryError
    require not path.has(0)

  // Returns none if the link, which is directly inside `top`, leads to nothing or round in a loop.
  follow(top: grants.Readable, name: [u8]) readonly -> Destination? fails glue.LibraryError
    require not name.has(0)

  // Whether there's a folder at this path that the user isn't allowed to list.
  is_denied(top: grants.Readable, path: [u8]) readonly -> Bool
    require not path.has(0)

  // Returns none if the name no longer leads to a regular file with that inode number.
  examine(top: grants.Readable, path: [u8], inode: u64) readonly -> Evidence?
    fails glue.LibraryError
    require not path.has(0)
}
