// Stands in for Linux, with a disk of 100 blocks.
import glue
import grants
import system
import ./hole_map { Length }
import ./kernel { Birth, ChangeTime, Destination, Disk, FileId, Inode, Kernel, Status }
import ./measure { BlockSize, Evidence }
import ./pictures { spans_of }

pub type Quirk =
  | no_quirk
  | hides_holes
  | unopenable
  | unreachable
  | vanished
  | other_disk
  | subvolume

// The picture has a mark for each block.
pub data FakeFile { inode: u64, picture: Text, quirk: Quirk = :no_quirk, born: Int = 0 }

// A customer changes one file to this picture, just as the survey comes to map another or the same.
pub data Rewrite { while_mapping: Text, name: Text, picture: Text }

// A customer changes the names in these folders, just as the survey comes to map a file.
pub data Shuffle { while_mapping: Text, folders: List<Text> }

// Another folder takes the surveyed one's path, once the survey has begun and has mapped this many
// files.
pub data Takeover { files_mapped: Int, by: FileId }

// Any name that isn't among the files is taken for a folder.
pub shared type FakeKernel {
  pub files: Map<Text, FakeFile> = Map(),
  pub top: FileId = FileId { device: 1, inode: Inode { number: 0, born: none } },
  pub block: BlockSize = 10,
  pub available: Length = 200,
  pub has_size: Bool = true,
  pub rewrite: Rewrite? = none,
  pub shuffle: Shuffle? = none,
  pub takeover: Takeover? = none,
  pub change_times: Map<Text, Moment> = Map(),  // The rest last changed in 1970.
}

fn change_time(moment: Moment) -> ChangeTime {
  micros = moment.micros()
  ChangeTime { seconds: micros / 1_000_000, nanoseconds: u32(micros % 1_000_000 * 1000) }
}

fn FakeKernel.file_at(self, path: [u8]) -> FakeFile {
  @files.get(system.decode_file_name(path)) else FakeFile { inode: 0, picture: "" }
}

fn FakeKernel.count_down_to_takeover(edit self) {
  edit takeover = @takeover else return
  takeover.files_mapped -= 1
  if takeover.files_mapped < 0 { @top = takeover.by }
}

pub FakeKernel is Kernel {
  fn disk(edit self, _top: grants.Readable) -> Disk fails glue.LibraryError {
    @count_down_to_takeover()
    if not @has_size { fail glue.LibraryError { message: "no size" } }
    Disk { size: 100 * @block, available: @available, block_size: @block, file_system: :other }
  }

  fn change_clock(self) -> ChangeTime { change_time(Clock.now()) }

  fn status(self, _top: grants.Readable, path: [u8]) -> Status? fails glue.LibraryError {
    file = @file_at(path)
    if file.quirk is :unreachable { fail glue.LibraryError { message: "Input/output error" } }
    if file.quirk is :vanished { return none }
    id = FileId {
      device: if file.quirk is :other_disk | :subvolume { 2 } else { 1 },
      inode: Inode { number: file.inode, born: Birth { seconds: file.born, nanoseconds: 0 } },
    }

    Status {
      id: if path.is_empty() { @top } else { id },
      mount: if file.quirk is :other_disk { 2 } else { 1 },
      links: u32(@files.count((_, other) => other.inode == file.inode)),
      length: file.picture.size * @block,
      allocated: file.picture.count("#") * @block,
      changed: change_time(@change_times.get(system.decode_file_name(path)) else Moment.epoch()),
    }
  }

  // The scripts in test/ try real links.
  fn follow(self, _top: grants.Readable, _name: [u8]) -> Destination? fails glue.LibraryError {
    none
  }

  fn is_denied(self, _top: grants.Readable, path: [u8]) -> Bool {
    @file_at(path).quirk is :unopenable
  }

  fn examine(edit self, _top: grants.Readable, path: [u8], _inode: u64) -> Evidence?
      fails glue.LibraryError {
    @count_down_to_takeover()
    if @rewrite is some(rewrite) and rewrite.while_mapping.bytes == path {
      edit changed = @files.get(rewrite.name) else panic("the test made this file")
      @available -= (rewrite.picture.count("#") - changed.picture.count("#")) * @block
      changed.picture = rewrite.picture
    }

    if @shuffle is some(shuffle) and shuffle.while_mapping.bytes == path {
      for folder in shuffle.folders { @change_times[folder] = Clock.now() }
    }

    file = @file_at(path)
    if file.quirk is :unopenable { fail glue.LibraryError { message: "Permission denied" } }
    spans = spans_of(file.picture, @block)
    truth = Evidence {
      length: file.picture.size * @block,
      allocated: spans.size * @block,
      written: spans,
      extents: spans,
    }

    if file.quirk is not :hides_holes { return truth }
    Evidence { ..truth, written: spans_of("#".repeat(file.picture.size), @block), extents: none }
  }
}
