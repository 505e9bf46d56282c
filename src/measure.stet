// Decides how much a file is promised from what the kernel says of it, and how sure that is.
import ./hole_map { HoleMap, Length, Span, covers, uncovered }

pub type BlockSize = Int where it >= 1

// Only the file systems that need rules of their own are told apart.
pub type FileSystem = tmpfs | zfs | other

pub data Evidence {
  length: Length,
  allocated: Length,            // the bytes in its blocks, which may include the disk's bookkeeping
  written: List<Span>?,         // from SEEK_DATA and SEEK_HOLE, or none if they couldn't be asked
  extents: List<Span>?,         // from FIEMAP, which also sees reserved space, or none without it
  shares_blocks: Bool = false,  // with a clone or a snapshot
}

// Why a file's holes are only an estimate.
pub table Doubt | explanation: Str {
  unmapped      | "it couldn't be mapped, so its blocks were counted"
  undetectable  | "its file system may not show holes, so its blocks were counted"
  reserved      | "some of its holes may be space that's already reserved"
  zeros_dropped | "ZFS may store written zeros as holes"
}

// What's known of a file's holes and data.
pub type Layout =
  | mapped(map: HoleMap, doubt: Doubt?)
  | counted(length: Length, allocated: Length, doubt: Doubt)

pub data Measure { layout: Layout, shares_blocks: Bool = false }

pub fn Measure.new(evidence: Evidence, file_system: FileSystem, block_size: BlockSize) -> Measure {
  claim result.length() == evidence.length

  // Whatever else is in doubt, a file is known for a clone if Linux says that it's one.
  claim result.shares_blocks == evidence.shares_blocks

  // A byte that either source calls occupied is never in a hole, whatever it holds, and any other
  // byte is, and is counted.
  claim if result.layout is :mapped(map, _) {
    every byte in 0..evidence.length { covers(map.data, byte) == is_occupied(evidence, byte) }
  }

  claim if result.layout is :mapped(_, _) { result.hole_bytes() == holes_shown(evidence) }

  // It only falls back on the count of blocks if there's no map to trust, and then it takes all
  // that they don't account for to be holes.
  claim (result.layout is :counted(_, _, _))
    == (evidence.written is none or may_hide_holes(evidence, file_system))
  claim if result.layout is :counted(_, _, _) {
    result.hole_bytes() == max(evidence.length - evidence.allocated, 0)
  }

  // A file that couldn't be mapped is always an estimate. So is one that only seems to have no
  // holes, on SEEK_HOLE's word alone, which is only good on tmpfs.
  claim if evidence.written is none { result.is_estimate() }
  claim if file_system is not :tmpfs and evidence.extents is none and result.hole_bytes() == 0 {
    result.is_estimate()
  }

  // A map is an estimate for these reasons, and for no others.
  claim if result.layout is :mapped(map, _) {
    result.is_estimate()
      == (evidence.shares_blocks
        or (holes_shown(evidence) > 0 and file_system is :zfs)
        or (holes_shown(evidence) > 0
          and evidence.extents is none
          and evidence.allocated > map.data.sum(run => block_end(run.end, block_size) - run.start)))
  }

  Measure {
    layout: layout_from(evidence, file_system, block_size),
    shares_blocks: evidence.shares_blocks,
  }
}

fn layout_from(evidence: Evidence, file_system: FileSystem, block_size: BlockSize) -> Layout {
  written = evidence.written else return :counted(evidence.length, evidence.allocated, :unmapped)

  // SEEK_HOLE takes reserved space for a hole, and FIEMAP has been known to miss data that's still
  // in memory, so a hole has to be one to both.
  var occupied = copy written
  if evidence.extents is some(extents) { occupied.extend(extents) }
  map = HoleMap(evidence.length, occupied)

  if map.hole_bytes() == 0 and not is_known_to_be_full(evidence, file_system) {
    return :counted(evidence.length, evidence.allocated, :undetectable)
  }

  :mapped(map, doubt_about(map, evidence, file_system, block_size))
}

spec fn reports(source: List<Span>?, byte: Int) -> Bool {
  source is some(spans) and covers(spans, byte)
}

spec fn is_occupied(evidence: Evidence, byte: Int) -> Bool {
  reports(evidence.written, byte) or reports(evidence.extents, byte)
}

spec fn holes_shown(evidence: Evidence) -> Int {
  range_list(0, evidence.length).count(byte => not is_occupied(evidence, byte))
}

// It shows no hole, but FIEMAP doesn't confirm that, and nor is its file system known to look.
spec fn may_hide_holes(evidence: Evidence, file_system: FileSystem) -> Bool {
  file_system is not :tmpfs
    and holes_shown(evidence) == 0
    and not (evidence.extents is some(extents) and uncovered(extents, 0, evidence.length) == 0)
}

// The first boundary between blocks that's at this position or after it.
spec fn block_end(position: Int, block_size: BlockSize) -> Int {
  (position + block_size - 1) / block_size * block_size
}

// A file system that can't find holes doesn't fail. It calls the whole file data, so that answer
// needs a second witness, except from tmpfs. ZFS may give it for any file that has unsynced writes.
fn is_known_to_be_full(evidence: Evidence, file_system: FileSystem) -> Bool {
  if file_system is :tmpfs { return true }
  extents = evidence.extents else return false
  HoleMap(evidence.length, extents).hole_bytes() == 0
}

fn doubt_about(
  map: HoleMap,
  evidence: Evidence,
  file_system: FileSystem,
  block_size: BlockSize,
) -> Doubt? {
  if map.hole_bytes() == 0 { return none }
  if file_system is :zfs { return :zeros_dropped }
  if evidence.extents is not none { return none }

  explained = map.data.sum(span => i128(span.size()) + rest_of_block(span.end, block_size))
  if evidence.allocated > explained { :reserved } else { none }
}

fn rest_of_block(position: Length, block_size: BlockSize) -> Length {
  claim position + result == block_end(position, block_size)

  (block_size - position % block_size) % block_size
}

fn Layout.doubt(self) -> Doubt? {
  match self {
    :mapped(_, doubt) => doubt
    :counted(_, _, doubt) => doubt
  }
}

pub fn Measure.is_estimate(self) -> Bool { @shares_blocks or @layout.doubt() is not none }

// Returns none if it's exact. For a clone that has a map, the sharing is the only reason given.
pub fn Measure.why_estimated(self) -> Text? {
  claim (result is not none) == @is_estimate()

  if not @shares_blocks { return "{(try @layout.doubt()).explanation}" }
  match @layout {
    :mapped(_, _) => "overwriting the blocks that it shares with a clone would take more"
    :counted(_, _, doubt) => "{doubt.explanation}, and it shares some with a clone"
  }
}

pub fn Measure.length(self) -> Length {
  match @layout {
    :mapped(map, _) => map.length
    :counted(length, _, _) => length
  }
}

pub fn Measure.data_bytes(self) -> Length {
  match @layout {
    :mapped(map, _) => map.data_bytes()
    :counted(length, allocated, _) => min(allocated, length)
  }
}

pub fn Measure.hole_bytes(self) -> Length {
  claim result + @data_bytes() == @length()

  match @layout {
    :mapped(map, _) => map.hole_bytes()
    :counted(length, allocated, _) => max(length - allocated, 0)
  }
}

// The disk that the file could still claim without growing longer. A hole at its end takes a whole
// last block to fill. This and every total is an i128, since a customer can make two files whose
// lengths overflow an Int.
pub fn Measure.promised(self, block_size: BlockSize) -> i128 {
  claim @hole_bytes() <= result < @hole_bytes() + block_size
  claim result + @data_bytes()
    == if ends_in_hole(self) { block_end(@length(), block_size) } else { @length() }

  may_end_in_hole = match @layout {
    :mapped(map, _) => (map.data.last()?.end else 0) < map.length
    :counted(length, allocated, _) => allocated < length
  }

  i128(@hole_bytes()) + if may_end_in_hole { rest_of_block(@length(), block_size) } else { 0 }
}

// With no map, any hole might be at the end.
spec fn ends_in_hole(measure: Measure) -> Bool {
  match measure.layout {
    :mapped(map, _) => map.length > 0 and not covers(map.data, map.length - 1)
    :counted(_, _, _) => measure.hole_bytes() > 0
  }
}
