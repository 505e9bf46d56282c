// The form in which a history is saved, and all that only serves the histories of older versions.
//
// The types here keep their fields and cases so that every history still opens, which is why they
// aren't the ones that the rules work with. The other modules' types that they hold are saved as
// they are, and saved/ guards those too.
import bytes { Bytes }
import crc
import ./change { Habit, Pattern }
import ./history { History, Record }
import ./hole_map { HoleMap, Length }
import ./inventory { File, Names }
import ./kernel { Inode }
import ./measure { Doubt, Measure }
import ./readings { Reading, Readings }
import ./trend { Course, Trend }

pub data SavedHistory {
  folder: Text,
  inode: Inode? = none,  // the folder's, or none if an older version saved it
  last_run: Moment,
  records: List<SavedRecord> = [],
}

pub SavedHistory is Bytes { is_saved = true }

pub data SavedRecord {
  inode: Inode,
  file: SavedFile,
  seen: Moment,
  is_misdated: Bool = false,  // whether `seen` has been forgotten, because time went back
  trend: Trend?,
  earlier_habit: Pattern? = none,  // only counts if the trend isn't itself a way of filling
  readings: Readings?,             // none if an older version saved it
}

pub data SavedFile { names: Names, measure: SavedMeasure, promised: i128 }

pub type SavedMeasure =
  | mapped(map: HoleMap, doubt: SavedDoubt?)
  | counted(length: Length, allocated: Length, doubt: SavedDoubt)

// Being a clone is saved as part of the doubt.
pub table SavedDoubt | about_holes: Doubt? | shares_blocks: Bool {
  unmapped           | :unmapped           | false
  undetectable       | :undetectable       | false
  reserved           | :reserved           | false
  zeros_dropped      | :zeros_dropped      | false
  shared_blocks      | none                | true
  unmapped_clone     | :unmapped           | true
  undetectable_clone | :undetectable       | true
}

// The file is this heading, a CRC-32 of the rest, and then the history.
const heading = "unspent history\n"

pub fn SavedHistory.encode(self) -> List<u8> { with_checksum(bytes.encode(self)) }

// Returns none if it's damaged.
pub fn SavedHistory.decode(file: [u8]) -> SavedHistory? {
  bytes.try_decode<SavedHistory>(try checked_contents(file))
}

fn with_checksum(contents: [u8]) -> List<u8> {
  concat([heading, crc.crc32(0, contents).be_bytes(), contents])
}

// A file with no heading is from a version that saved no checksum, so only decoding can judge it.
fn checked_contents(file: [u8]) -> [u8]? {
  rest = file.strip_prefix(heading) else return file
  contents = try rest.slice(4, rest.size)
  if rest.be32(0) == crc.crc32(0, contents) { contents } else { none }
}

// An older version's history can only be judged by its path.
pub fn SavedHistory.belongs_to(self, folder: Str, inode: Inode) -> Bool {
  @folder == folder and (@inode is none or @inode == inode)
}

// Both ways of converting move the records' contents, since there may be a million.
pub fn SavedHistory.new(take past: History, folder: Str, inode: Inode) -> SavedHistory {
  var records = List<SavedRecord>()
  records.reserve(past.records.size)
  for record in take past.records { records.push(SavedRecord(record, past.last_run)) }
  SavedHistory { folder, inode, last_run: past.last_run, records }
}

pub fn SavedHistory.restore(take self) -> History {
  var records = List<Record>()
  records.reserve(@records.size)
  for record in take @records { records.push(record.restore()) }
  History { last_run: @last_run, records }
}

fn SavedRecord.new(take record: Record, last_run: Moment) -> SavedRecord {
  course = record.course
  SavedRecord {
    inode: record.inode,
    file: SavedFile(record.file),

    // A time that's been forgotten still needs a value, which mustn't be before the trend's start.
    seen: course.seen else course.trend?.since else last_run,
    is_misdated: course.seen is none,
    trend: course.trend,
    earlier_habit: course.habit,
    readings: record.readings,
  }
}

fn SavedRecord.restore(take self) -> Record {
  seen: Moment? = if @is_misdated { none } else { @seen }
  course = Course { seen, trend: @checked_trend(), habit: @habit() }
  file = @file.restore()

  // An older version's map counts as a reading.
  readings = take @readings else Readings(Reading(file, @seen))
  Record { inode: @inode, file, course, readings }
}

fn SavedRecord.habit(self) -> Habit? {
  if @trend is some(latest) and Habit.of(latest.pattern) is some(way) { return way }
  Habit.of(try @earlier_habit)
}

// Older versions didn't end a trend when time went back, so one may start after its last map.
fn SavedRecord.checked_trend(self) -> Trend? {
  trend = try @trend
  if trend.since is some(start) and start > @seen { Trend { ..trend, since: none } } else { trend }
}

fn SavedFile.new(take file: File) -> SavedFile {
  is_clone = file.measure.shares_blocks
  measure: SavedMeasure = match take file.measure.layout {
    :mapped(map, none) if not is_clone => :mapped(map, none)
    :mapped(map, doubt) => :mapped(map, saved_doubt(doubt, is_clone))
    :counted(length, allocated, doubt) => :counted(length, allocated, saved_doubt(doubt, is_clone))
  }

  SavedFile { names: file.names, measure, promised: file.promised }
}

// A clone's other doubt is left out if there's no case for the two together. That loses nothing,
// since no report gives the reasons of an earlier run.
fn saved_doubt(doubt: Doubt?, is_clone: Bool) -> SavedDoubt {
  SavedDoubt.all.first_where(row => row.about_holes == doubt and row.shares_blocks == is_clone)
    else :shared_blocks
}

fn SavedFile.restore(take self) -> File {
  measure = match take @measure {
    :mapped(map, none) => Measure { layout: :mapped(map, none) }
    :mapped(map, some(doubt)) => Measure {
      layout: :mapped(map, doubt.about_holes),
      shares_blocks: doubt.shares_blocks,
    }

    // Having no map is always a doubt about the holes.
    :counted(length, allocated, doubt) => Measure {
      layout: :counted(length, allocated, doubt.about_holes else :unmapped),
      shares_blocks: doubt.shares_blocks,
    }
  }

  File { names: @names, measure, promised: @promised }
}
