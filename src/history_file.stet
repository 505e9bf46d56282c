// The form in which a history is saved, and all that only serves the histories of older versions.
//
// The types here keep their fields and cases so that every history still opens, which is why they
// aren't the ones that the rules work with. The other modules' types that they hold are saved as
// they are, and saved/ guards those too.
import bytes { Bytes }
import crc
import ./change { Habit, Pattern }
import ./history { History, Record }
import ./inventory { File }
import ./kernel { Inode }
import ./readings { Reading, Readings }
import ./trend { Course, Trend }

pub data SavedHistory {
  folder: Text,
  inode: Inode? = none,  // the folder's, or none if an older version saved it
  last_run: Moment,
  records: List<SavedRecord> = [],
}

pub SavedHistory is Bytes { is_saved = true }

pub data SavedRecord {
  inode: Inode,
  file: File,
  seen: Moment,
  is_misdated: Bool = false,  // whether `seen` has been forgotten, because time went back
  trend: Trend?,
  earlier_habit: Pattern? = none,  // only counts if the trend isn't itself a way of filling
  readings: Readings?,             // none if an older version saved it
}

// The file is this heading, a CRC-32 of the rest, and then the history.
const heading = "unspent history\n"

pub fn SavedHistory.encode(self) -> List<u8> { with_checksum(bytes.encode(self)) }

// Returns none if it's damaged.
pub fn SavedHistory.decode(file: [u8]) -> SavedHistory? {
  bytes.try_decode<SavedHistory>(try checked_contents(file))
}

fn with_checksum(contents: [u8]) -> List<u8> {
  concat([heading, crc.crc32(0, contents).be_bytes(), contents])
}

// A file with no heading is from a version that saved no checksum, so only decoding can judge it.
fn checked_contents(file: [u8]) -> [u8]? {
  rest = file.strip_prefix(heading) else return file
  contents = try rest.slice(4, rest.size)
  if rest.be32(0) == crc.crc32(0, contents) { contents } else { none }
}

// An older version's history can only be judged by its path.
pub fn SavedHistory.belongs_to(self, folder: Str, inode: Inode) -> Bool {
  @folder == folder and (@inode is none or @inode == inode)
}

// Both ways of converting move the records' contents, since there may be a million.
pub fn SavedHistory.new(take past: History, folder: Str, inode: Inode) -> SavedHistory {
  var records = List<SavedRecord>()
  records.reserve(past.records.size)
  for record in take past.records { records.push(SavedRecord(record, past.last_run)) }
  SavedHistory { folder, inode, last_run: past.last_run, records }
}

pub fn SavedHistory.restore(take self) -> History {
  var records = List<Record>()
  records.reserve(@records.size)
  for record in take @records { records.push(record.restore()) }
  History { last_run: @last_run, records }
}

fn SavedRecord.new(take record: Record, last_run: Moment) -> SavedRecord {
  course = record.course
  SavedRecord {
    inode: record.inode,
    file: record.file,

    // A time that's been forgotten still needs a value, which mustn't be before the trend's start.
    seen: course.seen else course.trend?.since else last_run,
    is_misdated: course.seen is none,
    trend: course.trend,
    earlier_habit: course.habit,
    readings: record.readings,
  }
}

fn SavedRecord.restore(take self) -> Record {
  seen: Moment? = if @is_misdated { none } else { @seen }
  course = Course { seen, trend: @checked_trend(), habit: @habit() }

  // An older version's map counts as a reading.
  readings = take @readings else Readings(Reading(@file, @seen))
  Record { inode: @inode, file: @file, course, readings }
}

fn SavedRecord.habit(self) -> Habit? {
  if @trend is some(latest) and Habit.of(latest.pattern) is some(way) { return way }
  Habit.of(try @earlier_habit)
}

// Older versions didn't end a trend when time went back, so one may start after its last map.
fn SavedRecord.checked_trend(self) -> Trend? {
  trend = try @trend
  if trend.since is some(start) and start > @seen { Trend { ..trend, since: none } } else { trend }
}
