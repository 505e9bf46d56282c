// What's remembered of earlier runs, and how a new survey compares with it.
import ./change { Change }
import ./inventory { File }
import ./kernel { FileId, Inode }
import ./readings { Reading, Readings }
import ./survey { Survey }
import ./trend { Course, Step, Trend }

// It has no device number, since those can change when the machine restarts.
pub data Record { inode: Inode, file: File, course: Course, readings: Readings }

fn Record.new(inode: Inode, file: File, now: Moment) -> Record {
  Record { inode, file, course: Course { seen: now }, readings: Readings(Reading(file, now)) }
}

pub data History { last_run: Moment, records: List<Record> = [] }

pub data Changed { file: File, change: Change, trend: Trend }

pub data Comparison {
  step: Step,
  changed: List<Changed> = [],
  added: List<Int> = [],  // positions among the survey's files
  removed: List<File> = [],
  idle: Int = 0,
  is_estimate: Bool = false,  // whether the counts rest on an estimate, or may leave files out
  bases: List<Reading> = [],  // one for each of the survey's files, in their order
}

// Takes in a new survey, and returns what has changed.
pub fn History.advance(edit self, survey: Survey, now: Moment) -> Comparison {
  // Anything may have changed in a place that couldn't be surveyed, or to a file that was missed.
  claim if survey.gaps.size > 0 { result.is_estimate }

  files = survey.inventory.files
  step = Step { from: @last_run, to: now }
  var comparison = Comparison { step, is_estimate: survey.may_have_missed_files() }
  positions = recognize(@records, files)

  // Each file that's recognized takes its record from here, which leaves those that weren't found.
  var earlier = List<Record?>()
  earlier.reserve(@records.size)
  for record in take replace(edit @records, []) { earlier.push(record) }

  @records.reserve(files.size)
  for at, found in positions {
    file = files.value_at(at)
    var record = if found is some(position) {
      comparison.follow(earlier[position].take() else panic("no two files get one record"), file)
    } else {
      comparison.added.push(at)
      Record(files.key_at(at).inode, file, now)
    }

    comparison.bases.push(record.readings.note(Reading(file, now)))
    @records.push(record)
  }

  @records.append(comparison.carry_over(earlier, survey))
  @last_run = now
  comparison
}

// Notes how a file has changed since its record, and returns the record with its new map and trend.
fn Comparison.follow(edit self, take record: Record, file: File) -> Record {
  // A trend is an estimate exactly if one of the measures that went into it was.
  claim result.course.trend is some(trend)
    and trend.is_estimate
      == (old record.file.is_estimate()
        or file.is_estimate()
        or (old record.course.trend is some(ongoing)
          and ongoing.pattern == trend.pattern
          and ongoing.since is not none
          and ongoing.is_estimate))
  claim @is_estimate == (old @is_estimate or old record.file.is_estimate() or file.is_estimate())

  // No pace is measured across a step back in time.
  claim if @step.to < @step.from or old record.course.seen is none {
    result.course.trend is some(trend) and trend.since is none
  }

  latest = change.between(record.file.measure, file.measure, record.course.habit)
  trend = record.course.follow(latest, @step)
  if record.file != file { record.file = file }  // Most are the same, and needn't be copied.

  if latest.is_estimate { @is_estimate = true }
  if latest.pattern is :idle {
    @idle += 1
  } else {
    @changed.push(Changed { file, change: latest, trend })
  }

  record
}

// Of the files that weren't found, notes those that were removed, and returns the others' records.
// A file that's only out of sight hasn't handed anything back, and its map is kept for next time.
fn Comparison.carry_over(edit self, take missing: List<Record?>, survey: Survey) -> List<Record> {
  out_of_sight = Set.of(survey.gaps.filter(gap => gap.hides_files()).map(gap => gap.path))
  var kept = List<Record>()
  for edit left in missing {
    var record = left.take() else continue
    if record.file.names.any(name => is_within_any(name, out_of_sight)) {
      record.course.miss(@step)
      record.readings.drop_after(@step.to)
      kept.push(record)
    } else {
      @removed.push(record.file)
    }
  }

  kept
}

// Returns the position of each file's record. Btrfs subvolumes and snapshots can give several files
// the same inode, so a record goes first to a file that also has one of its names.
fn recognize(records: [Record], files: Map<FileId, File>) -> List<Int?> {
  var by_inode = Map<Inode, List<Int>>()
  for position, record in records { by_inode.get_or_insert(record.inode, []).push(position) }

  var positions = List<Int?>(), is_taken = List.filled(records.size, false)
  for id, file in files {
    var found: Int? = none
    if by_inode.get(id.inode) is some(candidates) {
      found = first_namesake(file, candidates, records, is_taken)
    }

    if found is some(position) { is_taken[position] = true }
    positions.push(found)
  }

  // The rest may have been renamed. With no time of birth, the number may as well have been reused.
  for at, edit found in positions {
    inode = files.key_at(at).inode
    if found is not none or inode.born is none { continue }
    if by_inode.get(inode) is some([only]) and not is_taken[only] {
      is_taken[only] = true
      found = only
    }
  }

  positions
}

// Returns the first of the candidates that isn't taken, and whose record has one of the file's
// names.
fn first_namesake(file: File, candidates: [Int], records: [Record], is_taken: [Bool]) -> Int? {
  // Nearly every file has the names that it had, which is far quicker to check.
  first = candidates[0]
  if not is_taken[first] and records[first].file.names == file.names { return first }

  names = Set.of(file.names)
  candidates.first_where(position => {
    not is_taken[position] and records[position].file.names.any(name => names.has(name))
  })
}

// The empty path is the surveyed folder itself.
fn is_within_any(path: Str, places: Set<Text>) -> Bool {
  for at, byte in path.bytes {
    if byte == '/' and places.has(path[..at]) { return true }
  }

  places.has(path) or places.has("")
}
