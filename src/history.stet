// What's remembered of earlier runs, and how a new survey compares with it.
import ./change { Change, Habit, Pattern }
import ./inventory { File }
import ./kernel { FileId, Inode }
import ./readings { Reading, Readings }
import ./survey { Survey }

// The latest runs in a row that found a file changing in the same way.
pub data Trend {
  pattern: Pattern,
  runs: Int,
  since: Moment?,  // none once time has gone back, which ends the trend
  growth: i128,
  is_estimate: Bool,
}

// Returns none if the clock hasn't moved forward, or has gone back on the way.
pub fn Trend.bytes_per_day(self, now: Moment) -> i128? {
  since = try @since
  if now <= since { return none }
  @growth.abs() * (24h).micros() / (now - since).micros()
}

// It has no device number, since those can change when the machine restarts.
pub data Record {
  inode: Inode,
  file: File,
  seen: Moment,
  is_misdated: Bool = false,  // whether a run that missed the file was dated before `seen`
  trend: Trend?,
  habit: Habit?,  // the last way in which the file was seen to fill, however long ago
  readings: Readings,
}

pub data History { last_run: Moment, records: List<Record> = [] }

pub data Changed { file: File, change: Change, trend: Trend }

pub data Comparison {
  since: Moment,
  until: Moment,
  changed: List<Changed> = [],
  added: List<File> = [],
  removed: List<File> = [],
  idle: Int = 0,
  is_estimate: Bool = false,  // whether the counts rest on an estimate, or may leave files out
  bases: List<Reading> = [],  // one for each of the survey's files, in their order
}

// Takes in a new survey, and returns what has changed.
pub fn History.advance(edit self, survey: Survey, now: Moment) -> Comparison {
  // Anything may have changed in a place that couldn't be surveyed, or to a file that was missed.
  claim if survey.blind_spots.size > 0 or survey.changed.size > 0 { result.is_estimate }

  earlier = replace(edit @records, [])
  positions = recognize(earlier, survey.inventory.files)

  var comparison = Comparison {
    since: @last_run,
    until: now,
    is_estimate: survey.may_have_missed_files(),
  }

  var is_found = List.filled(earlier.size, false)
  for at, found in positions {
    file = survey.inventory.files.value_at(at)
    var trend: Trend? = none, habit: Habit? = none
    if found is some(position) {
      is_found[position] = true
      followed = comparison.follow(earlier[position], file)
      trend = followed
      habit = Habit.of(followed.pattern) else earlier[position].habit
    } else {
      comparison.added.push(file)
    }

    latest = Reading(file, now)
    var readings = if found is some(position) {
      copy earlier[position].readings
    } else {
      Readings(latest)
    }

    comparison.bases.push(readings.note(latest))

    inode = survey.inventory.files.key_at(at).inode
    @records.push(Record { inode, file, seen: now, trend, habit, readings })
  }

  // A file that's only out of sight hasn't handed anything back, and its map is kept for next time.
  out_of_sight = Set.of(survey.blind_spots.map(spot => spot.name) + survey.interrupted)
  for position, record in earlier {
    if is_found[position] { continue }
    if record.file.names.any(name => is_within_any(name, out_of_sight)) {
      var kept = copy record
      kept.readings.drop_after(now)
      if now < record.seen { kept.is_misdated = true }
      if now < @last_run and edit kept.trend is some(trend) { trend.since = none }
      @records.push(kept)
    } else {
      comparison.removed.push(record.file)
    }
  }

  @last_run = now
  comparison
}

// Returns the position of each file's record. Btrfs subvolumes and snapshots can give several files
// the same inode, so a record goes first to a file that also has one of its names.
fn recognize(records: [Record], files: Map<FileId, File>) -> List<Int?> {
  var by_inode = Map<Inode, List<Int>>()
  for position, record in records { by_inode.get_or_insert(record.inode, []).push(position) }

  var positions = List<Int?>(), is_taken = List.filled(records.size, false)
  for id, file in files {
    var found: Int? = none
    if by_inode.get(id.inode) is some(candidates) {
      names = Set.of(file.names)
      found = candidates.first_where(position => {
        not is_taken[position] and records[position].file.names.any(name => names.has(name))
      })
    }

    if found is some(position) { is_taken[position] = true }
    positions.push(found)
  }

  // The rest may have been renamed. With no time of birth, the number may as well have been reused.
  for at, edit found in positions {
    inode = files.key_at(at).inode
    if found is not none or inode.born is none { continue }
    if by_inode.get(inode) is some([only]) and not is_taken[only] {
      is_taken[only] = true
      found = only
    }
  }

  positions
}

// Notes how a file has changed since its record, and returns its trend as of now.
fn Comparison.follow(edit self, record: Record, file: File) -> Trend {
  // A trend is an estimate exactly if one of the measures that went into it was.
  claim result.is_estimate
    == (record.file.is_estimate()
      or file.is_estimate()
      or (record.trend is some(ongoing)
        and ongoing.pattern == result.pattern
        and ongoing.since is not none
        and ongoing.is_estimate))
  claim @is_estimate == (old @is_estimate or record.file.is_estimate() or file.is_estimate())

  // No pace is measured across a step back in time.
  claim if @until < @since or record.is_misdated { result.since is none }

  latest = change.between(record.file.measure, file.measure, record.habit)
  var trend = Trend {
    pattern: latest.pattern,
    runs: 0,
    since: record.seen,
    growth: 0,
    is_estimate: false,
  }

  if record.trend is some(ongoing)
      and ongoing.pattern == latest.pattern
      and ongoing.since is not none {
    trend = ongoing
  }

  if @until < @since or record.is_misdated { trend.since = none }
  trend.runs += 1
  trend.growth += latest.filled - latest.freed
  if latest.is_estimate {
    trend.is_estimate = true
    @is_estimate = true
  }

  if latest.pattern is :idle {
    @idle += 1
  } else {
    @changed.push(Changed { file, change: latest, trend })
  }

  trend
}

// The empty path is the surveyed folder itself.
fn is_within_any(path: Str, places: Set<Text>) -> Bool {
  for at, byte in path.bytes {
    if byte == '/' and places.has(path[..at]) { return true }
  }

  places.has(path) or places.has("")
}
