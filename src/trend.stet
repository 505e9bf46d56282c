// How long a file has been changing in the same way, and how fast.
//
// No pace is measured across a step back in time. A run that goes back forgets each time that a
// pace could have been measured from, so here a time of none always means that time went back.
import ./change { Change, Habit, Pattern }

// From the time of the last run to that of this one.
pub data Step { from: Moment, to: Moment }

fn Step.goes_back(self) -> Bool { @to < @from }

// The latest runs in a row that found a file changing in the same way.
pub data Trend {
  pattern: Pattern,
  runs: Int,
  since: Moment?,  // once this is forgotten, the trend has no pace and no run carries it on
  growth: i128,
  is_estimate: Bool,
}

// Returns none if the clock hasn't moved forward, or has gone back on the way.
pub fn Trend.bytes_per_day(self, now: Moment) -> i128? {
  since = try @since
  if now <= since { return none }
  @growth.abs() * (24h).micros() / (now - since).micros()
}

// What the runs so far have shown of how one file changes.
pub data Course {
  seen: Moment?,  // when its last map was made
  trend: Trend? = none,
  habit: Habit? = none,  // the last way in which it was seen to fill, however long ago
}

// Takes in a run that found the file, and returns its trend as of that run.
pub fn Course.follow(edit self, latest: Change, step: Step) -> Trend {
  var trend = @trend_to_carry_on(latest.pattern)
  trend.runs += 1
  trend.growth += latest.filled - latest.freed
  if latest.is_estimate { trend.is_estimate = true }
  if step.goes_back() or @seen is none { trend.since = none }

  self = Course { seen: step.to, trend, habit: Habit.of(latest.pattern) else @habit }
  trend
}

// Takes in a run that couldn't see the file. Its map can still be measured from, unless it's dated
// after that run.
pub fn Course.miss(edit self, step: Step) {
  if step.goes_back() and edit @trend is some(trend) { trend.since = none }
  if @seen is some(seen) and step.to < seen { @seen = none }
}

fn Course.trend_to_carry_on(self, pattern: Pattern) -> Trend {
  if @trend is some(ongoing) and ongoing.pattern == pattern and ongoing.since is not none {
    return ongoing
  }

  Trend { pattern, runs: 0, since: @seen, growth: 0, is_estimate: false }
}
