// Compares two measures of one file, and names the way in which it changed.
import ./hole_map { HoleMap, Length, Span }
import ./measure { Measure }

pub table Pattern | label: Str {
  from_start      | "filling steadily from the start"
  from_end        | "filling steadily from the end"
  scattered       | "filling at scattered places"
  unseen          | "filling at unknown places"
  handing_back    | "handing space back"
  idle            | "idle"
}

// A way of filling that a file has been seen to have.
pub type Habit = Pattern where it is :from_start | :from_end | :scattered

pub data Change { pattern: Pattern, filled: Length, freed: Length, is_estimate: Bool }

// `habit` is the file's last way of filling, if it has had one.
pub fn between(before: Measure, after: Measure, habit: Habit?) -> Change {
  claim (result.pattern is :handing_back) == (result.freed > result.filled)
  claim (result.pattern is :idle) == (result.filled == 0 and result.freed == 0)
  claim result.is_estimate == (before.is_estimate() or after.is_estimate())

  is_estimate = before.is_estimate() or after.is_estimate()
  :mapped(old_map, _) = before.layout else return by_counts(before, after)
  :mapped(new_map, _) = after.layout else return by_counts(before, after)

  new_data = new_map.data_missing_from(old_map)
  filled = new_data.sum(span => span.size())
  freed = old_map.data_missing_from(new_map).sum(span => span.size())
  pattern: Pattern = if freed > filled {
    :handing_back
  } else if filled == 0 {
    :idle
  } else {
    // Earlier data is what the last run found, even if it's since been handed back.
    untrimmed = HoleMap(new_map.length, old_map.data + new_data)
    way_of_filling(untrimmed, new_data, old_map.length, habit)
  }

  Change { pattern, filled, freed, is_estimate }
}

fn by_counts(before: Measure, after: Measure) -> Change {
  growth = after.data_bytes() - before.data_bytes()
  Change {
    pattern: if growth > 0 { :unseen } else if growth < 0 { :handing_back } else { :idle },
    filled: max(growth, 0),
    freed: max(-growth, 0),
    is_estimate: true,
  }
}

// Filling is steady if it moves one front: all the new data is in one unbroken run, and carries on
// from an end of the file or from the data that was there.
fn way_of_filling(map: HoleMap, new_data: [Span], old_length: Length, habit: Habit?) -> Pattern {
  first = new_data[0].start
  last = new_data[new_data.size - 1].end
  run = map.data.first_where(span => span.end > first) else panic("the new data is in the map")
  if last > run.end { return :scattered }

  // A write that makes the file longer always stops at its new end, so that end says nothing.
  file_end = min(old_length, map.length)
  could_be_forward = first == 0 or first == file_end or first > run.start
  could_be_backward = last == file_end or last < run.end
  match (could_be_forward, could_be_backward) {
    (false, false) => :scattered
    (true, false) => :from_start
    (false, true) => :from_end
    (true, true) => way_of_closing(map, run, habit)
  }
}

// A hole that has closed shows no front, so the best evidence is how the file was filling before,
// and then which end the run is attached to.
fn way_of_closing(map: HoleMap, run: Span, habit: Habit?) -> Pattern {
  if habit is some(way) { return way }
  if run.start > 0 and run.end == map.length { :from_end } else { :from_start }
}
