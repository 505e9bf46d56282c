// Which bytes of a file have disk space behind them, and which are holes.
import bytes { Bytes }

// A position in a file, or a number of its bytes. Linux allows any that fits in an Int.
pub type Length = Int where it >= 0

// The bytes from `start` up to, but not including, `end`.
pub data Span { start: Length, end: Length } where start < end

pub fn Span.size(self) -> Length { @end - @start }

pub spec fn covers(spans: [Span], byte: Int) -> Bool {
  any span in spans { span.start <= byte < span.end }
}

// The runs lie inside the file, in order, with a hole between each and the next.
spec fn is_tidy(runs: [Span], length: Int) -> Bool {
  every run in runs { run.end <= length }
    and every i in 1..runs.size { runs[i - 1].end < runs[i].start }
}

pub type HoleMap { pub readonly length: Length, pub readonly data: List<Span> }
  claim is_tidy(@data, @length)

pub HoleMap is Bytes

// The spans may come in any order, overlap, and reach past the end of the file.
pub fn HoleMap.new(length: Length, occupied: [Span]) -> HoleMap {
  claim result.length == length

  // No occupied byte becomes a hole, and no other byte becomes data.
  claim every byte in 0..length { covers(result.data, byte) == covers(occupied, byte) }

  in_order = occupied.sorted_by(span => span.start)
  var runs = List<Span>()
  for at, span in in_order {
    invariant every byte in 0..length { covers(runs, byte) == covers(in_order[..at], byte) }

    if span.start >= length { continue }
    add_run(edit runs, Span { start: span.start, end: min(span.end, length) })
  }

  HoleMap { length, data: runs }
}

// Adds a span that starts no earlier than the last run, and joins the two if they touch.
fn add_run(edit runs: List<Span>, span: Span) {
  require runs.size == 0 or runs[runs.size - 1].start <= span.start
  claim every byte: Int {
    covers(runs, byte) == (covers(old runs, byte) or span.start <= byte < span.end)
  }

  if runs.last() is some(last) and span.start <= last.end {
    runs[runs.size - 1] = Span { start: last.start, end: max(last.end, span.end) }
  } else {
    runs.push(span)
  }
}

pub fn HoleMap.data_bytes(self) -> Length { @data.sum(span => span.size()) }

// Adds up the gaps before, between and after the runs of data.
pub fn HoleMap.hole_bytes(self) -> Length {
  claim result + @data_bytes() == @length
  claim result == uncovered(@data, 0, @length)

  var holes = 0, position = 0
  for at, span in @data {
    invariant holes + @data[..at].sum(run => run.size()) == position
    invariant position == if at == 0 { 0 } else { @data[at - 1].end }
    invariant holes == uncovered(@data, 0, position)

    proof runs_are_apart(@data, @length)
    prove uncovered(@data, position, span.start) == span.start - position
    prove uncovered(@data, span.start, span.end) == 0
    holes += span.start - position
    position = span.end
  }

  proof runs_are_apart(@data, @length)
  prove uncovered(@data, position, @length) == @length - position
  holes + (@length - position)
}

// How many of these bytes are in no span.
pub spec fn uncovered(spans: [Span], from: Int, to: Int) -> Int {
  range_list(from, to).count(byte => not covers(spans, byte))
}

proof fn runs_are_apart(runs: [Span], length: Int) {
  require is_tidy(runs, length)
  claim every j in 0..runs.size {
    every i in 0..j { runs[i].end < runs[j].start }
  }

  if runs.size > 0 { runs_are_apart(runs[..runs.size - 1], length) }
}

// Returns the spans that are data in this map and not in the other, in order.
pub fn HoleMap.data_missing_from(self, other: HoleMap) -> List<Span> {
  var missing = List<Span>(), next = 0
  for span in @data {
    var position = span.start
    while position < span.end {
      while next < other.data.size and other.data[next].end <= position { next += 1 }
      if other.data.get(next) is some(common) and common.start < span.end {
        if position < common.start { missing.push(Span { start: position, end: common.start }) }
        position = common.end
      } else {
        missing.push(Span { start: position, end: span.end })
        position = span.end
      }
    }
  }

  missing
}
