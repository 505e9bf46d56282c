// Lets a test draw a file, with # for a unit of data and a dot for a unit of hole.
import ./hole_map { HoleMap, Span }
import ./measure { Measure }

pub fn spans_of(picture: Str, unit: Int = 1) -> List<Span> {
  var spans = List<Span>()
  for at, mark in picture.bytes {
    if mark == '#' { spans.push(Span { start: at * unit, end: (at + 1) * unit }) }
  }

  spans
}

pub fn map_of(picture: Str, unit: Int = 1) -> HoleMap {
  HoleMap(picture.size * unit, spans_of(picture, unit))
}

// The measure of a file that's in no doubt.
pub fn measure_of(picture: Str, unit: Int = 1) -> Measure {
  Measure { layout: :mapped(map_of(picture, unit), none) }
}

pub fn picture_of(is_data: [Bool]) -> Text {
  var picture = ""
  for unit in is_data {
    picture.push(if unit { '#' } else { '.' })
  }

  picture
}
