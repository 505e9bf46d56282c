import ./pictures { map_of, picture_of }

fn has_byte(spans: [Span], byte: Int) -> Bool { spans.any(span => span.start <= byte < span.end) }

expect map_of("").hole_bytes() == 0
expect map_of("....").hole_bytes() == 4
expect map_of(".##.#").data == [Span { start: 1, end: 3 }, Span { start: 4, end: 5 }]

test "the longest file that Linux allows" {
  longest = Int.max_value()
  map = HoleMap(longest, [Span { start: longest - 1, end: longest }])
  expect map.hole_bytes() == longest - 1 and map.data_bytes() == 1
}

test "a map matches its spans byte by byte" (length: u8, pieces: List<(u8, u8)>) {
  spans = pieces.map(((start, size)) => Span { start, end: Int(start) + size % 16 + 1 })
  map = HoleMap(length, spans)
  var holes = 0
  for byte in 0..Int(length) {
    expect has_byte(map.data, byte) == has_byte(spans, byte)
    if not has_byte(spans, byte) { holes += 1 }
  }

  expect map.hole_bytes() == holes and map.data_bytes() == length - holes
}

test "the difference of two maps matches them byte by byte" (ours: List<Bool>, theirs: List<Bool>) {
  only_ours = List.filled_by(ours.size, at => ours[at] and theirs.get(at) != true)
  expect map_of(picture_of(ours)).data_missing_from(map_of(picture_of(theirs)))
    == map_of(picture_of(only_ours)).data
}

data Unchecked { length: Length, data: List<Span> }

Unchecked is Bytes

test "a saved map is only read if its runs are in order and inside the file" {
  (length, second, is_sound) = each((6, 3, true), (5, 3, false), (6, 1, false))
  saved = bytes.encode(Unchecked {
    length,
    data: [Span { start: 0, end: 2 }, Span { start: second, end: 6 }],
  })

  expect (bytes.try_decode<HoleMap>(saved) is not none) == is_sound
}
