// How the report writes sizes and tables.
import unicode { Align }

pub type RowLimit = Int where it >= 1

pub data Style { in_bytes: Bool, max_rows: RowLimit }

const units = ["KiB", "MiB", "GiB", "TiB", "PiB", "EiB"]

pub fn Style.size(
  self,
  bytes: i128,
  is_estimate: Bool = false,
  rounding: Round = :half_even,
) -> Text {
  require bytes >= 0
  claim if is_estimate { result.starts_with("~") }

  figure = if @in_bytes or bytes < 1024 { "{bytes} B" } else { with_unit(bytes, rounding) }
  if is_estimate { "~" + figure } else { figure }
}

fn with_unit(bytes: i128, rounding: Round) -> Text {
  var unit = 0, unit_size: i128 = 1024
  while unit < units.size - 1 and bytes >= unit_size * 1024 {
    unit += 1
    unit_size *= 1024
  }

  tenths = bytes.mul_div(10, unit_size, rounding) else panic("a unit is more than ten bytes")
  "{tenths / 10}.{tenths % 10} {units[unit]}"
}

// Returns a titled table of the first items, or nothing if there are none.
pub fn Style.section<T>(
  self,
  title: Str,
  columns: [(Str, Align)],
  items: [T],
  row: fn(T) -> List<Text>,
) -> Text {
  if items.is_empty() { return "" }

  var rows: List<List<Text>> = [columns.map(((heading, _)) => "{heading}")]
  for item in items.first_items(@max_rows) { rows.push(row(item)) }

  var text = "\n{title}\n"
  for line in unicode.format_table(rows, columns.map(((_, align)) => align)).lines() {
    text.add("  {line.trim_end()}\n")
  }

  if items.size > @max_rows { text.add("  and {items.size - @max_rows} more\n") }
  text
}

const readable = Style { in_bytes: false, max_rows: 2 }

expect readable.size(1023) == "1023 B"
expect readable.size(1536, is_estimate: true) == "~1.5 KiB"
expect readable.size(2047) == "2.0 KiB"
expect readable.size(2047, rounding: :floor) == "1.9 KiB"
expect readable.size(1 << 20) == "1.0 MiB"
expect readable.size(i128(Int.max_value()) * 1000) == "8000.0 EiB"
expect Style { ..readable, in_bytes: true }.size(2047) == "2047 B"

test "a table is cut short, and a name can't forge a line of it" {
  names: List<Text> = ["a\nb", "c", "d"]
  expect readable.section("Names", [("NAME", :left)], names, name => [name])
    == "\nNames\n  NAME\n  a\u{fffd}b\n  c\n  and 1 more\n"
  expect readable.section("Names", [("NAME", :left)], names[1..], name => [name])
    == "\nNames\n  NAME\n  c\n  d\n"
}
