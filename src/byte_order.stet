// The order in which customers' names are listed.
import system

// A name that isn't UTF-8 is escaped, and the escapes don't sort as its bytes do.
pub fn key(name: Str) -> List<u8> { system.raw_name_bytes(name) }

pub fn sorted(names: Set<Text>) -> List<Text> { names.keys().sorted_by(name => key(name)) }

test "a byte that isn't UTF-8 sorts as that byte" {
  odd = system.decode_file_name([0x80])
  expect sorted(Set.of(["\u{e9}", odd, "a", "B"])) == ["B", "a", odd, "\u{e9}"]
}
