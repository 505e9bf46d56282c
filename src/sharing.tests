// Lets a test say who has names for which files, and how much each file is promised.
import ./hole_map { HoleMap }
import ./inventory { Inventory }
import ./kernel { FileId, Inode }
import ./measure { Measure }

// Each letter is a customer who has a name for the file.
pub data Holding { holders: Text, promised: Int }

pub fn holdings(pairs: [(Str, Int)]) -> List<Holding> {
  pairs.map(((holders, promised)) => Holding { holders, promised })
}

// The largest customer, c, is in no smallest group that reaches 14.
pub const trap: [(Str, Int); 4] = [("a", 3), ("b", 3), ("ac", 4), ("bc", 4)]

pub fn inventory_of(files: [Holding]) -> Inventory {
  var found = Inventory(block_size: 1)
  for number, file in files {
    id = FileId { device: 1, inode: Inode { number: u64(number), born: none } }
    names = file.holders.char_list().map(holder => "{holder}/{number}")
    found.add(id, names[0], Measure { layout: :mapped(HoleMap(file.promised, []), none) })
    for name in names[1..] { found.add_name(id, name) }
  }

  found
}
