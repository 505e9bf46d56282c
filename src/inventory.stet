// The files that a survey has found, each once, however many names it has.
import ./kernel { FileId }
import ./measure { BlockSize, Measure }

// Paths below the surveyed folder.
pub type Names = List<Text> where it.size > 0

pub data File { names: Names, measure: Measure, promised: i128 }

pub fn File.is_estimate(self) -> Bool { @measure.is_estimate() }

pub fn File.label(self) -> Text {
  others = @names.size - 1
  if others == 0 { return @names[0] }
  "{@names[0]} (and {others.with_noun("other name", "other names")})"
}

pub type Inventory {
  pub readonly block_size: BlockSize,
  pub readonly files: Map<FileId, File>,
  pub readonly promised: i128,

  // How many names Linux says that each file has, in order.
  pub readonly links: List<u32>,
}
  claim @links.size == @files.size

  // Each file's promise comes from its measure, and the total counts each file once.
  claim every _, file in @files { file.promised == file.measure.promised(@block_size) }
  claim @promised == @files.values().sum(file => file.promised)

pub fn Inventory.new(block_size: BlockSize) -> Inventory {
  Inventory { block_size, files: Map(), promised: 0, links: [] }
}

pub fn Inventory.add(edit self, id: FileId, name: Str, take measure: Measure, links: u32 = 1) {
  require not @files.has(id)
  claim @promised == old @promised + (old measure).promised(@block_size)
  claim @files.get(id) is some(file) and file.names == [name] and file.measure == old measure
  claim @links == old @links + [links]
  claim only_differs_at(id, self, old self)

  promised = measure.promised(@block_size)
  @promised += promised
  @files[id] = File { names: [name], measure, promised }
  @links.push(links)
}

pub fn Inventory.add_name(edit self, id: FileId, name: Str) {
  require @files.has(id)

  // Another name is neither another file nor another promise.
  claim @promised == old @promised and @files.size == old @files.size
  claim @files[id].names == old @files[id].names + [name]
  claim @files[id].measure == old @files[id].measure
  claim only_differs_at(id, self, old self)

  edit file = @files.get(id) else panic("the file is known")
  file.names.push(name)
}

spec fn only_differs_at(id: FileId, a: Inventory, b: Inventory) -> Bool {
  a.block_size == b.block_size
    and every other: FileId { other == id or a.files.get(other) == b.files.get(other) }
}
