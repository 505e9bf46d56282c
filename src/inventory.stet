// The files that a survey has found, each once, however many names it has.
import ./kernel { FileId }
import ./measure { Measure }

// Paths below the surveyed folder.
pub type Names = List<Text> where it.size > 0

pub data File { names: Names, measure: Measure, promised: i128 }

pub fn File.is_estimate(self) -> Bool { @measure.doubt() is not none }

pub fn File.label(self) -> Text {
  others = @names.size - 1
  if others == 0 { return @names[0] }
  "{@names[0]} (and {others.with_noun("other name", "other names")})"
}

pub type Inventory { pub readonly files: Map<FileId, File>, pub readonly promised: i128 }
  // The total counts each file once.
  claim @promised == @files.values().sum(file => file.promised)

pub fn Inventory.new() -> Inventory { Inventory { files: Map(), promised: 0 } }

pub fn Inventory.add(edit self, id: FileId, take file: File) {
  require not @files.has(id)
  claim @promised == old @promised + (old file).promised

  @promised += file.promised
  @files[id] = file
}

pub fn Inventory.add_name(edit self, id: FileId, name: Str) {
  require @files.has(id)

  // Another name is neither another file nor another promise.
  claim @promised == old @promised and @files.size == old @files.size

  edit file = @files.get(id) else panic("the file is known")
  file.names.push(name)
}
