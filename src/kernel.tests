// These call the real C code. Git can't keep a hole, so the scripts in test/ try sparse files.
import ./hole_map { Span }

test "a small file is all data" {
  top = grants.readable("testdata/customers")
  status = Kernel.status(top, "ann/note") else panic("the file is there")
  evidence = Kernel.examine(top, "ann/note", status.id.inode.number) else panic("it's a file")
  expect status.length == 6 and evidence.length == 6
  expect evidence.written is some(spans) and spans == [Span { start: 0, end: 6 }]
}

test "a name that's gone, or that leads to something else now, isn't a failure" {
  top = grants.readable("testdata/customers")
  folder = Kernel.status(top, "ann") else panic("the folder is there")
  expect Kernel.status(top, each("bob", "ann/note/below")) is none
  expect Kernel.examine(top, each("bob", "ann", "ann/note"), folder.id.inode.number) is none
}

test "any other error is a failure" {
  top = grants.readable("testdata/customers")
  expect Kernel.status(top, "x".repeat(300)) fails glue.LibraryError { .. }
  expect Kernel.examine(top, "x".repeat(300), 1) fails glue.LibraryError { .. }
}

test "the disk has a size" {
  disk = Kernel.disk(grants.readable("testdata/customers"))
  expect disk.size > 0 and disk.available <= disk.size
}
