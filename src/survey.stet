// Walks the customers' folder, and measures each regular file that's on its disk.
import file_trees
import grants
import io
import system
import ./byte_order
import ./gaps { Cause, Gap }
import ./inventory { Inventory }
import ./kernel { Destination, Disk, Kernel, Status }
import ./margin { Headroom, Margin }
import ./measure { Evidence, Measure }
import ./watch { Watch }

// A name takes time and memory in proportion to its path, and a customer can nest folders without
// end. This is twice Linux's PATH_MAX, so no path that a program could open in one call is left
// out.
const max_path_bytes = 8192

pub data Survey {
  disk: Disk,
  inventory: Inventory,
  gaps: List<Gap> = [],
  on_other_disks: List<Text> = [],
}

pub fn Survey.new(disk: Disk) -> Survey { Survey { disk, inventory: Inventory(disk.block_size) } }

pub fn Survey.is_estimate(self) -> Bool {
  // It's exact only if everything was surveyed, no folder changed meanwhile, and every file has a
  // map that's in no doubt and isn't a clone.
  claim result
    == not (@gaps.size == 0 and every _, file in @inventory.files {
      file.measure.layout is :mapped(_, none) and not file.measure.shares_blocks
    })

  @may_have_missed_files() or @inventory.files.any((_, file) => file.is_estimate())
}

pub fn Survey.may_have_missed_files(self) -> Bool { not @gaps.is_empty() }

pub fn Survey.headroom(self, margin: Margin) -> Headroom {
  margin.headroom(@disk, @inventory.promised)
}

pub fn of_folder(folder: Path) -> Survey {
  // The free space is the least that Linux reported, and it's asked before and after any mapping.
  claim before Kernel.examine(_, _, _) { Kernel.disk returned _ }
  claim if succeeds {
    after Kernel.examine(_, _, _) returned _ { Kernel.disk returned _ }
      and every Kernel.disk(_) returned disk { result.disk.available <= disk.available }
      and any Kernel.disk(_) returned disk { result.disk.available == disk.available }
  }

  claim if succeeds { result.inventory.block_size == result.disk.block_size }

  // The folders are looked at again after the last file, and any change makes it an estimate.
  claim if succeeds {
    Watch.changed_folders returned _
      and after Kernel.examine(_, _, _) returned _ { Watch.changed_folders returned _ }
      and every Watch.changed_folders(_, _) returned paths {
        paths.size == 0 or any gap in result.gaps { gap.cause is :changed }
      }
  }

  top = grants.readable(folder)
  var folders = Watch()
  var survey = Survey(Kernel.disk(top))
  home = Kernel.status(top, "") else fail io.error(folder, :missing)
  folders.add("", home)

  file_trees.walk_in(io.Folder.open_to_read(folder), entry => {
    name = system.decode_file_name(entry.relative_path)
    survey.visit(top, home, edit folders, entry, name) catch e {
      survey.gaps.push(Gap.blind_spot(name, e.message))
      :skip
    }
  })

  for at, path in folders.changed_folders(top) {
    invariant at == 0 or any gap in survey.gaps { gap.cause is :changed }

    survey.gaps.push(Gap.change_in(system.decode_file_name(path)))
  }

  // The first answer misses a hole that was filled before its file was mapped, and the second
  // misses one that was punched afterward. With the smaller, either is at worst counted twice.
  survey.disk.available = min(survey.disk.available, Kernel.disk(top).available)
  survey
}

// Returns those of the names that aren't directly inside the folder. They're compared with its
// listing, and not looked up, so no path or other spelling can pass for a customer.
pub fn missing_from(folder: Path, take names: Set<Text>) -> List<Text> {
  file_trees.walk_in(io.Folder.open_to_read(folder), entry => {
    if entry.depth == 0 and entry.event is :failed(reason) { fail io.error(folder, reason) }
    _ = names.swap_remove(system.decode_file_name(entry.relative_path))
    :skip
  })

  byte_order.sorted(names)
}

// Hands one entry of the walk to the function for its kind, and says whether to enter it.
fn Survey.visit(
  edit self,
  top: grants.Readable,
  home: Status,
  edit folders: Watch,
  entry: file_trees.WalkEntry,
  name: Str,
) -> file_trees.WalkAction {
  // No path that's too long is looked up or entered, and nor is one left out unnoticed.
  claim if entry.relative_path.size > max_path_bytes and entry.event is :found(:file | :folder) {
    Kernel.status never called
      and succeeds
      and result is :skip
      and @gaps.size == old @gaps.size + 1
      and ends_with_blind_spot(@gaps, name)
  }

  // A file that's listed is counted, or is on another disk, or else the totals are estimates.
  claim if succeeds and entry.event is :found(:file) {
    @may_have_missed_files()
      or any Kernel.status(_, path) returned answer {
        path == entry.relative_path
          and answer is some(status)
          and (@inventory.files.has(status.id) or status.id.device != home.id.device)
      }
  }

  // So they are if the walk fails, and no folder is entered without being watched.
  claim if entry.event is :failed(_) { succeeds and @may_have_missed_files() }
  claim if succeeds and result is :enter { folders.has(entry.relative_path) }

  // A customer who is a link is judged, and no link is entered or mapped.
  claim if entry.event is :found(:link) {
    succeeds
      and result is :skip
      and Kernel.examine never called
      and (entry.depth != 1 or Survey.judge_link(path: entry.relative_path, name: name) called)
  }

  path = entry.relative_path
  match entry.event {
    :found(:folder) => if @look_up(top, home, path, name) is some(status) {
      folders.add(path, status)
      return :enter
    }
    :found(:file) => if @look_up(top, home, path, name) is some(status) {
      @add_file(top, path, name, status)
    }

    // A link that's deeper down is a customer's own.
    :found(:link) if entry.depth == 1 => @judge_link(top, home, path, name)
    :failed(e) => {
      cause: Cause = if folders.explains(top, path, e) { :abandoned } else { :blind_spot("{e}") }
      @gaps.push(Gap { path: name, cause })
    }
    else => {}
  }

  :skip
}

// Returns the status of a file or folder that's to be surveyed, or else notes why it's left out.
fn Survey.look_up(edit self, top: grants.Readable, home: Status, path: [u8], name: Str) -> Status? {
  if path.size > max_path_bytes {
    @gaps.push(Gap.blind_spot(name, "its path is over {max_path_bytes} bytes long"))
    return none
  }

  status = Kernel.status(top, path) else {
    @note_gone(name)
    return none
  }

  if not is_on_same_disk(status, home) {
    @on_other_disks.push(name)
    return none
  }

  status
}

fn Survey.add_file(edit self, top: grants.Readable, path: [u8], name: Str, status: Status) {
  // A file that's known already only gains a name. Any other is examined.
  claim if old @inventory.files.has(status.id) {
    @inventory.promised == old @inventory.promised
      and @inventory.files[status.id].names == old @inventory.files[status.id].names + [name]
  } else {
    Kernel.examine(path: path, inode: status.id.inode.number) called
  }

  // What Linux says of it becomes its measure.
  claim every Kernel.examine(_, _, _) returned answer {
    if answer is some(evidence) {
      @inventory.files.get(status.id) is some(file)
        and file.names == [name]
        and file.measure == Measure(evidence, @disk.file_system, @disk.block_size)
        and @inventory.links == old @inventory.links + [status.links]
    }
  }

  // If it can't be opened, it's still counted, as an estimate.
  claim if Kernel.examine failed _ {
    @inventory.files.get(status.id) is some(file)
      and file.measure == Measure { layout: :counted(status.length, status.allocated, :unmapped) }
  }

  if @inventory.files.has(status.id) {
    @inventory.add_name(status.id, name)
  } else if evidence_for(top, path, status) is some(evidence) {
    measured = Measure(evidence, @disk.file_system, @disk.block_size)
    @inventory.add(status.id, name, measured, status.links)
  } else {
    @note_gone(name)
  }
}

// Nothing is surveyed through a link, so a customer who is one is listed if that leaves anything
// out.
fn Survey.judge_link(edit self, top: grants.Readable, home: Status, path: [u8], name: Str) {
  claim Kernel.follow(_, path) called

  // It's never left out in silence if it may lead to a file or folder elsewhere on this disk.
  claim if Kernel.follow failed _ { ends_with_blind_spot(@gaps, name) }
  claim every Kernel.follow(_, _) returned found {
    if found is some(end)
        and end.is_file_or_folder
        and end.status.id.device == home.id.device
        and end.status.id != home.id
        and every folder in end.above { folder.id != home.id } {
      ends_with_blind_spot(@gaps, name)
    }
  }

  answer = Kernel.follow(top, path) catch e {
    reason = "it's a symbolic link that couldn't be followed: {e.message}"
    @gaps.push(Gap.blind_spot(name, reason))
    return
  }

  destination = answer else return
  if not destination.is_file_or_folder { return }

  if not is_on_same_disk(destination.status, home) {
    @on_other_disks.push(name)
  } else if not is_surveyed(destination, home) {
    @gaps.push(Gap.blind_spot(name, "it's a symbolic link to another place on this disk"))
  }
}

spec fn ends_with_blind_spot(found: [Gap], path: Str) -> Bool {
  found.last() is some(gap) and gap.path == path and gap.cause is :blind_spot(_)
}

// The walk gets to a place if it's inside the surveyed folder, with no other disk on the way.
fn is_surveyed(destination: Destination, home: Status) -> Bool {
  if destination.status.id == home.id { return true }
  for folder in destination.above {
    if folder.id == home.id { return true }
    if not is_on_same_disk(folder, home) { return false }
  }

  false
}

// A name was listed, and then no longer led to what it had.
fn Survey.note_gone(edit self, name: Str) {
  @gaps.push(Gap.change_in(name[..name.find_last('/') else 0]))
}

// A bind mount has another mount and the same device, and a Btrfs subvolume has it the other way.
fn is_on_same_disk(a: Status, b: Status) -> Bool {
  a.id.device == b.id.device or (a.mount is not none and a.mount == b.mount)
}

// A file that can't be opened still has a count of blocks to estimate from.
fn evidence_for(top: grants.Readable, path: [u8], status: Status) -> Evidence? {
  Kernel.examine(top, path, status.id.inode.number) catch e {
    Log.line(
      "unspent: couldn't map {system.decode_file_name(path)}: {system.unquoted_line(e.message)}"
    )
    Evidence { length: status.length, allocated: status.allocated, written: none, extents: none }
  }
}
