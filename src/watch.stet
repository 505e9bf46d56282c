// Notices which folders have names added, removed or renamed while a survey runs.
//
// Each folder is looked at before it's listed, and again once all have been. If none has changed,
// the listings were all true at the same moment, so no file can have slipped between them.
import grants
import system { FsError }
import tasks
import ./kernel { ChangeTime, FileId, Kernel, Status }

// The rest of a folder's Status is left out, since its blocks may be allocated long after a change.
data Stamp { id: FileId, changed: ChangeTime }

fn Stamp.new(status: Status) -> Stamp { Stamp { id: status.id, changed: status.changed } }

// The stamps are kept by path, and a folder comes before those inside it.
pub type Watch { started: Moment, stamps: Map<List<u8>, Stamp> }

// Linux dates changes by a clock that moves in ticks of a few milliseconds. Until the next one, a
// change couldn't be told from one that was finished before the run, so this waits for it.
pub fn Watch.new() -> Watch {
  watch = Watch { started: Clock.now(), stamps: Map() }
  watch.wait_for_clock(nanos(watch.started) + 1)
  watch
}

pub spec fn Watch.has(self, path: [u8]) -> Bool { @stamps.has(path) }

// This has to be called before the folder is listed.
pub fn Watch.add(edit self, path: [u8], status: Status) {
  @stamps[path] = Stamp(status)

  // Some disks only keep whole seconds, so another change in the same one would leave no trace.
  if status.changed.nanoseconds == 0 and status.changed.seconds == @started.seconds() {
    @wait_for_clock(nanos(@started.round_down(1s) + 1s))
  }
}

// It gives up if the clock is set back, since changes then get other times anyway.
fn Watch.wait_for_clock(self, until: i128) {
  while Kernel.change_clock().nanos() < until and Clock.now() >= @started {
    if tasks.sleep(500us) is not :woke { return }
  }
}

// A folder is asked about after those inside it, so that one which is renamed just now is never
// reported without its parent.
pub fn Watch.changed_folders(self, top: grants.Readable) -> List<List<u8>> {
  // A folder is only passed if Linux says that it's the same one, with the same time of change.
  claim every path, first in @stamps {
    result.has(path)
      or any Kernel.status(_, asked) returned answer {
        asked == path
          and answer is some(latest)
          and latest.id == first.id
          and latest.changed == first.changed
      }
  }

  var changed = List<List<u8>>()
  for at in reverse 0..@stamps.size {
    path = @stamps.key_at(at)
    if @has_changed(top, path) { changed.push(path) }
  }

  changed
}

// Whether the walk only failed at this folder because it was replaced or changed meanwhile.
pub fn Watch.explains(self, top: grants.Readable, path: [u8], failure: FsError) -> Bool {
  match failure {
    :busy | :missing | :not_folder | :not_file => true

    // The walk also gives this reason for a folder that has become a link.
    :denied => @stamps.has(path) and @has_changed(top, path) and not Kernel.is_denied(top, path)
    else => false
  }
}

fn Watch.has_changed(self, top: grants.Readable, path: [u8]) -> Bool {
  first = @stamps.get(path) else panic("the folder is being watched")

  // It could be looked at before, so a failure now counts as a change.
  latest = (Kernel.status(top, path) catch _ { none }) else return true

  // A change from before the first look hides nothing in this folder, but it may be how a file got
  // to one that had been listed already. A time that's still to come is from a clock set back.
  Stamp(latest) != first or nanos(@started) < first.changed.nanos() <= nanos(Clock.now())
}

fn nanos(moment: Moment) -> i128 { i128(moment.micros()) * 1000 }
