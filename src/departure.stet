// What the disk would get back if some customers were deleted.
import ./customers { customer_of, holds, owns }
import ./inventory { File, Inventory }
import ./margin { Headroom, Margin, is_kept }
import ./stakes { Amount }
import ./survey { Survey }

pub data Departure {
  handed_back: Amount = 0,
  no_longer_promised: Amount = 0,
  is_estimate: Bool = false,
}

// Whether deleting these customers deletes the file: nobody else has a name for it, and all its
// names were found.
spec fn goes(file: File, links: Int, leaving: Set<Text>) -> Bool {
  file.names.size >= links and every name: Text {
    if holds(name, file) { leaving.has(name) }
  }
}

// Adds up an amount over those of the first `count` files that go, or else over those that stay.
spec fn total(
  inventory: Inventory,
  leaving: Set<Text>,
  count: Int,
  is_going: Bool,
  amount: fn(File) -> Int,
) -> Int {
  files = inventory.files.values()
  range_list(0, min(count, files.size)).sum(at => {
    if goes(files[at], inventory.links.get(at) else 0, leaving) == is_going {
      amount(files[at])
    } else {
      0
    }
  })
}

spec fn own_data(file: File) -> Int {
  if file.measure.shares_blocks { 0 } else { file.measure.data_bytes() }
}

spec fn freed(inventory: Inventory, leaving: Set<Text>, count: Int) -> Int {
  total(inventory, leaving, count, true, file => own_data(file))
}

spec fn left_promised(inventory: Inventory, leaving: Set<Text>, count: Int) -> Int {
  total(inventory, leaving, count, false, file => file.promised)
}

pub fn Departure.new(leaving: Set<Text>, survey: Survey) -> Departure {
  spec inventory = survey.inventory
  spec files = inventory.files.values()

  // Just the files that go hand back their data, and every file that stays keeps its promise.
  claim result.handed_back == freed(inventory, leaving, files.size)
  claim inventory.promised - result.no_longer_promised
    == left_promised(inventory, leaving, files.size)

  // They're estimates if a file that goes is one, or if a file of theirs may have been missed.
  claim result.is_estimate
    == (may_have_more_files(leaving, survey) or any at, file in files {
      goes(file, inventory.links[at], leaving) and file.is_estimate()
    })

  var departure = Departure { is_estimate: may_have_more_files(leaving, survey) }
  for at, links in survey.inventory.links {
    invariant departure.handed_back == freed(inventory, leaving, at)
    invariant departure.no_longer_promised + left_promised(inventory, leaving, at)
      == files[..at].sum(file => file.promised)
    invariant departure.is_estimate
      == (may_have_more_files(leaving, survey) or any done in 0..at {
        goes(files[done], inventory.links[done], leaving) and files[done].is_estimate()
      })

    file = survey.inventory.files.value_at(at)
    if not is_only_theirs(file, links, leaving) { continue }

    // There's no telling how much of the data a clone would keep.
    if not file.measure.shares_blocks { departure.handed_back += file.measure.data_bytes() }
    departure.no_longer_promised += file.promised
    if file.is_estimate() { departure.is_estimate = true }
  }

  departure
}

// A file keeps its data and its holes until its last name is deleted, and that may be one which
// the survey didn't find.
fn is_only_theirs(file: File, links: u32, leaving: Set<Text>) -> Bool {
  claim result == goes(file, links, leaving)

  links <= file.names.size and file.names.all(path => leaving.has(customer_of(path)))
}

fn may_have_more_files(leaving: Set<Text>, survey: Survey) -> Bool {
  claim result == any gap in survey.gaps {
    gap.path == "" or any name in leaving { owns(name, gap.path) }
  }

  survey.gaps.any(gap => gap.may_have_files_of(leaving))
}

// The data comes off the promises, which is the same as adding it to the free space, but can't
// overflow a disk's size.
pub fn Departure.headroom(self, survey: Survey, margin: Margin) -> Headroom {
  spec spent = survey.inventory.promised - @no_longer_promised - @handed_back

  // As in the summary, it's the most whole blocks to sell, or the fewest bytes to take back.
  claim if result is :can_sell(more) {
    more >= 0
      and is_kept(margin, survey.disk, spent + more)
      and not is_kept(margin, survey.disk, spent + more + survey.disk.block_size)
  }

  claim if result is :oversold_by(excess) {
    excess > 0
      and is_kept(margin, survey.disk, spent - excess)
      and not is_kept(margin, survey.disk, spent - excess + 1)
  }

  margin.headroom(survey.disk, survey.inventory.promised - @no_longer_promised - @handed_back)
}

// Delete the customers, sell what was offered, and let every file that's left fill all its holes.
// The margin is still free.
pub proof fn the_offer_is_safe(leaving: Set<Text>, survey: Survey, margin: Margin) {
  spec inventory = survey.inventory
  spec count = inventory.files.size
  claim if Departure(leaving, survey).headroom(survey, margin) is :can_sell(more) {
    is_kept(
      margin,
      survey.disk,
      more + left_promised(inventory, leaving, count) - freed(inventory, leaving, count),
    )
  }
}
