// What the disk would get back if some customers were deleted.
import ./customers { customer_of }
import ./inventory { File }
import ./margin { Headroom, Margin }
import ./stakes { Amount }
import ./survey { Survey }

pub data Departure {
  handed_back: Amount = 0,
  no_longer_promised: Amount = 0,
  is_estimate: Bool = false,
}

pub fn Departure.new(leaving: Set<Text>, survey: Survey) -> Departure {
  var departure = Departure { is_estimate: may_have_more_files(leaving, survey) }
  for at, links in survey.inventory.links {
    file = survey.inventory.files.value_at(at)
    if not is_only_theirs(file, links, leaving) { continue }

    // There's no telling how much of the data a clone would keep.
    if file.measure.doubt() != :shared_blocks { departure.handed_back += file.measure.data_bytes() }
    departure.no_longer_promised += file.promised
    if file.is_estimate() { departure.is_estimate = true }
  }

  departure
}

// A file keeps its data and its holes until its last name is deleted, and that may be one which
// the survey didn't find.
fn is_only_theirs(file: File, links: u32, leaving: Set<Text>) -> Bool {
  links <= file.names.size and file.names.all(path => leaving.has(customer_of(path)))
}

// A lone file that's missed is only noted as a change to the surveyed folder, which is the dot.
fn may_have_more_files(leaving: Set<Text>, survey: Survey) -> Bool {
  survey.blind_spots.any(spot => spot.name.is_empty() or leaving.has(customer_of(spot.name)))
    or survey.changed.has(".")
    or survey.changed.has_any(leaving)
}

// The data comes off the promises, which is the same as adding it to the free space, but can't
// overflow a disk's size.
pub fn Departure.headroom(self, survey: Survey, margin: Margin) -> Headroom {
  margin.headroom(survey.disk, survey.inventory.promised - @no_longer_promised - @handed_back)
}
