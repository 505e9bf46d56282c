// How much more can be sold.
import settings
import ./hole_map { Length }
import ./kernel { Disk }

pub type Percent = Int where 0 <= it <= 100

// The space that has to be free even after every promise is spent.
pub type Margin = percent(Percent) | bytes(Length)

pub Margin is Shown {
  fn text(self) -> Text {
    match self {
      :percent(percent) => "{percent}%"
      :bytes(bytes) => "{bytes}B"
    }
  }
}

pub Margin is FromText {
  misfit = "must be a whole percentage up to 100%, or a size with a unit, such as 50G"

  fn read(text: Str) -> Margin? {
    if text.strip_suffix("%") is some(digits) {
      return :percent(try Percent.of(try digits.to_int()))
    }

    // Someone who writes 10 hardly means ten bytes, and would be told to sell the whole disk.
    if text != "0" and text.trim().to_float() is not none { return none }
    :bytes(try settings.SizeBase.binary.parse_size(text))
  }
}

pub fn Margin.bytes_on(self, disk: Disk) -> Length {
  match self {
    :percent(percent) => Int((i128(disk.size) * percent + 99) / 100)
    :bytes(bytes) => bytes
  }
}

pub spec fn is_kept(margin: Margin, disk: Disk, spent: Int) -> Bool {
  match margin {
    :percent(percent) => (disk.available - spent) * 100 >= disk.size * percent
    :bytes(bytes) => disk.available - spent >= bytes
  }
}

pub type Headroom = can_sell(i128) | oversold_by(i128)

pub fn Margin.headroom(self, disk: Disk, promised: i128) -> Headroom {
  // What can be sold keeps the margin when every hole is filled, and one more block wouldn't.
  claim if result is :can_sell(more) {
    more >= 0
      and is_kept(self, disk, promised + more)
      and not is_kept(self, disk, promised + more + disk.block_size)
  }

  // What's oversold is the least that would have to be taken back.
  claim if result is :oversold_by(excess) {
    excess > 0
      and is_kept(self, disk, promised - excess)
      and not is_kept(self, disk, promised - excess + 1)
  }

  spare = i128(disk.available) - @bytes_on(disk) - promised
  if spare < 0 { :oversold_by(-spare) } else { :can_sell(spare - spare % disk.block_size) }
}
