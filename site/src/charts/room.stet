// Shares out a plot's width, so that even the narrowest block can be seen, and can have its label.
import ../rules/sheet { max_rows }
import ./blocks { Block }

// Lengths are whole millionths of the plot.
const plot_width = 1_000_000
const per_percent = 10_000.0

// This is as much as each of the largest sheet's bands can have.
const label_width = plot_width / max_rows

// A browser rounds each length down to a 64th of a pixel, and this still leaves 2.
const least_pixels = 2.016

// Even on a phone, a plot is over twice as wide as this.
const least_plot_pixels = 100.0

// The room for the block at `index`, or for its label.
pub data Slot { key index: Size, left: Int, right: Int }

pub fn may_be_too_narrow(block: Block) -> Bool {
  block.share.sign() > 0 and block.width * least_plot_pixels / 100.0 < least_pixels
}

// Makes each block that has a share wide enough to see, in a plot that's `pixels` wide.
pub fn widened(blocks: [Block], pixels: F64) -> List<Block> {
  require blocks.size <= max_rows

  // Only where a block is drawn can change, and not its label, share or rate.
  claim result.size == blocks.size
  claim every i, block in result {
    block.label == blocks[i].label
      and block.share == blocks[i].share
      and block.rate == blocks[i].rate
  }

  least = in_millionths(least_pixels * 100.0 / max(pixels, least_plot_pixels))
  slots = share_out(blocks, least)
  blocks.map(block => {
    slot = slots.first_where(other => other.index == block.index) else return block
    Block { ..block, left: F64(slot.left) / per_percent, width: slot.width() }
  })
}

pub fn label_slots(blocks: [Block]) -> List<Slot> {
  require blocks.size <= max_rows

  // Each block that has a share gets a slot, in order.
  claim result.map(slot => slot.index)
    == blocks.filter(block => block.share.value().top > 0).map(block => block.index)

  // None is under a 25th of the plot or runs off it, and each begins where the one before it ends.
  claim every slot in result {
    0 <= slot.left and slot.left + 40_000 <= slot.right <= 1_000_000
  }

  claim every i, slot in result {
    slot.left == if i == 0 { 0 } else { result[i - 1].right }
  }

  share_out(blocks, label_width)
}

// A slot has its block's edges, unless it has to move to make room. A band with no share has no
// slot.
fn share_out(blocks: [Block], least: Int) -> List<Slot> {
  require blocks.size <= max_rows and 0 <= least <= label_width

  spec shared = blocks.filter(block => block.share.value().top > 0)
  claim result.map(slot => slot.index) == shared.map(block => block.index)
  claim every slot in result {
    0 <= slot.left and slot.left + least <= slot.right <= plot_width
  }

  claim every i, slot in result {
    slot.left == if i == 0 { 0 } else { result[i - 1].right }
  }

  // An edge only moves right if its slot has no room to spare, or left if no later slot has.
  claim every i, slot in result {
    moved_only_as_needed(slot, shared[i], shared.size - 1 - i, least)
  }

  drawn = blocks.filter(block => block.share.sign() > 0)
  var slots = List<Slot>(), left = 0
  for i, block in drawn {
    invariant slots.size == i and 0 <= left <= plot_width - (drawn.size - i) * least
    invariant left == if i == 0 { 0 } else { slots[i - 1].right }

    room_for_the_rest = (drawn.size - 1 - i) * least
    right = min(max(right_edge(block), left + least), plot_width - room_for_the_rest)
    slots.push(Slot { index: block.index, left, right })
    left = right
  }

  slots
}

fn right_edge(block: Block) -> Int { in_millionths(block.left + block.width) }

fn in_millionths(percentage: F64) -> Int {
  (percentage * per_percent).round().to_int() else panic("it's on the plot")
}

// These two are percentages, as a block's lengths are.
pub fn Slot.width(self) -> F64 { F64(@right - @left) / per_percent }

pub fn Slot.middle(self) -> F64 { F64(@left + @right) / 2.0 / per_percent }

pub fn Slot.is_under(self, block: Block) -> Bool {
  block.left <= @middle() <= block.left + block.width
}

spec fn moved_only_as_needed(slot: Slot, block: Block, later_slots: Int, least: Int) -> Bool {
  (if slot.right > right_edge(block) { slot.right - slot.left == least })
    and (if slot.right < right_edge(block) { plot_width - slot.right == later_slots * least })
}
