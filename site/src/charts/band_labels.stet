// Shares out the room under a plot, so that even the narrowest block can have its band's label.
import ../rules/sheet { max_rows }
import ./blocks { Block }

// Lengths are whole hundredths of a percent of the plot.
const plot_width = 10_000

// This is as much as each of the largest sheet's bands can have.
const least_width = plot_width / max_rows

// The room for the label of the block at `index`.
pub data Slot { key index: Size, left: Int, right: Int }

// A slot has its block's edges, unless it has to move to make room. A band with no share has no
// block to label.
pub fn slots_for(blocks: [Block]) -> List<Slot> {
  require blocks.size <= max_rows

  // Each block that has a share gets a slot, in order.
  claim result.map(slot => slot.index)
    == blocks.filter(block => block.share.value().top > 0).map(block => block.index)

  // None is under a 25th of the plot or runs off it, and each begins where the one before it ends.
  claim every slot in result { 0 <= slot.left and slot.left + 400 <= slot.right <= 10_000 }
  claim every i, slot in result {
    slot.left == if i == 0 { 0 } else { result[i - 1].right }
  }

  drawn = blocks.filter(block => block.share.sign() > 0)
  var slots = List<Slot>(), left = 0
  for i, block in drawn {
    invariant slots.size == i and 0 <= left <= plot_width - (drawn.size - i) * least_width
    invariant left == if i == 0 { 0 } else { slots[i - 1].right }

    edge = ((block.left + block.width) * 100.0).round().to_int() else panic("it's on the plot")
    room_for_the_rest = (drawn.size - 1 - i) * least_width
    right = min(max(edge, left + least_width), plot_width - room_for_the_rest)
    slots.push(Slot { index: block.index, left, right })
    left = right
  }

  slots
}

// These two are percentages, as a block's lengths are.
pub fn Slot.width(self) -> F64 { F64(@right - @left) / 100.0 }

pub fn Slot.middle(self) -> F64 { F64(@left + @right) / 200.0 }

pub fn Slot.is_under(self, block: Block) -> Bool {
  block.left <= @middle() <= block.left + block.width
}
