// Shares out the room under a plot, so that even the narrowest block can have its band's label.
import ../rules/sheet { max_rows }
import ./blocks { Block }

// Lengths are whole hundredths of a percent of the plot.
const plot_width = 10_000

// This is as much as each of the largest sheet's bands can have.
const least_width = plot_width / max_rows

// The room for the label of the block at `index`.
pub data Slot { key index: Size, left: Int, right: Int }

// A slot has its block's edges, unless it has to move to make room. A band with no share has no
// block to label.
pub fn slots_for(blocks: [Block]) -> List<Slot> {
  require blocks.size <= max_rows

  drawn = blocks.filter(block => block.share.sign() > 0)
  var slots = List<Slot>(), left = 0
  for i, block in drawn {
    edge = ((block.left + block.width) * 100.0).round().to_int() else panic("it's on the plot")
    room_for_the_rest = (drawn.size - 1 - i) * least_width
    right = min(max(edge, left + least_width), plot_width - room_for_the_rest)
    slots.push(Slot { index: block.index, left, right })
    left = right
  }

  slots
}

// These two are percentages, as a block's lengths are.
pub fn Slot.width(self) -> F64 { F64(@right - @left) / 100.0 }

pub fn Slot.middle(self) -> F64 { F64(@left + @right) / 200.0 }

pub fn Slot.is_under(self, block: Block) -> Bool {
  block.left <= @middle() <= block.left + block.width
}
