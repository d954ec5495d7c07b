// Lays out each band as a block, with population share as width and rate as height. Every length is
// a percentage of the plot.
import ../rules/bands { Side, Study }
import ../rules/contributions { band_contribution }
import ../rules/fraction { Fraction, ratio }
import ../rules/rates { band_rate, has_every_rate, own_share, rate_in, reference_share }
import ./axis { Axis, on_scale }

pub type Mix = own | reference

pub data Block {
  key index: Size,
  label: Text,
  share: Fraction,
  rate: Fraction?,
  // How far the rate is above the other region's, which is negative if it's below.
  lead: Fraction?,
  left: F64,
  width: F64,
}

// Both regions share one axis, so that their heights can be compared.
pub fn rate_axis(study: Study) -> Axis {
  known = study.bands.flat_map(band => [band.first, band.second].filter_map(band_rate))
  Axis(0.0, known.map(on_scale).max() else panic("each region has people in some band"))
}

pub fn lay_out(study: Study, side: Side, mix: Mix) -> List<Block> {
  claim result.size == study.bands.size
  claim every i, block in result { is_block_of(block, study, side, mix, i) }

  var blocks = List<Block>(), left = 0.0
  for index, band in study.bands {
    invariant blocks.size == index
      and every i in 0..index { is_block_of(blocks[i], study, side, mix, i) }

    share = if mix == :own { own_share(study, side, index) } else { reference_share(study, index) }
    rate = band_rate(band.counts(side))
    lead = if band_rate(band.counts(side.other())) is some(other) { rate?.sub(other) } else { none }
    width = share.mul(Fraction(100, 1)).to_float()
    blocks.push(Block { index, label: band.label, share, rate, lead, left, width })
    left += width
  }

  blocks
}

// An unknown rate takes the plot's whole height, since a flat block would read as zero.
pub fn Block.height(self, axis: Axis) -> F64 {
  claim if @rate is none { result == 100.0 }

  if @rate is some(rate) { axis.position(on_scale(rate)) } else { 100.0 }
}

// The height of the part that stands above the other region's block.
pub fn Block.excess_height(self, axis: Axis) -> F64 {
  if @lead is some(lead) and lead.sign() > 0 { axis.position(on_scale(lead)) } else { 0.0 }
}

// The area of those parts, at the reference's widths.
pub fn excess_area(study: Study, side: Side) -> Fraction? {
  claim (result is not none) == (has_every_rate(study, :first) and has_every_rate(study, :second))

  var area = Fraction(0, 1)
  for index in 0..study.bands.size {
    contribution = try band_contribution(study, side, index)
    if contribution.sign() > 0 { area = area.add(contribution) }
  }

  area
}

// A block has its own band's share and rate. Where it's drawn is only tested.
spec fn is_block_of(block: Block, study: Study, side: Side, mix: Mix, index: Int) -> Bool {
  band = study.bands.get(index) else return false
  people = band.counts(side).people
  share = match mix {
    :own => ratio(people, study.bands.sum(other => other.counts(side).people))
    :reference => ratio(study.weights[index], study.weights.sum())
  }

  block.label == band.label
    and block.share.value() == share
    and (block.rate is none) == (people == 0)
    and (if block.rate is some(rate) { rate.value() == rate_in(study, side, index) })
}
