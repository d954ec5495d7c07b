// The block chart, which goes in three stages from the raw rates to the gap that remains.
import browser
import widgets/tabs
import ../charts/axis { Axis, on_scale }
import ../charts/blocks { Block, excess_area, lay_out, rate_axis }
import ../charts/room { label_slots, may_be_too_narrow, widened }
import ../rules/analysis { Analysis }
import ../rules/bands { Side }
import ../rules/figures { percent }

table Stage | title: Str     | measure: Str {
  raw       | "As they are"  | "raw rate"
  adjusted  | "Same age mix" | "adjusted rate"
  remainder | "What remains" | "solid area"
}

table caption(stage: Stage) -> Str {
  :raw       => "Level a region’s blocks out, and they reach the dashed line: its raw rate."
  :adjusted  => "Both now have the reference’s widths. No height has changed."
  :remainder => "Solid is where a region is the higher. One solid area less the other is the rate part."
}

pub view BlockChart(analysis: Analysis) {
  var stage = Stage.raw
  live scale = rate_axis(analysis.study)

  <section class="panel" aria-labelledby="blocks-title">
    <header class="panel-head">
      <hgroup>
        <h2 id="blocks-title">"Each band as a block"</h2>
        <p>"Width is share of people. Height is admissions per 1,000."</p>
      </hgroup>
      <tabs.Tabs
        id="stage"
        aria-label="Age mix"
        items={Stage.all}
        selected={@stage}
        on.select={@stage = value}
      >
        view label(tab) { {tab.title} }
      </tabs.Tabs>
    </header>
    <tabs.Panel id="stage" class="chart">
      <div class="plots stage-{@stage.name}">
        for side in Side.all {
          <Plot analysis={analysis} side={side} stage={@stage} scale={@scale}/>
        }
      </div>
      <p class="caption">{caption(@stage)}</p>
    </tabs.Panel>
  </section>
}

view Plot(analysis: Analysis, side: Side, stage: Stage, scale: Axis) {
  var pixels: F64? = none
  live exact = lay_out(analysis.study, side, if stage == :raw { :own } else { :reference })
  live laid_out = if @pixels is some(pixels) { widened(@exact, pixels) } else { @exact }
  live whose = if stage == :raw { "people" } else { "the reference" }
  live descriptions = @laid_out.map(block => {
    "{block.label}: {percent(block.share)} of {@whose}, rate {analysis.rate(block.rate)}"
  })

  live unknown = @laid_out.filter(block => block.rate is none).map(block => block.label)
  live area = match stage {
    :raw => some(analysis.comparison.rates(side).raw)
    :adjusted => analysis.comparison.rates(side).adjusted
    :remainder => excess_area(analysis.study, side)
  }

  fn measure(ruler: HTMLElement) {
    ResizeObserver(_ => @pixels = ruler.get_bounding_client_rect().width).observe(ruler)
  }

  <figure class="side-{side.name}">
    <figcaption>
      <b>{analysis.name(side)}</b> " · {stage.measure} {analysis.rate(@area)}"
    </figcaption>
    <div class="plot">
      // Most sheets need no measuring, and so their tests need no real browser.
      if @exact.any(may_be_too_narrow) {
        <div class="ruler" on.mount={measure(element)}></div>
      }
      for tick in scale.ticks() {
        <div class="gridline" aria-hidden="true" style.bottom="{tick.position}%">
          <span>{tick.label}</span>
        </div>
      }
      for block in @laid_out {
        <BandBlock
          analysis={analysis}
          block={block}
          description={@descriptions[block.index]}
          stage={stage}
          scale={scale}
        />
      }
      if stage != :remainder and @area is some(rate) {
        <div class="level" style.bottom="{scale.position(on_scale(rate))}%"></div>
      }
    </div>
    <BandLabels blocks={@laid_out} descriptions={@descriptions}/>
    if not @unknown.is_empty() {
      <p class="unknown-note">"No people, so the rate is unknown: {@unknown.join(", ")}"</p>
    }
  </figure>
}

view BandBlock(analysis: Analysis, block: Block, description: Str, stage: Stage, scale: Axis) {
  live height = block.height(scale)
  live excess = block.excess_height(scale)

  <div
    class="band"
    class.unknown={block.rate is none}
    class.has-share={block.share.sign() > 0}
    role="img"
    aria-label={description}
    data-tip={description}
    style.left="{block.left}%"
    style.width="{block.width}%"
  >
    <div class="block" style.height="{@height}%"></div>
    <div class="excess" style.bottom="{@height - @excess}%" style.height="{@excess}%"></div>
    <span class="value" style.bottom="{@height}%">
      if stage != :remainder and block.rate is not none {
        {analysis.rate(block.rate)}
      } else if block.lead is none {
        "unknown"
      } else if block.lead?.sign() == 1 {
        {analysis.change(block.lead)}
      }
    </span>
  </div>
}

// A screen reader has each label already, from its block.
view BandLabels(blocks: [Block], descriptions: [Text]) {
  live slots = label_slots(blocks)

  <div class="labels" aria-hidden="true">
    if @slots.any(slot => not slot.is_under(blocks[slot.index])) {
      <svg viewBox="0 0 100 1" preserveAspectRatio="none">
        for slot in @slots {
          block = blocks[slot.index]
          <path d="M {block.left + block.width / 2.0} 0 L {slot.middle()} 1"/>
        }
      </svg>
    }
    <div class="slots">
      for slot in @slots {
        <div class="slot" style.width="{slot.width()}%">
          <span class="ages" data-tip={descriptions[slot.index]}>{blocks[slot.index].label}</span>
        </div>
      }
    </div>
  </div>
}
