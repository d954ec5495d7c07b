// The bridge chart, and the sum that it illustrates.
import ../charts/axis { Axis }
import ../charts/bridge { Step, bridge_axis, detailed_steps, main_steps }
import ../rules/analysis { Analysis }
import ../rules/sentences { arithmetic }

pub view BridgeChart(analysis: Analysis) {
  var is_detailed = false
  live detailed = if @is_detailed { detailed_steps(analysis) } else { none }
  live steps = @detailed else main_steps(analysis)
  live scale = bridge_axis(@steps)
  live is_cut = @scale.position(0.0) < 0.0

  <section class="panel" aria-labelledby="bridge-title">
    <header class="panel-head">
      <hgroup>
        <h2 id="bridge-title">"Bridging the gap"</h2>
        <p>
          "Admissions per 1,000 people." if @is_cut { " The axis doesn’t start at zero." }
        </p>
      </hgroup>
      if analysis.comparison.split is not none {
        <label>
          <input type="checkbox" role="switch" checked={edit @is_detailed}/>"Show every step"
        </label>
      }
    </header>
    <div class="chart bridge" class.cut={@is_cut}>
      <div class="ticks" aria-hidden="true">
        for tick in @scale.ticks() {
          <div class="tick" style.left="{tick.position}%"><span>{tick.label}</span></div>
        }
      </div>
      <ol>
        for index, step in @steps key index {
          <StepRow analysis={analysis} step={step} scale={@scale}/>
        }
      </ol>
    </div>
    <p class="caption arithmetic">{arithmetic(analysis)}</p>
  </section>
}

view StepRow(analysis: Analysis, step: Step, scale: Axis) {
  live (left, width) = step.extent(scale)

  <li
    class={match step.kind {
      :total(side) => "total side-{side.name}"
      :age => "part-age"
      :rate => "part-rate"
      :unsplit => "unsplit"
    }}
    class.falling={step.amount.sign() < 0}
  >
    <span class="step-label">{step.label}</span>
    <div class="track">
      <div class="bar" style.left="{@left}%" style.width="{@width}%"></div>
      <div class="joint" style.left="{scale.position(step.to)}%"></div>
    </div>
    <b class="amount">
      if step.kind is :total(_) {
        {analysis.rate(step.amount)}
      } else {
        {analysis.change(step.amount)}
      }
    </b>
  </li>
}
