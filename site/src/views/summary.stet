// The verdict, and the figures that it rests on.
import icons { Icon }
import ../rules/analysis { Analysis }
import ../rules/bands { Side }
import ../rules/chance { chance_note }
import ../rules/reversals { reversal_warning }
import ../rules/sentences { explanation }
import ../rules/stray_rows { stray_caution }
import ../rules/verdict { chosen_verdict }
import ./empty_bands { EmptyBands }
import ./transfer { copy_finding }

pub view Summary(analysis: Analysis) {
  live finding = chosen_verdict(analysis)

  <section class="panel summary" class.reversed={@finding == :reversed} aria-label="Finding">
    <div class="finding" role="status">
      <h2>
        if @finding == :reversed { <Icon name={icons.arrow_up_down}/> }
        {@finding.headline}
      </h2>
      <p>{explanation(analysis)}</p>
    </div>
    if stray_caution(analysis) is some(caution) {
      <p class="caution" role="status"><Icon name={icons.triangle_alert}/>{caution}</p>
    }
    if reversal_warning(analysis) is some(warning) {
      <p class="reversal warning-line"><Icon name={icons.arrow_up_down}/>{warning}</p>
    }
    <EmptyBands analysis={analysis}/>
    <div class="regions">
      for side in Side.all { <RegionRates analysis={analysis} side={side}/> }
      <GapParts analysis={analysis}/>
    </div>
    <div class="row">
      if chance_note(analysis) is some(note) { <p class="caption">{note}</p> }
      <button class="small end" on.click={await copy_finding(analysis)}>
        <Icon name={icons.clipboard}/>"Copy finding"
      </button>
    </div>
  </section>
}

view RegionRates(analysis: Analysis, side: Side) {
  live rates = analysis.comparison.rates(side)

  <div class="region side-{side.name}">
    <h3>{analysis.name(side)}</h3>
    <dl>
      <div><dt>"Raw, per 1,000"</dt><dd>{analysis.rate(@rates.raw)}</dd></div>
      <div><dt>"Age-adjusted"</dt><dd>{analysis.rate(@rates.adjusted)}</dd></div>
    </dl>
  </div>
}

view GapParts(analysis: Analysis) {
  live split = analysis.comparison.split

  <div class="parts">
    <h3>"The gap of {analysis.rate(analysis.comparison.gap)}"</h3>
    <dl>
      <div class="part-age"><dt>"Age part"</dt><dd>{analysis.change(@split?.age_part)}</dd></div>
      <div class="part-rate"><dt>"Rate part"</dt><dd>{analysis.change(@split?.rate_part)}</dd></div>
    </dl>
  </div>
}
