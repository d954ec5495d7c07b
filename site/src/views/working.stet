// Each band's shares and rates, and the method, for someone who has to check or defend the answer.
import fields
import extra/data_table
import ../rules/analysis { Analysis }
import ../rules/figures { percent }
import ../rules/rates { band_rate, own_share, reference_share }
import ./columns { figure }

data Line {
  index: Size,
  label: Text,
  first_share: Text,
  second_share: Text,
  reference: Text,
  first_rate: Text,
  second_rate: Text,
}

pub Line is fields.Fields

fn line_for(analysis: Analysis, index: Size) -> Line {
  band = analysis.study.bands[index]
  Line {
    index,
    label: band.label,
    first_share: percent(own_share(analysis.study, :first, index)),
    second_share: percent(own_share(analysis.study, :second, index)),
    reference: percent(reference_share(analysis.study, index)),
    first_rate: analysis.rate(band_rate(band.first)),
    second_rate: analysis.rate(band_rate(band.second)),
  }
}

pub view Working(analysis: Analysis) {
  live lines = List.filled_by(analysis.study.bands.size, index => line_for(analysis, index))
  live columns = [
    data_table.column("label", "Ages", sortable: false),
    figure("first_share", "{analysis.name(:first)} share"),
    figure("second_share", "{analysis.name(:second)} share"),
    figure("reference", "Reference share"),
    figure("first_rate", "{analysis.name(:first)} rate"),
    figure("second_rate", "{analysis.name(:second)} rate"),
  ]
  live table = data_table.table(@lines, line => "{line.index}", @columns)

  <section class="panel working" aria-labelledby="working-title">
    <h2 id="working-title">"The working"</h2>
    <data_table.Table table={@table} label="Shares and rates by age band"/>
    <Method/>
  </section>
}

view Method() {
  <dl>
    <Term name="Raw and adjusted">
      "Multiply each band’s rate by its share of people, and add them up. The region’s own shares "
      "give its raw rate, and the reference’s shares give its adjusted rate."
    </Term>
    <Term name="Rate part">
      "The gap between the two adjusted rates, which is what remains once the ages match."
    </Term>
    <Term name="Age part">
      "How much of the gap goes when both regions take on the reference’s ages. With a reference "
      "that’s unlike either region, there can be some even if their ages are the same. So with a "
      "standard, all regions together or your own reference, the finding also gives what their "
      "difference in ages accounts for: the age part under the average of the two age mixes."
    </Term>
    <Term name="What this can’t tell you">
      "A higher rate may reflect illness, access to care or how admissions are recorded. Wide bands "
      "leave some age in the rate part, and readmissions make the margin for chance too narrow."
    </Term>
  </dl>
}

view Term(name: Str, children: view()) {
  <div><dt>{name}</dt><dd>children()</dd></div>
}
