// A chart's scale, in admissions per 1,000 people, with ticks at round numbers.
import ../rules/fraction { Fraction }

pub data Tick { key label: Text, position: F64 }

// The axis runs from `first` steps to `last` steps.
pub type Axis { step: F64, first: Int, last: Int }

const most_steps = 5.0

pub fn Axis.new(low: F64, high: F64) -> Axis {
  step = round_step(if high > low { high - low } else { most_steps })
  first = whole((low / step).floor())
  Axis { step, first, last: max(whole((high / step).ceil()), first + 1) }
}

pub fn on_scale(rate: Fraction) -> F64 { rate.mul(Fraction(1000, 1)).to_float() }

// How far along the axis a value is, from 0 to 100.
pub fn Axis.position(self, value: F64) -> F64 {
  (value / @step - F64(@first)) * 100.0 / F64(@last - @first)
}

pub fn Axis.ticks(self) -> List<Tick> {
  places = (-@step.log10()).ceil().to_int_clamped(0, 20)
  List.filled_by(@last - @first + 1, index => {
    value = F64(@first + index) * @step
    Tick {
      label: value.to_fixed(places).with_commas().replace("-", "−"),
      position: @position(value),
    }
  })
}

fn round_step(span: F64) -> F64 {
  least = span / most_steps
  power = 10.0.pow(least.log10().floor())
  power * ([1.0, 2.0, 5.0].first_where(factor => factor * power >= least) else 10.0)
}

fn whole(steps: F64) -> Int {
  steps.to_int() else panic("an axis isn't that far from zero")
}
