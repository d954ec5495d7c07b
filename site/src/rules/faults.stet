// What can be wrong with a cell. `fault_advice` in wording.stet says how to mend each one.

pub type Fault = blank | not_a_count | not_an_amount | nobody_to_admit | counted_twice(DoubleCount)

pub type DoubleCount = total | sum_of_others | shares_ages(other_label: Text)
