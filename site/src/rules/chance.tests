import ./helpers { analysis_of }

// Each band has half the weight, so the margin is 1.96 × 0.5 × √400 ÷ 1,000.
expect chance_note(analysis_of(["|1000|50|1000|40", "|1000|160|1000|150"]))
  == "Chance could move the rate part by about ±19.60 (95%), so it may be only noise."

expect chance_note(analysis_of(["|1000|59|1000|0", "|1000|190|1000|150"]))
  == "Chance could move the rate part by about ±19.60 (95%), so it’s unlikely to be only noise."

expect chance_note(analysis_of(["|1000|50|1000|40", "|0|0|1000|150"])) is none
