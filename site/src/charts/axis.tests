fn labels(low: F64, high: F64) -> Text { Axis(low, high).ticks().map(tick => tick.label).join(" ") }

expect labels(0.0, 490.0) == "0 100 200 300 400 500"
expect labels(0.0, 1300.0) == "0 500 1,000 1,500"
expect labels(-0.3, 0.5) == "−0.4 −0.2 0.0 0.2 0.4 0.6"
expect labels(0.0, 0.0) == "0 1"
expect Axis(110.0, 195.0).position(125.0) == 25.0
