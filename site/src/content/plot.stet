// Lines for an SVG whose viewBox is "0 0 100 100".

// Spreads the values from side to side, with `low` at the bottom and `high` at the top.
pub fn line(values: [Int], low: Int, high: Int) -> Text {
  require values.size >= 2 and low < high

  List
    .filled_by(values.size, i => {
      x = F64(i * 100) / F64(values.size - 1)
      y = F64((high - values[i]) * 100) / F64(high - low)
      "{x.to_fixed(1)},{y.to_fixed(1)}"
    })
    .join(" ")
}

// The outline of what's beneath a line.
pub fn beneath(points: Str) -> Text { "0,100 {points} 100,100" }

expect line([10, 30, 15], 10, 30) == "0.0,100.0 50.0,0.0 100.0,75.0"
