// The line of a chart, for an SVG whose viewBox is "0 0 300 70".

// The path closes outside the chart, so that only its top edge is outlined.
pub fn area_under(counts: [Int], peak: Int) -> Text {
  var path = "M-9 80"
  for index, count in counts {
    y = 69.0 - F64(count) * 64.0 / F64(peak + 1)
    if index == 0 { path.add("V{y.to_fixed(1)}") }
    path.add("L{index * 300 / max(counts.size - 1, 1)} {y.to_fixed(1)}")
  }

  path + "H309V80Z"
}
