// A count over a whole life, however long, in few enough points to chart.

const most_points = 128

// Each point is the highest count in a span of ticks, so that no peak falls between two.
pub type Curve { pub readonly points: List<Int> = [], span: Int = 1 }

pub fn Curve.new() -> Curve { Curve {} }

// `tick` counts from the start of the life.
pub fn Curve.add(edit self, tick: Int, count: Int) {
  while tick / @span >= most_points {
    @points = @points.chunks(2).filter_map(pair => pair.max())
    @span *= 2
  }

  index = tick / @span
  while @points.size <= index { @points.push(count) }
  @points[index] = max(@points[index], count)
}

test "a curve spans a life of any length, and keeps a peak of one tick in its place" {
  (life, peak_at) = each((0, 0), (127, 127), (128, 3), (1000, 999), (100_000, 25_001))
  var curve = Curve()
  for tick in 0..=life {
    curve.add(tick, if tick == peak_at { 900 } else { 40 })
  }

  expect min(life + 1, most_points / 2) <= curve.points.size <= most_points
  expect curve.points.count(point => point != 40) == 1
  expect curve.points.find(900) is some(index)
    and (index - peak_at * curve.points.size / (life + 1)).abs() <= 1
}
