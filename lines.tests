import random
import ./tests/plain
import ./tests/samples { any_point, between, near }

fn cubic(points: [Point]) -> Cubic {
  Cubic { start: points[0], first: points[1], second: points[2], end: points[3] }
}

test "a curve is straight if its handles are near its line, however tiny or huge it is" (
  seed: u32,
) {
  var rng = random.new(seed)
  for _ in 0..100 {
    start = any_point(edit rng)
    end = near(edit rng, start, [0.0, 0.1, 100.0][rng.below(3)])
    [first, second] = List.filled_by(2, _ => {
      share = [0.0, 1.0, between(edit rng, -0.2, 1.2)][rng.below(3)]
      near(edit rng, plain.mix(start, end, share), 0.12)
    }) else never

    points = [start, first, second, end]
    size = 2.0.powi([0, rng.below(2000) - 1000][rng.below(2)])
    scaled = cubic(points.map(point => point.times(size)))
    expect is_straight(scaled, tolerance: size) == (plain.handle_gap(points) <= 0.1)
  }
}

test "a level or an upright line is straight at any tolerance" {
  end = each(Point(1e300, 0.0), Point(0.0, -400.0), Point(5e-324, 0.0), Point(0.0, 0.0))
  expect is_straight(Cubic.of(Point(0.0, 0.0), :line(end)), each(5e-324, 0.01, 1e308))
}
