import random
import ./formulas
import ./tests/samples { any_point, banner, between }
import ./tests/stacks { any_fill, any_warp }

test "a point is among the origins of where it lands, and so is nothing that lands elsewhere" (
  seed: u32,
) {
  var rng = random.new(seed)
  for stage in formulas.stages(
    List.filled_by(20, _ => any_warp(edit rng)) + [any_fill(edit rng)],
    between(edit rng, 0.1, 5.0),
  ) {
    point = any_point(edit rng)
    moved = stage.move(point)

    // On a crease, two origins meet and rounding may lose both.
    if moved.stretch.area().abs() < 1e-3 { continue }
    found = of(moved.point, stage, banner).filter(origin => origin.minus(point).length() < 1000.0)
    expect found.any(origin => origin.minus(point).length() < 1e-6)
    expect found.all(origin => stage.move(origin).point.minus(moved.point).length() < 1e-6)
  }
}
