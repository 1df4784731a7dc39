// `apply` fails promptly at the subdivision limit, and names the first rough segment.

import bend { Frame, Outline, Point, Rough, Warp }
import ./samples { rectangle }

const fine_wave: List<Warp> = [:wave(pole_x: 0.0, wavelength: 0.001, amplitude: 10.0)]
const first_side = Rough { outline: 0, segment: 0, strength: 1.0 }

fn squares(count: Size) -> List<Outline> {
  List.filled_by(count, i => {
    (left, top) = (60.0 * F64(i % 200), 60.0 * F64(i / 200))
    rectangle(Frame { left, top, right: left + 50.0, bottom: top + 50.0 })
  })
}

test "a poster under a very fine wave fails at its first segment" {
  expect bend.apply(squares(22_000), fine_wave) fails :subdivision_limit(rough)
    and rough == first_side
}

test "a bad outline is reported ahead of the limit" {
  var artwork = squares(22_000)
  artwork[21_999].start = Point(F64.nan(), 0.0)
  expect bend.apply(artwork, fine_wave) fails :bad_outline(21_999)
}
