// Times the package on one headline, on a poster of 840,000 segments, and on loose points.

import bend { Frame, Options, Outline, Point, Segment, Warp }
import extra/timing
import ../demo/letters
import ./session

fn main() {
  headline = letters.headline()
  poster = tiled(headline, across: 80, down: 250)
  points = List.filled_by(10_000, i => Point(3.6 * F64(i % 100), F64(i / 100)))
  (small_stack, large_stack) = (every_warp(headline, push: 0.3), every_warp(poster, push: 0.3))
  (small_fold, large_fold) = (every_warp(headline, push: 1.5), every_warp(poster, push: 1.5))

  long_headline = session.headline()
  fill: List<Warp> = [
    session.scalloped_fill(Frame.around(long_headline) else panic("it has outlines")),
  ]

  lines = Options { wants_lines: true }
  (small, large) = (by_segments(headline), by_segments(poster))
  loose = timing.inputs_with_size([points], "points", list => list.size)
  report = timing.run(timing.Options { rounds: 10 }, (edit bench) => {
    bench.time("points", loose, list => bend.move_points(list, small_stack))
    bench.time("headline", small, outlines => bend.apply(outlines, small_stack))
    bench.time("headline with lines", small, outlines => bend.apply(outlines, small_stack, lines))
    bench.time("headline that folds", small, outlines => bend.apply(outlines, small_fold))
    bench.time(
      "headline in a badge",
      by_segments(long_headline),
      outlines => bend.apply(outlines, fill),
    )
    bench.time("poster", large, outlines => bend.apply(outlines, large_stack))
    bench.time("poster with lines", large, outlines => bend.apply(outlines, large_stack, lines))
    bench.time("poster that folds", large, outlines => bend.apply(outlines, large_fold))
  })

  Console.print(report.text())
}

fn by_segments(artwork: List<Outline>) -> timing.Inputs<List<Outline>> {
  timing.inputs_with_size([artwork], "segments", list => list.sum(outline => outline.segments.size))
}

// One warp of each kind, sized to the artwork. The push is in radii.
fn every_warp(artwork: [Outline], push: F64) -> List<Warp> {
  frame = Frame.around(artwork) else panic("the artwork has outlines")
  Frame { left, top, right, bottom } = frame
  (center, height) = (frame.center(), frame.height())
  [
    :push(center, radius: height / 2.0, offset: Point(push * height / 2.0, 0.0)),
    :twist(center, radius: height, degrees: 40.0),
    :bulge(frame, amount: 0.3),
    :corners(
      frame,
      Point(left, top),
      Point(right, top + height / 5.0),
      Point(right, bottom),
      Point(left, bottom),
    ),
    :wave(pole_x: left, wavelength: frame.width() / 2.0, amplitude: height / 10.0),
    :arc(frame, degrees: 45.0),
  ]
}

fn tiled(tile: [Outline], across: Size, down: Size) -> List<Outline> {
  var outlines = List<Outline>()
  for i in 0..across * down {
    offset = Point(400.0 * F64(i % across), 120.0 * F64(i / across))
    for outline in tile {
      segments = outline.segments.map(segment => shifted(segment, offset))
      outlines.push(Outline {
        start: outline.start.plus(offset),
        segments,
        is_closed: outline.is_closed,
      })
    }
  }

  outlines
}

fn shifted(segment: Segment, offset: Point) -> Segment {
  match segment {
    :line(a) => :line(a.plus(offset))
    :quadratic(a, b) => :quadratic(a.plus(offset), b.plus(offset))
    :cubic(a, b, c) => :cubic(a.plus(offset), b.plus(offset), c.plus(offset))
  }
}
