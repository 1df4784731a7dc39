// Prints a digest of every number in some results, so that test/builds.sh can compare builds.

import bend { Bent, Frame, Options, Outline, Point }
import ./session { Drag }

fn main() {
  (headline, poster) = (session.headline(), session.poster(lines: 8))
  for seed in 0..30 {
    // The low limits leave some segments rough.
    options = Options { max_halvings: if seed % 3 == 0 { 1 } else { 12 } }
    var digest = Digest {}
    digest.add_results(headline, seed, options)
    digest.add_results(poster, seed, options)
    Console.print("{seed}: {digest.hash}")
  }
}

type Digest { hash: u64 = 0 }

// Adding 0.0 turns -0.0 into 0.0, since a result may be either.
fn Digest.add(edit self, numbers: [F64]) {
  for number in numbers {
    mixed = (@hash ^ (number + 0.0).bits()) *% 0x9e37_79b9_7f4a_7c15
    @hash = mixed ^ (mixed >> 32)
  }
}

fn Digest.add_results(edit self, artwork: [Outline], seed: Int, options: Options) {
  frame = Frame.around(artwork) else panic("the artwork has outlines")
  var warps = Drag.new(frame, seed).stack(0.9)
  if seed % 4 == 0 {
    warps.insert(seed % warps.size, session.scalloped_fill(frame))
  }

  @add_bent(bend.apply_lossy(artwork, warps, options))
  @add_bent(bend.apply_lossy(artwork, warps, Options { ..options, wants_lines: true }))
  for moved in bend.move_points(session.loose_points(frame, 3001), warps) {
    @add_points([moved.point, moved.stretch.across, moved.stretch.down])
  }
}

fn Digest.add_points(edit self, points: [Point]) {
  for point in points { @add([point.x, point.y]) }
}

fn Digest.add_bent(edit self, bent: Bent) {
  @add([bent.safe_strength])
  for outline in bent.outlines {
    @add([outline.start.x, outline.start.y, F64(Int(outline.is_closed))])
    for segment in outline.segments {
      match segment {
        :line(end) => @add_points([end])
        :quadratic(_, _) => panic("no bent curve is a quadratic")
        :cubic(first, second, end) => @add_points([first, second, end])
      }
    }
  }

  for fold in bent.folds {
    @add([F64(fold.outline else -1), fold.area])
    @add_points([fold.point, fold.lands_at])
  }

  for rough in bent.rough {
    @add([F64(rough.outline), F64(rough.segment), rough.strength])
  }
}
