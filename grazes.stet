// Finds the pieces that only graze a brush.
//
// Such a piece gets a dent that's as narrow as the graze is shallow, so it can lie between two
// samples however many there are in a radius. The fit's error doesn't show it, and a later warp may
// enlarge it. So the piece is halved until its samples are close enough to measure the dent.

import cpu/simd512
import ./arithmetic { greater, lesser }
import ./brushes { Brush }
import ./fitting { Probes, Tangents, five_of, probes_in }
import ./formulas { Stage }
import ./model
import ./parts { samples_per_piece }
import ./rows { Mask, Row, has_lane, lanes, lanes_where }

// A brush's weight is the cube of the depth, so a graze that's no deeper than this moves a point by
// a trillionth of what the brush's center gets. Without it, touching the rim would reach the limit.
pub const least_depth = 1e-4

// The samples are the piece's, as they reach the brush.
pub inline fn is_graze(probes: Probes, brush: Brush) -> Bool {
  (first_depth, first_slope) = brush.depth(probes[0].point, probes[0].step)
  var deepest = first_depth, flattest = first_slope.abs(), turn = 0.0
  var before = (first_depth, first_slope)
  for sample in 1..samples_per_piece {
    (depth, slope) = brush.depth(probes[sample].point, probes[sample].step)

    // Between two samples, the depth is very nearly a cubic curve, within these control points.
    between = greater(before.1.mul_add(1.0 / 3.0, before.0), slope.mul_add(-1.0 / 3.0, depth))
    deepest = greater(greater(between, depth), deepest)
    flattest = lesser(slope.abs(), flattest)
    turn = greater((slope - before.1).abs(), turn)
    before = (depth, slope)
  }

  // It gets in, but is shallow enough and level enough to turn and leave within a step or two.
  is_nearby(probes, brush) & (deepest > least_depth) & (deepest < turn) & (flattest < 2.0 * turn)
}

// Whether the piece's middle is within four radii of the center. One that reaches the brush from
// further away has samples that are too far apart for it, and is halved for that.
inline fn is_nearby(probes: Probes, brush: Brush) -> Bool {
  brush.depth(probes[2].point, probes[2].step).0 > 1.0 - 4.0 * 4.0
}

// Warps five rows of samples for each mask, and adds the pieces that graze a brush to that mask.
pub inline simd fn warp(edit samples: [Row<Tangents>], stages: [Stage], edit grazing: [Mask]) {
  require samples.size == grazing.size * samples_per_piece

  claim every i, row in samples { row.is_through((old samples)[i], stages) }
  claim every pack, mask in grazing {
    is_noted(mask, (old grazing)[pack], five_of(old samples, pack), stages)
  }

  simd512.enable()
  for done, stage in stages {
    invariant every i, row in samples { row.is_through((old samples)[i], stages[..done]) }

    if stage.brush() is some(brush) {
      for pack, edit mask in grazing {
        // The packs so far have been tested against this brush too.
        invariant every i, noted in grazing {
          is_noted(noted, (old grazing)[i], five_of(old samples, i), stages[..done + Int(i < pack)])
        }

        prove every lane in 0..lanes {
          identical(
            probes_in(five_of(samples, pack), lane),
            model.all_through(probes_in(five_of(old samples, pack), lane), stages[..done]),
          )
        }

        mask |= grazing_lanes(five_of(samples, pack), brush)
      }
    }

    rows.warp(edit samples, stages[done..done + 1])
  }
}

inline fn grazing_lanes(five: [Row<Tangents>], brush: Brush) -> Mask {
  require five.size == samples_per_piece

  claim every lane in 0..lanes {
    has_lane(result, lane) == is_graze(probes_in(five, lane), brush)
  }

  if lanes_where(lane => is_nearby(probes_in(five, lane), brush)) == 0 { return 0 }
  lanes_where(lane => is_graze(probes_in(five, lane), brush))
}

// Whether the mask has the lanes that it had, and those whose samples graze a brush.
pub spec fn is_noted(mask: Mask, before: Mask, five: [Row<Tangents>], stages: [Stage]) -> Bool {
  five.size == samples_per_piece and every lane in 0..lanes {
    has_lane(mask, lane)
      == (has_lane(before, lane) or model.has_graze(probes_in(five, lane), stages))
  }
}
