// The terms and lemmas that rows.stet's proofs need.

part of rows

// Whether each lane of one row is what the warp makes of that lane of the other.
spec fn Row.is_under<C: Cargo, F: Formula>(self, before: Row<C>, formula: F) -> Bool {
  opaque
  every lane in 0..lanes {
    every probe: Probe {
      if before.holds(lane, probe) { @holds(lane, probe.under(formula)) }
    }
  }
}

spec fn Row.is_after<C: Cargo>(self, before: Row<C>, stage: Stage) -> Bool {
  opaque
  match stage {
    :arc(formula) => @is_under(before, formula)
    :wave(formula) => @is_under(before, formula)
    :bulge(formula) => @is_under(before, formula)
    :corners(formula) => @is_under(before, formula)
    :twist(formula) => @is_under(before, formula)
    :push(formula) => @is_under(before, formula)
    :fill(formula) => @is_under(before, formula)
  }
}

proof fn one_more_stage<C: Cargo>(first: Row<C>, before: Row<C>, after: Row<C>, stages: [Stage]) {
  require stages.size > 0, before.is_through(first, stages[..stages.size - 1])
  require after.is_after(before, stages[stages.size - 1])
  claim after.is_through(first, stages)
}

// Whether `move` gives the right answer with this angle. It does with any, if it needs none.
spec fn is_angle_at<F: Formula>(formula: F, point: Point, angle: F64) -> Bool {
  opaque
  identical(formula.move(point, angle), formula.move(point, formula.angle(point)))
}

spec fn Row.has_angles<C: Cargo, F: Formula>(self, formula: F) -> Bool {
  every lane in 0..lanes { is_angle_at(formula, @points.get(lane), @angles[lane]) }
}
