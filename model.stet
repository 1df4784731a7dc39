// What a bend has to return, one sample and one piece at a time. None of this is ever run. The
// claims in the other modules prove that the vector loops, the packs and the cores give just these
// answers.
//
// It takes each warp's arithmetic from formulas.stet, which is only tested.

import ./formulas { Formula, Stage }
import ./shapes { Point }

// A sampled point, and what has happened to it so far.
pub data Probe {
  point: Point,
  // The tangent of the curve that it's on, as long as the step to the next sample.
  step: Point,
  // The factor that areas have grown by.
  area: F64 = 1.0,
  // Whether that step has been too long for some warp's details.
  is_coarse: Bool = false,
}

pub spec fn Probe.under<F: Formula>(self, formula: F) -> Probe { @noted(formula).moved(formula) }

pub spec fn Probe.noted<F: Formula>(self, formula: F) -> Probe {
  is_coarse = formula.is_long(@step) and formula.coarseness(@point, @step) > 1.0
  Probe { ..self, is_coarse: @is_coarse or is_coarse }
}

pub spec fn Probe.moved<F: Formula>(self, formula: F) -> Probe {
  opaque
  if formula.leaves_alone(@point) { return self }

  moved = formula.move(@point, formula.angle(@point))
  Probe {
    point: moved.point,
    step: formula.carry(moved.stretch, @step),
    area: @area * moved.stretch.area(),
    is_coarse: @is_coarse,
  }
}

pub spec fn Probe.after(self, stage: Stage) -> Probe {
  opaque
  match stage {
    :arc(formula) => @under(formula)
    :wave(formula) => @under(formula)
    :bulge(formula) => @under(formula)
    :corners(formula) => @under(formula)
    :twist(formula) => @under(formula)
    :push(formula) => @under(formula)
  }
}

pub spec fn Probe.through(self, stages: [Stage]) -> Probe {
  if stages.is_empty() { return self }
  @through(stages[..stages.size - 1]).after(stages[stages.size - 1])
}
