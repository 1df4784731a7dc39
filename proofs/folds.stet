// The terms and lemmas that folds.stet's proofs need.

part of folds

// Whether the row has the first few of the points, after these warps.
spec fn is_loaded(row: Row<Areas>, points: [Point], stages: [Stage]) -> Bool {
  opaque
  every lane in 0..min(lanes, points.size) {
    row.holds(lane, model.probe_at(points[lane]).through(stages))
  }
}

proof fn is_warped(before: Row<Areas>, after: Row<Areas>, points: [Point], stages: [Stage]) {
  require is_loaded(before, points, []), after.is_through(before, stages)
  claim is_loaded(after, points, stages)
}
