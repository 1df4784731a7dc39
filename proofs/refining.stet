// The terms and lemmas that refining.stet's proofs need.

part of refining

spec fn all_roots(outlines: [Outline]) -> Int {
  claim result >= outlines.size

  last = outlines.last() else return 0
  all_roots(outlines[..outlines.size - 1]) + model.segment_count(last)
}

// Whether the forest has these outlines' roots, one after another from `first_root`.
spec fn has_all_roots(trees: Forest, outlines: [Outline], first_root: Int) -> Bool {
  last = outlines.last() else return true
  earlier = outlines[..outlines.size - 1]
  has_all_roots(trees, earlier, first_root)
    and trees.has_roots(last, first_root + all_roots(earlier))
}

proof fn keep_roots(before: Forest, after: Forest, outlines: [Outline], first_root: Int) {
  require has_all_roots(before, outlines, first_root), after.extends(before)
  claim has_all_roots(after, outlines, first_root)

  if outlines.size > 0 {
    keep_roots(before, after, outlines[..outlines.size - 1], first_root)
  }
}

proof fn after_the_first(trees: Forest, outlines: [Outline], first_root: Int) {
  require outlines.size > 0, has_all_roots(trees, outlines, first_root)
  claim trees.has_roots(outlines[0], first_root)
  claim has_all_roots(trees, outlines[1..], first_root + model.segment_count(outlines[0]))
  claim all_roots(outlines) == model.segment_count(outlines[0]) + all_roots(outlines[1..])

  if outlines.size > 1 {
    after_the_first(trees, outlines[..outlines.size - 1], first_root)
  }
}

spec fn picked(outlines: [Outline], chosen: [Size]) -> [Outline] {
  claim result.size == chosen.size
  claim every i, index in chosen {
    index >= outlines.size or identical(result[i], outlines[index])
  }

  last = chosen.last() else return []
  nothing = Outline { start: Point(0.0, 0.0), segments: [], is_closed: false }
  picked(outlines, chosen[..chosen.size - 1]) + [outlines.get(last) else nothing]
}

proof fn folds_of_both(outlines: [Outline], cut: Size, setting: Setting) {
  require cut <= outlines.size
  claim identical(
    model.all_folds(outlines, 0, setting),
    model.all_folds(outlines[..cut], 0, setting) + model.all_folds(outlines[cut..], cut, setting),
  )

  if cut < outlines.size { folds_of_both(outlines[..outlines.size - 1], cut, setting) }
}

spec fn keeps(after: Findings, before: Findings) -> Bool {
  after.folds.size >= before.folds.size and every place: Place {
    if before.rough.has(place) { after.rough.has(place) }
  }
}

proof fn none_has_findings(trees: Forest, outlines: [Outline], chosen: [Size], setting: Setting) {
  require trees.is_grown(setting),
    trees.is_clean(),
    has_all_roots(trees, picked(outlines, chosen), 0)
  require every index in chosen { index < outlines.size }
  claim covers(Findings {}, outlines, chosen, setting)

  if chosen.last() is some(index) {
    spec earlier = chosen[..chosen.size - 1]
    none_has_findings(trees, outlines, earlier, setting)
    forest.has_no_findings(
      trees,
      outlines[index],
      index,
      all_roots(picked(outlines, earlier)),
      setting,
    )
  }
}

// The model allows just one answer, apart from the order of its rough segments.
pub proof fn is_the_only_one(
  one: Refined,
  other: Refined,
  outlines: [Outline],
  setting: Setting,
  wants_lines: Bool,
) {
  require one.is_from(outlines, 0, setting, wants_lines),
    other.is_from(outlines, 0, setting, wants_lines)
  claim if one.rough.is_empty() { identical(one, other) }

  prove if other.rough.first() is some(place) { one.rough.has(place) }
}
