// The lemmas that bend.stet's proofs need.

part of bend

proof fn all_are_listed(
  list: [Rough],
  places: [Place],
  outlines: [Outline],
  setting: Setting,
  strength: F64,
) {
  require every place in places { lists(list, place.outline, place.segment, strength) }
  claim every i, outline in outlines {
    if has_rough_of(places, outline, i, setting) {
      lists_rough_of(list, outline, i, setting, strength)
    }
  }

  prove every i, outline in outlines {
    every segment in 0..model.segment_count(outline) {
      if has_rough_of(places, outline, i, setting) and model.is_rough(outline, segment, setting) {
        places.has(Place { outline: i, segment })
      }
    }
  }
}

proof fn still_listed(
  first: [Rough],
  second: [Rough],
  outlines: [Outline],
  setting: Setting,
  strength: F64,
) {
  claim every i, outline in outlines {
    if lists_rough_of(first, outline, i, setting, strength)
        or lists_rough_of(second, outline, i, setting, strength) {
      lists_rough_of(first + second, outline, i, setting, strength)
    }
  }
}

// At strength 0 there are no stages.
proof fn nothing_is_flipped(outlines: [Outline], grid_cells: Size, setting: Setting) {
  require setting.stages.size == 0
  claim flipped_samples(outlines, grid_cells, setting).size == 0

  model.no_folds_without_stages(outlines, setting)
  if Grid.over(outlines, model.hulls(outlines), grid_cells) is some(grid) {
    model.none_among_without_stages(grid.samples(setting.stages), setting.stages)
  }
}
