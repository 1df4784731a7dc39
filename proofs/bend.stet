// The lemmas that bend.stet's proofs need.

part of bend

proof fn all_are_listed(
  list: [Rough],
  places: [Place],
  outlines: [Outline],
  setting: Setting,
  strength: F64,
) {
  require are_rough(places, outlines, 0, setting)
  require every place in places { lists(list, place.outline, place.segment, strength) }
  claim lists_rough(list, outlines, setting, strength)

  prove every i, outline in outlines {
    every segment in 0..model.segment_count(outline) {
      if model.is_rough(outline, segment, setting) { places.has(Place { outline: i, segment }) }
    }
  }
}

proof fn still_listed(
  list: [Rough],
  more: [Rough],
  outlines: [Outline],
  setting: Setting,
  strength: F64,
) {
  require lists_rough(list, outlines, setting, strength)
  claim lists_rough(list + more, outlines, setting, strength)
}
