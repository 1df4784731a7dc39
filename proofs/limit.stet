// The terms and lemmas that limit.stet's proofs need.

part of limit

// Whether each verdict is the model's, for the segment of the root that it's kept under.
pub spec fn Limit.is_right(self, pieces: [Piece?], setting: Setting) -> Bool {
  opaque
  every root, is_within in @verdicts {
    root < pieces.size
      and pieces[root] is some(piece)
      and is_within == model.is_within_limit(piece.source, setting)
  }
}

spec fn piece(part: Part, depth: Int) -> Piece {
  Piece { source: part.source, start: part.interval.start, length: part.interval.length, depth }
}

spec fn need(parts: [Part], depth: Int, setting: Setting) -> Int {
  claim result >= parts.size

  last = parts.last() else return 0
  need(parts[..parts.size - 1], depth, setting) + piece(last, depth).need(setting)
}

spec fn any_is_tainted(parts: [Part], setting: Setting) -> Bool {
  any part in parts { piece(part, 0).is_tainted(setting) }
}

// The two halves of each part that's loose.
spec fn halves_of(parts: [Part], setting: Setting) -> [Part] {
  claim result.size % 2 == 0 and result.size <= 2 * parts.size

  last = parts.last() else return []
  (earlier, whole) = (halves_of(parts[..parts.size - 1], setting), piece(last, 0))
  if not whole.is_loose(setting) { return earlier }
  earlier + [whole.first_half(setting).part(), whole.second_half(setting).part()]
}

proof fn need_of_one(part: Part, root: Piece, setting: Setting) {
  require identical(root, piece(part, 0))
  claim need([part], 0, setting) == root.need(setting)
}

proof fn need_of_both(first: [Part], second: [Part], depth: Int, setting: Setting) {
  claim need(first + second, depth, setting)
    == need(first, depth, setting) + need(second, depth, setting)

  if second.size > 0 {
    need_of_both(first, second[..second.size - 1], depth, setting)
  }
}

proof fn need_by_halves(parts: [Part], depth: Int, setting: Setting) {
  spec halves = halves_of(parts, setting)

  claim if any_is_tainted(parts, setting) or (halves.size > 0 and depth >= most_halvings) {
    need(parts, depth, setting) >= model.too_many
  } else {
    need(parts, depth, setting) == parts.size - halves.size / 2 + need(halves, depth + 1, setting)
  }

  if parts.last() is some(last) {
    spec earlier = parts[..parts.size - 1]
    need_by_halves(earlier, depth, setting)
  }
}
