// The terms that gathering.stet's proofs need.

part of gathering

spec fn Gatherer.is_node(self, trees: Forest, node: Node, outline: Outline, piece: Piece) -> Bool {
  trees.is_at(node.n, piece) and identical(piece.source, model.source(outline, node.segment))
}

spec fn Gatherer.is_listed(self, trees: Forest, outline: Outline) -> Bool {
  @kept.size == @kept_pieces.size
    and every i, piece in @kept_pieces { @is_node(trees, @kept[i], outline, piece) }
}
